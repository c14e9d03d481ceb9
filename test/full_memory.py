#!/usr/bin/env python3
"""Fills the relay's memory, and has an owner dial in, and friends who take back their vouches."""
import itertools
import os

from relay import Client, running, vouch

os.environ["STET_MEMORY"] = "48M"


def enroll(team, account, names):
    """Returns the account's owner, signed in, and the keys of friends who have signed in once."""
    owner = Client(f"OWNER {account} {team.key(f'ENROLL {account}')}")
    invitations = {name: owner.key(f"ADD {name} {name}") for name in names}
    keys = [Client(f"JOIN {account} {name} {invitations[name]}").welcome[-1] for name in names]
    for name, key in zip(names, keys):
        Client(f"FRIEND {account} {name} {key} {name[-58:]}-phone")
    return owner, keys


def fill_memory(relay, team):
    """Ended attempts take up most of it, and empty accounts the rest."""
    owner, _ = enroll(team, "zed", [f"{seat:x>64}" for seat in range(16)])
    for count in itertools.count():
        source = f"127.1.{count // 250}.{count % 250 + 1}"
        if Client(f"CLAIM zed {'c' * 256}", source=source, expected="").welcome[0] != "OK":
            break
        if count % 30 == 29:
            owner.ask("OBJECT", "OK 30")

    clerk = Client(f"TEAM {relay.token}")
    for count in itertools.count():
        if clerk.ask(f"ENROLL {count:x>64}", "") == ["ERR", "down"]:
            return


with running("--half-after 0s --full-after 0s --wait 1s".split()) as relay:
    team = Client(f"TEAM {relay.token}")
    owner, (bob_key, cy_key, di_key) = enroll(team, "ann", ["bob", "cy", "di"])
    claimant = Client("CLAIM ann call me")
    for call, greeting in enumerate([f"bob {bob_key} bob-phone", f"cy {cy_key} cy-phone"], 1):
        vouch(Client(f"FRIEND ann {greeting}"), claimant, call)  # The friend then hangs up.

    team.await_notice("RECOMMENDED ann 1 restore")
    offer = f"OFFER 1 {claimant.key('CODE')}"
    Client(f"FRIEND ann di {di_key} di-phone").ask(offer)
    yan_key = team.key("ENROLL yan")
    fill_memory(relay, team)
    yans = [Client(f"OWNER yan {yan_key}") for _ in range(9)]
    assert yans[0].lines.read() == "ERR replaced\n"
    yans[1].ask("OBJECT", "OK 0")
    assert offer.endswith(claimant.key("CODE"))
    di = Client(f"FRIEND ann di {di_key} di-laptop")
    di.ask(offer)
    di.ask("VERDICT 1 unsure")
    Client(f"FRIEND ann cy {cy_key} cy-laptop")
    Client(f"FRIEND ann bob {bob_key} bob-phone").ask("VERDICT 1 no")
    team.ask("APPROVE ann 1 restore", "ERR ended")
