#!/usr/bin/env python3
"""Runs the largest account that the limits allow, beside many ordinary recoveries."""
import time
from concurrent.futures import ThreadPoolExecutor

from relay import Client, running, vouch

ACCOUNTS = 120
FLAGS = "--half-after 0s --full-after 0s --wait 1s".split()


def longest(name):
    return name.rjust(64, "x")


def sign_in(owner, account, name, home):
    invitation = owner.key(f"ADD {name} {home}")
    key = Client(f"JOIN {account} {name} {invitation}").welcome[-1]
    return key, Client(f"FRIEND {account} {name} {key} {name}")


def withdraw_and_claim(claimant, claim):
    source = claimant.socket.getsockname()[0]
    claimant.ask("WITHDRAW")
    Client(claim, source=source)


def timed(label, action):
    start = time.monotonic()
    result = action()
    print(f"{label}: {time.monotonic() - start:.3f} s")
    return result


def ordinary(number, key):
    account = f"user-{number}"
    owner = Client(f"OWNER {account} {key}")
    friends = [sign_in(owner, account, f"f{i}", f"home-{i}")[1] for i in range(2)]
    claimant = Client(f"CLAIM {account} call me", source=f"127.0.1.{number % 250 + 1}")
    for seat, friend in enumerate(friends):
        vouch(friend, claimant, seat + 1)
    return owner, friends, claimant  # They stay connected.


def largest(team):
    account = longest("ann")
    owner = Client(f"OWNER {account} {team.key(f'ENROLL {account}')}")
    names = [longest(f"f{seat}") for seat in range(16)]
    friends = [sign_in(owner, account, name, name)[1] for name in names]
    for seat, name in enumerate(names):
        for tie in range(45):
            owner.ask(f"DEVICE {name} {longest(f'{seat}-{tie}')}")

    claim = f"CLAIM {account} {'c' * 256}"
    claimants = [Client(claim, source=f"127.0.2.{i // 3 + 1}") for i in range(30)]
    Client(claim, source="127.0.3.1", expected="ERR full")
    for attempt, claimant in enumerate(claimants, 1):
        for seat in range(2):
            vouch(friends[seat], claimant, seat + 1, attempt, "é" * 1000)

    # Everyone else steps forward in every attempt, by an offer or by an unasked verdict.
    codes = timed("30 CODEs", lambda: [claimant.key("CODE") for claimant in claimants])
    assert len(set(codes)) == 30
    offers = [f"OFFER {attempt} {code}" for attempt, code in enumerate(codes, 1)]
    timed("390 OFFERs", lambda: [friend.ask(offer) for friend in friends[2:15] for offer in offers])
    timed("30 VERDICTs", lambda: [friends[15].ask(f"VERDICT {n} unsure") for n in range(1, 31)])
    report = team.listing(f"REPORT {account} 30")
    assert sum(line.endswith("(stepped forward)") for line in report) == 14

    assert len(timed("FRIENDS", lambda: owner.listing("FRIENDS"))) == 16
    assert len(timed("REPORT", lambda: team.listing(f"REPORT {account} 30"))) == 22
    timed("DEVICE", lambda: owner.ask(f"DEVICE {names[0]} {names[1]}"))
    assert team.listing(f"ATTEMPTS {account}") == [f"{n} gathering" for n in range(1, 31)]

    # Each withdrawal from a full account makes room for another claim, even from the same address.
    timed("30 WITHDRAWs", lambda: [withdraw_and_claim(each, claim) for each in claimants])
    assert team.listing(f"REPORT {account} 60")[-1] == (
        "history 29 other attempts, 0 stopped by the owner, 0 denied by a friend, 30 withdrawn"
    )
    timed("OBJECT", lambda: owner.ask("OBJECT", "OK 30"))


with running(FLAGS) as relay:
    team = Client(f"TEAM {relay.token}")
    keys = [team.key(f"ENROLL user-{number}") for number in range(ACCOUNTS)]
    with ThreadPoolExecutor(20) as pool:
        connected = timed("recoveries", lambda: list(pool.map(ordinary, range(ACCOUNTS), keys)))
    timed("the largest account", lambda: largest(team))

    # There are more recommendations than the team is shown at once. One that ties for the last
    # place may be pushed out, and shown again later.
    approved = set()
    while len(approved) < ACCOUNTS:
        notice = team.notices.pop(0) if team.notices else team.read_line().removeprefix("* ")
        _, account, attempt, advice = notice.split()
        if account.startswith("user-") and advice == "restore" and account not in approved:
            team.ask(f"APPROVE {account} {attempt} restore")
            approved.add(account)

    owner = Client(f"OWNER zed {team.key('ENROLL zed')}")
    for name in ["bob", "cy"]:
        sign_in(owner, "zed", name, name)
    for _ in range(3):
        Client("CLAIM zed call me")

# A restart doesn't give an address more attempts.
with running(FLAGS):
    Client("CLAIM zed call me", expected="ERR full")
