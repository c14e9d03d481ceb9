#!/usr/bin/env python3
"""Has one owner sign in more often than the relay has room for, and then another owner object."""
import resource

from relay import Client, running, vouch

SOURCE = "127.0.4.1"  # The other scripts need the ports of 127.0.0.1.

_, most_files = resource.getrlimit(resource.RLIMIT_NOFILE)
resource.setrlimit(resource.RLIMIT_NOFILE, (most_files, most_files))

with running("--half-after 0s --full-after 0s --wait 10m".split()) as relay:
    team = Client(f"TEAM {relay.token}")
    ann_key, zed_key = team.key("ENROLL ann"), team.key("ENROLL zed")
    ann = Client(f"OWNER ann {ann_key}")
    friends = []
    for name in ["bob", "cy"]:
        key = Client(f"JOIN ann {name} {ann.key(f'ADD {name} {name}')}").welcome[-1]
        friends.append(Client(f"FRIEND ann {name} {key} {name}-phone"))
    del ann  # She hangs up.

    claimant = Client("CLAIM ann call me")
    for call, friend in enumerate(friends, 1):
        vouch(friend, claimant, call)

    crowd = [Client(f"OWNER zed {zed_key}", source=SOURCE) for _ in range(16_000)]
    Client(f"OWNER ann {ann_key}", source=SOURCE).ask("OBJECT", "OK 1")
    for zed in crowd[:-8]:
        assert zed.lines.read() == "ERR replaced\n"
    for zed in crowd[-8:]:
        zed.ask("FRIENDS", "OK 0")
