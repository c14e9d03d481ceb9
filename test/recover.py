#!/usr/bin/env python3
"""Takes the built relay through a whole recovery, over TLS and with real timers."""
import os
import re
import ssl
import subprocess
import time

from relay import Client, running, vouch

subprocess.run(
    "openssl req -x509 -newkey ec -pkeyopt ec_paramgen_curve:prime256v1 -nodes -subj /CN=relay"
    " -addext subjectAltName=IP:127.0.0.1 -keyout key.pem -out cert.pem".split(),
    check=True,
    capture_output=True,
)
tls = ssl.create_default_context(cafile="cert.pem")
flags = "--cert cert.pem --key key.pem --half-after 0s --full-after 0s --wait 2s".split()

with running(flags) as relay:
    team = Client(f"TEAM {relay.token}", tls)
    owner = Client(f"OWNER ann {team.key('ENROLL ann')}", tls)
    friends = []
    for name, home in [("bob", "elm"), ("cy", "elm"), ("di", "oak")]:
        key = Client(f"JOIN ann {name} {owner.key(f'ADD {name} {home}')}", tls).welcome[-1]
        friends.append(Client(f"FRIEND ann {name} {key} {name}-phone", tls))

    claimant = Client("CLAIM ann call 555 0100", tls)
    owner.await_notice("ATTEMPT 1 gathering")
    friends[1].ask("SAY 1 Hello?", "ERR closed")
    for call in [1, 3]:
        last_vouch = vouch(friends[call - 1], claimant, call)

stopped = time.time()
time.sleep(2)  # The relay is down for as long as the whole wait.
down = time.time() - stopped
with running(flags) as relay:
    team = Client(f"TEAM {relay.token}", tls)
    (stage,) = team.listing("ATTEMPTS ann")
    assert re.fullmatch(r"1 waiting until [-0-9]+T[:0-9]+\.\d{3}Z|1 recommended", stage), stage
    team.await_notice("RECOMMENDED ann 1 restore")
    assert time.time() - last_vouch - down >= 1.99
    assert "link bob and cy share household elm" in team.listing("REPORT ann 1")
    team.ask("APPROVE ann 1 restore")
    assert len(Client(f"OWNER ann {claimant.welcome[-1]}", tls).listing("FRIENDS")) == 3

for bad in ["--needed 1", "--wait 0s", "--cert cert.pem", "--half-after 999h"]:
    command = [os.environ["PROGRAM"], "--listen", "127.0.0.1:0", *bad.split()]
    environment = {"TEAM_TOKENS": f"tess:{relay.token}"}
    assert subprocess.run(command, env=environment, capture_output=True, timeout=30).returncode == 2
