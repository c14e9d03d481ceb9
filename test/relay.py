"""Starts the built relay and talks to it, for the scripts in this folder."""
import contextlib
import os
import secrets
import socket
import subprocess
import time

PORT = int(os.environ["PORT"])


@contextlib.contextmanager
def running(flags):
    token = secrets.token_hex(16)
    relay = subprocess.Popen(
        [os.environ["PROGRAM"], "--listen", f"127.0.0.1:{PORT}", *flags],
        env={**os.environ, "TEAM_TOKENS": f"tess:{token}"},
        stdout=subprocess.PIPE,
    )
    try:
        assert relay.stdout.readline().startswith(b"listening"), "the relay didn't start"
        relay.token = token
        yield relay
        relay.terminate()
        assert relay.wait(30) == 0, "the relay didn't stop cleanly"
    finally:
        relay.kill()


class Client:
    def __init__(self, greeting, tls=None, source="127.0.0.1", expected="OK"):
        self.socket = socket.create_connection(("127.0.0.1", PORT), 60, (source, 0))
        if tls:
            self.socket = tls.wrap_socket(self.socket, server_hostname="127.0.0.1")
        self.lines = self.socket.makefile(encoding="utf-8")
        self.notices = []
        self.welcome = self.ask(greeting, expected)

    def read_line(self):
        line = self.lines.readline()
        assert line, "the relay closed the connection"
        return line.rstrip("\n")

    def ask(self, request, expected="OK"):
        """Returns the words of the reply, which has to begin as expected."""
        self.socket.sendall(f"{request}\n".encode())
        while (line := self.read_line()).startswith("* "):
            self.notices.append(line[2:])
        assert line.startswith(expected), f"{request[:80]} got {line}"
        return line.split()

    def key(self, request):
        return self.ask(request)[-1]

    def listing(self, request):
        return [self.read_line() for _ in range(int(self.ask(request)[1]))]

    def await_notice(self, notice):
        while notice not in self.notices:
            self.notices.append(self.read_line().removeprefix("* "))
        self.notices.remove(notice)


def vouch(friend, claimant, call, attempt=1, text="Hello"):
    """Has the friend talk with the claimant and vouch. Returns the time just before the vouch."""
    friend.ask(f"SAY {attempt} {text}")
    claimant.await_notice(f"FROM {call} {text}")
    friend.ask(f"VERDICT {attempt} yes", "ERR silent")
    claimant.ask(f"SAY {call} {text}")
    friend.await_notice(f"VERDICT {attempt} wanted")
    before = time.time()
    friend.ask(f"VERDICT {attempt} yes")
    return before
