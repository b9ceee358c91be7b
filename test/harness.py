"""Starts the built server and talks to it, for the scripts in test/ and slow/.

Each script needs the server's path in PROGRAM, a free port in PORT, and a folder to run in.
"""
import json
import os
import socket
import subprocess
import tempfile
import time

PORT = int(os.environ["PORT"])
ACCOUNTS = [f"account{i}" for i in range(40)]
MAX_ROWS = 50_000
MAX_BYTES = 16 << 20


def token(account):
    return f"{account}-0123456789abcdef"


class Server:
    """Starts with no data. Unless its `with` block fails, it then has to shut down cleanly."""

    def __enter__(self):
        self.data = tempfile.TemporaryDirectory(dir=".")
        self.unused_accounts = ACCOUNTS[1:]
        self.start()
        return self

    def __exit__(self, failure, *_):
        try:
            if failure is None:
                self.process.terminate()
                assert self.process.wait(60) == 0
        finally:
            self.kill()
            self.data.cleanup()

    def start(self):
        tokens = ",".join(f"{it}:{token(it)}" for it in ACCOUNTS)
        self.process = subprocess.Popen(
            [os.environ["PROGRAM"], "--listen", f"127.0.0.1:{PORT}", "--data", self.data.name],
            env={**os.environ, "TOKENS": tokens, "BACKUP_SENT": "none"},
            stdout=subprocess.PIPE,
        )
        assert self.process.stdout.readline().startswith(b"listening")

    def kill(self):
        self.process.kill()
        self.process.wait()

    def connect(self):
        """Every call signs in to the same account."""
        return Client(ACCOUNTS[0])

    def connect_to_new_account(self):
        return Client(self.unused_accounts.pop())


class Client:
    def __init__(self, account):
        self.stream = socket.create_connection(("127.0.0.1", PORT), timeout=120).makefile("rwb")
        self.ask(f"AUTH {token(account)}")

    def reply_to(self, request):
        self.stream.write(request.encode() + b"\n")
        self.stream.flush()
        return self.stream.readline().decode().strip()

    def ask(self, request):
        reply = self.reply_to(request)
        assert reply.startswith("OK"), (request[:40], reply)
        return json.loads(reply[3:] or "null")

    def define(self, tables):
        self.ask("DEFINE " + compact(tables))

    def stage(self, batch, lines):
        self.ask(f"OPEN {batch}")
        self.ask("\n".join([f"SEND {batch} 1 {len(lines)}", *lines]))

    def clean(self, batch, table, column, rule):
        self.ask(f"CLEAN {batch} {table} {column} {compact(rule)}")

    def listing(self, request):
        header = self.ask(request)
        return [json.loads(self.stream.readline()) for _ in range(header["count"])], header["more"]

    def all_pages(self, request, cursor):
        items = []
        while True:
            after = json.dumps(items[-1][cursor]) if items else ""
            page, has_more = self.listing(f"{request} 1000 {after}")
            items += page
            if not has_more:
                return items


def compact(value):
    return json.dumps(value, separators=(",", ":"))


def row(table, **cells):
    return table + " " + compact(cells)


def counts(**given):
    zeros = {"inserted": 0, "updated": 0, "unchanged": 0, "rejected": 0}
    return {"sent": sum(given.values()), **zeros, **given}


def seconds_for(work):
    started = time.monotonic()
    work()
    return time.monotonic() - started


def run(*checks):
    """Gives each check a server of its own, so that none relies on what another left."""
    for check in checks:
        with Server() as server:
            print(f"{check.__name__}: {seconds_for(lambda: check(server)):.1f} s", flush=True)
