#!/usr/bin/env python3
"""Gives every row of a full batch 99 defaults. It would take test/largest.py past a minute.

Like that script, it needs PROGRAM, PORT and an empty folder to run in.
"""
import sys
from pathlib import Path

sys.dont_write_bytecode = True
sys.path.insert(0, str(Path(__file__).resolve().parent.parent / "test"))
from largest import MAX_ROWS, Client, compact, counts, row, run, start_server


def every_row_gets_the_most_defaults():
    client = Client()
    names = [f"c{i}" for i in range(99)]
    columns = dict.fromkeys(["id", *names], "int")
    client.ask("DEFINE " + compact([{"name": "bare", "key": ["id"], "columns": columns}]))
    client.stage("bare", [row("bare", id=i) for i in range(MAX_ROWS)])
    for name in names:
        client.clean("bare", "bare", name, {"default": "7".zfill(100)})
    assert client.ask("STATUS bare") == counts(inserted=MAX_ROWS)
    assert client.reply_to("COMMIT bare").startswith("ERR limit an account's records")
    assert client.listing("RECORDS bare") == ([], False)


server = start_server()
try:
    run(every_row_gets_the_most_defaults)
finally:
    server.kill()
