#!/usr/bin/env python3
"""Gives every row of a full batch 99 defaults. It would take test/largest.py past a minute."""
import sys
from pathlib import Path

sys.dont_write_bytecode = True
sys.path.insert(0, str(Path(__file__).resolve().parent.parent / "test"))
from harness import MAX_ROWS, counts, row, run


def every_row_gets_the_most_defaults(server):
    client = server.connect()
    names = [f"c{i}" for i in range(99)]
    columns = dict.fromkeys(["id", *names], "int")
    client.define([{"name": "bare", "key": ["id"], "columns": columns}])
    client.stage("bare", [row("bare", id=i) for i in range(MAX_ROWS)])
    for name in names:
        client.clean("bare", "bare", name, {"default": "7".zfill(100)})
    assert client.ask("STATUS bare") == counts(inserted=MAX_ROWS)
    assert client.reply_to("COMMIT bare").startswith("ERR limit an account's records")
    assert client.listing("RECORDS bare") == ([], False)


run(every_row_gets_the_most_defaults)
