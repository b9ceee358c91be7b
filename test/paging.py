#!/usr/bin/env python3
"""Pages through full batches on the built server.

Like largest.py, it needs PROGRAM, PORT and an empty folder to run in.
"""
import sys
import time

sys.dont_write_bytecode = True
from largest import MAX_ROWS, Client, compact, row, run, start_server

TABLES = [
    {
        "name": "customers",
        "key": ["email"],
        "required": ["country"],
        "columns": {"email": "caseless", "country": "text", "since": "date", "name": "text"},
    },
    {
        "name": "orders",
        "key": ["id"],
        "columns": {"id": "int", "customer": {"ref": "customers"}, "total": "decimal"},
    },
]


def customers(count):
    return [row("customers", email=f"c{i}", country="GB", since="05/13/2020") for i in range(count)]


def held_orders():
    """5,000 customers with a bad date, and nine orders for each."""
    orders = [row("orders", id=i, customer=f"c{i // 9}", total="9.50") for i in range(45_000)]
    return customers(5_000) + orders


def a_full_batch_is_listed_in_seconds_and_then_shows_a_new_rule():
    client = Client()
    client.stage("b", held_orders())
    started = time.monotonic()
    for after in range(0, MAX_ROWS, 100):
        page, has_more = client.listing(f"REJECTIONS b 100 {after}")
        assert [it["row"] for it in page] == list(range(after + 1, after + 101))
        assert has_more == (after + 100 < MAX_ROWS)
        assert time.monotonic() - started < 10, f"only {after + 100} rows were listed in 10 s"

    assert client.listing("REJECTIONS b 100")[1]
    Client().clean("b", "customers", "since", {"order": "mdy"})
    assert client.reply_to("REJECTIONS b 100 100") == 'OK {"count":0,"more":false}'


server = start_server()
try:
    Client().ask("DEFINE " + compact(TABLES))
    run(a_full_batch_is_listed_in_seconds_and_then_shows_a_new_rule)
finally:
    server.kill()
