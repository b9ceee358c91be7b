#!/usr/bin/env python3
"""Pages through full batches on the built server."""
import itertools
import sys
import time

sys.dont_write_bytecode = True
from harness import MAX_ROWS, row, run, seconds_for

TABLES = [
    {
        "name": "customers",
        "key": ["email"],
        "required": ["country"],
        "columns": {"email": "caseless", "country": "text", "since": "date", "name": "text"},
    },
    {
        "name": "orders",
        "key": ["id"],
        "columns": {"id": "int", "customer": {"ref": "customers"}, "total": "decimal"},
    },
]

NOTES = [f"note{i}" for i in range(11)]
WIDE_ORDERS = {
    **TABLES[1],
    "name": "wide",
    "columns": {**TABLES[1]["columns"], **dict.fromkeys(NOTES, "text")},
}


def customers(count):
    return [row("customers", email=f"c{i}", country="GB", since="05/13/2020") for i in range(count)]


def held_orders():
    """5,000 customers with a bad date, and nine orders for each."""
    orders = [row("orders", id=i, customer=f"c{i // 9}", total="9.50") for i in range(45_000)]
    return customers(5_000) + orders


def a_full_batch_is_listed_in_seconds_and_then_shows_a_new_rule(server):
    client = server.connect()
    client.define(TABLES)
    client.stage("b", held_orders())
    started = time.monotonic()
    for after in range(0, MAX_ROWS, 100):
        page, has_more = client.listing(f"REJECTIONS b 100 {after}")
        assert [it["row"] for it in page] == list(range(after + 1, after + 101))
        assert has_more == (after + 100 < MAX_ROWS)
        assert time.monotonic() - started < 10, f"only {after + 100} rows were listed in 10 s"

    assert client.listing("REJECTIONS b 100")[1]
    server.connect().clean("b", "customers", "since", {"order": "mdy"})
    assert client.reply_to("REJECTIONS b 100 100") == 'OK {"count":0,"more":false}'


def held_wide_orders():
    cells = {"total": "9.50", **dict.fromkeys(NOTES, "a short note")}
    orders = [row("wide", id=i, customer=f"c{i // 9}", **cells) for i in range(45_000)]
    return customers(5_000) + orders


def no_listing_costs_a_review_for_each_page(server):
    """Whatever comes between its 500 pages, if that can't change them."""
    client, neighbor = server.connect(), server.connect_to_new_account()
    numbers = itertools.count(1)
    client.define([*TABLES, WIDE_ORDERS])
    client.stage("wide", held_wide_orders())
    client.stage("dates", customers(MAX_ROWS))
    client.stage("small", ["x"])
    neighbor.stage("wide", ["x"])
    between_pages = {
        "nothing": lambda: None,
        "another batch's page": lambda: client.listing("ROWS small"),
        "another batch's upload": lambda: client.ask(f"SEND small {next(numbers) + 1} 1\nx"),
        "another account's commit": lambda: neighbor.ask("COMMIT wide 1"),
    }

    for request in ["REJECTIONS wide", "ROWS wide", "CAUSES dates"]:
        review = min(seconds_for(lambda: client.ask(f"STATUS {request.split()[1]}")) for _ in "123")
        for name, between in between_pages.items():
            spent = 0
            for after in range(0, MAX_ROWS, 100):
                between()
                if after % 5_000 == 0:
                    reader = server.connect()
                spent += seconds_for(lambda: reader.listing(f"{request} 100 {after}"))
                assert spent < 100 * review, f"{request} cost 100 reviews by row {after}: {name}"


run(
    a_full_batch_is_listed_in_seconds_and_then_shows_a_new_rule,
    no_listing_costs_a_review_for_each_page,
)
