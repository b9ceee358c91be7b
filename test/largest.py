#!/usr/bin/env python3
"""Runs the largest batches, many clients and a kill against the built server."""
import random
import string
import sys
from concurrent.futures import ThreadPoolExecutor

sys.dont_write_bytecode = True
from harness import MAX_BYTES, MAX_ROWS, compact, counts, row, run, seconds_for

MAX_RULE_BYTES = 1 << 20
LONG_NAME = "w" * 64

TABLES = [
    {
        "name": "people",
        "key": ["id"],
        "columns": {"id": "int", "boss": {"ref": "people"}, "born": "date", "note": "text"},
    },
    {
        "name": LONG_NAME,
        "key": ["id"],
        "columns": {"id": "int", **{name: {"ref": LONG_NAME} for name in string.ascii_letters}},
    },
]


def with_tables(server):
    client = server.connect()
    client.define(TABLES)
    return client


def shuffled_chain():
    """Everyone's boss is the person before, and the first row is for the person at the top."""
    below = [row("people", id=i, boss=i - 1, note="x" * 290) for i in range(1, MAX_ROWS)]
    random.Random(1).shuffle(below)
    return [row("people", id=0), *below]


def one_fault_holds_a_full_batch_until_it_is_repaired(server):
    client = with_tables(server)
    top, *below = shuffled_chain()
    client.stage("chain", [row("people", id=0, born="never"), *below])
    assert client.ask("STATUS chain") == counts(rejected=MAX_ROWS)

    rejections = client.all_pages("REJECTIONS chain", "row")
    assert [(it["row"], it["root"]) for it in rejections] == [(i + 1, 1) for i in range(MAX_ROWS)]
    assert [it["holds"] for it in client.all_pages("CAUSES chain", "row")] == [MAX_ROWS - 1]

    client.ask(f"REPAIR chain 1 {top}")
    assert client.ask("COMMIT chain") == counts(inserted=MAX_ROWS)


def the_longest_row_holds_a_full_batch_after_a_kill(server):
    """Its key comes last, and the rest of the batch's rows and bytes depend on it."""
    below = [row("people", id=-3 - i, boss=-2) for i in range(MAX_ROWS - 1)]
    room = MAX_BYTES - sum(map(len, below)) - len(row("people", note="", id=-2))
    with_tables(server).stage("long", [*below, row("people", note="y" * room, id=-2)])
    server.kill()
    server.start()

    client = server.connect()
    [cause] = client.all_pages("CAUSES long", "row")
    assert (cause["row"], cause["holds"], cause["line"]) == (MAX_ROWS, MAX_ROWS - 1, None)
    assert client.ask(f"COMMIT long {MAX_ROWS}") == counts(rejected=MAX_ROWS)


def a_line_far_over_the_limit_is_refused(server):
    client = with_tables(server)
    client.ask("OPEN endless")
    client.stream.write(b"SEND endless 1 2\n")
    for _ in range(32):
        client.stream.write(b"y" * MAX_BYTES)
    assert client.reply_to("\nDISCARD endless").startswith("ERR limit")
    assert client.ask("STATUS endless") == counts()


def a_second_load_after_a_kill_changes_nothing(server):
    client = with_tables(server)
    client.stage("chain", shuffled_chain())
    assert client.ask("COMMIT chain") == counts(inserted=MAX_ROWS)
    server.kill()
    server.start()

    client = server.connect()
    client.ask("DISCARD chain")
    client.stage("chain", shuffled_chain()[::-1])
    assert client.ask("COMMIT chain") == counts(unchanged=MAX_ROWS)
    records = client.all_pages("RECORDS people", "key")
    assert sorted(it["key"] for it in records) == list(range(MAX_ROWS))


def every_row_disputes_one_record(server):
    client = with_tables(server)
    client.stage("dispute", [row("people", id=-1, boss=-1, note=i) for i in range(MAX_ROWS)])
    assert client.ask(f"COMMIT dispute {MAX_ROWS}") == counts(rejected=MAX_ROWS)


def a_batch_of_nothing_but_references(server):
    """These rows grow the most when they're parsed and stored."""
    client = with_tables(server)
    references = dict.fromkeys(string.ascii_letters, 0)
    size = MAX_BYTES // len(row(LONG_NAME, id=MAX_ROWS, **references))
    client.stage("wide", [row(LONG_NAME, id=i, **references) for i in range(size)])
    assert client.ask("COMMIT wide") == counts(inserted=size)


def many_clients_load_the_same_rows(server):
    owner = with_tables(server)
    owner.stage("bosses", shuffled_chain())
    assert owner.ask("COMMIT bosses") == counts(inserted=MAX_ROWS)
    lines = [row("people", id=MAX_ROWS + i, boss=i) for i in range(5_000)]

    def load(number):
        client = server.connect()
        client.stage(f"race-{number}", lines)
        client.ask(f"STATUS race-{number}")
        return client.ask(f"COMMIT race-{number}")

    with ThreadPoolExecutor(12) as pool:
        results = sorted(pool.map(load, range(12)), key=lambda it: it["unchanged"])
    assert results == [counts(inserted=5_000)] + [counts(unchanged=5_000)] * 11


def rules_cure_a_full_batch(server):
    client = with_tables(server)
    ids = [f"#{10**6 + i:,}" for i in range(MAX_ROWS)]
    born = ["12/31/1999", *["N/A"] * (MAX_ROWS - 1)]
    lines = [
        row("people", id=ids[i], boss=ids[i - 1], born=born[i], note="x" * 260)
        for i in range(MAX_ROWS)
    ]
    client.stage("untidy", lines)
    client.clean("untidy", "people", "id", {"point": ".", "unit": "#"})
    client.clean("untidy", "people", "born", {"replace": {"n/a": None}})
    [group], _ = client.listing("SUMMARY untidy")
    assert (group["column"], group["roots"], group["holds"]) == ("born", 1, MAX_ROWS - 1)

    client.clean("untidy", "people", "born", {"replace": {"n/a": None}, "order": "mdy"})
    assert client.ask("COMMIT untidy") == counts(inserted=MAX_ROWS)
    assert client.ask("GET people 1000000")["values"]["born"] == "1999-12-31"


def defaults_fill_a_full_batch_and_a_second_load_keeps_them(server):
    client = with_tables(server)
    lines = [row("people", id=2 * 10**6 + i, born=" ", note="x" * 290) for i in range(MAX_ROWS)]
    for expected in [counts(inserted=MAX_ROWS), counts(unchanged=MAX_ROWS)]:
        client.stage("gaps", lines)
        client.clean("gaps", "people", "born", {"default": "1999/12/31"})
        client.clean("gaps", "people", "boss", {"default": "2000000"})
        assert client.ask("COMMIT gaps") == expected
        client.ask("DISCARD gaps")
    values = client.ask("GET people 2049999")["values"]
    assert (values["born"], values["boss"]) == ("1999-12-31", 2 * 10**6)


def every_row_has_a_cause_of_its_own(server):
    client = with_tables(server)
    client.stage("odd", [row("people", id=i, **{f"{i:0300}": 0}) for i in range(MAX_ROWS)])
    groups, has_more = client.listing("SUMMARY odd 1000")
    assert has_more and [it["first"] for it in groups] == list(range(1, 1001))


def every_column_has_a_rule(server):
    client = server.connect()
    names = [f"{i:02}" for i in range(100)]
    tables = [{"name": it, "key": names, "columns": dict.fromkeys(names, "int")} for it in names]
    for table in tables:
        client.define([table])
    client.ask("OPEN b")

    rule = {"replace": {"x": "1" * 84}}
    rules = [{"table": table, "column": it, "rule": rule} for table in names for it in names]
    assert 0.99 < len(rules) * len(compact(rule)) / MAX_RULE_BYTES <= 1
    with ThreadPoolExecutor(8) as pool:
        shares = [(server.connect(), rules[i::8]) for i in range(8)]
        list(pool.map(lambda share: [share[0].clean("b", **it) for it in share[1]], shares))
    assert client.listing("RULES b") == (rules, False)


def nested_tables(widths):
    """Each table's key is that many references to the one before, and `top` refers to the last.

    Returns the tables, and a row of `top`.
    """
    tables, column_type, key = [], "int", 0
    for level, width in enumerate(widths):
        name, parts = f"t{level}".ljust(64, "t"), [f"k{i}" for i in range(width)]
        tables.append({"name": name, "key": parts, "columns": dict.fromkeys(parts, column_type)})
        column_type, key = {"ref": name}, [key] * width if width > 1 else key

    columns = {"id": "int", **dict.fromkeys(string.ascii_letters, column_type)}
    tables.append({"name": "top", "key": ["id"], "columns": columns})
    return tables, row("top", id=0, **dict.fromkeys(string.ascii_letters, key))


def review_time(server, tables, line, rules=()):
    """The best of three times for reviewing a MiB of this line."""
    client = server.connect_to_new_account()
    client.define(tables)
    size = (1 << 20) // len(line)
    client.stage("b", [line] * size)
    for rule in rules:
        client.clean("b", *rule)

    def review():
        assert client.ask("STATUS b") == counts(rejected=size)

    return min(seconds_for(review) for _ in range(3))


def costly_shapes():
    """The deepest and widest keys, drawn ones, and malformed or long lines to pick a key out of."""
    yield nested_tables([1] * 99)
    yield nested_tables([1] * 98 + [100])
    yield nested_tables([100] + [1] * 98)
    yield nested_tables([2] * 8)

    rng = random.Random(1)
    for _ in range(6):
        widths = [rng.randint(2, 4) for _ in range(rng.randint(0, 4))] + [1] * rng.randint(0, 95)
        rng.shuffle(widths)
        yield nested_tables(widths)

    tables, _ = nested_tables([100])
    for member in [",", '"",', '"k99",']:
        for count in [10_000, 170_000]:
            yield tables, tables[0]["name"] + " {" + member * count
    for member in ['"":', '"k99":0', "[", '"k99":[[0]]']:
        yield tables, tables[0]["name"] + " {" + member * 90_000


def no_shape_costs_much_more_for_its_size(server):
    """Other accounts' writes wait while a commit reads its rows."""
    plain = review_time(server, *nested_tables([1]))
    for i, shape in enumerate(costly_shapes(), 1):
        ratio = review_time(server, *shape) / plain
        assert ratio < 8, (i, ratio)


def a_chain_of_rules_does_not_cost_much_more(server):
    """Each of 98 tables in a chain replaces every part of a wide key, and many other names too."""
    plain = review_time(server, *nested_tables([1]))
    tables, line = nested_tables([1] * 98 + [100])
    rules = [
        (table["name"], "k0", {"replace": {"0": "0", **{f"{i}x{j}": "" for j in range(800)}}})
        for i, table in enumerate(tables[:98])
    ]
    ratio = review_time(server, tables, line, rules) / plain
    assert ratio < 8, ratio


run(
    one_fault_holds_a_full_batch_until_it_is_repaired,
    the_longest_row_holds_a_full_batch_after_a_kill,
    a_line_far_over_the_limit_is_refused,
    a_second_load_after_a_kill_changes_nothing,
    every_row_disputes_one_record,
    a_batch_of_nothing_but_references,
    many_clients_load_the_same_rows,
    rules_cure_a_full_batch,
    defaults_fill_a_full_batch_and_a_second_load_keeps_them,
    every_row_has_a_cause_of_its_own,
    every_column_has_a_rule,
    no_shape_costs_much_more_for_its_size,
    a_chain_of_rules_does_not_cost_much_more,
)
