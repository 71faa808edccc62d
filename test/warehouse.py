#!/usr/bin/env python3
"""Generates a warehouse with known links, and checks the built program's map of it.

usage: PROGRAM=path/to/joinkeys warehouse.py [TABLES [MOST_ROWS]]

The tables are left in ./warehouse, where they can be used for timing.
"""
import csv
import functools
import json
import os
import random
import subprocess
import sys
import time
from collections import Counter

from recount import check_join, name_of

KEY_STYLES = [
    lambda table, n: str(n + 1),
    lambda table, n: f"{n + 1:07}",
    lambda table, n: f"T{table}-{n}",
    lambda table, n: f"{(table << 32 | n) * 0x9E3779B97F4A7C15F39CC0605CEDC835 % 2**128:032x}",
]
TEXT_STYLES = (2, 3)


def key(table, n):
    return KEY_STYLES[table % 4](table, n)


def reference(rng, target, target_rows):
    """Returns one of the target's keys, or now and then an orphan or a missing value."""
    if rng.random() < 0.02:
        return rng.choice(["", "NULL"])
    return key(target, int(rng.random() * target_rows * 1.01))


def generate(table_count, most_rows):
    """Writes the tables, and returns the target of each column that was planted as a reference."""
    rng = random.Random(1)
    sizes = [int(most_rows * rng.random() ** 2) + 50 for _ in range(table_count)]
    planted = {}
    os.makedirs("warehouse")
    for table, size in enumerate(sizes):
        rows = range(size)
        columns = {
            "id": [key(table, n) for n in rows],
            "position": list(rows),
            "quantity": rng.choices(range(1, 20), k=size),
            "amount": [f"{rng.random() * 1000:.2f}" for _ in rows],
            "created": rng.choices([f"2026-03-{day:02}" for day in range(1, 32)], k=size),
            "status": rng.choices(["new", "paid", "sent", "lost"], k=size),
            "note": [f'row {n}, "table" {table}\nend' if n % 9 == 0 else "" for n in rows],
        }
        if table % 25 == 0:
            columns["id"][-3:] = columns["id"][:3]
        for link, target in enumerate(rng.sample(range(table), min(table, 3))):
            # Text keys have to be found with no help from the name.
            name = f"x{table}_{link}" if target % 4 in TEXT_STYLES else f"entity{target}_id"
            columns[name] = [reference(rng, target, sizes[target]) for _ in rows]
            planted[f"entity{table}", name] = (f"entity{target}", "id")
        with open(f"warehouse/entity{table}.csv", "w", newline="") as file:
            csv.writer(file).writerows([columns, *zip(*columns.values())])
    return planted


@functools.cache
def counts(table, column):
    with open(f"warehouse/{table}.csv", newline="") as file:
        rows = csv.reader(file)
        at = next(rows).index(column)
        return Counter(row[at] for row in rows if row[at] not in ("", "NULL"))


def check(report, planted):
    best = {name_of(r["source"]): name_of(r["explanations"][0]["target"]) for r in report["relationships"]}
    assert best == planted, sorted(best.items() ^ planted.items())[:10]

    for relationship in report["relationships"]:
        source = counts(*name_of(relationship["source"]))
        for explanation in relationship["explanations"]:
            target = counts(*name_of(explanation["target"]))
            check_join(source, target, explanation, explanation["matched_rows"])
            assert explanation["orphan_rows"] == sum(source[v] for v in source.keys() - target.keys())
            assert (explanation["verdict"] == "not_unique") == (max(target.values()) > 1), explanation

    assert report["warnings"]
    for warning in report["warnings"]:
        left, right = counts(*name_of(warning["left"])), counts(*name_of(warning["right"]))
        check_join(left, right, warning, warning["left_matched_rows"])


def main(table_count=200, most_rows=3000):
    planted = generate(table_count, most_rows)
    start = time.monotonic()
    output = subprocess.check_output([os.environ["PROGRAM"], "--json", "warehouse"])
    print(f"mapped {table_count} tables in {time.monotonic() - start:.2f} s", flush=True)
    check(json.loads(output), planted)


if __name__ == "__main__":
    main(*map(int, sys.argv[1:]))
