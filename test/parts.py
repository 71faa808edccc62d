#!/usr/bin/env python3
"""Maps tables that are split into parts, so that most values are orphans of most links.

The examples of orphans must be exact, and mustn't cost much more than the rest of the map.
"""
import itertools
import json
import os
import random
import resource
import subprocess
import uuid
from collections import Counter

PARTS = 100
ROWS = 6000
MAX_SLOWDOWN = 8

rng = random.Random(1)


def split(values):
    return [values[start : start + ROWS] for start in range(0, len(values), ROWS)]


def shuffled(values):
    return rng.sample(values, len(values))


def run(*arguments):
    """Returns the map, and its processor time, which other work on the machine hardly changes."""
    before = resource.getrusage(resource.RUSAGE_CHILDREN)
    output = subprocess.check_output([os.environ["PROGRAM"], "--json", *arguments])
    after = resource.getrusage(resource.RUSAGE_CHILDREN)
    return json.loads(output), after.ru_utime + after.ru_stime - before.ru_utime - before.ru_stime


def check(folder, orders, payments):
    counts = {}
    for table, column, parts in [("orders", "id", orders), ("payments", "order_id", payments)]:
        os.makedirs(f"{folder}/{table}")
        for number, values in enumerate(parts):
            name = f"{table}/part-{number:05}"
            counts[name] = Counter(values)
            with open(f"{folder}/{name}.csv", "w") as file:
                file.write("\n".join([column, *values, ""]))

    _, plain_time = run("--orphans", "0", folder)
    whole, whole_time = run(folder)
    _, narrowed_time = run("--table", "payments/part-00000", folder)

    assert sum(len(r["explanations"]) for r in whole["relationships"]) >= PARTS * PARTS
    for relationship in whole["relationships"]:
        ranked = sorted((-rows, value) for value, rows in counts[relationship["source"]["table"]].items())
        for explanation in relationship["explanations"]:
            target = counts[explanation["target"]["table"]]
            orphans = list(itertools.islice((item for item in ranked if item[1] not in target), 5))
            assert [(-o["rows"], o["value"]) for o in explanation["orphan_examples"]] == orphans, explanation

    slowdown = max(whole_time, narrowed_time) / plain_time
    print(f"{folder}: the examples make it {slowdown:.1f} times as slow", flush=True)
    return slowdown


uuids = [str(uuid.UUID(int=rng.getrandbits(128))) for _ in range(PARTS * ROWS)]
numbers = [str(10_000_000 + n) for n in range(PARTS * ROWS)]
texts = [f"{rng.getrandbits(48):x}@example.test" for _ in range(PARTS * ROWS)]

# These come before any other value as examples, but every part has them.
commonest = [f"guest {n}" for n in range(30)]
earliest = [f"#{n}" for n in range(30)]

slowdowns = [
    check("uuids", split(uuids), split(shuffled(uuids))),
    check("ranges", split(numbers), split(shuffled(numbers))),
    check(
        "shared",
        [part + commonest + earliest for part in split(texts)],
        [part + 2 * commonest + earliest for part in split(shuffled(texts))],
    ),
]
assert max(slowdowns) <= MAX_SLOWDOWN
