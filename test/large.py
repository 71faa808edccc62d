#!/usr/bin/env python3
"""Recounts the built program's map of bench/load.py's tables, at a size that Python can manage.

Its largest tables take many batches, so they reach code that small tables never do.
"""
import csv
import json
import os
import subprocess
import sys
from collections import Counter

from recount import check_join, name_of

GENERATOR = os.path.join(os.path.dirname(os.path.abspath(__file__)), "..", "bench", "load.py")


def count_columns(folder):
    """Returns each column's missing rows, and how often it has each value."""
    missing, counts = {}, {}
    for file_name in os.listdir(folder):
        with open(f"{folder}/{file_name}", newline="") as file:
            for heading, *cells in zip(*csv.reader(file)):
                name = file_name.removesuffix(".csv"), heading
                counts[name] = Counter(cells)
                missing[name] = counts[name].pop("", 0) + counts[name].pop("NULL", 0)
    return missing, counts


def check(report, missing, counts):
    def values_of(column):
        return counts[name_of(column)]

    columns = {(table["name"], c["name"]): c for table in report["tables"] for c in table["columns"]}
    assert columns.keys() == counts.keys()
    for name, column in columns.items():
        assert column["distinct_values"] == len(counts[name]), name
        assert column["missing_rows"] == missing[name], name
        assert column["is_unique"] == (max(counts[name].values(), default=0) == 1), name

    linked = {name_of(r["source"]) for r in report["relationships"]}
    assert linked >= {name for name in counts if name[1].endswith("_id")}
    for relationship in report["relationships"]:
        source = values_of(relationship["source"])
        for explanation in relationship["explanations"]:
            target = values_of(explanation["target"])
            check_join(source, target, explanation, explanation["matched_rows"])
            orphans = sorted((-rows, value) for value, rows in source.items() if value not in target)
            assert [(-o["rows"], o["value"]) for o in explanation["orphan_examples"]] == orphans[:5]

    assert report["warnings"]
    for warning in report["warnings"]:
        check_join(values_of(warning["left"]), values_of(warning["right"]), warning, warning["left_matched_rows"])


def check_narrowed(whole, folder):
    """Names every fiftieth table, and picks their part out of the whole map."""
    named = [table["name"] for table in whole["tables"][::50]]

    def is_named(*ends):
        return any(end["table"] in named for end in ends)

    def pair(*ends):
        return frozenset(map(name_of, ends))

    kept = [r for r in whole["relationships"] if is_named(r["source"], *(e["target"] for e in r["explanations"]))]
    multiplying = {
        pair(r["source"], e["target"]) for r in kept for e in r["explanations"] if e["inner_join_rows"] > e["matched_rows"]
    }
    warnings = [w for w in whole["warnings"] if is_named(w["left"], w["right"]) or pair(w["left"], w["right"]) in multiplying]
    assert 0 < len(kept) < len(whole["relationships"]) and 0 < len(warnings) < len(whole["warnings"])

    output = subprocess.check_output([os.environ["PROGRAM"], "--json", folder, *(f"--table={name}" for name in named)])
    assert json.loads(output) == {**whole, "relationships": kept, "warnings": warnings}


for seed, shrink in [(1, 10), (2, 40)]:
    folder = f"load{seed}"
    subprocess.check_call([sys.executable, GENERATOR, folder, str(seed), str(shrink)])
    output = subprocess.check_output([os.environ["PROGRAM"], "--json", folder])
    report = json.loads(output)
    check(report, *count_columns(folder))
    check_narrowed(report, folder)
