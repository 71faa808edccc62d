#!/usr/bin/env python3
"""Compares the built program's keys of several columns with a plain model of NOTES.md's rules.

usage: PROGRAM=path/to/joinkeys composites.py [EXPORTS]

The model takes only the single-column links and warnings from the program. After a failure,
the export that caused it is in the working folder.
"""
import csv
import itertools
import json
import os
import random
import re
import subprocess
import sys
from collections import Counter
from fractions import Fraction

KEYED = ["depot_id", "Depot ID", "bin_no", "BIN-NO", "shop_id", "shop_no"]
LABELS = ["quantity", "Quantity", "rating"]
BARE = ["id", "code", "row_id"]
TABLES = ["picks", "shops", "stock"]
NUMBERS = ["1", "2", "3", "12", "23", "01", "4", "5"]
TEXTS = ["a", "a,b", "b", "a\0", "\0b", "a\1", '"', "a\nb"]
MISSING = ["", "NULL", " "]
VERDICTS = ["likely", "possible", "not_unique"]


def generate(rng):
    """Returns each table's columns, by name. The tables draw their rows from one list."""
    names = rng.sample(KEYED + LABELS + BARE, 6)
    pools = {name: rng.choice([NUMBERS, NUMBERS, TEXTS])[: rng.choice([2, 3, 5, 8])] for name in names}
    rows = [{name: rng.choice(pools[name]) for name in names} for _ in range(rng.choice([6, 15, 40]))]
    export = {}
    for table in TABLES:
        header = rng.sample(names, rng.randrange(3, 7))
        own = [row for row in rows if rng.random() < 0.85] or rows
        if rng.random() < 0.7:
            key = header[: rng.choice([2, 3])]
            own = list({tuple(row[name] for name in key): row for row in own}.values())
        own = own + rng.choices(own, k=rng.choice([0, 0, 1, 1, 9]))
        gaps = rng.choice([0, 0, 0.05, 0.3])
        export[table] = {
            name: [rng.choice(MISSING) if rng.random() < gaps else row[name] for row in own]
            for name in header
        }
    return export


def values_of(table, columns):
    return Counter(row for row in zip(*(table[c] for c in columns)) if not set(row) & set(MISSING))


def key_state(values):
    extra = sum(values.values()) - len(values)
    return "unique" if values and extra == 0 else "damaged" if 0 < 10 * extra <= len(values) else None


def are_namesakes(a, b):
    return a not in BARE and re.sub("[^a-z]", "", a.lower()) == re.sub("[^a-z]", "", b.lower())


def pair_of(left, right):
    return frozenset([(left["table"], left["column"]), (right["table"], right["column"])])


def qualifying(export, joined, source, target):
    """Yields the verdict, share and pairs of each link from one table to another."""
    ours, theirs = export[source], export[target]
    pairs = [
        (a, b)
        for a in ours
        for b in list(theirs)[:4]
        if are_namesakes(a, b)
        or frozenset([(source, a), (target, b)]) in joined
        and not any(are_namesakes(a, other) for other in theirs)
        and not any(are_namesakes(b, other) for other in ours)
    ]

    def is_weak(a, b):
        is_small = any(set(cells) <= set(NUMBERS + MISSING) for cells in (ours[a], theirs[b]))
        return is_small and are_namesakes(a, b) and b in LABELS and b != list(theirs)[0]

    for chosen in [*itertools.combinations(pairs, 2), *itertools.combinations(pairs, 3)]:
        left, right = zip(*chosen)
        if len(set(left)) + len(set(right)) < 2 * len(chosen) or all(is_weak(*p) for p in chosen):
            continue
        state = key_state(values_of(theirs, right))
        parts = [part for n in range(1, len(right)) for part in itertools.combinations(right, n)]
        part_states = {key_state(values_of(theirs, part)) for part in parts}
        if state is None or "unique" in part_states or state in part_states:
            continue
        values = values_of(ours, left)
        share = Fraction(len(values.keys() & values_of(theirs, right).keys()), len(values) or 1)
        if share >= Fraction(1, 2):
            sound = "likely" if share >= Fraction(9, 10) else "possible"
            yield "not_unique" if state == "damaged" else sound, share, chosen


def links_of(export, joined):
    """Returns the links in the map's order, each as its two ends, its verdict and its pairs."""
    found = {}
    for source, target in itertools.permutations(export, 2):
        for verdict, share, chosen in qualifying(export, joined, source, target):
            pairs = frozenset(frozenset([(source, a), (target, b)]) for a, b in chosen)
            found[source, target, pairs] = verdict, share, *zip(*chosen)

    ranked = []
    for (source, target, pairs), (verdict, share, left, right) in found.items():
        other_verdict, other_share, *_ = found.get((target, source, pairs), (None, 0))
        if other_share > share and (verdict == "not_unique" or other_verdict != "not_unique"):
            continue
        rank = (source, [list(export[source]).index(c) for c in left], VERDICTS.index(verdict), -share)
        rank += (target, [list(export[target]).index(c) for c in right])
        ends = {"table": source, "columns": list(left)}, {"table": target, "columns": list(right)}
        ranked.append((rank, (*ends, verdict, pairs)))
    return [link for _, link in sorted(ranked, key=lambda item: item[0])]


def expected_map(export, links, single_warnings):
    groups, warnings, warned = [], [], set()
    for warning in single_warnings:
        pair = pair_of(warning["left"], warning["right"])
        safe = [link for link in links if link[2] != "not_unique" and pair in link[3]]
        warnings.append({**warning, "instead": [{"source": s, "target": t} for s, t, *_ in safe]})

    for source, target, verdict, pairs in links:
        left, right = (values_of(export[end["table"]], end["columns"]) for end in (source, target))
        rows = len(export[source["table"]][source["columns"][0]])
        missing = rows - sum(left.values())
        shared = left.keys() & right.keys()
        matched, inner = sum(left[v] for v in shared), sum(left[v] * right[v] for v in shared)
        orphans = sorted(left.keys() - shared, key=lambda v: (-left[v], v))
        if not groups or groups[-1]["source"] != source:
            groups.append(dict(source=source, rows=rows, distinct_values=len(left), missing_rows=missing, explanations=[]))
        shown = groups[-1]["explanations"]
        shown.append(dict(
            target=target,
            verdict=verdict,
            cardinality="_to_".join("one" if max(side.values()) == 1 else "many" for side in (left, right)),
            target_values=len(right),
            shared_values=len(shared),
            matched_rows=matched,
            orphan_values=len(orphans),
            orphan_rows=sum(left[v] for v in orphans),
            orphan_examples=[{"values": list(v), "rows": left[v]} for v in orphans[:5]],
            inner_join_rows=inner,
            left_join_rows=missing + sum(left[v] * max(right[v], 1) for v in left),
        ))
        groups[-1]["is_ambiguous"] = sum(e["verdict"] == "likely" for e in shown) >= 2
        if inner > matched and pairs not in warned:
            warned.add(pairs)
            warnings.append(dict(
                left=source,
                right=target,
                shared_values=len(shared),
                left_matched_rows=matched,
                right_matched_rows=sum(right[v] for v in shared),
                inner_join_rows=inner,
                instead=[],
            ))
    return groups, sorted(warnings, key=lambda warning: -warning["inner_join_rows"])


def check(export, *options):
    """Returns the links, once the program has been seen to agree on them."""
    for name, table in export.items():
        with open(f"{name}.csv", "w", newline="") as file:
            csv.writer(file).writerows([table, *zip(*table.values())])
    files = [f"{name}.csv" for name in export]
    report = json.loads(subprocess.check_output([os.environ["PROGRAM"], "--json", *options, *files]))

    singles = [warning for warning in report["warnings"] if "column" in warning["left"]]
    joined = {pair_of(warning["left"], warning["right"]) for warning in singles}
    for group in report["relationships"]:
        shown = [e for e in group["explanations"] if e["verdict"] in VERDICTS]
        joined |= {pair_of(group["source"], e["target"]) for e in shown}

    links = links_of(export, joined)
    groups, warnings = expected_map(export, links, singles)
    assert report["composite_relationships"] == groups, (report["composite_relationships"], groups)
    assert report["warnings"] == warnings, (report["warnings"], warnings)
    return links


def large_export(rng, rows):
    """Its tables take many batches. The key has a few duplicates, and the reference some orphans."""
    stock = [*range(rows), *range(100)]
    picks = [rng.randrange(rows + rows // 50) for _ in range(2 * rows)]
    return {
        "picks": {"BIN-NO": [f"B,{n % 40}" for n in picks], "depot_id": [str(n // 40) for n in picks]},
        "stock": {"depot_id": [str(n // 40) for n in stock], "bin_no": [f"B,{n % 40}" for n in stock]},
    }


def main(exports=1000):
    seen = Counter()
    for seed in range(exports):
        options = ["--coincidences"] if seed % 2 else []
        for source, target, verdict, pairs in check(generate(random.Random(seed)), *options):
            are_named = all(map(are_namesakes, source["columns"], target["columns"]))
            seen[verdict, len(pairs), are_named] += 1

    # The exports have to reach each verdict, with two and three columns, and both kinds of pair.
    assert len(seen) == 12, seen
    assert [link[2] for link in check(large_export(random.Random(1), 200_000))] == ["not_unique"]


if __name__ == "__main__":
    main(*map(int, sys.argv[1:]))
