#!/usr/bin/env python3
"""Reaches files in several ways and in every order, and checks which tables are read, and as what."""
import itertools
import json
import os
import subprocess

os.makedirs("all/crm")
os.makedirs("only")
for file in ["all/crm/customers.csv", "only/customers.txt"]:
    with open(file, "w") as table:
        table.write("id\n1\n2\n")
for link, target in {
    "all/crm/before.csv": "customers.csv",
    "all/crm/later.csv": "before.csv",
    "all/absolute.csv": os.path.abspath("all/crm/customers.csv"),
    "outside.tsv": "all/crm/customers.csv",
    "latest": "all/crm",
    "only/current.csv": "customers.txt",
}.items():
    os.symlink(target, link)

# The name that each operand gives the table, if it's the only one.
DIRECT = {"all": "crm/customers", "all/crm/customers.csv": "customers"}
LINKED_FOLDERS = {"latest": "customers", "latest/": "customers"}
LINKS = {"outside.tsv": "outside", "all/absolute.csv": "absolute", "all/crm/later.csv": "later"}
NAMES = DIRECT | LINKED_FOLDERS | LINKS


def table_names(*operands):
    output = subprocess.check_output([os.environ["PROGRAM"], "--json", *operands])
    return [table["name"] for table in json.loads(output)["tables"]]


for count in [1, 2, 3]:
    for operands in itertools.permutations(NAMES, count):
        best = next(o for kind in [DIRECT, LINKED_FOLDERS, LINKS] for o in operands if o in kind)
        assert table_names(*operands) == [NAMES[best]], (operands, table_names(*operands))

# A folder's search passes over a .txt file, so only the link reaches it.
assert table_names("only") == ["current"]
assert table_names("only", "only/customers.txt") == ["customers"]

# Links cross between folders here. Each is a repeat if it ends at a table that's read, and any
# other is still reported.
for folder in ["x/a/old", "x/b/deep", "x/c", "x/unnamed"]:
    os.makedirs(folder)
for file in ["x/a/orders.csv", "x/a/old/shops.csv", "x/a/.private.csv", "x/unnamed/staff.csv"]:
    with open(file, "w") as table:
        table.write("id\n1\n2\n")
REPEATS = {
    "x/b/latest.csv": "../a/orders.csv",
    "x/b/absolute.csv": os.path.abspath("x/a/old/shops.csv"),
    "x/b/untidy.csv": "./..//a/./old/shops.csv",
    "x/b/deep/down.csv": "../../a/orders.csv",
    "x/b/beside.csv": "latest.csv",
    "x/c/chain.csv": "../b/beside.csv",
    "x/a/back.csv": "../c/chain.csv",
    os.fsdecode(b"x/b/caf\xe9.csv"): "latest.csv",
    "x/c/latin.csv": os.fsdecode(b"../b/caf\xe9.csv"),
}
REFUSED = {
    "x/b/outside.csv": "../unnamed/staff.csv",
    "x/c/far.csv": "../b/outside.csv",
    "x/b/hidden.csv": "../a/.private.csv",
    "x/b/dangling.csv": "../a/gone.csv",
    "x/b/ping.csv": "../c/pong.csv",
    "x/c/pong.csv": "../b/ping.csv",
    # This only looks as if it led to x/a/orders.csv.
    "x/b/detour.csv": "away/../../a/orders.csv",
}
os.symlink("../../all/crm", "x/b/away")
os.symlink("x/b", "current")


def check_crossings(links, skipped):
    for link, target in links.items():
        os.symlink(target, link)
    for named in [
        ["x/a", "x/b", "x/c"],
        [os.path.abspath("x/a"), "current", "./x/c/"],
        ["x/a/orders.csv", "x/a", "x/b", "x/b/deep", "x/c"],
    ]:
        for operands in itertools.permutations(named):
            run = subprocess.run([os.environ["PROGRAM"], "--json", *operands], capture_output=True)
            found = json.loads(run.stdout)
            assert sorted(table["name"] for table in found["tables"]) == ["old/shops", "orders"], operands
            reported = sorted(os.path.basename(item["file"]) for item in found["skipped"])
            assert reported == sorted(map(os.path.basename, skipped)), (operands, reported)
            assert run.returncode == (1 if skipped else 0), operands
            assert skipped or not run.stderr, run.stderr


check_crossings(REPEATS, [])
check_crossings(REFUSED, REFUSED)
