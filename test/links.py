#!/usr/bin/env python3
"""Reaches one file in several ways and in every order, and checks what its table is called."""
import itertools
import json
import os
import subprocess

os.makedirs("all/crm")
os.makedirs("only")
for file in ["all/crm/customers.csv", "only/customers.txt"]:
    with open(file, "w") as table:
        table.write("id\n1\n2\n")
for link, target in {
    "all/crm/before.csv": "customers.csv",
    "all/crm/later.csv": "before.csv",
    "all/absolute.csv": os.path.abspath("all/crm/customers.csv"),
    "outside.tsv": "all/crm/customers.csv",
    "latest": "all/crm",
    "only/current.csv": "customers.txt",
}.items():
    os.symlink(target, link)

# The name that each operand gives the table, if it's the only one.
DIRECT = {"all": "crm/customers", "all/crm/customers.csv": "customers"}
LINKED_FOLDERS = {"latest": "customers", "latest/": "customers"}
LINKS = {"outside.tsv": "outside", "all/absolute.csv": "absolute", "all/crm/later.csv": "later"}
NAMES = DIRECT | LINKED_FOLDERS | LINKS


def table_names(*operands):
    output = subprocess.check_output([os.environ["PROGRAM"], "--json", *operands])
    return [table["name"] for table in json.loads(output)["tables"]]


for count in [1, 2, 3]:
    for operands in itertools.permutations(NAMES, count):
        best = next(o for kind in [DIRECT, LINKED_FOLDERS, LINKS] for o in operands if o in kind)
        assert table_names(*operands) == [NAMES[best]], (operands, table_names(*operands))

# A folder's search passes over a .txt file, so only the link reaches it.
assert table_names("only") == ["current"]
assert table_names("only", "only/customers.txt") == ["customers"]
