#!/usr/bin/env python3
"""Reaches files through symbolic links, and checks which tables are read, and as what."""
import itertools
import json
import os
import subprocess

KEY = "id\n1\n2\n"


def write(path, text=KEY):
    os.makedirs(os.path.dirname(path), exist_ok=True)
    with open(path, "w") as table:
        table.write(text)


def link(targets):
    for path, target in targets.items():
        os.makedirs(os.path.dirname(path) or ".", exist_ok=True)
        os.symlink(target, path)


def run(*arguments):
    return subprocess.run([os.environ["PROGRAM"], *arguments], capture_output=True)


def table_names(*operands):
    result = run("--json", *operands)
    assert result.returncode == 0, (operands, result.stderr)
    return [table["name"] for table in json.loads(result.stdout)["tables"]]


def check_direct_name_wins():
    """Reaches one file in several ways, in every order."""
    write("all/crm/customers.csv")
    link({
        "all/crm/before.csv": "customers.csv",
        "all/crm/later.csv": "before.csv",
        "all/absolute.csv": os.path.abspath("all/crm/customers.csv"),
        "outside.tsv": "all/crm/customers.csv",
        "latest": "all/crm",
    })

    # The name that each operand gives the table, if it's the only one.
    direct = {"all": "crm/customers", "all/crm/customers.csv": "customers"}
    linked_folders = {"latest": "customers", "latest/": "customers"}
    links = {"outside.tsv": "outside", "all/absolute.csv": "absolute", "all/crm/later.csv": "later"}
    names = direct | linked_folders | links

    for count in [1, 2, 3]:
        for operands in itertools.permutations(names, count):
            best = next(o for kind in [direct, linked_folders, links] for o in operands if o in kind)
            assert table_names(*operands) == [names[best]], (operands, table_names(*operands))


def check_link_is_only_way():
    """A folder's search passes over a .txt file, so only the link reaches it."""
    write("only/customers.txt")
    link({"only/current.csv": "customers.txt"})
    assert table_names("only") == ["current"]
    assert table_names("only", "only/customers.txt") == ["customers"]


def check_linked_key_is_no_rival():
    write("shop/customers.csv")
    write("shop/orders.csv", "customer_id\n1\n1\n")
    link({"shop/current.csv": "customers.csv"})
    result = run("shop")
    assert result.returncode == 0, result
    assert b"2 tables" in result.stdout and b"-> customers.id: likely" in result.stdout, result


def check_dangling_link_is_skipped():
    write("tables/customers.csv")
    link({"tables/broken.csv": "nowhere.csv"})
    result = run("tables")
    assert result.returncode == 1, result
    assert b"skipped tables/broken.csv: no such file or folder" in result.stderr, result


def check_links_between_folders():
    """Each link is a repeat if it ends at a table that's read, and any other is still reported."""
    for path in ["x/a/orders.csv", "x/a/old/shops.csv", "x/a/.private.csv", "x/unnamed/staff.csv", "far/away/x.csv"]:
        write(path)
    link({"x/b/away": "../../far/away", "current": "x/b"})

    link({
        "x/b/latest.csv": "../a/orders.csv",
        "x/b/absolute.csv": os.path.abspath("x/a/old/shops.csv"),
        "x/b/untidy.csv": "./..//a/./old/shops.csv",
        "x/b/deep/down.csv": "../../a/orders.csv",
        "x/b/beside.csv": "latest.csv",
        "x/c/chain.csv": "../b/beside.csv",
        "x/a/back.csv": "../c/chain.csv",
        os.fsdecode(b"x/b/caf\xe9.csv"): "latest.csv",
        "x/c/latin.csv": os.fsdecode(b"../b/caf\xe9.csv"),
    })
    expect_in_every_order(skipped=[])

    refused = {
        "x/b/outside.csv": "../unnamed/staff.csv",
        "x/c/far.csv": "../b/outside.csv",
        "x/b/hidden.csv": "../a/.private.csv",
        "x/b/dangling.csv": "../a/gone.csv",
        "x/b/ping.csv": "../c/pong.csv",
        "x/c/pong.csv": "../b/ping.csv",
        # This only looks as if it led to x/a/orders.csv.
        "x/b/detour.csv": "away/../../a/orders.csv",
    }
    link(refused)
    expect_in_every_order(skipped=refused)


def expect_in_every_order(skipped):
    for named in [
        ["x/a", "x/b", "x/c"],
        [os.path.abspath("x/a"), "current", "./x/c/"],
        ["x/a/orders.csv", "x/a", "x/b", "x/b/deep", "x/c"],
    ]:
        for operands in itertools.permutations(named):
            result = run("--json", *operands)
            found = json.loads(result.stdout)
            assert sorted(table["name"] for table in found["tables"]) == ["old/shops", "orders"], operands
            reported = sorted(os.path.basename(item["file"]) for item in found["skipped"])
            assert reported == sorted(map(os.path.basename, skipped)), (operands, reported)
            assert result.returncode == (1 if skipped else 0), operands
            assert skipped or not result.stderr, result.stderr


if __name__ == "__main__":
    check_direct_name_wins()
    check_link_is_only_way()
    check_linked_key_is_no_rival()
    check_dangling_link_is_skipped()
    check_links_between_folders()
