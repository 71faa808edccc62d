"""Writes a load for timing: 600 tables, with about 14 million rows and 1.4 GB in all.

Each table has a key, three references, and a status, a quantity, an amount, a time and a note.

usage: python3 bench/load.py FOLDER [SEED [SHRINK]]

An even seed writes the tables another way, so that tuning doesn't fit one export's habits: with
CR LF, NULL, shuffled keys, rising times, far-off orphans and notes from a short list.
SHRINK divides the number of rows in every table.
"""
import multiprocessing
import os
import random
import sys
import time

FOLDER = sys.argv[1]
SEED = int(sys.argv[2]) if len(sys.argv) > 2 else 1
SHRINK = int(sys.argv[3]) if len(sys.argv) > 3 else 1
IS_VARIANT = SEED % 2 == 0

AREAS = """sales billing stock retail online partner vendor staff fleet claim loan policy travel
    clinic campus energy media legal support market freight rental survey payroll audit""".split()
THINGS = """order invoice account item batch contract ticket visit route asset payment refund
    shipment product region branch agent device session booking quote review plan event""".split()
STATUSES = ["new", "active", "pending", "shipped", "closed", "cancelled"]
WORDS = "call back late urgent checked by the customer, see attached fragile paid twice".split()

plan = random.Random(SEED)
NAMES = plan.sample([f"{area}_{thing}" for area in AREAS for thing in THINGS], 600)
SIZES = [2_000_000] * 3 + [100_000] * 60 + [int(10 * 2500 ** plan.random()) for _ in range(537)]
SIZES = [max(size // SHRINK, 10) for size in SIZES]
MUCH_USED = [0, 3, 4, 5, 6] + plan.sample(range(63, 600), 15)


def key(table, n):
    style = (table + 1) % 4
    if style == 0:
        return str(n + 1)
    if style == 1:
        return f"{n + 1:010}" if IS_VARIANT else f"{n + 1:08}"
    if style == 2:
        prefix = NAMES[table][:3].upper()
        return f"{prefix}{table}-{n + 1}" if IS_VARIANT else f"{prefix}{table}-{n + 1:07}"
    bits = ((table << 40 | n) + 1) * 0x9E3779B97F4A7C15F39CC0605CEDC835 % 2**128
    digits = f"{(bits ^ bits >> 61) * 0xD1342543DE82EF95DA942042E4DD58B5 % 2**128:032x}"
    return f"{digits[:8]}-{digits[8:12]}-{digits[12:16]}-{digits[16:20]}-{digits[20:]}"


def reference(rng, target):
    chance = rng.random()
    if chance < 0.03:
        return "NULL" if IS_VARIANT else ""
    if chance < 0.04:
        far_off = 9_000_000 + rng.randrange(1_000_000)
        return key(target, far_off if IS_VARIANT else SIZES[target] + rng.randrange(SIZES[target]))
    return key(target, int(rng.random() * SIZES[target]))


def note(rng):
    if rng.random() < 0.9:
        return '""' if IS_VARIANT else ""
    if IS_VARIANT:
        return f'"{rng.choice(WORDS)}, said ""the desk"""'
    return f'"{" ".join(rng.choices(WORDS, k=3))}, ref {rng.randrange(100_000)}"'


def timestamp(rng, row):
    if IS_VARIANT:
        return time.strftime("%Y-%m-%dT%H:%M:%SZ", time.gmtime(1_600_000_000 + 40 * row + rng.randrange(60)))
    return time.strftime("%Y-%m-%d %H:%M:%S", time.gmtime(1_600_000_000 + rng.randrange(150_000_000)))


def write(table):
    rng = random.Random(SEED * 1000 + table)
    targets = [rng.choice([other for other in MUCH_USED if other != table])]
    targets += rng.sample([other for other in range(600) if other not in (table, targets[0])], 2)
    numbers = list(range(SIZES[table]))
    if IS_VARIANT:
        rng.shuffle(numbers)
    with open(f"{FOLDER}/{NAMES[table]}s.csv", "w", newline="\r\n" if IS_VARIANT else "\n") as file:
        links = ",".join(f"{NAMES[target]}_id" for target in targets)
        file.write(f"id,{links},status,quantity,amount,created_at,note\n")
        for row, n in enumerate(numbers):
            links = ",".join(reference(rng, target) for target in targets)
            amount = rng.random() * (1000 if IS_VARIANT else 10_000)
            file.write(
                f"{key(table, n)},{links},{rng.choice(STATUSES)},{rng.randrange(1, 21)},"
                f"{amount:.2f},{timestamp(rng, row)},{note(rng)}\n"
            )


if __name__ == "__main__":
    os.makedirs(FOLDER)
    with multiprocessing.Pool() as pool:
        pool.map(write, range(600), chunksize=1)
