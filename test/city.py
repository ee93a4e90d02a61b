#!/usr/bin/env python3
# Proposes rings among 10,000 households and then chains from 2,000 empty homes, checks each move
# against the sheet, and commits some.
import csv
import random
import re

from harness import copy_example, give_consents, rings, start_registers, tenants

rng = random.Random(1)


def application(number):
    people, rooms = rng.randint(1, 6), rng.randint(1, 5)
    wanted = max(1, people - rng.randint(0, 2))
    return {
        "household": f"h{number}",
        "applied": f"2025-{rng.randint(1, 12):02}-{rng.randint(1, 28):02}",
        "people": people,
        "tenant_since": "2015-01-01",
        "arrears": rng.choice([0] * 19 + [100]),
        "register": rng.choice(["municipal", "cooperative"]),
        "apartment": f"A{number}",
        "district": rng.randint(1, 23),
        "rooms": rooms,
        "step_free": rng.random() < 0.2,
        "rent": 200 + rooms * rng.randint(90, 160),
        "min_rooms": wanted,
        "max_rooms": wanted + rng.randint(0, 1),
        "needs_step_free": rng.random() < 0.3,
        "max_rent": 200 + wanted * rng.randint(100, 200),
        "districts": " ".join(map(str, rng.sample(range(1, 24), rng.randint(0, 4)))),
        "earliest_move": "",
    }


def suits(home, taker):
    return (
        taker["min_rooms"] <= home["rooms"] <= taker["max_rooms"]
        and home["rent"] <= taker["max_rent"]
        and (home["step_free"] or not taker["needs_step_free"])
        and (not taker["districts"] or str(home["district"]) in taker["districts"].split())
        and home["rooms"] - 1 <= taker["people"] <= 2 * home["rooms"]
        and taker["arrears"] == 0
    )


def propose():
    return [re.findall(r"(h\d+): \w+ (A\d+) -> \w+ (A\d+)", text) for text in rings("propose").split("Ring ")[1:]]


rows = {f"A{number}": application(number) for number in range(10_000)}
copy_example("rules.json")
with open("applications.csv", "w", newline="") as sheet:
    writer = csv.DictWriter(sheet, rows["A0"])
    writer.writeheader()
    writer.writerows(rows.values())

proposed = propose()
assert len(proposed) > 1000
for ring in proposed:
    assert 2 <= len(ring) <= 4
    assert sorted(old for _, old, _ in ring) == sorted(new for _, _, new in ring)
    assert all(rows[old]["household"] == who and old != new and suits(rows[new], rows[old]) for who, old, new in ring)
movers = [who for ring in proposed for who, _, _ in ring]
assert len(movers) == len(set(movers))
assert rings("propose") == "No ring was found.\n"

server = start_registers()
expected = tenants(server)
for number, ring in enumerate(proposed[:10], 1):
    for who, _, new in ring:
        give_consents(number, who)
        expected[new] = who
assert rings("commit").count("is complete") == 10
assert tenants(server) == expected

empty = {f"A{number}": application(number) for number in range(10_000, 12_000)}
with open("empty_homes.csv", "w", newline="") as sheet:
    columns = ["register", "apartment", "district", "rooms", "step_free", "rent", "empty_from"]
    writer = csv.DictWriter(sheet, columns, restval="2025-01-01", extrasaction="ignore")
    writer.writeheader()
    writer.writerows(empty.values())
assert rings("check").endswith("2000 of 2000 empty homes could be offered.\n")

homes = rows | empty
chains = propose()
assert len(chains) > 100
for chain in chains:
    assert 1 <= len(chain) <= 4 and chain[0][2] in empty
    assert [new for _, _, new in chain[1:]] == [old for _, old, _ in chain[:-1]]
    assert all(rows[old]["household"] == who and suits(homes[new], rows[old]) for who, old, new in chain)
moves = [move for each in proposed + chains for move in each]
assert len(moves) == len({who for who, _, _ in moves}) == len({new for _, _, new in moves})
assert rings("propose") == "No ring was found.\n"

for number, chain in enumerate(chains[:10], len(proposed) + 1):
    for who, old, new in chain:
        give_consents(number, who)
        expected[new], expected[old] = who, None
assert rings("commit").count("is complete") == 10
assert tenants(server) == expected
