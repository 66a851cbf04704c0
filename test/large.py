#!/usr/bin/env python3
"""Writes a requisition for the most people and days, from a very large catalog and with fifty
trucks, and checks it."""
import json
import random
import re
from collections import Counter
from datetime import date, timedelta
from pathlib import Path

from terminal import Form

HOUSEHOLDS, PEOPLE, DAYS = 20_000_000, 100_000_000, 3650
RECEIVED = 5  # The first deliveries are marked as received.
rng = random.Random(1)

items = [
    {"name": f"Item {n}", "unit": "units", "grams": rng.randint(1, 200), "allowance": 1,
     "per": rng.choice(["person", "household"]), "every_days": 1 if n % 20 == 0 else None}
    for n in range(200)
]


def make_pack(name, held):
    contents = {item["name"]: rng.randint(1, 500) for item in held}
    grams = sum(item["grams"] * contents[item["name"]] for item in held) + rng.randint(1, 2000)
    return {"name": name, "grams": grams, "stock": 1_000_000, "contents": contents}


packs = [make_pack(f"Kit {n}", rng.sample(items, 6)) for n in range(100)]
packs += [make_pack(f"Carton {n}", [items[n // 2]]) for n in range(400)]
request = {
    "first_day": "2027-02-01",
    "days": DAYS,
    "groups": [{"name": "", "households": HOUSEHOLDS // 1000, "people_each": 5}] * 1000,
    "supplies": [
        {"item": rng.choice(items)["name"], "units": rng.randint(1, 10**7),
         "arrives": f"{rng.randint(2026, 2038)}-01-15"}
        for _ in range(2000)
    ],
    "trucks": [
        {"arrives": f"{rng.randint(2026, 2038)}-06-15", "kilograms": 1_000_000 - n}
        for n in range(50)
    ],
}
Path("camp").mkdir()
Path("camp/request.json").write_text(json.dumps(request))
Path("catalog.json").write_text(json.dumps({"agency": "Large", "items": items, "packs": packs}))

with Form("camp", "catalog.json", timeout=60) as form:
    form.press(b"", b"100,000,000")
    form.press(b"6", b"yet:")
    form.press(b"d", b"undo")
    form.press(b"u2", b"received")
    form.press(b"r\x1b[B" * RECEIVED + b"w", b"Written")
    form.quit()


def rows_under(title):
    sections = Path("camp/requisition.txt").read_text().replace(",", "").split("\n\n")
    section = next(section for section in sections if section.startswith(title))
    return [re.split("  +", line.strip()) for line in section.splitlines()[2:]]


counts = {row[0]: int(row[2]) for row in rows_under("ORDER")}
surplus = {row[0]: int(row[2]) for row in rows_under("SURPLUS")}
balances = {row[0]: map(int, row[2:]) for row in rows_under("HOW EACH")}
assert all(counts.get(pack["name"], 0) <= pack["stock"] for pack in packs)
short_from = {row[0]: row[3] for row in rows_under("STILL SHORT")}


def first_short_day(item, recipients, shipped):
    supplies = [supply for supply in request["supplies"] if supply["item"] == item["name"]]
    for elapsed in range(DAYS if item["every_days"] else 1):
        day = str(date.fromisoformat(request["first_day"]) + timedelta(elapsed))
        arrived = sum(supply["units"] for supply in supplies if supply["arrives"] <= day)
        if recipients * (elapsed + 1) > arrived + shipped:
            return day
    return None


def covered_by_received(item, recipients):
    received = [row for row in request["supplies"][:RECEIVED] if row["item"] == item["name"]]
    covered = 0
    for elapsed in range(DAYS if item["every_days"] else 1):
        day = str(date.fromisoformat(request["first_day"]) + timedelta(elapsed))
        arrived = sum(supply["units"] for supply in received if supply["arrives"] <= day)
        covered = min(covered + recipients, arrived)
    return covered


assert any(row[3] != "0" for row in rows_under("HOW EACH")), "nothing is on hand"
for item in items:
    name = item["name"]
    need, on_hand, incoming, ordered, short = balances[name]
    recipients = PEOPLE if item["per"] == "person" else HOUSEHOLDS
    shipped = sum(counts.get(pack["name"], 0) * pack["contents"].get(name, 0) for pack in packs)
    assert need == recipients * (DAYS if item["every_days"] else 1), name
    assert need == on_hand + incoming + ordered + short, name
    assert on_hand == covered_by_received(item, recipients), name
    assert shipped == ordered + surplus.get(name, 0), name
    assert short_from.get(name) == first_short_day(item, recipients, shipped), name

trucks = sorted(request["trucks"], key=lambda truck: truck["arrives"])
assert [row[1:3] for row in rows_under("TRUCKS")] == [
    [truck["arrives"], f"{truck['kilograms']} kg"] for truck in trucks
]

grams = {pack["name"]: pack["grams"] for pack in packs}
room = [truck["kilograms"] * 1000 for truck in trucks]
placed = [(int(row[0]) - 1, row[1], int(row[2])) for row in rows_under("LOADS")]
for truck, name, count in placed:
    room[truck] -= count * grams[name]
assert min(room) >= 0

placed += [(len(trucks), row[0], int(row[1])) for row in rows_under("NO TRUCK YET")]
totals = Counter()
for truck, name, count in placed:
    totals[name] += count
    assert all(left < grams[name] for left in room[:truck]), name
assert totals == counts and sum(counts.values()) > 1_000_000
