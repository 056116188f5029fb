#!/usr/bin/env python3
"""Times the savings report of a bank with 20,000 people and 60,000 seats. It takes up to half an
hour, so the gate doesn't run it. After `stet build`, from the project's top:

    DATA=$(mktemp -d) kit/bin/with-database slow/large_bank.py [features] [years]
"""
import os
import random
import subprocess
import sys
import time
from concurrent.futures import ThreadPoolExecutor
from datetime import date, timedelta
from decimal import Decimal
from pathlib import Path

sys.path.insert(0, str(Path(__file__).resolve().parent.parent / "test"))
from harness import call, open_review, server

PEOPLE = [f"p{number}" for number in range(20_000)]

# Each bank's people need the same tiers, so this is what every report has to save.
SAVING = Decimal("3973555.00")


def server_in(schema):
    """Each bank has a schema of its own."""
    database = os.environ["DATABASE_URL"]
    subprocess.run(["psql", "-q", database, "-c", f"create schema {schema}"], check=True)
    database += f"{'&' if '?' in database else '?'}schema={schema}"
    return server(open(f"{os.environ['DATA']}/{schema}.log", "w"), DATABASE_URL=database)


def load_seats(tier_sizes):
    """Returns, for each contract, its active holders and the features that each one draws on."""
    rng, habits = random.Random(1), {}
    features = [f"command.{number:04}" for number in range(tier_sizes[-1])]
    lists = [features[:size] for size in tier_sizes]
    person = {"name": "Dev", "started_on": "2020-01-01"}
    people = [
        {**person, "id": id, "department": f"department{at % 20}", "team": f"team{at // 50}"}
        for at, id in enumerate(PEOPLE)
    ]
    call("POST", "/people", {"items": people})

    for number in range(12):
        id = f"tool{number}"
        held = {person: rng.randrange(3) for person in rng.sample(PEOPLE, 5_000)}
        tiers = [
            {"name": f"t{rank}", "price": 100 * rank + 90 + number, "seats": 1_700, "features": each}
            for rank, each in enumerate(lists)
        ]
        contract = {"product": "Tool", "job": f"job{number // 3}", "renews_on": "2030-01-01"}
        seats = [{"person_id": person, "tier": f"t{rank}"} for person, rank in held.items()]
        call("PUT", f"/contracts/{id}", {**contract, "terms": {"tiers": tiers}})
        call("PUT", f"/contracts/{id}/seats", {"items": seats})

        # One in five could do with the first tier.
        active = list(held.items())[:4_500]
        habits[id] = {person: lists[rank if rng.randrange(5) else 0] for person, rank in active}
    return habits


def load_use(habits, batches_of):
    """Sends three contracts' use at a time, and a day of it in each request."""

    def load_contract(id):
        records = 0
        for items in batches_of(id):
            call("POST", f"/contracts/{id}/usage", {"items": items})
            records += len(items)
        return records

    began = time.monotonic()
    with ThreadPoolExecutor(3) as pool:
        records = sum(pool.map(load_contract, habits))
    print(f"{time.monotonic() - began:7.1f} s  loading {records:,} records", flush=True)


def weekdays(first_day, last_day):
    days = (first_day + timedelta(at) for at in range((last_day - first_day).days + 1))
    return [str(day) for day in days if day.weekday() < 5]


def time_report(title, first_day, last_day):
    """Returns the best of three times, and the report."""
    review = open_review(first_day, last_day)
    times = []
    for _ in range(3):
        began = time.monotonic()
        report = call("GET", f"{review}/savings")
        times.append(time.monotonic() - began)
    print(f"{min(times):7.1f} s  the report for {title}, or {max(times):.1f} s at worst", flush=True)
    return min(times), report


def load_year(habits, year):
    def batches_of(id):
        rng = random.Random(f"{id} {year}")
        for day in weekdays(date(year, 1, 1), date(year, 12, 31)):
            yield [
                {"person_id": person, "day": day, "feature": feature}
                for person, features in habits[id].items()
                for feature in rng.sample(features, 3 if rng.random() < 0.7 else 2)
            ]

    load_use(habits, batches_of)


def time_years():
    with server_in("years"):
        habits = load_seats([6, 8, 10])
        load_year(habits, 2026)
        _, report = time_report("one year", "2026-01-01", "2026-12-31")
        assert report["saving"] == SAVING
        load_year(habits, 2025)
        _, report = time_report("two years", "2025-01-01", "2026-12-31")
        assert report["saving"] == SAVING
        assert [line["days_with_usage"] for line in report["contracts"]] == [522] * 12


def time_tiers(sizes):
    def batches_of(id):
        rng, days = random.Random(id), weekdays(date(2026, 10, 1), date(2026, 12, 31))
        by_day = {day: [] for day in days}
        for person, features in habits[id].items():
            for feature in rng.sample(features, 50):
                day = rng.choice(days)
                by_day[day].append({"person_id": person, "day": day, "feature": feature})
        return by_day.values()

    with server_in(f"features_{sizes[-1]}"):
        habits = load_seats(sizes)
        load_use(habits, batches_of)
        return time_report(f"{sizes[-1]:,} features", "2026-10-01", "2026-12-31")


def time_features():
    short, report = time_tiers([60, 80, 100])
    assert report["saving"] == SAVING
    long, report = time_tiers([3_000, 4_000, 5_000])
    assert report["saving"] == SAVING
    assert long <= 2 * short


for name in sys.argv[1:] or ["features", "years"]:
    {"features": time_features, "years": time_years}[name]()
