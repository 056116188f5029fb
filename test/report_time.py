#!/usr/bin/env python3
"""Checks that a report's time goes by the seats and the features that each one used, and not by
how long the tiers' lists are or on how many days they were used. It only compares times that are
taken in turn, so a slow or busy machine passes too. slow/large_bank.py times the real sizes."""
import random
import time
from datetime import date, timedelta

from harness import call, open_review, server

PEOPLE = [f"p{number}" for number in range(1_000)]
FEATURES = [f"command.{number:04}" for number in range(5_000)]

rng = random.Random(1)


def load_contract(id, job, features):
    tiers = [
        {"name": name, "price": price, "seats": 500, "features": features}
        for name, price in [("basic", 100), ("pro", 250)]
    ]
    contract = {"product": "Tool", "job": job, "renews_on": "2030-01-01"}
    call("PUT", f"/contracts/{id}", {**contract, "terms": {"tiers": tiers}})


def load_seats(id, people):
    seats = [{"person_id": person, "tier": "pro"} for person in people]
    call("PUT", f"/contracts/{id}/seats", {"items": seats})


def load_use(id, people, days, features):
    uses = [
        {"person_id": person, "day": day, "feature": feature}
        for day in days
        for person in people
        for feature in features
    ]
    call("POST", f"/contracts/{id}/usage", {"items": uses})


def compare(title, small, large):
    """Each of those prepares a review, and returns its path. The two have to save the same."""
    best, savings = {small: float("inf"), large: float("inf")}, set()
    for prepare in [small, large] * 9:
        path = f"{prepare()}/savings"
        began = time.monotonic()
        savings.add(call("GET", path)["saving"])
        best[prepare] = min(best[prepare], time.monotonic() - began)

    print(f"{title}: from {best[small]:.3f} s to {best[large]:.3f} s")
    assert len(savings) == 1 and best[large] < 3 * best[small]


def check_long_lists():
    """The work is in a seat's own tool, in a duplicate and in a former tool."""
    short, tools = rng.sample(FEATURES, 60), ["own", "duplicate", "former"]
    for at, id in enumerate(tools):
        load_contract(id, "editor", short)
        load_seats(id, [] if id == "former" else PEOPLE)
        load_use(id, PEOPLE, ["2026-12-01"], short[at::3])
    review = open_review("2026-10-01", "2026-12-31")

    def with_features(features):
        for id in tools:
            load_contract(id, "editor", features)
        return review

    compare("60 to 5,000 features", lambda: with_features(short), lambda: with_features(FEATURES))


def check_long_windows():
    """The same people do the same work every day, in a tool that they hold and one that they don't."""
    people, features = PEOPLE[:400], FEATURES[:2]
    days = [str(date(2023, 1, 1) + timedelta(at)) for at in range(730)]
    for id, holders in [("daily", people), ("daily-former", [])]:
        load_contract(id, "wiki", features)
        load_seats(id, holders)
        for at in range(0, len(days), 73):
            load_use(id, people, days[at : at + 73], features)

    week, years = open_review(days[0], days[6]), open_review(days[0], days[-1])
    compare("a week to two years", lambda: week, lambda: years)


with server():
    person = {"name": "Dev", "department": "retail", "team": "cards", "started_on": "2020-01-01"}
    call("POST", "/people", {"items": [{**person, "id": id} for id in PEOPLE]})
    check_long_windows()
    check_long_lists()
