#!/usr/bin/env python3
"""Sends the built server the largest inputs that its limits allow, and checks its answers. Each
check loads all that it needs, under ids of its own, so any can be run alone by passing its name.
Otherwise they share a server, and each report also has to cope with what the earlier ones loaded."""
import sys
from datetime import date, timedelta
from decimal import Decimal

from harness import call, open_review, print_slowest, read_list, server

FIRST_DAY, LAST_DAY = "2026-10-01", "2026-12-31"


def load_people(team, ids, started_on="2020-01-01"):
    person = {"name": "Dev", "department": team, "team": team, "started_on": started_on}
    call("POST", "/people", {"items": [{**person, "id": id} for id in ids]})


def load_contract(id, job, terms, renews_on="2030-01-01"):
    contract = {"product": "Tool", "job": job, "renews_on": renews_on, "terms": terms}
    call("PUT", f"/contracts/{id}", contract)


def load_seats(id, people, tier):
    seats = [{"person_id": person, "tier": tier} for person in people]
    call("PUT", f"/contracts/{id}/seats", {"items": seats})


def load_use(id, people, features):
    uses = [{"person_id": p, "day": LAST_DAY, "feature": f} for p in people for f in features]
    call("POST", f"/contracts/{id}/usage", {"items": uses})


def one_tier(features):
    return {"tiers": [{"name": "only", "price": 100, "seats": 1, "features": features}]}


def report_lines(review, ids):
    lines = {line["id"]: line for line in call("GET", f"{review}/savings")["contracts"]}
    return [lines[id] for id in ids]


def wide_catalog():
    """A full page of people who each use 50 features of six overlapping tools with 20 tiers."""
    people, features = [f"busy{n}" for n in range(200)], [f"feature{n}" for n in range(300)]
    ids = [f"wide{number}" for number in range(6)]
    tiers = [
        {"name": f"t{n}", "price": 999_980 + n, "seats": 1_000_000, "features": features[: 15 * n]}
        for n in range(1, 21)
    ]

    load_people("wide", people)
    for id in ids:
        load_contract(id, "wide", {"tiers": tiers}, renews_on="9999-12-31")
        load_seats(id, people, "t20")
        load_use(id, people, features[::6])

    review = open_review(FIRST_DAY, LAST_DAY)
    assert len(call("GET", f"{review}/people?team=wide")["items"]) == 200
    assert sum(line["new_price"]["seats"] for line in report_lines(review, ids)) == 200


def noisy_usage():
    """One person's use of three tools has a different feature in each record, as when a vendor's
    export puts a file's name in it. They hold two of the tools."""
    holders = {"noisy0": [], "noisy1": ["bot"], "noisy2": ["bot"]}

    load_people("noisy", ["bot"])
    for id, people in holders.items():
        load_contract(id, "noisy", one_tier(["edit", "search", "debug", "profile", "audit"]))
        load_seats(id, people, "only")
        load_use(id, ["bot"], [f"open:{n}" for n in range(100_000)])

    review = open_review(FIRST_DAY, LAST_DAY)
    [holder] = read_list(review, "&team=noisy")
    assert [seat["suggestion"]["action"] for seat in holder["seats"]] == ["no_covering_tier"] * 2
    assert [line["saving"] for line in report_lines(review, holders)] == [100, 0, 0]


def longest_list():
    """Nearly the largest body of features. One person used them all, in a tool that they no longer
    hold."""
    features = [f"f{n}" for n in range(100_000)]

    load_people("keen", ["keen"])
    for id, used in [("long", features[:1]), ("long-former", features)]:
        load_contract(id, "long", one_tier(features))
        load_use(id, ["keen"], used)
    load_seats("long", ["keen"], "only")

    review = open_review(FIRST_DAY, LAST_DAY)
    [holder] = read_list(review, "&team=keen")
    [seat] = holder["seats"]
    assert seat["suggestion"] == {"action": "keep"} and seat["features_used"] == sorted(features)
    assert [line["saving"] for line in report_lines(review, ["long", "long-former"])] == [0, 0]


def many_discounts():
    """Nearly the largest body of them, today and on offer. The last makes 1,000,000 seats free."""
    steps = range(1, 26_001)
    discounts = [{"from_seats": 974_000 + n, "percent": Decimal(n * 5 // 13) / 100} for n in steps]
    tiers = [{"name": f"t{n}", "price": 999_980 + n} for n in range(1, 21)]
    offer = {"tiers": tiers, "discounts": discounts}
    terms = {**offer, "tiers": [{**tier, "seats": 1, "features": []} for tier in tiers]}

    load_people("steps", ["solo"])
    load_contract("steps", "steps", terms)
    load_seats("steps", ["solo"], "t20")
    call("PUT", "/contracts/steps/offer", offer)
    listed = {item["contract"]["id"]: item for item in call("GET", "/contracts")["items"]}
    assert listed["steps"]["offer"] == {**offer, "minimum_seats": 0, "minimum_spend": 0}

    [line] = report_lines(open_review(FIRST_DAY, LAST_DAY), ["steps"])
    assert [tier["spare_seats"] for tier in line["tiers"]] == [999_999] + [0] * 19
    assert line["new_price"]["total"] == 0
    call("DELETE", "/contracts/steps/offer")


def most_seats_with_no_list():
    """The most seats that can be paid for, at nearly the highest prices."""
    tiers = [
        {"name": f"t{n}", "price": 999_980 + n, "seats": 1_000_000, "features": []}
        for n in range(1, 21)
    ]
    terms = {"tiers": tiers, "discounts": [{"from_seats": 1_000_000, "percent": 10}]}

    load_contract("unlisted", "unlisted", terms)
    [line] = report_lines(open_review(FIRST_DAY, LAST_DAY), ["unlisted"])
    assert [tier["new_seats"] for tier in line["tiers"]] == [1_000_000] * 20
    assert line["saving"] == 0 and not line["has_seat_list"]


def many_spells_of_leave():
    """Nearly the largest body of them, all one person's, in the longest window. Each is three days,
    and shares one with the next."""
    ends = [date.fromisoformat(LAST_DAY) - timedelta(days) for days in range(10, 240_010, 2)]
    spells = [
        {"person_id": "old", "first_day": str(end - timedelta(2)), "last_day": str(end)}
        for end in ends
    ]

    load_people("away", ["old"], started_on="0001-01-01")
    call("POST", "/leave", {"items": spells})
    load_contract("unused", "away", one_tier(["edit"]))
    load_seats("unused", ["old"], "only")

    # Without someone's use, the seat would be protected for `no_usage_data`.
    load_people("cover", ["stand-in"])
    load_use("unused", ["stand-in"], ["edit"])

    for leave_days, action in [(240_002, "release_idle"), (240_001, "protected")]:
        review = open_review("0001-01-01", LAST_DAY, leave_days=leave_days)
        [holder] = read_list(review, "&team=away")
        assert [seat["suggestion"]["action"] for seat in holder["seats"]] == [action]

    [line] = report_lines(review, ["unused"])
    assert sum(tier["new_seats"] for tier in line["tiers"]) == 1


CHECKS = {
    check.__name__: check
    for check in [
        wide_catalog,
        noisy_usage,
        longest_list,
        many_discounts,
        most_seats_with_no_list,
        many_spells_of_leave,
    ]
}

with server():
    for name in sys.argv[1:] or CHECKS:
        CHECKS[name]()
print_slowest()
