#!/usr/bin/env python3
"""Loads a generated bank into the built server, and checks every suggestion and every cent against
a plain model. To time a larger bank, pass its number of people and the days that each one works."""
import random
import sys
import time
from collections import Counter, defaultdict
from datetime import datetime, timedelta, timezone
from decimal import ROUND_HALF_UP, Decimal
from itertools import permutations

from harness import call, open_review, print_slowest, read_list, server

# Whose leave protects them depends on the date in UTC, so don't start just before that changes.
if (until_midnight := -time.time() % 86_400) < 90:
    time.sleep(until_midnight + 1)

PEOPLE, ACTIVE_DAYS = map(int, sys.argv[1:] or [3_000, 3])
FEATURES = ["edit", "search", "debug", "profile", "audit"]
TODAY = datetime.now(timezone.utc).date()
FIRST_DAY, LAST_DAY = str(TODAY - timedelta(91)), str(TODAY - timedelta(2))
DAYS_SINCE_FIRST = [str(TODAY - timedelta(days)) for days in range(92)]
LEAVE_DAYS = 20
REVIEW = "/reviews/1"
USES_PER_BATCH = 120_000  # Nearly the largest body that's allowed.

rng = random.Random(1)


def days_ago(days):
    return str(TODAY - timedelta(days))


def make_spell(id):
    """It may be before the window, after today or open-ended."""
    began = rng.randrange(-20, 140)
    last_day = None if rng.random() < 0.05 else days_ago(began - rng.randrange(25))
    return {"person_id": id, "first_day": days_ago(began), "last_day": last_day}


def leave_protects(spells):
    away = {
        day
        for day in DAYS_SINCE_FIRST
        for spell in spells
        if spell["first_day"] <= day <= (spell["last_day"] or day)
    }
    return len(away) >= LEAVE_DAYS or str(TODAY) in away


def make_contract(number, assignments):
    held = Counter(assignment["tier"] for assignment in assignments)
    tiers = [
        {
            "name": f"tier{rank}",
            "price": Decimal(rng.randrange(5_000, 15_000) * (rank + 1)) / 100,
            "seats": held[f"tier{rank}"] + rng.randrange(20),
            "features": FEATURES[: rank + 2],
        }
        for rank in range(3)
    ]
    if number in (2, 5):
        tiers[0]["price"] = Decimal(0)
    terms = {
        "tiers": tiers,
        "minimum_seats": len(assignments) * number // 5,
        "minimum_spend": 150 * len(assignments) if number == 1 else 0,
        "discounts": [
            {"from_seats": len(assignments) // 2, "percent": Decimal("7.25")},
            {"from_seats": len(assignments), "percent": Decimal("12.5")},
        ],
    }
    renews_on = f"2030-0{number % 4 + 1}-15"
    return {"product": "Tool", "job": f"job{number // 3}", "renews_on": renews_on, "terms": terms}


def make_offer(number, holders):
    """Prices may fall, tie or be free, and a discount may be just out of reach."""
    prices = [Decimal(rng.randrange(5_000, 45_000)) / 100 for _ in range(3)]
    if number == 1:
        prices[2] = prices[1] = min(prices)
    if number == 3:
        prices[1] = Decimal(0)
    return {
        "tiers": [{"name": f"tier{rank}", "price": price} for rank, price in enumerate(prices)],
        "minimum_seats": holders * number // 6,
        "minimum_spend": 100 * holders if number == 4 else 0,
        "discounts": [
            {"from_seats": holders * step // 10, "percent": Decimal(step * step) / 4}
            for step in range(number + 2, 13, 2)
        ],
    }


class Bank:
    """Makes up a bank, sends it to the server, and remembers what it sent."""

    def __init__(self):
        self.people, self.contracts, self.held, self.used = {}, {}, {}, defaultdict(set)
        self.protected, self.days_with_usage = set(), defaultdict(set)
        self.offers = {}
        self.load_people()
        for number in range(6):
            self.load_contract(number)

    def load_people(self):
        leave = []
        for number in range(PEOPLE):
            id, started_on = f"p{number}", days_ago(rng.randrange(2_000))
            self.people[id] = {
                "id": id,
                "name": f"Person {number}",
                "department": f"department{number % 7}",
                "team": f"team{number // 100}",
                "started_on": started_on,
            }
            if started_on >= FIRST_DAY:
                self.protected.add(id)
            spells = [make_spell(id) for _ in range(rng.randrange(5))]
            spells = {spell["first_day"]: spell for spell in spells}.values()
            leave += spells
            if leave_protects(spells):
                self.protected.add(id)

        call("POST", "/people", {"items": list(self.people.values())})
        call("POST", "/leave", {"items": leave})

    def load_contract(self, number):
        id, assignments, uses = f"tool{number}", [], []
        for person in rng.sample(list(self.people), PEOPLE // 2):
            self.held[person, id] = f"tier{rng.randrange(3)}"
            assignments.append({"person_id": person, "tier": self.held[person, id]})
            habits = FEATURES[: rng.choice([0, 1, 2, 2, 2, 3, 3, 4, 5])]
            for _ in range(ACTIVE_DAYS if habits else 0):
                day, feature = days_ago(rng.randrange(120)), rng.choice(habits)
                uses.append({"person_id": person, "day": day, "feature": feature})
                if FIRST_DAY <= day <= LAST_DAY:
                    self.used[person, id].add(feature)
                    self.days_with_usage[id].add(day)

        self.contracts[id] = make_contract(number, assignments)
        call("PUT", f"/contracts/{id}", self.contracts[id])
        call("PUT", f"/contracts/{id}/seats", {"items": assignments})
        for at in range(0, len(uses), USES_PER_BATCH):
            call("POST", f"/contracts/{id}/usage", {"items": uses[at : at + USES_PER_BATCH]})

    def set_offers(self):
        """Leaves one contract without."""
        for number in range(1, 6):
            self.offers[f"tool{number}"] = make_offer(number, PEOPLE // 2)
            call("PUT", f"/contracts/tool{number}/offer", self.offers[f"tool{number}"])

    def renewal_terms(self, id):
        today = self.contracts[id]["terms"]
        offer = self.offers.get(id, today)
        prices = {tier["name"]: tier["price"] for tier in offer["tiers"]}
        tiers = [{**tier, "price": prices[tier["name"]]} for tier in today["tiers"]]
        return {**offer, "tiers": tiers}

    def take_seats_away(self):
        """Takes a third of them, whatever they were used for."""
        self.held = {seat: tier for seat, tier in self.held.items() if rng.randrange(3)}
        for id in self.contracts:
            holders = [person for person in self.people if (person, id) in self.held]
            items = [{"person_id": person, "tier": self.held[person, id]} for person in holders]
            call("PUT", f"/contracts/{id}/seats", {"items": items})

    def take_usage_back(self, id):
        """Leaves the contract with just its use outside the window."""
        for day in self.days_with_usage.pop(id):
            call("DELETE", f"/contracts/{id}/usage/{day}")
        for person in self.people:
            self.used[person, id].clear()


def is_change(seat):
    return seat["suggestion"]["action"] in ("change_tier", "release_idle", "release_duplicate")


def answer_lists():
    """Has a few leads decide at random. Returns their verdicts by person and contract."""
    verdicts = {}
    for team in ["team0", "team1", "team2"]:
        account = call("POST", "/accounts", {"name": "Lead", "role": "lead", "team": team})
        token = call("POST", f"/accounts/{account['id']}/token")["token"]
        answers = []
        for holder in read_list(REVIEW, token=token):
            for seat in filter(is_change, holder["seats"]):
                person, verdict = holder["person"]["id"], rng.choice(["confirmed", "contested"])
                verdicts[person, seat["contract_id"]] = verdict
                shown = {name: seat[name] for name in ("contract_id", "tier", "suggestion")}
                answers.append({**shown, "person_id": person, "verdict": verdict, "reason": "Why"})
        call("POST", f"{REVIEW}/decisions", {"items": answers}, token)
    return verdicts


def job(bank, id):
    return bank.contracts[id]["job"]


def covering_prices(bank, id, features):
    tiers = bank.renewal_terms(id)["tiers"]
    return {tier["name"]: tier["price"] for tier in tiers if features <= set(tier["features"])}


def check_no_merge_is_missed(bank, person, work):
    """`work` has the features that each of the person's tools is left to provide."""

    def cost(id):
        held_price = covering_prices(bank, id, set())[bank.held[person, id]]
        return min(covering_prices(bank, id, work[id]).values(), default=held_price)

    in_use = [id for id in work if work[id] and bank.days_with_usage[id]]
    for spare, keeper in permutations(in_use, 2):
        merged = covering_prices(bank, keeper, work[spare] | work[keeper])
        if job(bank, spare) == job(bank, keeper) and bank.held[person, keeper] in merged:
            assert min(merged.values()) >= cost(spare) + cost(keeper), (person, spare, keeper)


def tier_features(bank, id, name):
    tiers = bank.contracts[id]["terms"]["tiers"]
    return {feature for tier in tiers if tier["name"] == name for feature in tier["features"]}


def check_work(bank, person, seats, former):
    """`seats` are the person's for one job, and `former` is what they used of its other tools."""
    has_now, left_with, shown = set(), set(), Counter()
    for seat in seats:
        renewed = seat["suggestion"].get("tier") if is_change(seat) else seat["tier"]
        held = tier_features(bank, seat["contract_id"], seat["tier"])
        has_now |= held
        left_with |= tier_features(bank, seat["contract_id"], renewed)
        shown.update(held & set(seat["features_used"]))
    assert former & has_now <= left_with, f"{person} loses {former & has_now - left_with}"

    for seat in seats:
        own = bank.used[person, seat["contract_id"]]
        taken_over = set(seat["features_used"]) - own
        assert own <= set(seat["features_used"]), seat
        assert taken_over <= former & tier_features(bank, seat["contract_id"], seat["tier"]), seat
        assert all(shown[feature] == 1 for feature in taken_over), seat


def check_suggestions(bank, person, seats):
    work, ids = defaultdict(set), [seat["contract_id"] for seat in seats]
    for name in {job(bank, id) for id in ids}:
        gone = [id for id in bank.contracts if job(bank, id) == name and id not in ids]
        same_job = [seat for seat in seats if job(bank, seat["contract_id"]) == name]
        check_work(bank, person, same_job, set().union(*(bank.used[person, id] for id in gone)))

    for seat in seats:
        id = seat["contract_id"]
        work[seat["suggestion"].get("covered_by", id)] |= set(seat["features_used"])

    for seat in seats:
        id, action = seat["contract_id"], seat["suggestion"]["action"]
        covering = covering_prices(bank, id, work[id])
        same_job = [other for other in ids if other != id and job(bank, other) == job(bank, id)]
        assert seat["overlaps_with"] == same_job and seat["tier"] == bank.held[person, id], seat
        if not bank.days_with_usage[id]:
            assert seat["suggestion"] == {"action": "protected", "reason": "no_usage_data"}, seat
            assert all(other["suggestion"].get("covered_by") != id for other in seats), seat
        elif not seat["features_used"]:
            assert action == ("protected" if person in bank.protected else "release_idle"), seat
            assert seat["suggestion"].get("reason") != "no_usage_data", seat
            assert not work[id], seat
        elif action == "release_duplicate":
            assert not work[id], seat
        elif not covering:
            assert action == "no_covering_tier", seat
        else:
            assert action in ("keep", "change_tier"), seat
            chosen = seat["suggestion"].get("tier", bank.held[person, id])
            best = min(covering, key=lambda name: (covering[name], name != seat["tier"], name))
            assert chosen == best, seat

    check_no_merge_is_missed(bank, person, work)


def bill_and_rate(terms, seats_by_tier):
    not_free = [tier for tier in terms["tiers"] if tier["price"]]
    bill = [(tier["price"], seats_by_tier[tier["name"]]) for tier in not_free]
    short = max(terms["minimum_seats"] - sum(count for _, count in bill), 0)
    bill.append((min((tier["price"] for tier in not_free), default=Decimal(0)), short))
    billed = sum(count for _, count in bill)
    reached = [discount for discount in terms["discounts"] if billed >= discount["from_seats"]]
    rate = max((discount["percent"] for discount in reached), default=0)
    return sum(each * count for each, count in bill), rate


def amount_off(bill, rate):
    return (bill * rate / 100).quantize(Decimal("0.01"), ROUND_HALF_UP)


def price(terms, seats_by_tier):
    bill, rate = bill_and_rate(terms, seats_by_tier)
    return max(bill - amount_off(bill, rate), terms["minimum_spend"])


def spare_seats(terms, needed):
    """Tries every number of them, up to the last discount."""
    not_free = [(tier["price"], tier["name"]) for tier in terms["tiers"] if tier["price"]]
    if not not_free:
        return Counter()
    most = max((discount["from_seats"] for discount in terms["discounts"]), default=0)
    choices = (Counter({min(not_free)[1]: count}) for count in range(most + 1))
    return min(choices, key=lambda spare: price(terms, needed + spare))


def shares(line):
    return {share["department"]: share["saving"] for share in line["by_department"]}


def check_contract(today, terms, holdings, line):
    """Each holding is a department, the tier that's held, and the one that's renewed or None."""
    bought = {tier["name"]: tier["seats"] for tier in today["tiers"]}
    held, renewed = Counter(each[1] for each in holdings), Counter(each[2] for each in holdings)
    spare = spare_seats(terms, renewed)
    assert {tier["name"]: tier for tier in line["tiers"]} == {
        name: dict(name=name, old_seats=seats, new_seats=renewed[name], spare_seats=spare[name])
        for name, seats in bought.items()
    }

    old_price, new_price = price(today, bought), price(terms, renewed + spare)
    held_price = price(terms, held + spare_seats(terms, held))
    assert (line["old_price"]["total"], line["new_price"]["total"]) == (old_price, new_price)
    assert line["saving"] == old_price - new_price
    assert line["vendor_increase"] == price(terms, bought) - old_price

    _, old_rate = bill_and_rate(today, bought)
    bill, new_rate = bill_and_rate(terms, renewed + spare)
    assert line["discount_lost"] == amount_off(bill, old_rate) - amount_off(bill, new_rate)

    list_prices, freed = {tier["name"]: tier["price"] for tier in terms["tiers"]}, Counter()
    for department, old, new in holdings:
        if new != old:
            freed[department] += list_prices[old] - list_prices.get(new, 0)

    assert shares(line).keys() == {*freed, None}
    assert shares(line)[None] == old_price - held_price
    difference = held_price - new_price - sum(freed.values())
    for department, amount in freed.items():
        fair = amount + difference * abs(amount) / sum(map(abs, freed.values()))
        assert abs(shares(line)[department] - fair) < Decimal("0.01"), (department, line)


def check_total(total, lines):
    by_department = Counter()
    for line in lines:
        by_department.update(shares(line))
    assert shares(total) == dict(by_department)
    assert total["vendor_increase"] == sum(line["vendor_increase"] for line in lines)
    assert total["saving"] == sum(line["saving"] for line in lines)
    assert total["saving"] == sum(share["saving"] for share in total["by_department"])


def check_savings(bank, seats, verdicts, counting, counted):
    holdings, progress = defaultdict(list), defaultdict(Counter)
    for (person, id), seat in seats.items():
        verdict, held = verdicts.get((person, id), "pending"), bank.held[person, id]
        renewed = seat["suggestion"].get("tier") if is_change(seat) and verdict in counted else held
        holdings[id].append((bank.people[person]["department"], held, renewed))
        progress[id][verdict] += is_change(seat)

    report, by_month = call("GET", f"{REVIEW}/savings?counting={counting}"), defaultdict(list)
    assert [line["id"] for line in report["contracts"]] == list(bank.contracts)
    for line in report["contracts"]:
        contract, renewal_terms = bank.contracts[line["id"]], bank.renewal_terms(line["id"])
        check_contract(contract["terms"], renewal_terms, holdings[line["id"]], line)
        assert line["has_offer"] == (line["id"] in bank.offers)
        assert line["changes"] == dict(progress[line["id"]])
        by_month[contract["renews_on"][:7]].append(line)

    check_total(report, report["contracts"])
    assert [total["month"] for total in report["by_month"]] == sorted(by_month)
    for total in report["by_month"]:
        check_total(total, by_month[total["month"]])
    return report


def check_lists(bank):
    """Returns every seat by person and contract."""
    seats = {}
    for holder in read_list(REVIEW):
        person = holder["person"]["id"]
        check_suggestions(bank, person, holder["seats"])
        seats.update({(person, seat["contract_id"]): seat for seat in holder["seats"]})

    assert seats.keys() == bank.held.keys()
    return seats


def check_offers(bank, seats, verdicts):
    """`seats` and `verdicts` are from before there were any offers."""
    bank.set_offers()
    now, releases = check_lists(bank), {"release_idle", "release_duplicate"}

    def still_applies(seat, verdict):
        before, after = seats[seat]["suggestion"], now[seat]["suggestion"]
        is_release = {before["action"], after["action"]} <= releases
        was_move = before["action"] == "change_tier" and is_change(now[seat])
        return before == after or (verdict == "contested" and (is_release or was_move))

    standing = {seat: verdict for seat, verdict in verdicts.items() if still_applies(seat, verdict)}
    assert 0 < len(standing) < len(verdicts)
    check_savings(bank, now, standing, "confirmed", ["confirmed"])
    report = check_savings(bank, now, standing, "uncontested", ["confirmed", "pending"])
    assert any(tier["spare_seats"] for line in report["contracts"] for tier in line["tiers"])


def check_deletion(bank, id):
    """Once nobody holds a contract, deleting it changes nothing but its own line of the report."""
    bank.held = {seat: tier for seat, tier in bank.held.items() if seat[1] != id}
    call("PUT", f"/contracts/{id}/seats", {"items": []})
    seats, lines = check_lists(bank), call("GET", f"{REVIEW}/savings")["contracts"]

    call("DELETE", f"/contracts/{id}")
    assert check_lists(bank) == seats
    others = [line for line in lines if line["id"] != id]
    assert call("GET", f"{REVIEW}/savings")["contracts"] == others


def review_bank():
    bank = Bank()
    assert open_review(FIRST_DAY, LAST_DAY, leave_days=LEAVE_DAYS) == REVIEW
    verdicts = answer_lists()
    seats = check_lists(bank)
    assert len({seat["suggestion"]["action"] for seat in seats.values()}) == 6
    overlapping = {holder["person"]["id"] for holder in read_list(REVIEW, "&overlapping=true")}
    assert overlapping == {person for (person, _), seat in seats.items() if seat["overlaps_with"]}

    check_savings(bank, seats, verdicts, "uncontested", ["confirmed", "pending"])
    check_savings(bank, seats, verdicts, "confirmed", ["confirmed"])

    check_offers(bank, seats, verdicts)
    for id in ["tool1", "tool3"]:
        call("DELETE", f"/contracts/{id}/offer")
        del bank.offers[id]

    bank.take_seats_away()
    check_lists(bank)

    for id in ["tool0", "tool4"]:
        bank.take_usage_back(id)
    check_lists(bank)

    for id in ["tool2", "tool3"]:
        check_deletion(bank, id)


with server():
    review_bank()
print_slowest()
