# Developer Tool Seat Review

An HTTP service on Postgres that compares paid developer tool seats with the features that people use, and reports what each contract would save at its renewal.

Administrators load the data and open a review. Team leads confirm or contest the changes that are suggested for their own people. Procurement sees the savings by contract, department and renewal month.

## Running it
`stet build` writes the server to tmp/main. It needs Postgres 14 or later, named by `DATABASE_URL`, and creates its own tables.

```sh
export ADMIN_TOKEN=$(openssl rand -hex 16)
tmp/main &
```

It listens on 127.0.0.1:8080, unless `HOST` or `PORT` is set. Behind a proxy, set `HOSTS` to the names that it's called by.

## A first review
```sh
api() { curl -s -X "$1" "127.0.0.1:8080$2" -H "Authorization: Bearer $TOKEN" ${3:+--json "$3"}; }

TOKEN=$ADMIN_TOKEN
api PUT /contracts/forge '{"product": "Forge", "job": "editor", "renews_on": "2027-06-30", "terms": {
  "tiers": [{"name": "basic", "price": 100, "seats": 0, "features": ["edit"]},
            {"name": "pro", "price": 250, "seats": 5, "features": ["edit", "debug"]}],
  "minimum_seats": 3, "minimum_spend": 0, "discounts": [{"from_seats": 5, "percent": 10}]}}'
api POST /people '{"items": [{"id": "ann", "name": "Ann Lee", "department": "retail", "team": "cards", "started_on": "2020-01-06"}]}'
api PUT /contracts/forge/seats '{"items": [{"person_id": "ann", "tier": "pro"}]}'
api POST /contracts/forge/usage '{"items": [{"person_id": "ann", "day": "2026-12-01", "feature": "edit"}]}'
api POST /reviews '{"first_day": "2026-10-01", "last_day": "2026-12-31"}'
api POST /accounts '{"name": "Lee", "role": "lead", "team": "cards"}'

TOKEN=$(api POST /accounts/2/token | cut -d '"' -f 4)
api GET /reviews/1/people
api POST /reviews/1/decisions '{"items": [{"person_id": "ann", "contract_id": "forge", "tier": "pro",
  "suggestion": {"action": "change_tier", "tier": "basic"}, "verdict": "confirmed"}]}'

TOKEN=$ADMIN_TOKEN
api GET /reviews/1/savings
```

That reports a saving of 825.00. Five pro seats at 10% off cost 1,125.00. Ann needs one basic seat, but the minimum is three, and those get no discount, so the new price is 300.00.

## The API
| Who | Request | What it does |
|-|-|-|
| admin | `POST /accounts`, `GET /accounts` | A `role` is `admin`, `procurement` or `lead`, and a lead has a `team` |
| admin | `POST` or `DELETE /accounts/:id/token` | Replaces or revokes an account's token |
| admin | `PUT` or `DELETE /contracts/:id` | A tier lists all of its `features`, the `price` of a seat for one term, and the `seats` that are paid for |
| admin | `POST /people`, `GET /people` | Adds or updates people |
| admin | `POST /leave`, `GET /leave`, `DELETE /leave/:person_id/:first_day` | Each has a `person_id`, a `first_day` and, if it's known, a `last_day` |
| admin | `PUT` or `GET /contracts/:id/seats` | Replaces the contract's whole list. A seat may have an `assigned_on` |
| admin | `POST /contracts/:id/usage`, `DELETE /contracts/:id/usage/:day` | Adds daily feature use, or takes a day back |
| admin | `POST /reviews` | Opens a review of a window. `starter_days` is 90 unless it's given |
| any account | `GET /reviews` | Lists them, newest first |
| lead, admin | `GET /reviews/:id/people` | Lists people's seats and suggestions. Add `?team=NAME`, or `?overlapping=true` for those with two tools for one `job` |
| lead | `POST /reviews/:id/decisions` | Each repeats the `tier` and `suggestion` that the list showed. Its `verdict` is `confirmed`, or `contested` with a `reason` |
| procurement, admin | `GET /contracts` | Lists contracts with their prices |
| procurement, admin | `GET /reviews/:id/savings` | Counts every change that isn't contested, or with `?counting=confirmed` just those that are confirmed |

A batch of `items` is saved whole or not at all, and is safe to send again. A load can be 8 MiB, and any other body 1 MiB. If a list has a `next`, pass that as `?after=` for the rest. `GET /healthz` needs no token.

| A suggestion's `action` | Means |
|-|-|
| `keep` | The seat's tier is the cheapest that covers the work |
| `change_tier` | Another `tier` is. It may cost more, if they used something that theirs lacks |
| `release_idle` | The seat wasn't used in the window |
| `release_duplicate` | Their seat in the contract `covered_by` can do this one's work |
| `protected` | It wasn't used, but it stays. The `reason` is `new_starter`, `on_leave` or `new_seat` |
| `no_covering_tier` | No one tier has all that they used, so the seat stays as it is |

Give a feature the same name in each product that has it, since that's how one tool is known to cover another. NOTES.md has the finer rules.

## What's proved, and what's tested
These are proved for every input, mostly in src/rules/:
- A suggested tier has every feature that was used, including those of a tool that it replaces, and no cheaper tier does.
- A new starter, or someone on leave today or on any day of the window, is never marked idle. Nor is a seat that was used.
- A seat is only a duplicate if another for the same job stays, and has its used features at both the tier that's held and the one that's suggested.
- A contract's saving is its old price minus its new one, to the cent. Both prices allow for the minimum seats, the best discount that's reached and the minimum spend.
- The savings by department, and those by month, add up to those of the contracts.
- A seat whose change is contested is renewed at the tier that it has.

The proofs start from facts that have already been gathered. These are only tested:
- Finding the use, leave and decisions for each seat in the database, and turning the rules' answers into replies. test/whole_bank.py checks a generated bank against a separate model.
- Which department or month gets which part of a saving, the figure for `discount_lost`, that overlaps are found, and which tool is kept.
- Who may see and change what, and that a load is all or nothing when something fails.

The database checks on every write that a seat's person and tier exist, and that nobody holds two seats in one contract.

With 20,000 people, 60,000 seats and 3 million records of use, the savings report took about 3 seconds on four cores.
