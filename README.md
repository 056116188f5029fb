# Developer Tool Seat Review

This service tells a bank what it could save on its developer tools. It compares the seats that are paid for with the features that people use, suggests the cheapest tier that covers each person's work, and finds seats that are idle or that duplicate another tool. Then it prices each contract's renewal, with its minimums and volume discounts.

It's an HTTP API that keeps its data in Postgres, and it has three kinds of user.
- Administrators load the contracts, people, seats, leave and daily use. They then open a review, which looks at a window of days.
- Team leads confirm or contest the changes that are suggested for their own people.
- Procurement enters vendors' offers, and sees each contract's cheapest order and the savings by contract, department and renewal month.

## Running it
To try it, run these from the project's top. They build the server, start it on a new, empty database, and print `ok` once it's ready. You need `stet`, `openssl` and curl 7.82 or later.

```sh
stet build
export ADMIN_TOKEN=$(openssl rand -hex 16)
DATA=$(mktemp -d) kit/bin/with-database tmp/main 2> tmp/server.log &
curl -s --retry 30 --retry-delay 1 --retry-connrefused -w '\n' 127.0.0.1:8080/healthz
```

For real use, set `DATABASE_URL` to a database on Postgres 14 or later, and run tmp/main by itself. It creates its own tables. If an earlier build has used that database, read [Upgrading](#upgrading) first.

`ADMIN_TOKEN` is the first administrator's token, and has to have at least 16 bytes. The server listens on 127.0.0.1:8080, unless `HOST` or `PORT` is set. Behind a proxy, set `HOSTS` to the names that it's called by.

## A first review
Go on in the same shell. An administrator loads one contract, and one person who holds a pro seat but only edits. Her lead confirms moving her to basic, and the administrator reads the report.

```sh
api() { curl -s -w '\n' -X "$1" "127.0.0.1:8080$2" -H "Authorization: Bearer $TOKEN" --json "${3-}"; }

TOKEN=$ADMIN_TOKEN
api PUT /contracts/forge '{"product": "Forge", "job": "editor", "renews_on": "2027-06-30", "terms": {
  "tiers": [{"name": "basic", "price": 100, "seats": 0, "features": ["edit"]},
            {"name": "pro", "price": 250, "seats": 5, "features": ["edit", "debug"]}],
  "minimum_seats": 3, "minimum_spend": 0, "discounts": [{"from_seats": 5, "percent": 10}]}}'
api POST /people '{"items": [{"id": "ann", "name": "Ann Lee", "department": "retail", "team": "cards", "started_on": "2020-01-06"}]}'
api PUT /contracts/forge/seats '{"items": [{"person_id": "ann", "tier": "pro"}]}'
api POST /contracts/forge/usage '{"items": [{"person_id": "ann", "day": "2026-12-01", "feature": "edit"}]}'
api POST /reviews '{"first_day": "2026-10-01", "last_day": "2026-12-31"}'
api POST /accounts '{"name": "Lee", "role": "lead", "team": "cards"}'

TOKEN=$(api POST /accounts/2/token | cut -d '"' -f 4)
api GET /reviews/1/people
api POST /reviews/1/decisions '{"items": [{"person_id": "ann", "contract_id": "forge", "tier": "pro",
  "suggestion": {"action": "change_tier", "tier": "basic"}, "verdict": "confirmed"}]}'

TOKEN=$ADMIN_TOKEN
api GET /reviews/1/savings
```

That reports a saving of 825.00. Five pro seats at 10% off cost 1,125.00. Ann needs one basic seat, but the minimum is three, and those get no discount, so the new price is 300.00.

Then the vendor quotes new terms, which procurement or an administrator enters:

```sh
api PUT /contracts/forge/offer '{"tiers": [{"name": "basic", "price": 120}, {"name": "pro", "price": 350}],
  "minimum_seats": 3, "minimum_spend": 0, "discounts": [{"from_seats": 4, "percent": 30}]}'
api GET /reviews/1/savings
```

The old price is still 1,125.00. The same five seats would now cost 1,225.00, so `vendor_increase` is 100.00. The minimum of three would cost 360.00, but four at 30% off cost 336.00. So basic has `new_seats` 1 and `spare_seats` 3, which are for nobody, and the saving is 789.00.

When you're done, `kill $!` stops the server and its database.

## Contracts with no list of seats
Until a list of seats has been loaded for a contract, each tier's `new_seats` is its `old_seats`. Offers, minimums and spare seats apply to that order as usual, and any saving is on the line with no department. Each contract's line in the report shows `has_seat_list`.

An empty list counts as a list, and gives up every seat. Loading the contract again leaves its list as it was, unless it was deleted in between, when it starts with none.

## Leave
A record of leave has a `person_id`, a `first_day` and, if it's known, a `last_day`. A record with the same person and `first_day` as an earlier one replaces it, even if it's shorter. That's how a spell is given its end. A batch that has two such records gets 400.

By default, one day of leave protects a seat that went unused for the whole window. If holidays are loaded as leave, most unused seats then stay. To ask for more, open a review with `leave_days`, which is a whole number of at least 1, as in `{"first_day": "2026-10-01", "last_day": "2026-12-31", "leave_days": 20}`.

A person's calendar days of leave are counted from the window's first day up to today, with both included. Separate spells add up, and a day that's in two counts once. With fewer than `leave_days`, their unused seats are judged as if they'd had no leave, so they may still be protected as a new starter or for a new seat. Leave that's loaded late or taken back changes the count, and with it the lists, decisions and report.

Someone who's on leave today is never marked idle, however few days they've had. Their count decides once they're back, so a review's saving can change from day to day.

## The API
A request names its caller in an `Authorization: Bearer` header, and bodies are JSON.

| Who | Request | What it does |
|-|-|-|
| admin | `POST /accounts`, `GET /accounts` | Adds or lists accounts. A `role` is `admin`, `procurement` or `lead`, and a lead has a `team` |
| admin | `POST` or `DELETE /accounts/:id/token` | Replaces or revokes an account's token. Account 1's is `ADMIN_TOKEN`, so for that one, change the setting and restart |
| admin | `PUT` or `DELETE /contracts/:id` | Loads or deletes a contract. A tier lists all of its `features`, the `price` of a seat for one term, and the `seats` that are paid for. A deleted contract's use is kept. Deleting a contract or changing its `renews_on` removes its offer. While it has an offer, any other load that adds or removes a tier gets 409 `has_offer` |
| admin | `POST /people`, `GET /people` | Adds, updates or lists people |
| admin | `POST /leave`, `GET /leave`, `DELETE /leave/:person_id/:first_day` | Loads, lists or takes back [leave](#leave). A record with the same person and `first_day` replaces the earlier one |
| admin | `PUT` or `GET /contracts/:id/seats` | Replaces or shows the contract's whole list of seats. A seat may have an `assigned_on` date |
| admin | `POST /contracts/:id/usage`, `DELETE /contracts/:id/usage/:day` | Adds daily feature use, or takes a day back |
| admin | `POST /reviews` | Opens a review of a window. `starter_days` is 90 and `leave_days` is 1, unless they're given |
| any account | `GET /reviews` | Lists the reviews, newest first. Each one's `window` has its `starter_days` and `leave_days` |
| lead, admin | `GET /reviews/:id/people` | Lists people's seats and suggestions. Add `?team=NAME`, or `?overlapping=true` for those with two tools for one `job` |
| lead | `POST /reviews/:id/decisions` | Saves a lead's answers. Each repeats the `tier` and `suggestion` that the list showed. Its `verdict` is `confirmed`, or `contested` with a `reason` |
| procurement, admin | `GET /contracts` | Lists contracts, each with today's `price` and any `offer` |
| procurement, admin | `PUT` or `DELETE /contracts/:id/offer` | Sets, replaces or withdraws the terms that every review renews it on. An offer prices each tier once, and a minimum or discount that it leaves out is gone |
| procurement, admin | `GET /reviews/:id/savings` | Reports the savings. It counts every change that isn't contested, or with `?counting=confirmed` just those that are confirmed |

A batch of `items` is saved whole or not at all, and is safe to send again. A load can be 8 MiB, and any other body 1 MiB. If a list has a `next`, pass that as `?after=` for the rest, and `?limit=` asks for a smaller page. A query option that its route doesn't take gets 400, and the request changes nothing. `GET /healthz` needs no token, and ignores options.

| A suggestion's `action` | Means |
|-|-|
| `keep` | The seat's tier is the cheapest that covers the work, on the renewal terms: the offer's if there is one, and else today's |
| `change_tier` | Another `tier` is the cheapest that covers the work. It may cost more, if the person used something that their own tier lacks |
| `release_idle` | The seat wasn't used in the window |
| `release_duplicate` | The person's seat in the contract `covered_by` can do this one's work |
| `protected` | The seat has no recorded use of its own, but it stays. The `reason` is `no_usage_data`, `new_starter`, `on_leave` or `new_seat` |
| `no_covering_tier` | No one tier has all that the person used, so the seat stays as it is |

Give a feature the same name in each product that has it, since that's how one tool is known to cover another. NOTES.md has the finer rules.

## Limits
- If a contract has no recorded use by anyone in the window, each seat that's held in it is protected for `no_usage_data`. So to give up a tool that truly nobody used, empty its list of seats.
- A partial list of seats can't be detected. Each list replaces the last, and a paid seat that isn't on it counts as saved.
- A list of seats replaces the earlier `assigned_on` dates too. If it's sent without them, a new seat that hasn't been used is no longer protected.
- A partial load of use can't be detected. One record in the window ends the protection for `no_usage_data`, and anyone whose use is missing then looks idle. The report's `days_with_usage` may show a gap.
- Use since the window's end doesn't count, so a seat can be marked idle or downgraded though it was needed last week.
- A feature that someone used in a tool that they no longer hold never earns an upgrade. It only counts if a tier that they hold now for that job has it.
- One used feature that no tier lists, such as `login`, makes a seat `no_covering_tier`. That seat stays as it is until the tiers list the feature.
- With three tools for one job, carrying out a release can undo a suggested downgrade. Once the duplicate is off its list of seats, its work may fall to the seat that was to be downgraded, and not to the one that it was `covered_by`. That seat then shows `keep`, and the saving falls.
- Duplicates are chosen at the renewal terms' list prices. After discounts and minimums, the tool that's given up may be the one that costs less, or save too little to pay for the tier that the other needs to take over its work.
- A request has 30 seconds. A report's time goes by how many different features each person used of each tool, in each calendar year that the window touches, and not by how many days they used them. At the rate below, it would run out at about 9 million of those.
- Every list and report reads all of the tiers' features, which took about 0.5 seconds for 1.2 million.
- Loads of the same people's use of one contract take turns, so sending them at once is no faster. Taking a day back goes through its contract's whole year, and took up to 0.5 seconds with 5,000 holders.

These were timed by slow/large_bank.py, with Postgres 15 on the same four cores. Each bank has 20,000 people, and 60,000 seats in 12 contracts.

| Window | Features in the top tier | Features that a holder used | Records of use | Loading them | The report |
|-|-|-|-|-|-|
| One year | 10 | Up to 10, two or three each weekday | 38 million | 5 minutes | 2 seconds |
| Two years | 10 | The same | 76 million | 10 minutes | 3 seconds |
| A quarter | 100 | 50, once each | 2.7 million | 50 seconds | 9 seconds |
| A quarter | 5,000 | 50, once each | 2.7 million | 50 seconds | 9 seconds |

Offers and spare seats make little difference, even with a discount from 1,000,000 seats.

## Upgrading
This only applies to a database that an earlier build has used. Take a backup, and stop the earlier build before you start this one. The first start brings the tables up to date, and a build from before one of those changes then won't start on them.
- If the earlier build stored a row for each day's use, the first start converts those before it serves any request. That took 100 seconds for 38 million rows.
- If it didn't record which contracts have a list of seats, a contract has one only if someone holds it.
- A review that was opened before there was a `leave_days` has 1.

## What's proved, and what's tested
`stet prove --thorough` checks the proofs, and `stet test --thorough --scripts` runs the tests.

The proofs cover the lists of suggestions, leads' decisions and the savings report. They start from the data that's been read from the database, and hold for any such data. Loading it and reading it back are only tested, and nothing proves that a request finishes in time or without an error.

These are proved of suggestions, in src/findings.stet and src/rules/:
- A suggested tier has every feature in the seat's `features_used`, and in those of any duplicate that it replaces. No tier that's cheaper on the renewal terms does. `no_covering_tier` is only shown if no tier has them all.
- A new starter is never marked idle, and nor is someone who's on leave today or has had `leave_days` days of it since the window began. Nor is a seat that was used.
- Anyone else's unused seat is marked idle, unless its contract has no recorded use, or they were given it after the window began. That such a new seat is always protected is only tested.
- Each calendar day of leave from the window's first day up to today counts once. With `leave_days` 1, any such day protects a seat.
- How someone's stored days of leave are split into records never changes the advice on their seats. But only one record is stored for each person and `first_day`, so loading another replaces it, even if the new one is shorter.
- A seat is protected for `no_usage_data` if, and only if, no use of its contract was found in the window. It then neither replaces a duplicate nor is replaced.
- A duplicate's `covered_by` names a seat for the same job that stays. If a seat that someone used is changed or given up, they're left with one that does all that they used it for, whatever their lead decides.
- A seat's `features_used` has its own use, and work taken over from tools that the person no longer holds. A former tool's feature is taken over if a tier that they hold now for that job has it. Otherwise it's left out, so a suggested tier may lack it.
- `overlaps_with` has just the person's other tools for the same job.
- Each person is judged by their own seats, use, leave and decisions.

These are proved of decisions, in src/decisions.stet and src/rules/:
- An answer is only saved if it repeats a change that the list has now, and it's saved as it was given, in the lead's name.
- Once a lead contests releasing a seat, that review counts no release of it until a lead confirms one. Until then, any suggestion to release it shows the latest contest.
- Once a lead contests a change of tier, that review counts no change to that seat at that tier until a lead confirms one. Until then, any change that's suggested at that tier shows the latest such contest, unless it's a release that's contested itself.
- Any other decision counts just while the seat's tier and suggestion are those that the lead saw, and the latest answer to those stands. That a review's answers are read in the order that they were given is only tested.
- A change that the list shows as contested is never counted, and one that it shows as confirmed always is. One with no answer is counted unless the report is of confirmed changes.

These are proved of savings, in src/contracts.stet, src/offers.stet, src/tallies.stet, src/savings.stet and src/rules/:
- A contract's terms and its offer never get another contract's minimums, tiers or discounts, and keep all of their own that were found.
- A contract's renewal terms are today's if it has no offer. Otherwise they have the offer's prices, minimums and discounts, and today's features and paid seats.
- If a contract has a list of seats, each seat is counted once, and `new_seats` is how many are renewed at that tier.
- If it has none, each tier's `new_seats` is its `old_seats`, and the whole saving is on the line with no department. Recording whether it has one is only tested.
- A contract's saving is its old price minus the price of exactly its `new_seats` and `spare_seats` on the renewal terms, to the cent. Both allow for the minimum seats, the best discount that's reached and the minimum spend.
- No order that has at least each tier's `new_seats` costs less on the renewal terms, or costs the same with fewer seats. Spare seats are all in one tier, and no tier that costs something is cheaper.
- The old price is that of today's terms, whatever the offer. `vendor_increase` is what the same seats cost on the renewal terms, minus that.
- The number of free seats never changes a price. Unless every tier is free, each seat of the minimum is listed at the price of a tier that costs something.
- `discount_lost` is what the old rate would take off the new list price, minus what the new rate does.
- With a list of seats, the line with no department is the old price minus that of the cheapest order for the seats that are held. Each department that changes a seat gets its share by the rule in NOTES.md, to within a cent, and the lines add up to the saving exactly.
- Each department's and each month's total is the sum of its own shares and contracts, and so is each month's `vendor_increase` and the report's.

These are proved of who sees what:
- A lead only sees, and decides for, the people who were found in their team. Finding them is only tested.
- What a lead is shown of a seat is its names, features, suggestion and decision, with no price and nothing of an offer. The renewal terms' prices do decide which suggestion that is.
- Procurement's figures depend on nothing about a person but their department, their tiers, and the changes and verdicts for their seats. So a department with one holder of a tool does show what becomes of that seat. The proof leaves out the order that people are read in, and `days_with_usage`, which SQL counts.

These are checked as the server runs:
- The database refuses a decision by anyone but a lead of the person's team, a seat whose person or tier doesn't exist, and a second seat for one person in one contract.
- The proofs need a contract's tiers to have different names, its offer to price each of them once, and a person's seats to be in different contracts, at tiers that exist. The database and the routes that save them see to that, and a request fails if it reads rows that don't fit.

These are only tested:
- Loading data and reading it back, including which use falls in the window, which decisions belong to a review, and that every contract, tier and discount is found. So are `GET /contracts`, today's date, and reading and writing JSON. test/whole_bank.py checks a generated bank's suggestions, orders and shares against a separate model.
- That a duplicate is found wherever both contracts have recorded use and a tier that's held can do both tools' work for less at list prices, which tool is kept, which seat a former tool's work falls to, whether a protected seat shows `new_starter`, `on_leave` or `new_seat`, and the order of lines.
- Which values of `leave_days` are refused, that each review keeps its own, and that it's 1 if it isn't given or an earlier build opened the review.
- That of equally cheap tiers, the first by name is suggested and has the spare seats.
- Which offers are refused, when loading or deleting a contract removes its offer, and that saving an offer leaves today's terms alone.
- That deleting a contract keeps its use and changes nobody's suggestions.
- That a name with a space at either end can't be loaded, and that one that's stored already still works.
- That each route refuses the query options that it doesn't take, and then changes nothing.
- That converting an earlier build's use keeps every record.
- That a report takes about as long for a long window or long lists of features as for short ones, in test/report_time.py.
- That the largest inputs that the limits allow get the right answers, in test/largest_inputs.py.
- Signing in, revoking a token, which role may use which route, and that valid requests are accepted.
- That no count, order or refusal gives away another team's people to a lead, a person to procurement or a price or an offer's terms to a lead. Tests compare every route's replies with each secret and without it. A lead can tell from `no_usage_data` whether anyone at all used a tool that their team holds.
- That a load is all or nothing when something fails, and what happens when requests race.
