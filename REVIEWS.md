# Reviews

## 2027-01-08, at 6ed3ffb
One bug, which takes a large bank. No price or suggestion that was tried broke a rule in NOTES.md, unless the owner reads rule 15 as covering the first question below.

### What was tried
All on the running server, with Postgres 15 on four cores.
- Edge values of `leave_days`, `starter_days`, dates and prices. Names with NUL, quotes, line breaks and emoji. Bad queries and cursors, and paging through people, leave, seats and accounts.
- The routes as a stranger, a lead and procurement, another team's lead deciding, and a repeated `Idempotency-Key`.
- Contests meeting offers, use that's taken back, duplicates and former tools.
- 400 leads deciding, 16 at a time, half of them during loads and reports. All 11,904 answers were counted. Eight reports at once, and 500 more contracts.
- Killing the server as it replaced 20,000 seats. The list was whole each time.

### Bug: a year's review of a large bank has no savings report
- **Input:** 20,000 people and 60,000 seats in 12 contracts, the size that README.md times, and 500 contracts of 40 seats each. Load 2026's use for 54,000 of the seats, with two or three features on each working day. That's 38 million records, and every load is accepted. Open a review of 2026-01-01 to 2026-12-31, and ask for `GET /reviews/:id/savings`.
- **Right answer:** the report. SPEC.md has a bank loading daily use, a window may be any length, and README.md's limits give no bound on use.
- **What it did:** 504 "the request took too long" after 30 seconds, three times out of three, with no other callers and after `vacuum analyze`. The review's list of people still works, so leads can work through a review whose savings procurement can't get. At 29 million records, two of four tries failed, and the others took 27 and 28 seconds. The last quarter's report, on 8 million, took 12 seconds.

### For the owner to decide
Each was seen, and looks deliberate. The window is 2026-10-01 to 2026-12-31.
1. **Should a second spell of leave with the same first day replace the first?** With `leave_days` 20, Ann's leave of 11-02 to 11-30 protects her seat. Load 11-02 to 11-06 for her too, as a holiday from another system might be. That gets 204, the longer spell is gone, her seat is `release_idle`, and the saving rises by 250.00. Both in one batch get 400. It's how a spell is given its end, but NOTES.md only says that spells add up and that their split never matters.
2. **Should one day off today protect a seat, whatever `leave_days` is?** With 20, Bob's only leave is today, and his seat is protected for `on_leave`. The ticket would have it idle, and SPEC.md wouldn't. So the saving depends on who's off on the day that it's read. This is NOTES.md's open question.
3. **Should a contested downgrade outlast a change of suggestion?** A lead contests moving Dee from pro to basic, and the saving is 0.00. Procurement enters an offer that makes a third tier cheaper than basic. Moving her to that one is pending, and the default report counts 130.00. If her use is taken back instead, it counts her whole seat.

NOTES.md already settles these as rules, but each can still hurt:

4. Fay used `debug` in a former tool, and holds basic in its replacement, which only has `debug` in pro. Her seat is `release_idle` with no `features_used`, so her lead isn't shown that she did that work. Eve, who also used `edit`, is told to keep basic. SPEC.md says that a suggested tier covers every feature that the person used.
5. One record of use, by someone who holds no seat in the contract, turned all its seats from `no_usage_data` to `release_idle`.
6. Gus loses a 200.00 tool as a duplicate, though its minimum means that nothing is saved. Keeping it would let his other seat drop from 150.00 to 10.00. If his lead contests the release, that downgrade still isn't suggested.
7. Dee is her department's only holder of a tool, so its share shows procurement what becomes of her seat.

## 2027-01-08, at 81efe4b
This looked where the review above didn't. It found one bug, which takes a large bank and long lists of features. No data was lost, and no price or suggestion that was tried broke a rule in NOTES.md. The code hasn't changed, so the bug above is still open.

### What was tried
All on the running server, with Postgres 15 on four cores.
- Upgrading from the build at 84ab6e4, with decisions and a name that's now refused, by starting three copies at once. Lists and savings were the same, and the old build then wouldn't start. Revoking a token on one copy stopped it on another, and changing `ADMIN_TOKEN` ended the old one.
- Cutting the database's connections while three copies loaded use. Each of 45 batches got 204 and was whole, or got 503 and saved nothing.
- Twelve loads at once of contracts, seats and use, alone and mixed with people and a report. All were accepted. Four overlapping loads of the same use, in opposite orders, deadlocked in the database, but were accepted within about 13 seconds.
- Carrying out a review for 3,000 generated people with up to four tools for one job, and reading it again after each stage. Nobody lost a feature that they'd used.
- Misspelled, repeated and null fields, bodies that are cut short, compressed or not UTF-8, prices in other notations, unknown query options, and an `Idempotency-Key` that's used again for another path or by another caller.
- Tiers with 100 to 2,000 features, and 3,000 departments.

### Bug: tiers with 2,000 features leave a large bank with no savings report
- **Input:** 20,000 people and 60,000 seats in 12 contracts, three for each job. Each contract's three tiers have 1,200, 1,600 and 2,000 features, named like `command.0042`, as when a vendor records each command. Nine seats in ten used 50 of their tier's features, once each. That's 2.7 million records, and every load is accepted. Review 2026-10-01 to 2026-12-31, and ask for `GET /reviews/:id/savings`.
- **Right answer:** the report, in seconds. README.md times as many people and seats, with more records, at about 3 seconds. NOTES.md allows any number of features, and README.md only warns of 100,000.
- **What it did:** 504 "the request took too long" after 30 seconds, four times out of four, with no other callers and after `vacuum analyze`. With as many records and a top tier of 1,000 features it took 20 to 26 seconds, and with 100 it took 7. Leads' lists still work. The bug above takes over ten times as many records, so a cure for that may not cure this.

### For the owner to decide
Each was seen, and follows README.md and NOTES.md or looks deliberate. The window is 2026-10-01 to 2026-12-31. Forge has basic at 100.00 (`edit`) and pro at 250.00 (`edit`, `debug`), with three pro seats paid for.
1. **Should carrying out one confirmed change undo another?** Ann holds three tools for one job. In `a` she used `lint`, and holds pro at 400.00 (`lint`, `debug`), where basic is 50.00 (`lint`). In `b`, at 100.00 (`edit`, `debug`), she used `edit`. In `c`, at 80.00 (`debug`), she used `debug`. Her lead confirms moving `a` to basic and releasing `c`, which is `covered_by` `b`, and the saving is 430.00. Take her off `c`'s list. Her `debug` now counts in `a`, that seat is `keep`, and the saving is 80.00. If `a`'s id is `z`, the default report stays at 430.00, since a former tool's work goes to the first by id.
2. **Should a contract whose seats were never loaded count as wholly saved?** Load Forge and three people's use of it, but no list of seats. The report orders no seats and saves all 750.00, even with `?counting=confirmed`, and no lead has anything to contest. A list that's sent in two parts does the same to those in the first part. Nothing says that people use a tool that they don't hold. Use that was never loaded has such a guard, in `no_usage_data`.
3. **Should an unknown query option be refused, as an unknown field is?** `DELETE /contracts/forge/usage/2026-12-01?person_id=bob` got 204 and deleted Cy's use, since it takes back everyone's day. No route reads use back. `?countng=confirmed` gives the default report, though its `counting` does say so.
4. **Should use since the window count, as leave since it does?** Bob used Forge on 2027-01-05, and is `release_idle`. Ann was given pro on 01-04 and used `debug` on 01-05, and is told to move to basic. Their lead's list shows neither use.
5. **Should a list of seats with no `assigned_on` forget the dates that were loaded?** Cy's seat of 2026-12-20 is protected for `new_seat`. Load the same list without dates, and it's `release_idle`.
6. **Should a feature that no tier lists stop every suggestion for a seat?** Ann holds pro in Forge and in an identical tool, and used `edit` and `login` in each. Both are `no_covering_tier`, with no downgrade or duplicate. If a vendor records `login` for everyone, only its idle seats are found, and the report doesn't count how many were passed over.
