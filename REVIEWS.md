# Reviews

## 2027-01-08, at 6ed3ffb
One bug, which takes a large bank. No price or suggestion that was tried broke a rule in NOTES.md, unless the owner reads rule 15 as covering the first question below.

### What was tried
All on the running server, with Postgres 15 on four cores.
- Edge values of `leave_days`, `starter_days`, dates and prices. Names with NUL, quotes, line breaks and emoji. Bad queries and cursors, and paging through people, leave, seats and accounts.
- The routes as a stranger, a lead and procurement, another team's lead deciding, and a repeated `Idempotency-Key`.
- Contests meeting offers, use that's taken back, duplicates and former tools.
- 400 leads deciding, 16 at a time, half of them during loads and reports. All 11,904 answers were counted. Eight reports at once, and 500 more contracts.
- Killing the server as it replaced 20,000 seats. The list was whole each time.

### Bug: a year's review of a large bank has no savings report
- **Input:** 20,000 people and 60,000 seats in 12 contracts, the size that README.md times, and 500 contracts of 40 seats each. Load 2026's use for 54,000 of the seats, with two or three features on each working day. That's 38 million records, and every load is accepted. Open a review of 2026-01-01 to 2026-12-31, and ask for `GET /reviews/:id/savings`.
- **Right answer:** the report. SPEC.md has a bank loading daily use, a window may be any length, and README.md's limits give no bound on use.
- **What it did:** 504 "the request took too long" after 30 seconds, three times out of three, with no other callers and after `vacuum analyze`. The review's list of people still works, so leads can work through a review whose savings procurement can't get. At 29 million records, two of four tries failed, and the others took 27 and 28 seconds. The last quarter's report, on 8 million, took 12 seconds.

### For the owner to decide
Each was seen, and looks deliberate. The window is 2026-10-01 to 2026-12-31.
1. **Should a second spell of leave with the same first day replace the first?** With `leave_days` 20, Ann's leave of 11-02 to 11-30 protects her seat. Load 11-02 to 11-06 for her too, as a holiday from another system might be. That gets 204, the longer spell is gone, her seat is `release_idle`, and the saving rises by 250.00. Both in one batch get 400. It's how a spell is given its end, but NOTES.md only says that spells add up and that their split never matters.
2. **Should one day off today protect a seat, whatever `leave_days` is?** With 20, Bob's only leave is today, and his seat is protected for `on_leave`. The ticket would have it idle, and SPEC.md wouldn't. So the saving depends on who's off on the day that it's read. This is NOTES.md's open question.
3. **Should a contested downgrade outlast a change of suggestion?** A lead contests moving Dee from pro to basic, and the saving is 0.00. Procurement enters an offer that makes a third tier cheaper than basic. Moving her to that one is pending, and the default report counts 130.00. If her use is taken back instead, it counts her whole seat.

NOTES.md already settles these as rules, but each can still hurt:

4. Fay used `debug` in a former tool, and holds basic in its replacement, which only has `debug` in pro. Her seat is `release_idle` with no `features_used`, so her lead isn't shown that she did that work. Eve, who also used `edit`, is told to keep basic. SPEC.md says that a suggested tier covers every feature that the person used.
5. One record of use, by someone who holds no seat in the contract, turned all its seats from `no_usage_data` to `release_idle`.
6. Gus loses a 200.00 tool as a duplicate, though its minimum means that nothing is saved. Keeping it would let his other seat drop from 150.00 to 10.00. If his lead contests the release, that downgrade still isn't suggested.
7. Dee is her department's only holder of a tool, so its share shows procurement what becomes of her seat.
