# Notes

## Open questions
There are none.

## Rules that must always hold
1. A tier that's suggested for me has every feature that I used in the review window, in that tool or as work that it takes over, and no tier that's cheaper on the renewal terms does.
2. I'm never marked idle while I'm a new starter or on leave, whatever the review's `leave_days`. Nor am I once I've had that many days of leave from the start of the window up to today, which is one day unless the review sets it. How my stored days of leave are split into records never changes a suggestion for me.
3. I only lose a tool as a duplicate if one that I keep does all that I used it for, whatever my lead decides about that one.
4. No change to my seat is suggested while its contract has no recorded use in the window.
5. Deleting a contract that nobody holds changes nobody's suggestions.
6. A change that I contested is never counted as a saving, and my confirmation only counts for the change that I saw. Once I contest a release, that review counts no release of that seat until a lead confirms one. Once I contest a change of tier, it counts no change to that seat at that tier until a lead confirms one at that tier.
7. My saving is what I pay today, which no offer changes, minus the price of exactly the order shown, to the cent, with its minimums and any discount lost.
8. No order that has at least each tier's `new_seats` costs less on the renewal terms than the one reported.
9. No seat that I pay for is dropped from the order before its contract's list of seats has been loaded.
10. The savings by department and by renewal month add up to those of the contracts, to the cent.
11. No other team's lead sees or decides my team's list.
12. Procurement never sees a person, and leads never see prices or an offer's terms, though a suggestion shows which choice is cheaper.
13. A request with a query option that its route doesn't take changes nothing.

## Other rules
These are the ones that neither SPEC.md nor README.md gives.

Prices
- All amounts are in one currency.
- The old price is that of the seats that are paid for. Once a contract has a list of seats, the new order adds any that are held but weren't paid for.
- Seats in a tier priced 0.00 count toward neither the minimum nor a discount, though that tier is suggested like any other. For the new price, the renewal terms say which tiers those are. A price's `seats` counts all seats, and `billed_seats` is the larger of the minimum and the seats in tiers that cost something.
- Seats short of the minimum are billed at the cheapest tier that costs something, or at 0.00 if there's none, and count toward a discount. Spare seats fill such a shortfall first.
- A discount goes by the contract's billed seats and applies to all of them. It's rounded once, to the nearest cent, and half a cent goes up. The minimum spend applies after it.
- `vendor_increase` includes no spare seats. It can be negative, and so can the saving, which allows for it.
- `discount_lost` is negative if a better rate is gained. It leaves out the minimum spend, so it's reported even where that would be due anyway.
- A renewal that has passed still counts, under its own month, until the contract is loaded with its next date.
- A report lists a contract's tiers in order of today's price and then of name. An offer lists them by its own prices.

Departments
- The line whose department is null is taken first, and needs no confirmation. It goes by the renewal terms, and the order that it's worked out from has its own spare seats.
- Each department gets what its changes free at the renewal terms' list prices. What discounts, minimums and spare seats add or take away is shared in proportion to the sizes of those amounts.

Suggestions
- Of tiers at the same price, the one that's held wins, and then the first by name.
- `no_usage_data` comes ahead of any other reason. Such a seat can take over a former tool's work, and its contract's paid seats that aren't on the list are still saved.
- A new starter is someone who started after the window began, or in the `starter_days` days up to its end.
- New starters and people on leave still get suggestions for the seats that they did use.
- A tool only replaces another if both are in use, the tier that's held covers the work of both, and that saves money at list prices. With three or more tools, the pair that saves most is merged first.
- A former tool's feature goes to a seat that has that work already, or else to one that has any, and of equals to the first by contract id.
- People aren't deleted. Take someone who has left off the lists of seats.

Decisions and access
- A review is never frozen. It's a window and its decisions, and the rest is worked out from the data as it is now, so leave or use that's loaded late still counts. Save a report to keep its figures.
- A decision belongs to one review. A contested release applies to any suggestion to release that seat, as idle or as a duplicate, whatever its tier or `covered_by`.
- Only a confirmation at the contested tier ends a contested change of tier, so the contest applies again if the seat is moved away and back. After that confirmation, it only applies to the change that was contested.
- A contest doesn't bind an administrator. A seat that they take off the list is saved like any that nobody holds, and deleting its contract ends the contest.
- A person's current team says which leads see and decide for them. When someone changes team, the decisions that were made for them still apply, and their new leads can change them.
- Names are compared exactly, so a team in another case is another team. A change counts even if no lead can see it, unless the report is of confirmed changes.
- A query option that a route doesn't take gets 400 even if it has no value, or the caller's role would get 403. A stranger gets 401.
- Replacing or revoking a token also stops its requests that are still arriving. One that the database is already working on finishes.

Loading
- Days are in UTC, and a review's window can't end after today.
- A name can't be loaded with Unicode white space, U+200B or U+FEFF at either end. That includes an account's team and a seat's tier, even if such a team or tier is stored. `?team=`, a decision and an offer can give a stored name that has such a space.
- A contract has 1 to 20 tiers. Each has up to 1,000,000 seats, at up to 1,000,000.00 a seat. More seats can't get a smaller discount. Only the size of the body limits a tier's features. An offer has the same limits and defaults.
- A tier or a contract can't be removed while anyone holds it, which gets 409 `tier_held`. A load that's also refused for `has_offer` gets that code instead.
- A deleted contract leaves every list and report, its decisions go, and its routes answer 404. Its use goes on counting as work in a former tool, for the job that it had, in old and new reviews. Loading a contract with that id again makes that use its own, so a mistaken day can then be taken back.
