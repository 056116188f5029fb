# Notes

## Open questions
- Should confirming a change while a seat is at another tier end a contested change of tier? The ticket ends it when a lead "confirms a change to it", but must count no change "to that seat at that tier until a lead confirms one". So only a confirmation at the contested tier ends it, and it applies again if the seat is moved away and back.

## Rules that must always hold
1. A tier that's suggested for me has every feature that I used in the review window, in that tool or as work that it takes over, and no tier that's cheaper on the renewal terms does.
2. I'm never marked idle while I'm a new starter or on leave, whatever the review's `leave_days`.
3. I only lose a tool as a duplicate if one that I keep does all that I used it for, whatever my lead decides about that one.
4. My saving is what I pay today minus the price of exactly the order shown, to the cent, with its minimums and any discount lost.
5. The savings by department and by renewal month add up to those of the contracts, to the cent.
6. A change that I contested is never counted as a saving, and my confirmation only counts for the change that I saw.
7. No other team's lead sees or decides my team's list.
8. Procurement never sees a person, and leads never see prices or an offer's terms, though a suggestion shows which choice is cheaper.
9. No change to my seat is suggested while its contract has no recorded use in the window.
10. Deleting a contract that nobody holds changes nobody's suggestions.
11. A release that I contested is never counted in that review until a lead confirms releasing that seat.
12. No order that has at least each tier's `new_seats` costs less on the renewal terms than the one reported.
13. No offer changes what I pay today.
14. In a review that doesn't set `leave_days`, one day of my leave protects an unused seat, anywhere from the start of the window up to today.
15. How my days of leave are split into records never changes a suggestion for me.
16. No seat that I pay for is dropped from the order before its contract's list of seats has been loaded.
17. A request with a query option that its route doesn't take changes nothing.
18. Once I contest a change of tier, that review counts no change to that seat at that tier until a lead confirms one.

## Other rules
Prices
- All amounts are in one currency.
- A contract's renewal terms are its offer's if it has one, and else today's. In every review, they decide which tier is cheapest, which duplicate goes, which tiers are free, the new price and what a department frees.
- The old price is worked out from the seats that are paid for, on today's terms. Once the contract has a list of seats, the new one drops those that nobody holds, and adds any that are held but weren't paid for.
- Seats in a tier priced 0.00 count toward neither the minimum nor a discount, though that tier is suggested like any other. A price's `seats` counts all seats, and `billed_seats` is the larger of the minimum and the seats in tiers that cost something.
- Seats short of the minimum are billed at the cheapest tier that costs something, or at 0.00 if there's none, and count toward a discount.
- A discount goes by the contract's billed seats and applies to all of them. It's rounded once, to the nearest cent, and half a cent goes up. The minimum spend applies after it.
- An order has the fewest spare seats that give its lowest total, so a tie buys none. They're all in the cheapest tier that costs something, and of equals the first by name. They're priced like any seat, so they fill a shortfall first.
- `vendor_increase` is the price of the seats that are paid for today on the renewal terms, with no spare seats, minus the old price. It can be negative, and so can the saving, which allows for it.
- A renewal that has passed still counts, under its own month, until the contract is loaded with its next date.
- `discount_lost` is how much more would have come off the new list price at today's rate. It's negative if a better rate is gained. It leaves out the minimum spend, so it's reported even where that would be due anyway.
- A report lists a contract's tiers in order of today's price and then of name. An offer lists them by its own prices.

Offers
- An offer prices each of its contract's tiers exactly once, and changes no features. Its limits and defaults are those of a contract's terms, so a minimum or discount that it leaves out is gone.
- Deleting a contract, or loading it with another `renews_on`, removes its offer. A load with the same date keeps it, and is refused for `has_offer` if it would add or remove a tier, even one that someone holds.

Departments
- The line whose department is null is the old price minus that of the cheapest order for the seats that are held, on the renewal terms and with its own spare seats. It's taken first, and needs no confirmation. With no list of seats, it's the whole saving.
- Each department gets what its changes free at list prices. What discounts, minimums and spare seats add or take away is shared in proportion to the sizes of those amounts.
- A small department isn't hidden. If it has one holder of a tool, its share shows procurement what becomes of that seat.

Suggestions
- Of tiers at the same price, the one that's held wins, and then the first by name.
- `no_usage_data` comes ahead of any other reason. Such a seat can take over a former tool's work, but neither replaces a duplicate nor is replaced. The paid seats that aren't on the contract's list are still saved.
- A review's `leave_days` is a whole number of at least 1. It's 1 unless it's given, and in reviews from before there was such an option.
- Leave protects an unused seat if its holder is on leave today, whatever `leave_days` is, or has had at least `leave_days` calendar days of it from the window's first day up to today, with both included. Separate spells add up, and a day that's in two counts once. Anyone else is judged as if they'd had no leave.
- A new starter is someone who started after the window began, or in the 90 days up to its end. A review can set another number.
- A seat that was assigned after the window began is never idle.
- New starters and people on leave still get suggestions for the seats that they did use.
- A tool only replaces another if both are in use, the tier that's held covers the work of both, and that saves money at list prices. With three or more tools, the pair that saves most is merged first.
- Use of a feature that no tier lists still counts as use.
- Use of a tool that someone doesn't hold counts as use of one of their seats for the same job, if the tier that's held has the feature, and shows in its `features_used`. It goes to a seat that has that work already, or else to one that has any, and of equals to the first by contract id. It never earns an upgrade, so a feature that none of their tiers has is left out.
- People aren't deleted. Take someone who has left off the lists of seats.

Decisions and access
- A review is never frozen. It's a window and its decisions, and the rest is worked out from the data as it is now, so leave or use that's loaded late still counts. Save a report to keep its figures.
- A decision belongs to one review. While the latest answer there about releasing a seat is a contest, it applies to any suggestion to release that seat, as idle or as a duplicate, whatever its tier or `covered_by`.
- While a seat's tier is the one that the lead saw, a contested change of tier applies to any change that's suggested for it, to another tier or a release, until a lead confirms one at that tier. The list shows the latest such contest, but a standing contest of a release comes first for a release. After that confirmation, it only applies to the change that was contested.
- A contest doesn't bind an administrator. A seat that they take off the list is saved like any that nobody holds, and deleting its contract ends the contest.
- Any other decision applies while the seat's tier and suggestion are those that the lead saw, and the latest answer to those stands.
- A person's current team says which leads see and decide for them. Administrators see every list, but can't decide.
- Names are compared exactly, so a team in another case is another team. A change counts even if no lead can see it, unless the report is of confirmed changes.
- When someone changes team, the decisions that were made for them still apply, and their new leads see those and can change them.
- A query option that a route doesn't take gets 400 even if it has no value, or the caller's role would get 403. A stranger still gets 401.
- Replacing or revoking a token also stops its requests that are still arriving. One that the database is already working on finishes.

Loading
- Days are in UTC, and a review's window can't end after today.
- A name can't be loaded with Unicode white space, U+200B or U+FEFF at either end. That includes an account's team and a seat's tier, even if such a team or tier is stored.
- Names that are stored with such a space stay as they are. Their lists and reports work, and `?team=`, a decision and an offer can still give them.
- A contract has 1 to 20 tiers. Each has up to 1,000,000 seats, at up to 1,000,000.00 a seat. More seats can't get a smaller discount. Only the size of the body limits a tier's features.
- A tier or a contract can't be removed while anyone holds it. A deleted contract leaves every list and report, its decisions go, and its routes answer 404.
- A deleted contract's use goes on counting as work in a former tool, for the job that it had, in old and new reviews. Loading a contract with that id again makes that use its own, so a mistaken day can then be taken back.
