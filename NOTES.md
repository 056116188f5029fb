# Notes

## Open questions
- **How much leave protects a seat?** One day does, anywhere from the start of the review window up to today. That's the safe reading of "never", but if holidays are loaded as leave, few seats will be idle.
- **Who is a new starter?** Someone who started after the window began, or in the 90 days up to its end. A review can set another number.
- **What if giving up seats costs more than it saves?** A lost discount can do that. The saving is then reported as negative, and the service doesn't suggest buying spare seats to keep the discount.
- **Does no recorded use mean no use?** It's taken to, so a product whose use was never loaded looks idle. The savings report says on how many days of the window each contract has any use.
- **Should a finished review be frozen?** It isn't. A review is a window and its decisions, and the rest is worked out from the data as it is now, so that leave or use that's loaded late still counts. Save a report to keep its figures.

## Rules that must always hold
1. A tier that's suggested for me has every feature that I used in the review window, and no cheaper tier does.
2. I'm never marked idle while I'm a new starter or on leave.
3. I only lose a tool as a duplicate if one that I keep does all that I used it for, whatever my lead decides about that one.
4. A contract's saving is its old price minus its new one, to the cent, with its minimums and any discount lost.
5. The savings by department and by renewal month add up to those of the contracts, to the cent.
6. A change that I contested is never counted as a saving, and my confirmation only counts for the change that I saw.
7. No other team's lead sees or decides my team's list.
