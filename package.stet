stet 55 sha384:26ddffcae810c9e652173bd82c143449b901fbec22662ef3d37be99e9c436ea6b13803723d2f2c6d0cbd96cded67af8a

// All that this program may access. If its code needs more, stet check says what to add.
limits src/main.stet
  may listen on ($HOST or 127.0.0.1):($PORT or 8080)
  may connect to $DATABASE_URL

  // One file says which rows a statement can reach.
  only src/access may use server/tables
  only src/records may use src/access.leave_of, src/access.seats_of, src/access.usage_of, src/access.decisions_of
  only src/records may use src/access.contracts_used_between, src/access.contracts_ever_loaded
  only src/tallies may use src/access.people_for_totals
  only src/savings may use src/access.usage_loads_for_totals
  only src/decisions may use src/access.editable_decisions
  only src/contracts may use src/access.decisions_in_contract

  // These take no caller, so a new route could use them to show people or prices to anyone.
  only src/findings may use src/records.read_records
  only src/lists, src/decisions, src/tallies may use src/findings.about
  only src/lists, src/decisions, src/savings may use src/contracts.all
  only src/contracts, src/offers may use src/access.contracts
  only src/contracts, src/offers, src/seats may use src/access.tiers
  only src/contracts may use src/access.discounts, src/offers.all
  only src/offers may use src/access.offers, src/access.offer_tiers, src/access.offer_discounts

  // Every route takes a caller from src/access, since those see that the token hasn't been revoked.
  nobody may use http.Anyone.admit, http.IfSignedIn.admit, http.SignedIn.admit
  nobody may use http.MaybeStaff.admit, http.Staff.admit, verbs.HasRole.admit
  nobody may use db.unchecked
