stet 55 sha384:26ddffcae810c9e652173bd82c143449b901fbec22662ef3d37be99e9c436ea6b13803723d2f2c6d0cbd96cded67af8a

// All that this program may access. If its code needs more, stet check says what to add.
limits src/main.stet
  may listen on ($HOST or 127.0.0.1):($PORT or 8080)
  may connect to $DATABASE_URL

  // One file says which rows a statement can reach.
  only src/access may use server/tables
  only src/findings may use src/access.leave_of, src/access.seats_of, src/access.usage_of, src/access.decisions_of
  only src/tallies may use src/access.people_for_totals
  only src/savings may use src/access.usage_for_totals
  nobody may use db.unchecked
