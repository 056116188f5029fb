import ./samples { date, editor_tiers, seat, tier, veteran }

expect seat(editor_tiers(), held: 1, used: "edit").advice(veteran()) == :use_tier(0)
expect seat(editor_tiers(), held: 1, used: "debug edit").advice(veteran()) == :use_tier(1)
expect seat(editor_tiers(), held: 0, used: "debug").advice(veteran()) == :use_tier(1)
expect seat(editor_tiers(), held: 1, used: "edit fly").advice(veteran()) == :no_covering_tier
expect seat(editor_tiers(), held: 1, used: "").advice(veteran()) == :idle

test "tiers needn't be in order, or build on one another" {
  tiers = [tier("all", 9, "edit debug"), tier("debugger", 2, "debug"), tier("editor", 5, "edit")]
  expect seat(tiers, held: 0, used: "edit").cheapest_tier() == 2
  expect seat(tiers, held: 0, used: "debug").cheapest_tier() == 1
}

test "of tiers at one price, the one that's held is kept" {
  (tiers, held) = ([tier("red", 5, "edit"), tier("blue", 5, "edit")], each(0, 1))
  expect seat(tiers, held, used: "edit").cheapest_tier() == held
}

test "a new starter keeps an unused seat, and is advised on one that they use" {
  starter = Circumstances { ..veteran(), started_on: date("2027-02-15") }
  expect seat(editor_tiers(), held: 1, used: "").advice(starter) == :protected(:new_starter)
  expect seat(editor_tiers(), held: 1, used: "edit").advice(starter) == :use_tier(0)
}
