import ./samples { date, editor_tiers, seat, tier, veteran }

test "of two tools that can each do the work, the cheaper is kept" {
  (forge, quill) = (editor_tiers(), [tier("standard", 60, "edit spell")])
  seats = [seat(forge, held: 1, used: "edit"), seat(quill, held: 0, used: "edit")]
  expect advise(seats, veteran()) == [:duplicate(1), :use_tier(0)]
}

test "the tool that's kept stays on a tier that covers the other's work" {
  (forge, probe) = (editor_tiers(), [tier("standard", 200, "debug")])
  seats = [seat(forge, held: 1, used: "edit"), seat(probe, held: 0, used: "debug")]
  expect advise(seats, veteran()) == [:use_tier(1), :duplicate(0)]
}

test "both are kept if one would cost no less" {
  (forge, probe) = (editor_tiers(), [tier("standard", 150, "debug")])
  seats = [seat(forge, held: 1, used: "edit"), seat(probe, held: 0, used: "debug")]
  expect advise(seats, veteran()) == [:use_tier(0), :use_tier(0)]
}

test "both are kept if each does something that the other can't" {
  (forge, quill) = (editor_tiers(), [tier("standard", 60, "edit spell")])
  seats = [seat(forge, held: 1, used: "debug"), seat(quill, held: 0, used: "spell")]
  expect advise(seats, veteran()) == [:use_tier(1), :use_tier(0)]
}

test "tools for different jobs don't overlap" {
  tiers = editor_tiers()
  seats = [seat(tiers, held: 0, used: "edit"), seat(tiers, held: 0, used: "edit", job: "wiki")]
  expect advise(seats, veteran()) == [:use_tier(0), :use_tier(0)]
}

test "a new starter's unused seat isn't taken away as a duplicate" {
  tiers = editor_tiers()
  seats = [seat(tiers, held: 1, used: ""), seat(tiers, held: 0, used: "edit")]
  starter = Circumstances { ..veteran(), started_on: date("2027-02-15") }
  expect advise(seats, starter) == [:protected(:new_starter), :use_tier(0)]
  expect advise(seats, veteran()) == [:idle, :use_tier(0)]
}

test "three tools come down to one" {
  (dear, middling, cheap) = ([tier("a", 9, "edit")], [tier("b", 5, "edit")], [tier("c", 1, "edit")])
  seats = [seat(dear, 0, "edit"), seat(middling, 0, "edit"), seat(cheap, 0, "edit")]
  expect advise(seats, veteran()) == [:duplicate(2), :duplicate(2), :use_tier(0)]
}

test "a seat whose contract has no recorded use neither replaces another nor is replaced" {
  (dear, cheap) = ([tier("a", 9, "edit")], [tier("b", 1, "edit")])
  var seats = [seat(dear, 0, "edit"), seat(cheap, 0, "edit")]
  unknown = each(0, 1)
  seats[unknown].has_usage_data = false

  advice = advise(seats, veteran())
  expect advice[unknown] == :protected(:no_usage_data) and advice[1 - unknown] == :use_tier(0)
}
