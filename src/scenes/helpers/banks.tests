// The banks that scenes start from. Each has review 1 open.
import ./requests {
  Window, last_quarter, leave, load, load_contract, load_seats, load_use, open_review, person, seat,
  seats_at, used, winter,
}
import ./tools { Contract, Discount, anvil, basic, fifth_off_ten, forge, plus, pro, quill }

// Its list price is 1,200.00, and it costs 1,080.00.
pub const bank_forge = Contract {
  ..forge([basic(seats: 2), pro(seats: 4)]),
  minimum_seats: 3,
  discounts: [Discount { from_seats: 5, percent: 10 }],
}

pub fn load_contracts() {
  load_contract("forge", bank_forge)
  load_contract("quill", quill)
}

// Opens review 1 of a small bank. Ann could do with a cheaper tier, Bo is idle, Cy holds two
// editors, Di is new and Ed is on leave. One of Forge's six seats isn't assigned.
pub fn load_bank() {
  load_contracts()
  load("/people", [
    person("ann", "retail", "cards"),
    person("bo", "retail", "cards"),
    person("cy", "markets", "rates"),
    person("di", "markets", "rates", started_on: "2027-02-15"),
    person("ed", "markets", "rates"),
  ])

  load("/leave", [leave("ed", "2026-10-01", none)])
  load_seats("forge", forge_seats())
  load_seats("quill", [seat("cy", "standard")])
  load_use("forge", [used("ann", "edit"), used("cy", "edit")])
  load_use("quill", [used("cy", "spell")])
  expect open_review(winter).int_at("id") == 1
}

pub fn forge_seats() -> List<Text> {
  [seat("ann", "pro"), seat("bo", "pro"), seat("cy", "basic"), seat("di", "pro"), seat("ed", "pro")]
}

// Opens review 1 of a bank whose only seat is Ann's in Forge pro. No use is loaded.
pub fn load_one_seat() {
  load_contract("forge", forge([basic(), pro(seats: 1)]))
  load_contract("anvil", anvil)
  load("/people", [person("ann", "retail", "cards"), person("bob", "retail", "cards")])
  load_seats("forge", [seat("ann", "pro")])
  expect open_review(last_quarter).int_at("id") == 1
}

// It costs 2,000.00.
pub const ten_seat_forge = Contract {
  ..forge([basic(), pro(seats: 10)]),
  discounts: [fifth_off_ten],
}

pub fn debuggers() -> List<Text> { List.filled_by(8, n => "dev{n}") }

// Opens review 1 of a team that holds ten Forge pro seats. Only Ann's and Bob's are idle.
pub fn load_ten_seats() {
  load_contract("forge", ten_seat_forge)
  load("/people", [person("ann", "retail", "cards"), person("bob", "markets", "cards")])
  load("/people", debuggers().map(id => person(id, "risk", "cards")))
  seats = [seat("ann", "pro"), seat("bob", "pro")] + debuggers().map(id => seat(id, "pro"))
  load_seats("forge", seats)
  load_use("forge", debuggers().map(id => used(id, "debug")))
  expect open_review(last_quarter).int_at("id") == 1
}

// Opens review 1, with `leave_days` 20, of a team that holds three seats. Only Cy used theirs.
pub fn load_three_seats() {
  ids: List<Text> = ["ann", "bob", "cy"]
  load_contract("forge", trio_forge)
  load("/people", ids.map(id => person(id, "retail", "cards")))
  load_seats("forge", seats_at("pro", ids))
  load_use("forge", [used("cy", "debug")])
  expect open_review(Window { ..last_quarter, leave_days: 20 }).int_at("id") == 1
}

// It costs 750.00.
pub const trio_forge = forge([basic(), plus(), pro(seats: 3)])

pub const trio: List<Text> = ["ann", "bob", "cy"]

// Opens review 1 of a team of three. Neither Forge's seats nor its use are loaded.
pub fn load_three_tiers() {
  load_contract("forge", trio_forge)
  load("/people", trio.map(id => person(id, "retail", "cards")))
  expect open_review(last_quarter).int_at("id") == 1
}
