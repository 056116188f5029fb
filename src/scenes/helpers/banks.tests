// The banks that scenes start from. All but `with_ann_and_bo` have review 1 open.
import /src/main { with_server }
import ./requests {
  Window, last_quarter, leave, load, load_contract, load_seats, load_use, open_review, person, seat,
  seats_at, used, winter,
}
import ./tools { Contract, Discount, anvil, basic, fifth_off_ten, forge, plus, pro, quill }

pub fn open_first_review(window: Window) { expect open_review(window).int_at("id") == 1 }

// ## A small bank with two teams
// Ann could do with a cheaper tier, Bo is idle, Cy holds two editors, Di is new and Ed is on leave.
// One of Forge's six seats isn't assigned.

// Its list price is 1,200.00, and it costs 1,080.00.
pub const bank_forge = Contract {
  ..forge([basic(seats: 2), pro(seats: 4)]),
  minimum_seats: 3,
  discounts: [Discount { from_seats: 5, percent: 10 }],
}

pub fn load_bank_contracts() {
  load_contract("forge", bank_forge)
  load_contract("quill", quill)
}

pub fn bank_forge_seats() -> List<Text> {
  [seat("ann", "pro"), seat("bo", "pro"), seat("cy", "basic"), seat("di", "pro"), seat("ed", "pro")]
}

// Just its contracts, and the two people in team cards.
pub fn with_ann_and_bo(scene: fn()) {
  with_server(() => {
    load_bank_contracts()
    load("/people", [person("ann", "retail", "cards"), person("bo", "retail", "cards")])
    scene()
  })
}

pub fn with_bank(scene: fn()) {
  with_server(() => {
    load_bank_contracts()
    load("/people", [
      person("ann", "retail", "cards"),
      person("bo", "retail", "cards"),
      person("cy", "markets", "rates"),
      person("di", "markets", "rates", started_on: "2027-02-15"),
      person("ed", "markets", "rates"),
    ])

    load("/leave", [leave("ed", "2026-10-01", none)])
    load_seats("forge", bank_forge_seats())
    load_seats("quill", [seat("cy", "standard")])
    load_use("forge", [used("ann", "edit", "2027-02-01"), used("cy", "edit", "2027-02-01")])
    load_use("quill", [used("cy", "spell", "2027-02-01")])
    open_first_review(winter)
    scene()
  })
}

// ## One seat
// It's Ann's, in Forge pro. Bob holds nothing, nobody holds Anvil, and no use is loaded.

pub fn with_one_seat(scene: fn()) {
  with_server(() => {
    load_contract("forge", forge([basic(), pro(seats: 1)]))
    load_contract("anvil", anvil)
    load("/people", [person("ann", "retail", "cards"), person("bob", "retail", "cards")])
    load_seats("forge", [seat("ann", "pro")])
    open_first_review(last_quarter)
    scene()
  })
}

// ## Ten seats, which earn a discount
// One team holds them all, in Forge pro. Only Ann's and Bob's are idle.

// It costs 2,000.00.
pub const ten_seat_forge = Contract {
  ..forge([basic(), pro(seats: 10)]),
  discounts: [fifth_off_ten],
}

pub fn debuggers() -> List<Text> { List.filled_by(8, n => "dev{n}") }

pub fn with_ten_seats(scene: fn()) {
  with_server(() => {
    load_contract("forge", ten_seat_forge)
    load("/people", [person("ann", "retail", "cards"), person("bob", "markets", "cards")])
    load("/people", debuggers().map(id => person(id, "risk", "cards")))
    load_seats("forge", seats_at("pro", ["ann", "bob"]) + seats_at("pro", debuggers()))
    load_use("forge", debuggers().map(id => used(id, "debug")))
    open_first_review(last_quarter)
    scene()
  })
}

// ## A team of three
// Three pro seats are paid for. Neither Forge's list of seats nor its use is loaded.

// It costs 750.00.
pub const trio_forge = forge([basic(), plus(), pro(seats: 3)])
pub const trio: List<Text> = ["ann", "bob", "cy"]

pub fn with_trio(window: Window = last_quarter, scene: fn()) {
  with_server(() => {
    load_contract("forge", trio_forge)
    load("/people", trio.map(id => person(id, "retail", "cards")))
    open_first_review(window)
    scene()
  })
}

// Gives each of them a pro seat. Those in `debugging` need theirs.
pub fn give_trio_pro(debugging: [Text]) {
  load_seats("forge", seats_at("pro", trio))
  if not debugging.is_empty() { load_use("forge", debugging.map(id => used(id, "debug"))) }
}
