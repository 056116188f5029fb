// Values that several modules' tests use.
import time { Date }
import ../names { Name }
import ./advice { Seat }
import ./features { Features }
import ./protection { Circumstances, Window }
import ./terms { Price, SeatCount, Tier, Tiers }

// `features` has a word for each.
pub fn tier(name: Str, price: Price, features: Str, seats: SeatCount = 0) -> Tier {
  Tier { name, price, seats, features: Features(features.words().map(word => word)) }
}

pub fn editor_tiers(basic: SeatCount = 0, pro: SeatCount = 0) -> Tiers {
  [tier("basic", 100, "edit", basic), tier("pro", 250, "edit debug", pro)]
}

pub fn date(text: Str) -> Date { Date.parse(text) else panic("that's a date") }

// Someone who was at work for all of February, which is being reviewed on March 10.
pub fn veteran() -> Circumstances {
  window = Window { first_day: date("2027-02-01"), last_day: date("2027-02-28") }
  Circumstances { window, today: date("2027-03-10"), started_on: date("2020-01-01"), leave: [] }
}

pub fn seat(tiers: [Tier], held: Size, used: Str, job: Str = "editor") -> Seat {
  features: List<Name> = used.words().map(word => word)
  Seat {
    contract_id: "tool",
    product: "Tool",
    job,
    tiers,
    held,
    assigned_on: none,
    has_usage_data: true,
    used: features,
  }
}
