// Terms that several modules' tests use.
import ./terms { Price, SeatCount, Tier, Tiers }

// `features` has a word for each.
pub fn tier(name: Str, price: Price, features: Str, seats: SeatCount = 0) -> Tier {
  Tier { name, price, seats, features: features.words().map(word => word) }
}

pub fn editor_tiers(basic: SeatCount = 0, pro: SeatCount = 0) -> Tiers {
  [tier("basic", 100, "edit", basic), tier("pro", 250, "edit debug", pro)]
}
