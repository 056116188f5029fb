// The contracts and offers that scenes send. To vary one, change its fields. These aren't the
// server's own types, so they can hold what it refuses, and a field that's none is left out.
import json { Json }

pub data Tier is Json { name: Text, price: F64, seats: Int = 0, features: List<Text> = [] }
pub data Discount is Json { from_seats: Int, percent: F64 }

pub data Contract {
  product: Text,
  job: Text = "editor",
  renews_on: Text = "2027-06-30",
  tiers: List<Tier>,
  minimum_seats: Int? = none,
  minimum_spend: F64? = none,
  discounts: List<Discount>? = none,
}

data Terms is Json {
  tiers: List<Tier>,
  minimum_seats: Int?,
  minimum_spend: F64?,
  discounts: List<Discount>?,
}

pub fn Contract.body(self) -> Text {
  terms = Terms {
    tiers: @tiers,
    minimum_seats: @minimum_seats,
    minimum_spend: @minimum_spend,
    discounts: @discounts,
  }

  json.object()
    .put("product", @product)
    .put("job", @job)
    .put("renews_on", @renews_on)
    .put("terms", terms)
    .finish()
}

// The new tier is listed first.
pub fn Contract.with_tier(self, tier: Tier) -> Contract {
  Contract { ..self, tiers: [tier] + @tiers }
}

// ## Forge and its tiers

pub fn forge(tiers: [Tier]) -> Contract { Contract { product: "Forge", tiers } }

pub fn basic(seats: Int = 0) -> Tier {
  Tier { name: "basic", price: 100, seats, features: ["edit"] }
}

pub fn plus(seats: Int = 0) -> Tier { Tier { name: "plus", price: 120, seats, features: ["edit"] } }

pub fn pro(seats: Int = 0) -> Tier {
  Tier { name: "pro", price: 250, seats, features: ["edit", "debug"] }
}

pub fn viewer(seats: Int = 0) -> Tier {
  Tier { name: "viewer", price: 0, seats, features: ["view"] }
}

// ## Other editors

pub fn one_tier(product: Str, price: F64, features: [Text], seats: Int = 1) -> Contract {
  Contract { product, tiers: [Tier { name: "standard", price, seats, features }] }
}

pub const anvil = one_tier("Anvil", 80, ["edit", "debug"], seats: 0)
pub const probe = Contract { ..one_tier("Probe", 200, ["debug"]), renews_on: "2027-03-31" }

pub const quill = Contract {
  ..one_tier("Quill", 59.99, ["edit", "spell"]),
  renews_on: "2027-09-01",
}

// ## Offers

pub data OfferedTier is Json { name: Text, price: F64 }

pub data Offer is Json {
  tiers: List<OfferedTier>,
  minimum_seats: Int? = none,
  minimum_spend: F64? = none,
  discounts: List<Discount>? = none,
}

pub fn Offer.body(self) -> Text { json.encode(self) }

pub const fifth_off_ten = Discount { from_seats: 10, percent: 20 }

// It has 20% off from ten seats.
pub fn offer_at(prices: [(Str, F64)]) -> Offer {
  tiers = prices.map(((name, price)) => OfferedTier { name, price })
  Offer { tiers, discounts: [fifth_off_ten] }
}

// These put Forge's basic and pro up by a tenth.
pub const offer = Offer {
  ..offer_at([("basic", 110), ("pro", 275)]),
  minimum_seats: 0,
  minimum_spend: 0,
}

pub const no_discounts = Offer { tiers: offer.tiers, minimum_seats: 9 }
