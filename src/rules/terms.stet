// What a contract buys, and on what terms. Amounts are for one whole term of the contract.
import json { Json }
import sql { Row }
import ../names { Name }
import ./features { Features }

pub type Money = Decimal(2)
pub type Price = Money where 0 <= it <= 1_000_000
pub type Spend = Money where 0 <= it <= 10_000_000_000
pub type Rate = Decimal(2)
pub type Percent = Rate where 0 <= it <= 100
pub type SeatCount = Int where 0 <= it <= 1_000_000

// `features` has all that the tier includes, since tiers needn't build on one another. `seats` is
// how many are paid for, whether or not anyone holds them.
pub data Tier is Json, Row { name: Name, price: Price, seats: SeatCount, features: Features }

pub const max_tiers = 20
pub type Tiers = List<Tier> where 1 <= it.size <= max_tiers

// A primary key sees to this. The proofs need it, since a suggestion gives its tier by name.
pub fn has_distinct_names(tiers: [Tier]) -> Bool {
  every at in 0..tiers.size {
    every earlier in 0..at { tiers[earlier].name != tiers[at].name }
  }
}

// A contract that's billed for at least `from_seats` gets `percent` off every seat.
pub data Discount is Json, Row { from_seats: SeatCount, percent: Percent }

pub data Terms is Json {
  tiers: Tiers,
  minimum_seats: SeatCount = 0,
  minimum_spend: Spend = 0,
  discounts: List<Discount> = [],
}

pub data OfferedTier is Json, Row { name: Name, price: Price }
pub type OfferedTiers = List<OfferedTier> where 1 <= it.size <= max_tiers

// What the vendor asks for the next term. It has a price for each of the contract's tiers.
pub data Offer is Json {
  tiers: OfferedTiers,
  minimum_seats: SeatCount = 0,
  minimum_spend: Spend = 0,
  discounts: List<Discount> = [],
}

// The same tiers, with the seats that are paid for today, on the offer's terms and in its order.
pub fn Terms.on_offer(self, offer: Offer) -> Terms {
  claim result.minimum_seats == offer.minimum_seats and result.minimum_spend == offer.minimum_spend
  claim result.discounts == offer.discounts
  claim result.tiers.size == offer.tiers.size
  claim every at, offered in offer.tiers {
    any tier in @tiers {
      tier.name == offered.name and result.tiers[at] == Tier { ..tier, price: offered.price }
    }
  }

  tiers = offer.tiers.map(offered => {
    tier = @tiers.first_where(tier => tier.name == offered.name)
      else panic("a foreign key keeps an offer's tier")
    Tier { ..tier, price: offered.price }
  })

  Terms {
    tiers,
    minimum_seats: offer.minimum_seats,
    minimum_spend: offer.minimum_spend,
    discounts: offer.discounts,
  }
}
