// The price of a contract, with its minimums and volume discounts.
part spares

import json { Json }
import ./terms { Discount, Money, Percent, Price, SeatCount, Terms, Tier, Tiers }

pub data Quote is Json {
  seats: Int,
  billed_seats: Int,
  list_price: Money,
  discount_percent: Percent,
  discount: Money,
  minimum_spend_top_up: Money,
  total: Money,
}

pub fn quote(terms: Terms) -> Quote {
  claim result.seats == terms.tiers.sum(tier => tier.seats)
  claim result.billed_seats == max(seats_that_cost(terms.tiers), terms.minimum_seats)
  claim result.list_price.units
    == terms.tiers.sum(tier => tier.price.units * tier.seats)
      + (result.billed_seats - seats_that_cost(terms.tiers)) * shortfall_price(terms.tiers).units
  claim result.discount_percent == percent_off(terms.discounts, result.billed_seats)
  claim result.discount == percent_of(result.list_price, result.discount_percent)
  claim result.total == max(result.list_price - result.discount, terms.minimum_spend)

  // The lines that are shown add up, and nobody is promised a price that the vendor would refuse.
  claim result.total == result.list_price - result.discount + result.minimum_spend_top_up
  claim result.total >= terms.minimum_spend and result.billed_seats >= terms.minimum_seats
  claim result.list_price >= 0

  // Unless every tier is free, the vendor gets a real tier's price for each seat of its minimum.
  claim if terms.tiers.any(tier => tier.price > 0) {
    any tier in terms.tiers {
      tier.price > 0 and result.list_price.units >= tier.price.units * terms.minimum_seats
    }
  }

  seats = terms.tiers.sum(tier => tier.seats)
  priced = priced_seats(terms.tiers)
  billed_seats = max(priced, terms.minimum_seats)
  list_price = terms.tiers.sum(tier => tier.price * tier.seats)
    + shortfall_price(terms.tiers) * (billed_seats - priced)

  spec least = shortfall_price(terms.tiers).units
  proof priced_seats_cost_at_least(terms.tiers, least)

  discount_percent = percent_off(terms.discounts, billed_seats)
  discount = percent_of(list_price, discount_percent)
  total = max(list_price - discount, terms.minimum_spend)
  minimum_spend_top_up = total - (list_price - discount)
  Quote { seats, billed_seats, list_price, discount_percent, discount, minimum_spend_top_up, total }
}

fn priced_seats(tiers: Tiers) -> Int {
  claim result == seats_that_cost(tiers)

  tiers.sum(tier => if tier.price > 0 { tier.seats } else { 0 })
}

spec fn seats_that_cost(tiers: [Tier]) -> Int {
  tiers.sum(tier => if tier.price == 0 { 0 } else { tier.seats })
}

proof fn priced_seats_cost_at_least(tiers: [Tier], cents: Int) {
  require every tier in tiers { tier.price == 0 or cents <= tier.price.units }
  claim cents * seats_that_cost(tiers) <= tiers.sum(tier => tier.price.units * tier.seats)

  if not tiers.is_empty() { priced_seats_cost_at_least(tiers[..tiers.size - 1], cents) }
}

// However many free seats are added or given up, the vendor's bill is the same.
pub proof fn free_seats_change_no_price(terms: Terms, other: Terms) {
  require other == Terms { ..terms, tiers: other.tiers } and other.tiers.size == terms.tiers.size
  require every at, tier in terms.tiers {
    other.tiers[at].price == tier.price and (tier.price == 0 or other.tiers[at].seats == tier.seats)
  }

  claim quote(other).total == quote(terms).total
}

// Seats that are only bought to reach the minimum are of the cheapest tier that costs something.
fn shortfall_price(tiers: Tiers) -> Price {
  claim tiers.any(tier => tier.price == result)
  claim tiers.all(tier => tier.price == 0 or 0 < result <= tier.price)

  tiers.map(tier => tier.price).filter(price => price > 0).min() else 0
}

// The best discount that so many seats reach, in whatever order the discounts are listed.
fn percent_off(discounts: [Discount], seats: Int) -> Percent {
  claim every discount in discounts {
    if discount.from_seats <= seats { discount.percent <= result }
  }

  claim result == 0
    or discounts.any(discount => discount.from_seats <= seats and discount.percent == result)

  var best: Percent = 0
  for discount in discounts {
    if discount.from_seats <= seats and discount.percent > best { best = discount.percent }
  }

  best
}

// `part` is rounded to the nearest cent, and half a cent goes up.
pub spec fn is_percent_of(part: Money, amount: Money, percent: Percent) -> Bool {
  -5_000 < part.units * 10_000 - amount.units * percent.units <= 5_000
}

pub fn percent_of(amount: Money, percent: Percent) -> Money {
  claim if amount >= 0 { is_percent_of(result, amount, percent) }

  amount.mul_div(percent.units, 10_000, :half_up) else panic("a part is no more than the whole")
}
