// Adds seats for nobody to an order, where the discount that they earn is more than they cost.
part of pricing

// The tiers of `needed` have the seats that people need.
pub fn cheapest_order(needed: Terms) -> Terms {
  claim is_order_for(result, needed)

  // Spare seats are all in the first of the cheapest tiers that cost something.
  claim every at, tier in result.tiers {
    tier.seats == needed.tiers[at].seats or is_first_cheapest(at, needed.tiers)
  }

  // No other order costs less, whichever tiers it adds to, or costs the same with fewer seats.
  claim every other: Terms {
    if is_order_for(other, needed) { is_no_worse(quote(result), quote(other)) }
  } by {
    extra_seats_cost_at_least(other, needed)
  }

  spare = spare_seats(needed)
  if spare == 0 { return needed }

  price = shortfall_price(needed.tiers)
  at = needed.tiers.find_where(tier => tier.price == price) else panic("that's a tier's price")
  var order = needed
  order.tiers[at].seats += spare
  proof price_with_spares(order, needed, at, spare)
  order
}

// It has the same terms, and at least the seats that are needed in each tier.
pub spec fn is_order_for(order: Terms, needed: Terms) -> Bool {
  order == Terms { ..needed, tiers: order.tiers }
    and order.tiers.size == needed.tiers.size
    and every at, tier in order.tiers {
      tier == Tier { ..needed.tiers[at], seats: tier.seats }
        and tier.seats >= needed.tiers[at].seats
    }
}

pub spec fn is_no_worse(price: Quote, other: Quote) -> Bool {
  price.total < other.total or (price.total == other.total and price.seats <= other.seats)
}

spec fn is_first_cheapest(chosen: Size, tiers: [Tier]) -> Bool {
  chosen < tiers.size and tiers[chosen].price > 0 and every at, tier in tiers {
    tier.price == 0
      or tier.price > tiers[chosen].price
      or (tier.price == tiers[chosen].price and at >= chosen)
  }
}

// The fewest that give the lowest total. A seat can only pay for itself by reaching a discount, so
// this tries each discount once. Calling `quote` for each would go through them all every time.
fn spare_seats(needed: Terms) -> SeatCount {
  claim result == 0 or shortfall_price(needed.tiers) > 0
  claim every other: Int {
    if other >= 0 {
      (cents_with(needed, result), result) <= (cents_with(needed, other), other)
    }
  }

  (plain, each_spare) = (quote(needed), shortfall_price(needed.tiers))
  priced = priced_seats(needed.tiers)
  prove plain.total.units == cents_with(needed, 0)
  var fewest: SeatCount = 0, lowest = plain.total
  for at, discount in needed.discounts {
    invariant cents_with(needed, fewest) <= lowest.units
    invariant (lowest, fewest) <= (plain.total, 0)
    invariant every tried in needed.discounts[..at] { beats(lowest.units, fewest, tried, needed) }

    if discount.from_seats <= plain.billed_seats { continue }

    // The list price has the shortfall already, which the first spare seats fill.
    list_price = plain.list_price + each_spare * (discount.from_seats - plain.billed_seats)
    total = max(list_price - percent_of(list_price, discount.percent), needed.minimum_spend)
    spare = discount.from_seats - priced
    prove total.units == cents_due(needed, list_price.units, discount.percent.units)
    prove cents_with(needed, spare) <= total.units by {
      due_is_monotonic(
        needed,
        list_price.units,
        rate_with(needed, spare),
        list_price.units,
        discount.percent.units,
      )
    }

    if total < lowest or (total == lowest and spare < fewest) {
      fewest = spare
      lowest = total
    }
  }

  prove every other: Int {
    if other >= 0 { (lowest.units, fewest) <= (cents_with(needed, other), other) }
  } by {
    only_discounts_pay(needed, lowest.units, fewest, other)
  }

  fewest
}

// ## Why no order is cheaper
// These work out the price of `needed` with some spare seats, in cents and hundredths of a percent.

spec fn cents_with(needed: Terms, spare: Int) -> Int {
  cents_due(needed, list_cents_with(needed, spare), rate_with(needed, spare))
}

spec fn billed_with(needed: Terms, spare: Int) -> Int {
  max(seats_that_cost(needed.tiers) + spare, needed.minimum_seats)
}

spec fn list_cents_with(needed: Terms, spare: Int) -> Int {
  extra = billed_with(needed, spare) - seats_that_cost(needed.tiers)
  needed.tiers.sum(tier => tier.price.units * tier.seats)
    + extra * shortfall_price(needed.tiers).units
}

spec fn rate_with(needed: Terms, spare: Int) -> Int {
  best_rate(needed.discounts, billed_with(needed, spare))
}

spec fn best_rate(discounts: [Discount], seats: Int) -> Int {
  claim 0 <= result <= 10_000
  claim every each in discounts { each.from_seats > seats or each.percent.units <= result }
  claim result == 0
    or any each in discounts { each.from_seats <= seats and each.percent.units == result }

  last = discounts.last() else return 0
  earlier = best_rate(discounts[..discounts.size - 1], seats)
  if last.from_seats <= seats { max(earlier, last.percent.units) } else { earlier }
}

spec fn cents_due(terms: Terms, list_cents: Int, rate: Int) -> Int {
  max(list_cents - (list_cents * rate + 5_000) / 10_000, terms.minimum_spend.units)
}

// It's no better to buy just enough spare seats to reach this discount.
spec fn beats(cents: Int, spare: Int, discount: Discount, needed: Terms) -> Bool {
  enough = discount.from_seats - seats_that_cost(needed.tiers)
  discount.from_seats <= billed_with(needed, 0)
    or (cents, spare)
      <= (cents_due(needed, list_cents_with(needed, enough), discount.percent.units), enough)
}

// Even with rounding, a higher list price or a lower rate never lowers the total.
proof fn due_is_monotonic(terms: Terms, list: Int, rate: Int, higher_list: Int, lower_rate: Int) {
  require 0 <= list <= higher_list and 0 <= lower_rate <= rate <= 10_000
  claim cents_due(terms, list, rate) <= cents_due(terms, higher_list, lower_rate)
}

// Seats past the last discount that's reached only add to the total.
proof fn only_discounts_pay(needed: Terms, cents: Int, spare: Int, other: Int) {
  require other >= 0 and (cents, spare) <= (cents_with(needed, 0), 0)
  require every discount in needed.discounts { beats(cents, spare, discount, needed) }
  claim (cents, spare) <= (cents_with(needed, other), other)

  (list, rate) = (list_cents_with(needed, other), rate_with(needed, other))
  if rate <= rate_with(needed, 0) {
    due_is_monotonic(needed, list_cents_with(needed, 0), rate_with(needed, 0), list, rate)
  } else if needed.discounts.first_where(
    each => each.from_seats <= billed_with(needed, other) and each.percent.units == rate
  ) is some(reached) {
    enough = reached.from_seats - seats_that_cost(needed.tiers)
    due_is_monotonic(needed, list_cents_with(needed, enough), rate, list, rate)
  }
}

proof fn price_with_spares(order: Terms, needed: Terms, chosen: Size, spare: Int) {
  require is_order_for(order, needed) and is_first_cheapest(chosen, needed.tiers)
  require every at, tier in order.tiers {
    tier.seats == needed.tiers[at].seats + if at == chosen { spare } else { 0 }
  }

  claim quote(order).total.units == cents_with(needed, spare)
  claim quote(order).seats == needed.tiers.sum(tier => tier.seats) + spare

  least = shortfall_price(needed.tiers)
  prove shortfall_price(order.tiers) == least and needed.tiers[chosen].price == least
  prove order.tiers == needed.tiers[..chosen] + [order.tiers[chosen]] + needed.tiers[chosen + 1..]
  prove needed.tiers == needed.tiers[..chosen] + [needed.tiers[chosen]] + needed.tiers[chosen + 1..]
  prove seats_that_cost(order.tiers) == seats_that_cost(needed.tiers) + spare
  prove order.tiers.sum(tier => tier.price.units * tier.seats)
    == needed.tiers.sum(tier => tier.price.units * tier.seats) + least.units * spare
  price = quote(order)
  prove price.list_price.units == list_cents_with(needed, spare)
  prove price.discount_percent.units == rate_with(needed, spare)
}

// Extra seats cost at least as much in other tiers as they would in the cheapest.
proof fn extra_seats_cost_at_least(order: Terms, needed: Terms) {
  require is_order_for(order, needed)

  spec extra = seats_that_cost(order.tiers) - seats_that_cost(needed.tiers)
  claim 0 <= extra <= quote(order).seats - needed.tiers.sum(tier => tier.seats)
  claim cents_with(needed, extra) <= quote(order).total.units

  least = shortfall_price(needed.tiers)
  each_extra_seat_costs(order.tiers, needed.tiers, least.units)
  price = quote(order)
  prove price.discount_percent.units == rate_with(needed, extra)
  due_is_monotonic(
    needed,
    list_cents_with(needed, extra),
    rate_with(needed, extra),
    price.list_price.units,
    rate_with(needed, extra),
  )
}

proof fn each_extra_seat_costs(more: [Tier], fewer: [Tier], cents: Int) {
  require more.size == fewer.size and every at, tier in fewer {
    more[at].price == tier.price
      and more[at].seats >= tier.seats
      and (tier.price == 0 or cents <= tier.price.units)
  }

  spec extra = seats_that_cost(more) - seats_that_cost(fewer)
  claim 0 <= extra <= more.sum(tier => tier.seats) - fewer.sum(tier => tier.seats)
  claim cents * extra
    <= more.sum(tier => tier.price.units * tier.seats)
      - fewer.sum(tier => tier.price.units * tier.seats)

  if not more.is_empty() {
    each_extra_seat_costs(more[..more.size - 1], fewer[..fewer.size - 1], cents)
  }
}
