import random
import ./samples { editor_tiers, tier }
import ./terms { Rate }

expect quote(Terms { tiers: editor_tiers(basic: 3, pro: 2) }).total == 800
expect quote(Terms { tiers: editor_tiers() }).total == 0

test "a discount begins at exactly its number of seats, and the best one applies to them all" {
  discounts: List<Discount> = [
    Discount { from_seats: 100, percent: 20 },
    Discount { from_seats: 50, percent: 10 },
  ]

  expect quote(Terms { tiers: editor_tiers(basic: 49), discounts }).total == 4_900
  expect quote(Terms { tiers: editor_tiers(basic: 50), discounts }).total == 4_500
  expect quote(Terms { tiers: editor_tiers(basic: 99), discounts }).total == 8_910
  expect quote(Terms { tiers: editor_tiers(basic: 99, pro: 1), discounts }).total == 8_120
}

test "seats short of the minimum are billed at the cheapest tier, and count toward a discount" {
  discounts: List<Discount> = [Discount { from_seats: 10, percent: 10 }]
  price = quote(Terms { tiers: editor_tiers(pro: 2).reversed(), minimum_seats: 10, discounts })
  expect price.billed_seats == 10 and price.list_price == 1_300 and price.total == 1_170
}

test "a shortfall is billed at the cheapest tier that costs something, or at 0 if none does" {
  free = tier("free", 0, "view", seats: 7)
  price = quote(Terms { tiers: [free, tier("cent", 0.01, "edit")], minimum_seats: 5 })
  expect price.seats == 7 and price.billed_seats == 5 and price.total == 0.05

  all_free = quote(Terms { tiers: [free], minimum_seats: 5, minimum_spend: 30 })
  expect all_free.billed_seats == 5 and all_free.list_price == 0 and all_free.total == 30
}

test "the minimum spend applies after the discount" {
  discounts: List<Discount> = [Discount { from_seats: 0, percent: 50 }]
  price = quote(Terms { tiers: editor_tiers(basic: 10), minimum_spend: 800, discounts })
  expect price.minimum_spend_top_up == 300 and price.total == 800
}

test "a discount is rounded once, on the whole contract" {
  discounts: List<Discount> = [Discount { from_seats: 1, percent: 12.5 }]
  price = quote(Terms { tiers: [tier("only", 0.04, "edit", seats: 3)], discounts })
  expect price.discount == 0.02 and price.total == 0.10
}

test "the largest contract has a price" {
  tiers = List.filled_by(20, n => tier("tier {n}", 1_000_000, "edit", seats: 1_000_000))
  discounts: List<Discount> = [Discount { from_seats: 1, percent: 99.99 }]
  expect quote(Terms { tiers, discounts }).total == 2_000_000_000
}

// ## Spare seats

fn seats_ordered(needed: Terms) -> List<Int> {
  cheapest_order(needed).tiers.map(tier => tier.seats)
}

fn off(from_seats: SeatCount, percent: Percent) -> Discount { Discount { from_seats, percent } }

test "spare seats are bought if they lower the total by a cent, and not for a tie" {
  tiers = editor_tiers(basic: 8)
  expect seats_ordered(Terms { tiers, discounts: [off(10, 20.01)] }) == [10, 0]
  expect seats_ordered(Terms { tiers, discounts: [off(10, 20)] }) == [8, 0]
  expect seats_ordered(Terms { tiers, discounts: [off(10, 50)], minimum_spend: 799.99 }) == [10, 0]
  expect seats_ordered(Terms { tiers, discounts: [off(10, 50)], minimum_spend: 800 }) == [8, 0]
}

test "the best discount is found past one that doesn't pay, and of equals the nearest" {
  discounts: List<Discount> = [off(40, 85), off(9, 1), off(20, 70), off(100, 90)]
  expect seats_ordered(Terms { tiers: editor_tiers(basic: 8), discounts }) == [20, 0]
}

test "spare seats fill a shortfall first, in the first of the cheapest tiers that cost something" {
  tiers: Tiers = [
    tier("free", 0, "view", seats: 5),
    tier("pro", 250, "edit", seats: 2),
    tier("blue", 10, "edit"),
    tier("red", 10, "edit", seats: 1),
  ]

  expect seats_ordered(Terms { tiers, minimum_seats: 9, discounts: [off(10, 20)] }) == [5, 2, 7, 1]
  expect seats_ordered(Terms { tiers, minimum_seats: 10, discounts: [off(10, 20)] }) == [5, 2, 0, 1]
}

test "there are no spare seats if every tier is free" {
  tiers: Tiers = [tier("free", 0, "view", seats: 5)]
  expect seats_ordered(Terms { tiers, minimum_spend: 30, discounts: [off(6, 100)] }) == [5]
}

test "spare seats can reach the largest discount" {
  discounts: List<Discount> = [off(1_000_000, 100)]
  expect seats_ordered(Terms { tiers: editor_tiers(basic: 1, pro: 1), discounts }) == [999_999, 1]
}

// Prices are a few cents, so that ties and rounding are common. Discounts are in any order.
fn draw_terms(edit rng: random.Rng) -> Terms {
  var tiers = List<Tier>(), discounts = List<Discount>()
  for name in ["a", "b", "c"] {
    tiers.push(tier(name, Money.units(rng.below(4) * rng.below(9)), "edit", seats: rng.below(3)))
  }

  for _ in 0..rng.below(4) {
    discounts.push(off(rng.below(9), Rate.units(rng.below(21) * 500)))
  }

  Terms { tiers, minimum_seats: rng.below(7), minimum_spend: Money.units(rng.below(20)), discounts }
}

test "no way of adding seats costs less, or costs the same with fewer" (seed: u64) {
  var rng = random.new(seed)
  needed = draw_terms(edit rng)
  best = quote(cheapest_order(needed))
  for extra in 0..9 * 9 * 9 {
    var other = copy needed
    for at, seats in [extra % 9, extra / 9 % 9, extra / 81] { other.tiers[at].seats += seats }
    price = quote(other)
    expect (best.total, best.seats) <= (price.total, price.seats)
  }
}
