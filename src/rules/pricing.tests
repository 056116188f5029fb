import ./samples { editor_tiers, tier }

expect quote(Terms { tiers: editor_tiers(basic: 3, pro: 2) }).total == 800
expect quote(Terms { tiers: editor_tiers() }).total == 0

test "a discount begins at exactly its number of seats, and the best one applies to them all" {
  discounts: List<Discount> = [
    Discount { from_seats: 100, percent: 20 },
    Discount { from_seats: 50, percent: 10 },
  ]

  expect quote(Terms { tiers: editor_tiers(basic: 49), discounts }).total == 4_900
  expect quote(Terms { tiers: editor_tiers(basic: 50), discounts }).total == 4_500
  expect quote(Terms { tiers: editor_tiers(basic: 99), discounts }).total == 8_910
  expect quote(Terms { tiers: editor_tiers(basic: 99, pro: 1), discounts }).total == 8_120
}

test "seats short of the minimum are billed at the cheapest tier, and count toward a discount" {
  discounts: List<Discount> = [Discount { from_seats: 10, percent: 10 }]
  price = quote(Terms { tiers: editor_tiers(pro: 2).reversed(), minimum_seats: 10, discounts })
  expect price.billed_seats == 10 and price.list_price == 1_300 and price.total == 1_170
}

test "a shortfall is billed at the cheapest tier that costs something, or at 0 if none does" {
  free = tier("free", 0, "view", seats: 7)
  price = quote(Terms { tiers: [free, tier("cent", 0.01, "edit")], minimum_seats: 5 })
  expect price.seats == 7 and price.billed_seats == 5 and price.total == 0.05

  all_free = quote(Terms { tiers: [free], minimum_seats: 5, minimum_spend: 30 })
  expect all_free.billed_seats == 5 and all_free.list_price == 0 and all_free.total == 30
}

test "the minimum spend applies after the discount" {
  discounts: List<Discount> = [Discount { from_seats: 0, percent: 50 }]
  price = quote(Terms { tiers: editor_tiers(basic: 10), minimum_spend: 800, discounts })
  expect price.minimum_spend_top_up == 300 and price.total == 800
}

test "a discount is rounded once, on the whole contract" {
  discounts: List<Discount> = [Discount { from_seats: 1, percent: 12.5 }]
  price = quote(Terms { tiers: [tier("only", 0.04, "edit", seats: 3)], discounts })
  expect price.discount == 0.02 and price.total == 0.10
}

test "the largest contract has a price" {
  tiers = List.filled_by(20, n => tier("tier {n}", 1_000_000, "edit", seats: 1_000_000))
  discounts: List<Discount> = [Discount { from_seats: 1, percent: 99.99 }]
  expect quote(Terms { tiers, discounts }).total == 2_000_000_000
}
