import ./samples { editor_tiers, tier }
import ./terms { Discount }

fn holding(department: Str, held: Size, renewed: Size?) -> Holding {
  Holding { department, held, renewed }
}

fn renew(terms: Terms, holdings: [Holding]) -> Repricing {
  reprice(terms, terms, needs.as_listed(terms, holdings))
}

fn Repricing.lines(self) -> List<Text> {
  @shares.map(share => "{share.department else "unassigned"} {share.saving}")
}

test "a spare seat keeps a discount whose loss would make the saving negative" {
  discounts: List<Discount> = [Discount { from_seats: 10, percent: 20 }]
  holdings = List.filled(9, holding("retail", 0, 0)) + [holding("markets", 0, none)]
  repricing = renew(Terms { tiers: editor_tiers(basic: 10), discounts }, holdings)
  expect repricing.saving == 0 and repricing.discount_lost() == 0
  expect repricing.lines() == ["markets 0.00", "unassigned 0.00"]
}

test "a discount that isn't worth keeping comes out of the saving" {
  discounts: List<Discount> = [Discount { from_seats: 10, percent: 20 }]
  holdings = List.filled(7, holding("retail", 0, 0)) + List.filled(2, holding("markets", 0, none))
  repricing = renew(Terms { tiers: editor_tiers(basic: 10), discounts }, holdings)
  expect repricing.saving == 100 and repricing.discount_lost() == 140
  expect repricing.lines() == ["markets 100.00", "unassigned 0.00"]
}

test "below the minimum, only a cheaper tier saves anything" {
  terms = Terms { tiers: editor_tiers(basic: 4, pro: 1), minimum_seats: 5 }
  expect renew(terms, [holding("retail", 0, none), holding("risk", 1, 1)]).saving == 0
  expect renew(terms, [holding("risk", 1, 0)]).lines() == ["risk 150.00", "unassigned 0.00"]
}

test "departments share what's left after the unassigned seats, by what they freed" {
  discounts: List<Discount> = [Discount { from_seats: 1, percent: 10 }]
  holdings = [holding("retail", 1, 0), holding("markets", 1, none)]
  expect renew(Terms { tiers: editor_tiers(pro: 4), discounts }, holdings).lines()
    == ["markets 225.00", "retail 135.00", "unassigned 450.00"]
}

test "no cent is lost when a saving doesn't divide evenly" {
  terms = Terms { tiers: editor_tiers(basic: 3), minimum_spend: 200 }
  expect renew(terms, ["a", "b", "c"].map(name => holding(name, 0, none))).lines()
    == ["a 33.33", "b 33.33", "c 33.34", "unassigned 0.00"]
}

test "a department pays for its own upgrade" {
  holdings = [holding("retail", 1, 0), holding("markets", 0, 1)]
  expect renew(Terms { tiers: editor_tiers(basic: 1, pro: 1) }, holdings).lines()
    == ["markets -150.00", "retail 150.00", "unassigned 0.00"]
}

test "giving up a free seat neither saves nor loses anything" {
  terms = Terms {
    tiers: [tier("free", 0, "view", seats: 1), tier("paid", 100, "edit", seats: 1)],
    discounts: [Discount { from_seats: 2, percent: 5 }],
  }

  expect renew(terms, [holding("retail", 0, none), holding("markets", 1, 1)]).lines()
    == ["retail 0.00", "unassigned 0.00"]
}

test "changes that free nothing at list prices can still lose a discount" {
  terms = Terms {
    tiers: [tier("basic", 100, "edit", seats: 2), tier("pro", 200, "edit debug")],
    discounts: [Discount { from_seats: 2, percent: 5 }],
  }

  expect renew(terms, [holding("retail", 0, none), holding("retail", 0, 1)]).lines()
    == ["retail -10.00", "unassigned 0.00"]
}

test "seats that are held but weren't paid for have to be bought" {
  holdings = List.filled(3, holding("retail", 0, 0))
  expect renew(Terms { tiers: editor_tiers(basic: 1) }, holdings).lines() == ["unassigned -200.00"]
}

test "a discount that's gained is a negative loss" {
  terms = Terms { tiers: editor_tiers(), discounts: [Discount { from_seats: 1, percent: 10 }] }
  repricing = renew(terms, [holding("retail", 0, 0)])
  expect repricing.discount_lost() == -10 and repricing.saving == -90
}

test "a lost discount is reported even if the minimum spend would be due with it" {
  discounts: List<Discount> = [Discount { from_seats: 10, percent: 20 }]
  terms = Terms { tiers: editor_tiers(basic: 10), minimum_spend: 500, discounts }
  repricing = renew(terms, [holding("retail", 0, 0)])
  expect repricing.discount_lost() == 20 and repricing.saving == 300
}
