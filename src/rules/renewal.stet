// What one contract saves at its renewal, and whose saving that is.
import json { Json }
import ./pricing { Quote, is_percent_of, percent_of, quote }
import ./terms { Money, Terms, Tier }

// A seat that someone holds. `held` and `renewed` are positions in the contract's tiers, and
// `renewed` is none if the seat is given up.
pub data Holding { department: Text, held: Size, renewed: Size? }

// The share with no department is that of the seats that are paid for and that nobody holds.
pub data Share { department: Text?, saving: Money }
pub Share is Json { writes_null = true }

pub type Repricing {
  pub readonly old_price: Quote,
  pub readonly new_price: Quote,
  pub readonly saving: Money,
  pub readonly shares: List<Share>,
}
  claim @saving.units == @old_price.total.units - @new_price.total.units
  claim @saving.units == @shares.sum(share => share.saving.units)
  claim @new_price.list_price >= 0
  claim is_percent_of(@new_price.discount, @new_price.list_price, @new_price.discount_percent)

pub fn reprice(terms: Terms, holdings: [Holding]) -> Repricing {
  claim result.old_price == quote(terms)
  claim result.new_price == quote(with_seats(terms, holdings.map(holding => holding.renewed)))

  old_price = quote(terms)
  new_price = quote(with_seats(terms, holdings.map(holding => holding.renewed)))
  saving = old_price.total - new_price.total

  // Unassigned seats go first, since no lead has to agree to that. Departments share the rest.
  in_use = quote(with_seats(terms, holdings.map(holding => some(holding.held))))
  var shares = department_shares(in_use.total - new_price.total, terms.tiers, holdings)
  unassigned = saving - shares.sum(share => share.saving)
  shares.push(Share { department: none, saving: unassigned })
  Repricing { old_price, new_price, saving, shares }
}

// How much more would have come off the new list price at the old rate. `saving` allows for it.
pub fn Repricing.discount_lost(self) -> Money {
  spec list_price = @new_price.list_price
  spec rate_lost = @old_price.discount_percent.units - @new_price.discount_percent.units

  claim result.units + @new_price.discount.units
    == percent_of(list_price, @old_price.discount_percent).units

  // It's within a cent of what the fall in the rate is worth, so it's 0 if the rate stays the same,
  // and only negative if a better one is gained.
  claim -10_000 < result.units * 10_000 - list_price.units * rate_lost < 10_000
  claim if rate_lost >= 0 { result >= 0 }
  claim if rate_lost <= 0 { result <= 0 }

  percent_of(@new_price.list_price, @old_price.discount_percent) - @new_price.discount
}

// The same terms, for just the seats whose tiers are in `seats`.
fn with_seats(terms: Terms, seats: [Size?]) -> Terms {
  claim result == Terms { ..terms, tiers: result.tiers } and result.tiers.size == terms.tiers.size
  claim every at, tier in result.tiers {
    tier.price == terms.tiers[at].price and tier.seats == seats.count(seat => seat == at)
  }

  tiers = List.filled_by(terms.tiers.size, at => {
    Tier { ..terms.tiers[at], seats: seats.count(seat => seat == at) }
  })

  Terms { ..terms, tiers }
}

// Has a share for each department that changes a seat.
fn department_shares(saving: Money, tiers: [Tier], holdings: [Holding]) -> List<Share> {
  var freed = Map<Text, Money>()
  for holding in holdings {
    if holding.renewed == holding.held { continue }
    still_paid: Money = if holding.renewed is some(at) { tiers[at].price } else { 0 }
    freed.get_or_insert(holding.department, 0) += tiers[holding.held].price - still_paid
  }

  departments = freed.entry_list().sorted_by(entry => entry.key)
  amounts = split(saving, departments.map(entry => entry.value))
  List.filled_by(amounts.size, at => Share { department: departments[at].key, saving: amounts[at] })
}

// Each gets what they freed at list prices. Discounts and minimums make the real saving differ from
// the sum of those, and that difference is shared by how much each one changed.
fn split(saving: Money, freed: [Money]) -> List<Money> {
  claim result.size == freed.size
  claim freed.is_empty() or result.sum(amount => amount.units) == saving.units

  if freed.is_empty() { return [] }
  is_even = freed.all(amount => amount == 0)
  weights = freed.map(amount => if is_even { 1 } else { amount.units.abs() })
  corrections = (saving - freed.sum()).split_by_weights(weights) else panic("a weight is positive")
  List.filled_by(freed.size, at => freed[at] + corrections[at])
}
