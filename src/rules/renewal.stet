// What one contract saves at its renewal, and whose saving that is.
import json { Json }
import ./needs { Holding, Needs }
import ./pricing {
  Quote, cheapest_order, is_no_worse, is_order_for, is_percent_of, percent_of, quote,
}
import ./terms { Money, Terms, Tier }

// The share with no department is that of the seats that are paid for and that nobody holds.
pub data Share { department: Text?, saving: Money }
pub Share is Json { writes_null = true }

pub type Repricing {
  pub readonly new_terms: Terms,
  pub readonly old_price: Quote,
  pub readonly new_price: Quote,
  pub readonly vendor_increase: Money,
  pub readonly saving: Money,
  pub readonly shares: List<Share>,
}
  claim @saving.units == @old_price.total.units - @new_price.total.units
  claim @saving.units == @shares.sum(share => share.saving.units)
  claim @new_price.list_price >= 0
  claim is_percent_of(@new_price.discount, @new_price.list_price, @new_price.discount_percent)

// `terms` are those that the contract is renewed on, with the seats that are paid for today.
pub fn reprice(today: Terms, terms: Terms, needs: Needs) -> Repricing {
  claim result.old_price == quote(today)
  claim identical(result.new_terms, cheapest_order(needs.renewed))
  claim result.new_price == quote(result.new_terms)
  claim result.vendor_increase.units == quote(terms).total.units - quote(today).total.units

  // The order has a seat for each one that's renewed, and no other that does is cheaper.
  claim is_order_for(result.new_terms, needs.renewed)
  claim every other: Terms {
    if is_order_for(other, needs.renewed) { is_no_worse(result.new_price, quote(other)) }
  }

  // The last share is what's saved by the cheapest order for the seats that are held.
  spec held_price = quote(cheapest_order(needs.held)).total
  claim result.shares.last() is some(share)
    and share.department is none
    and share.saving.units == result.old_price.total.units - held_price.units
  claim result.shares[..result.shares.size - 1]
    == department_shares(held_price - result.new_price.total, terms.tiers, needs.holdings)
  claim if needs.holdings.is_empty() {
    result.shares == [Share { department: none, saving: result.saving }]
  }

  old_price = quote(today)
  new_terms = cheapest_order(needs.renewed)
  new_price = quote(new_terms)
  vendor_increase = quote(terms).total - old_price.total
  saving = old_price.total - new_price.total

  // Unassigned seats go first, since no lead has to agree to that. Departments share the rest.
  in_use = quote(cheapest_order(needs.held))
  var shares = department_shares(in_use.total - new_price.total, terms.tiers, needs.holdings)
  shares.push(Share { department: none, saving: old_price.total - in_use.total })
  Repricing { new_terms, old_price, new_price, vendor_increase, saving, shares }
}

// How much more would have come off the new list price at the old rate. `saving` allows for it.
pub fn Repricing.discount_lost(self) -> Money {
  spec list_price = @new_price.list_price
  spec rate_lost = @old_price.discount_percent.units - @new_price.discount_percent.units

  claim result.units + @new_price.discount.units
    == percent_of(list_price, @old_price.discount_percent).units

  // It's within a cent of what the fall in the rate is worth, so it's 0 if the rate stays the same,
  // and only negative if a better one is gained.
  claim -10_000 < result.units * 10_000 - list_price.units * rate_lost < 10_000
  claim if rate_lost >= 0 { result >= 0 }
  claim if rate_lost <= 0 { result <= 0 }

  percent_of(@new_price.list_price, @old_price.discount_percent) - @new_price.discount
}

// What a department's changes free at list prices.
spec fn cents_freed(department: Text?, tiers: [Tier], holdings: [Holding]) -> Int {
  holdings.sum(holding => if department == holding.department {
    list_cents(tiers, holding.held) - list_cents(tiers, holding.renewed)
  } else {
    0
  })
}

spec fn list_cents(tiers: [Tier], position: Size?) -> Int {
  if position is some(at) and tiers.get(at) is some(tier) { tier.price.units } else { 0 }
}

fn department_shares(saving: Money, tiers: [Tier], holdings: [Holding]) -> List<Share> {
  // There's one share for each department that changes a seat, and no other.
  claim result.all_distinct(share => share.department)
  claim every holding in holdings {
    holding.renewed == holding.held
      or any share in result { share.department == holding.department }
  }

  claim every share in result {
    any holding in holdings {
      share.department == holding.department and holding.renewed != holding.held
    }
  }

  claim result.is_empty() or result.sum(share => share.saving.units) == saving.units
  spec each_freed = result.map(share => cents_freed(share.department, tiers, holdings))
  claim every at, share in result {
    is_fair_share(share.saving, each_freed[at], saving, each_freed)
  }

  by_name = freed_by_department(tiers, holdings)
  departments = by_name.entry_list().sorted_by(entry => entry.key)
  prove every holding in holdings {
    holding.renewed == holding.held or by_name.has(holding.department)
  }

  prove every entry in departments { entry.value.units == cents_freed(entry.key, tiers, holdings) }
  freed = departments.map(entry => entry.value)
  amounts = split(saving, freed)
  shares = List.filled_by(amounts.size, at => Share {
    department: departments[at].key,
    saving: amounts[at],
  })

  prove shares.map(share => cents_freed(share.department, tiers, holdings))
    == freed.map(amount => amount.units)
  shares
}

fn freed_by_department(tiers: [Tier], holdings: [Holding]) -> Map<Text, Money> {
  claim every name: Text {
    result.has(name) == any holding in holdings {
      holding.department == name and holding.renewed != holding.held
    }
  }

  claim every name: Text {
    (result.get(name)?.units else 0) == cents_freed(name, tiers, holdings)
  }

  var freed = Map<Text, Money>()
  for holding in holdings {
    if holding.renewed == holding.held { continue }
    still_paid: Money = if holding.renewed is some(at) { tiers[at].price } else { 0 }
    freed.get_or_insert(holding.department, 0) += tiers[holding.held].price - still_paid
  }

  freed
}

// Each gets what they freed at list prices. Discounts, minimums and spare seats make the real
// saving differ from the sum of those, and that difference is shared by how much each one changed,
// to within a cent.
spec fn is_fair_share(share: Money, freed: Int, saving: Money, each_freed: [Int]) -> Bool {
  (correction, difference) = (share.units - freed, saving.units - each_freed.sum())
  changed = each_freed.sum(cents => cents.abs())
  if changed == 0 {
    return (correction * each_freed.size - difference).abs() < each_freed.size
  }

  (correction * changed - difference * freed.abs()).abs() < changed
}

fn split(saving: Money, freed: [Money]) -> List<Money> {
  claim result.size == freed.size
  claim freed.is_empty() or result.sum(amount => amount.units) == saving.units
  claim every at, share in result {
    is_fair_share(share, freed[at].units, saving, freed.map(amount => amount.units))
  }

  if freed.is_empty() { return [] }
  is_even = freed.all(amount => amount == 0)
  weights = freed.map(amount => if is_even { 1 } else { amount.units.abs() })
  spec each_freed = freed.map(amount => amount.units)
  prove if is_even {
    weights.sum() == freed.size and each_freed.sum(cents => cents.abs()) == 0
  }

  prove if not is_even { weights.sum() == each_freed.sum(cents => cents.abs()) }
  difference = saving - freed.sum()
  corrections = difference.split_by_weights(weights) else panic("a weight is positive")

  List.filled_by(freed.size, at => freed[at] + corrections[at])
}
