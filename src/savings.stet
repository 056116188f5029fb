// Procurement's report of what each contract saves at its renewal.
import json { Json }
import time { Date }
import server/db { Tx }
import server/http
import server/row
import server/verbs { Verbs }
import ./access { Buyer }
import ./contracts { Contract }
import ./findings
import ./reviews { Review }
import ./rules/pricing { Quote, is_no_worse, is_order_for, quote }
import ./rules/protection { Window }
import ./rules/renewal { Share }
import ./rules/terms { Money, Terms, Tier }
import ./rules/totals { MonthTotal, Renewal, cents_for }
import ./rules/verdicts { Counting }
import ./tallies { Progress, Tally }
import ./usage_days { days_between, has_day_between }

pub fn add_routes(edit router: access.Router) {
  router.with(findings.options, group => group.query("GET /reviews/:id/savings", report))
}

data Request is http.Query { counting: Counting = :uncontested }

data Report is Json {
  review: Review,
  counting: Counting,
  vendor_increase: Money,
  saving: Money,
  by_department: List<Share>,
  by_month: List<MonthTotal>,
  contracts: List<ContractReport>,
}

data ContractReport {
  id: Text,
  product: Text,
  renews_on: Date,
  has_offer: Bool,
  has_seat_list: Bool,
  days_with_usage: Int,
  changes: Progress,
  tiers: List<TierOrder>,
  old_price: Quote,
  new_price: Quote,
  vendor_increase: Money,
  discount_lost: Money,
  saving: Money,
  by_department: List<Share>,
}

data TierOrder { name: Text, old_seats: Int, new_seats: Int, spare_seats: Int }

fn report(buyer: Buyer, edit tx: Tx, id: Int, request: Request) -> Report {
  claim before summarize(review, counting, found, _) {
    counting == request.counting
      and reviews.find(_, id) returned review
      and tallies.tally_seats(_, _, review, _, counting) returned found
  }

  claim before tallies.tally_seats(_, _, _, catalog, _) { contracts.all returned catalog }
  claim if succeeds { summarize returned result }

  review = reviews.find(edit tx, id)
  catalog = contracts.all(edit tx)
  found = tallies.tally_seats(buyer, edit tx, review, catalog, request.counting)
  days = catalog.map(contract => days_with_usage(buyer, edit tx, contract, review.window))
  summarize(review, request.counting, found, days)
}

// `days` has each contract's days with usage.
fn summarize(review: Review, counting: Counting, found: [Tally], days: [Int]) -> Report {
  claim result.review == review and result.counting == counting
  claim result.contracts.size == found.size
  claim every at, line in result.contracts { line == renew(found[at], days[at]).0 }

  // The totals are those of the contracts' lines, as procurement reads them.
  claim result.saving.units == result.contracts.sum(line => line.saving.units)
  claim result.by_department.sum(share => share.saving.units) == result.saving.units
  claim result.by_month.sum(month => month.saving.units) == result.saving.units
  claim every department: Text? {
    cents_for(department, result.by_department)
      == result.contracts.sum(line => cents_for(department, line.by_department))
  }

  claim every total in result.by_month {
    due = result.contracts.filter(line => line.renews_on.year_month() == total.month)
    total.saving.units == due.sum(line => line.saving.units) and every department: Text? {
      cents_for(department, total.by_department)
        == due.sum(line => cents_for(department, line.by_department))
    }
  }

  claim result.vendor_increase.units == result.contracts.sum(line => line.vendor_increase.units)
  claim every total in result.by_month {
    due = result.contracts.filter(line => line.renews_on.year_month() == total.month)
    total.vendor_increase.units == due.sum(line => line.vendor_increase.units)
  }

  renewed = List.filled_by(found.size, at => renew(found[at], days[at]))
  (lines, renewals) = (renewed.map(each => each.0), renewed.map(each => each.1))
  prove every at, line in lines {
    line.renews_on.year_month() == renewals[at].month
      and line.vendor_increase == renewals[at].repricing.vendor_increase
      and line.saving == renewals[at].repricing.saving
      and line.by_department == renewals[at].repricing.shares
  }

  Report {
    review,
    counting,
    vendor_increase: totals.vendor_increase(renewals),
    saving: totals.total(renewals),
    by_department: totals.by_department(renewals),
    by_month: totals.by_month(renewals),
    contracts: lines,
  }
}

// Returns a contract's line of the report, and what it adds to the totals.
fn renew(tally: Tally, days: Int) -> (ContractReport, Renewal) {
  spec line = result.0
  spec today = tally.contract.terms
  spec terms = tally.contract.renewal_terms
  spec needed = tally.needs().renewed
  spec repriced = renewal.reprice(today, terms, tally.needs())

  claim line.id == tally.contract.id and line.renews_on == tally.contract.renews_on
  claim line.changes == tally.progress and line.has_offer == (tally.contract.offer is not none)
  claim line.discount_lost == repriced.discount_lost() and line.by_department == repriced.shares

  // No seat that I pay for is dropped from the order before its contract has a list of seats.
  claim line.has_seat_list == tally.contract.has_seat_list
  claim if not line.has_seat_list {
    line.tiers.all(ordered => ordered.new_seats == ordered.old_seats)
      and line.by_department == [Share { department: none, saving: line.saving }]
  }

  // The new price is that of this very order, on the renewal terms.
  spec priced = result.1.repricing.new_terms
  claim priced == repriced.new_terms and line.new_price == quote(priced)
  claim priced == Terms { ..terms, tiers: priced.tiers } and priced.tiers.size == terms.tiers.size
  claim every at, tier in terms.tiers { priced.tiers[at].price == tier.price }
  claim shows_order(line.tiers, tally.contract, needed, priced)

  // No order that has at least each tier's `new_seats` costs less, or the same with fewer seats.
  claim every other: Terms {
    if has_new_seats(other, terms, line.tiers) { is_no_worse(line.new_price, quote(other)) }
  }

  // No offer changes what's paid today.
  claim line.old_price == quote(today)
  claim line.saving.units == line.old_price.total.units - line.new_price.total.units
  claim line.vendor_increase.units == quote(terms).total.units - line.old_price.total.units

  contract = tally.contract
  needs = tally.needs()
  repricing = renewal.reprice(contract.terms, contract.renewal_terms, needs)
  order = list_order(contract, needs.renewed, repricing.new_terms)
  prove every other: Terms {
    if has_new_seats(other, terms, order) { is_order_for(other, needs.renewed) }
  }

  reported = ContractReport {
    id: contract.id,
    product: contract.product,
    renews_on: contract.renews_on,
    has_offer: contract.offer is not none,
    has_seat_list: contract.has_seat_list,
    days_with_usage: days,
    changes: tally.progress,
    tiers: order,
    old_price: repricing.old_price,
    new_price: repricing.new_price,
    vendor_increase: repricing.vendor_increase,
    discount_lost: repricing.discount_lost(),
    saving: repricing.saving,
    by_department: repricing.shares,
  }

  (reported, Renewal { month: contract.renews_on.year_month(), repricing })
}

// `needed` and `ordered` are the renewal terms, without any spare seats and with them.
fn list_order(contract: Contract, needed: Terms, ordered: Terms) -> List<TierOrder> {
  proved require needed.tiers.size == contract.renewal_terms.tiers.size
  proved require is_order_for(ordered, needed)
  claim shows_order(result, contract, needed, ordered)
  claim if needed == contract.renewal_terms { result.all(line => line.new_seats == line.old_seats) }

  contract.terms.tiers.map(tier => {
    at = contract.tier_position(tier.name)
    new_seats = needed.tiers[at].seats
    spare_seats = ordered.tiers[at].seats - new_seats
    TierOrder { name: tier.name, old_seats: tier.seats, new_seats, spare_seats }
  })
}

// There's a line for each tier, in today's order. Its `new_seats` are just those that are needed,
// and its `spare_seats` are the rest of those that are ordered.
spec fn shows_order(lines: [TierOrder], contract: Contract, needed: Terms, ordered: Terms) -> Bool {
  (today, terms) = (contract.terms, contract.renewal_terms)
  lines.size == today.tiers.size
    and needed.tiers.size == terms.tiers.size
    and ordered.tiers.size == terms.tiers.size
    and (every at, line in lines {
      line.name == today.tiers[at].name and line.old_seats == today.tiers[at].seats
    })
    and every at, tier in terms.tiers {
      lines.any(line => line.name == tier.name) and every line in lines {
        if line.name == tier.name {
          line.new_seats == needed.tiers[at].seats
            and line.spare_seats >= 0
            and ordered.tiers[at].seats == line.new_seats + line.spare_seats
        }
      }
    }
}

// `order` is on these terms, and has at least the `new_seats` that are shown for each tier.
spec fn has_new_seats(order: Terms, terms: Terms, shown: [TierOrder]) -> Bool {
  order == Terms { ..terms, tiers: order.tiers }
    and order.tiers.size == terms.tiers.size
    and every at, tier in order.tiers {
      tier == Tier { ..terms.tiers[at], seats: tier.seats }
        and every line in shown { line.name != tier.name or line.new_seats <= tier.seats }
    }
}

// Shows up a gap in what was loaded, which would make busy people look idle.
fn days_with_usage(buyer: Buyer, edit tx: Tx, contract: Contract, window: Window) -> Int {
  row.required(tx.one<Int>("""
    select coalesce(sum({days_between(window.first_day, window.last_day)}), 0)::bigint
    from (
      select year_start, bit_or(days) as days from {access.usage_loads_for_totals(buyer)}
      where contract_id = {contract.id} and {has_day_between(window.first_day, window.last_day)}
      group by year_start) years
    """))
}
