// Procurement's report of what each contract saves at its renewal.
import json { Json }
import time { Date }
import server/db { Tx }
import server/http
import server/row
import server/verbs { Verbs }
import ./access { Buyer }
import ./contracts { Contract }
import ./findings
import ./reviews { Review }
import ./rules/pricing { Quote, quote }
import ./rules/protection { Window }
import ./rules/renewal { Share }
import ./rules/terms { Money, Terms }
import ./rules/totals { MonthTotal, Renewal, cents_for }
import ./rules/verdicts { Counting }
import ./tallies { Progress, Tally }

pub fn add_routes(edit router: access.Router) {
  router.with(findings.options, group => group.query("GET /reviews/:id/savings", report))
}

data Request is http.Query { counting: Counting = :uncontested }

data Report is Json {
  review: Review,
  counting: Counting,
  saving: Money,
  by_department: List<Share>,
  by_month: List<MonthTotal>,
  contracts: List<ContractReport>,
}

data ContractReport {
  id: Text,
  product: Text,
  renews_on: Date,
  days_with_usage: Int,
  changes: Progress,
  tiers: List<TierOrder>,
  old_price: Quote,
  new_price: Quote,
  discount_lost: Money,
  saving: Money,
  by_department: List<Share>,
}

data TierOrder { name: Text, old_seats: Int, new_seats: Int, spare_seats: Int }

fn report(buyer: Buyer, edit tx: Tx, id: Int, request: Request) -> Report {
  claim before summarize(review, counting, found, _) {
    counting == request.counting
      and reviews.find(_, id) returned review
      and tallies.tally_seats(_, _, review, _, counting) returned found
  }

  claim before tallies.tally_seats(_, _, _, catalog, _) { contracts.all returned catalog }
  claim if succeeds { summarize returned result }

  review = reviews.find(edit tx, id)
  catalog = contracts.all(edit tx)
  found = tallies.tally_seats(buyer, edit tx, review, catalog, request.counting)
  days = catalog.map(contract => days_with_usage(buyer, edit tx, contract, review.window))
  summarize(review, request.counting, found, days)
}

// `days` has each contract's days with usage.
fn summarize(review: Review, counting: Counting, found: [Tally], days: [Int]) -> Report {
  claim result.review == review and result.counting == counting
  claim result.contracts.size == found.size
  claim every at, line in result.contracts { line == renew(found[at], days[at]).0 }

  // The totals are those of the contracts' lines, as procurement reads them.
  claim result.saving.units == result.contracts.sum(line => line.saving.units)
  claim result.by_department.sum(share => share.saving.units) == result.saving.units
  claim result.by_month.sum(month => month.saving.units) == result.saving.units
  claim every department: Text? {
    cents_for(department, result.by_department)
      == result.contracts.sum(line => cents_for(department, line.by_department))
  }

  claim every total in result.by_month {
    due = result.contracts.filter(line => line.renews_on.year_month() == total.month)
    total.saving.units == due.sum(line => line.saving.units) and every department: Text? {
      cents_for(department, total.by_department)
        == due.sum(line => cents_for(department, line.by_department))
    }
  }

  renewed = List.filled_by(found.size, at => renew(found[at], days[at]))
  (lines, renewals) = (renewed.map(each => each.0), renewed.map(each => each.1))
  prove every at, line in lines {
    line.renews_on.year_month() == renewals[at].month
      and line.saving == renewals[at].repricing.saving
      and line.by_department == renewals[at].repricing.shares
  }

  Report {
    review,
    counting,
    saving: totals.total(renewals),
    by_department: totals.by_department(renewals),
    by_month: totals.by_month(renewals),
    contracts: lines,
  }
}

// Returns a contract's line of the report, and what it adds to the totals.
fn renew(tally: Tally, days: Int) -> (ContractReport, Renewal) {
  spec line = result.0
  spec terms = tally.contract.terms
  spec repriced = renewal.reprice(terms, tally.holdings)

  claim line.id == tally.contract.id and line.renews_on == tally.contract.renews_on
  claim line.changes == tally.progress
  claim line.discount_lost == repriced.discount_lost() and line.by_department == repriced.shares

  // `new_seats` has a seat for each one that's renewed, and no more.
  claim line.tiers.size == terms.tiers.size
  claim every at, ordered in line.tiers {
    ordered.name == terms.tiers[at].name
      and ordered.old_seats == terms.tiers[at].seats
      and ordered.new_seats == tally.holdings.count(holding => holding.renewed == at)
  }

  // The new price is that of this very order, on the terms that the contract has now.
  spec priced = result.1.repricing.new_terms
  claim line.new_price == quote(priced)
  claim priced == Terms { ..terms, tiers: priced.tiers } and priced.tiers.size == terms.tiers.size
  claim every at, tier in priced.tiers {
    tier.price == terms.tiers[at].price
      and tier.seats == line.tiers[at].new_seats + line.tiers[at].spare_seats
  }

  claim line.old_price == quote(terms)
  claim line.saving.units == line.old_price.total.units - line.new_price.total.units

  (contract, tiers) = (tally.contract, tally.contract.terms.tiers)
  repricing = renewal.reprice(contract.terms, tally.holdings)
  order = List.filled_by(tiers.size, at => {
    new_seats = tally.holdings.count(holding => holding.renewed == at)
    spare_seats = repricing.new_terms.tiers[at].seats - new_seats
    TierOrder { name: tiers[at].name, old_seats: tiers[at].seats, new_seats, spare_seats }
  })

  reported = ContractReport {
    id: contract.id,
    product: contract.product,
    renews_on: contract.renews_on,
    days_with_usage: days,
    changes: tally.progress,
    tiers: order,
    old_price: repricing.old_price,
    new_price: repricing.new_price,
    discount_lost: repricing.discount_lost(),
    saving: repricing.saving,
    by_department: repricing.shares,
  }

  (reported, Renewal { month: contract.renews_on.year_month(), repricing })
}

// Shows up a gap in what was loaded, which would make busy people look idle.
fn days_with_usage(buyer: Buyer, edit tx: Tx, contract: Contract, window: Window) -> Int {
  row.required(tx.one<Int>("""
    select count(distinct day) from {access.usage_for_totals(buyer)}
    where contract_id = {contract.id} and day between {window.first_day} and {window.last_day}
    """))
}
