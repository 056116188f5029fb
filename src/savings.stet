// Procurement's report of what each contract saves at its renewal.
import json { Json }
import time { Date }
import server/db { Tx }
import server/http
import server/row
import server/verbs { Verbs }
import ./access { Buyer }
import ./contracts { Contract }
import ./reviews { Review }
import ./rules/pricing { Quote }
import ./rules/protection { Window }
import ./rules/renewal { Share }
import ./rules/terms { Money }
import ./rules/totals { MonthTotal, Renewal }
import ./rules/verdicts { Counting }
import ./tallies { Progress, Tally }
import ./findings

pub fn add_routes(edit router: http.Router<Text>) {
  router.with(findings.options, group => group.query("GET /reviews/:id/savings", report))
}

data Request is http.Query { counting: Counting = :uncontested }

data Report is Json {
  review: Review,
  counting: Counting,
  saving: Money,
  by_department: List<Share>,
  by_month: List<MonthTotal>,
  contracts: List<ContractReport>,
}

data ContractReport {
  id: Text,
  product: Text,
  renews_on: Date,
  days_with_usage: Int,
  changes: Progress,
  tiers: List<TierOrder>,
  old_price: Quote,
  new_price: Quote,
  discount_lost: Money,
  saving: Money,
  by_department: List<Share>,
}

data TierOrder { name: Text, old_seats: Int, new_seats: Int }

fn report(buyer: Buyer, edit tx: Tx, id: Int, request: Request) -> Report {
  review = reviews.find(edit tx, id)
  catalog = contracts.all(edit tx)
  found = tallies.tally_seats(buyer, edit tx, review, catalog, request.counting)

  var renewals = List<Renewal>(), lines = List<ContractReport>()
  for tally in found {
    contract = tally.contract
    repricing = renewal.reprice(contract.terms, tally.holdings)
    renewals.push(Renewal { month: contract.renews_on.year_month(), repricing })
    lines.push(ContractReport {
      id: contract.id,
      product: contract.product,
      renews_on: contract.renews_on,
      days_with_usage: days_with_usage(buyer, edit tx, contract, review.window),
      changes: tally.progress,
      tiers: order(tally),
      old_price: repricing.old_price,
      new_price: repricing.new_price,
      discount_lost: repricing.discount_lost(),
      saving: repricing.saving,
      by_department: repricing.shares,
    })
  }

  Report {
    review,
    counting: request.counting,
    saving: totals.total(renewals),
    by_department: totals.by_department(renewals),
    by_month: totals.by_month(renewals),
    contracts: lines,
  }
}

fn order(tally: Tally) -> List<TierOrder> {
  tiers = tally.contract.terms.tiers
  List.filled_by(tiers.size, at => TierOrder {
    name: tiers[at].name,
    old_seats: tiers[at].seats,
    new_seats: tally.holdings.count(holding => holding.renewed == at),
  })
}

// Shows up a gap in what was loaded, which would make busy people look idle.
fn days_with_usage(buyer: Buyer, edit tx: Tx, contract: Contract, window: Window) -> Int {
  row.required(tx.one<Int>("""
    select count(distinct day) from {access.usage_for_totals(buyer)}
    where contract_id = {contract.id} and day between {window.first_day} and {window.last_day}
    """))
}
