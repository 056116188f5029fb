// Adds up the contracts' savings by department and by renewal month.
import json { Json }
import time { YearMonth }
import ./renewal { Repricing, Share }
import ./terms { Money }

pub data Renewal { month: YearMonth, repricing: Repricing }

pub data MonthTotal is Json {
  month: YearMonth,
  vendor_increase: Money,
  saving: Money,
  by_department: List<Share>,
}

pub fn total(renewals: [Renewal]) -> Money {
  claim result.units == cents_saved(renewals)

  renewals.sum(renewal => renewal.repricing.saving)
}

spec fn cents_saved(renewals: [Renewal]) -> Int {
  renewals.sum(renewal => renewal.repricing.saving.units)
}

pub fn vendor_increase(renewals: [Renewal]) -> Money {
  claim result.units == cents_added(renewals)

  renewals.sum(renewal => renewal.repricing.vendor_increase)
}

spec fn cents_added(renewals: [Renewal]) -> Int {
  renewals.sum(renewal => renewal.repricing.vendor_increase.units)
}

pub spec fn cents_for(department: Text?, shares: [Share]) -> Int {
  shares.sum(share => if share.department == department { share.saving.units } else { 0 })
}

// Each department has one line, with its own shares of all of these contracts.
spec fn is_by_department(lines: [Share], renewals: [Renewal]) -> Bool {
  lines.all_distinct(line => line.department) and every department: Text? {
    cents_for(department, lines)
      == renewals.sum(renewal => cents_for(department, renewal.repricing.shares))
  }
}

// In order of name, and the share that has no department is last.
pub fn by_department(renewals: [Renewal]) -> List<Share> {
  claim result.sum(share => share.saving.units) == cents_saved(renewals)
  claim is_by_department(result, renewals)

  var lines = List<Share>()
  for renewal in renewals { add_shares(edit lines, renewal.repricing.shares) }
  lines
}

// In order of month.
pub fn by_month(renewals: [Renewal]) -> List<MonthTotal> {
  claim result.sum(line => line.saving.units) == cents_saved(renewals)
  claim every line in result {
    line.by_department.sum(share => share.saving.units) == line.saving.units
  }

  // A month has one line, with just the contracts that renew in it.
  claim result.all_distinct(line => line.month)
  claim every renewal in renewals { result.any(line => line.month == renewal.month) }
  claim every line in result {
    line.saving.units == cents_saved(due_in(line.month, renewals))
  }

  claim every line in result {
    line.vendor_increase.units == cents_added(due_in(line.month, renewals))
  }

  claim every line in result {
    is_by_department(line.by_department, due_in(line.month, renewals))
  }

  groups = renewals.group_by(renewal => renewal.month)
  proof sum_by_groups(
    renewals,
    renewal => renewal.month,
    groups,
    renewal => renewal.repricing.saving.units,
  )
  lines = groups.entry_list().map(due => MonthTotal {
    month: due.key,
    vendor_increase: vendor_increase(due.value),
    saving: total(due.value),
    by_department: by_department(due.value),
  })

  prove every at, due in groups.entry_list() {
    lines[at].month == due.key and lines[at].saving.units == cents_saved(due.value)
  }

  prove lines.sum(line => line.saving.units) == cents_saved(renewals)
  prove every renewal in renewals { lines.any(line => line.month == renewal.month) }
  lines.sorted_by(line => line.month)
}

spec fn due_in(month: YearMonth, renewals: [Renewal]) -> [Renewal] {
  renewals.filter(renewal => renewal.month == month)
}

fn add_shares(edit lines: List<Share>, shares: [Share]) {
  claim lines.sum(line => line.saving.units)
    == (old lines).sum(line => line.saving.units) + shares.sum(share => share.saving.units)
  claim every department: Text? {
    cents_for(department, lines) == cents_for(department, old lines) + cents_for(department, shares)
  }

  claim if (old lines).all_distinct(line => line.department) {
    lines.all_distinct(line => line.department)
  }

  for share in shares {
    if lines.find_where(line => line.department == share.department) is some(at) {
      lines[at].saving += share.saving
    } else {
      lines.push(share)
    }
  }

  lines.sort_by(line => (line.department is none, line.department else ""))
}
