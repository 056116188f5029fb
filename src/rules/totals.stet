// Adds up the contracts' savings by department and by renewal month.
import json { Json }
import time { YearMonth }
import ./renewal { Repricing, Share }
import ./terms { Money }

pub data Renewal { month: YearMonth, repricing: Repricing }
pub data MonthTotal is Json { month: YearMonth, saving: Money, by_department: List<Share> }

pub fn total(renewals: [Renewal]) -> Money {
  claim result.units == cents_saved(renewals)

  renewals.sum(renewal => renewal.repricing.saving)
}

spec fn cents_saved(renewals: [Renewal]) -> Int {
  renewals.sum(renewal => renewal.repricing.saving.units)
}

// In order of name, and the share that has no department is last.
pub fn by_department(renewals: [Renewal]) -> List<Share> {
  claim result.sum(share => share.saving.units) == cents_saved(renewals)

  var lines = List<Share>()
  for renewal in renewals { add_shares(edit lines, renewal.repricing.shares) }
  lines
}

// In order of month.
pub fn by_month(renewals: [Renewal]) -> List<MonthTotal> {
  claim result.sum(line => line.saving.units) == cents_saved(renewals)
  claim every line in result {
    line.by_department.sum(share => share.saving.units) == line.saving.units
  }

  var lines = List<MonthTotal>()
  for renewal in renewals {
    (month, repricing) = (renewal.month, renewal.repricing)
    if lines.find_where(line => line.month == month) is some(at) {
      lines[at].saving += repricing.saving
      add_shares(edit lines[at].by_department, repricing.shares)
    } else {
      lines.push(MonthTotal { month, saving: repricing.saving, by_department: repricing.shares })
    }
  }

  lines.sorted_by(line => line.month)
}

fn add_shares(edit lines: List<Share>, shares: [Share]) {
  claim lines.sum(line => line.saving.units)
    == (old lines).sum(line => line.saving.units) + shares.sum(share => share.saving.units)

  for share in shares {
    if lines.find_where(line => line.department == share.department) is some(at) {
      lines[at].saving += share.saving
    } else {
      lines.push(share)
    }
  }

  lines.sort_by(line => (line.department is none, line.department else ""))
}
