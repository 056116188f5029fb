import ./needs { Holding }
import ./samples { editor_tiers }
import ./terms { Terms }

// A contract whose two seats cost 100 each. One is unassigned, and the other is given up.
fn due(year: time.Year, month: time.Month, department: Str) -> Renewal {
  holding = Holding { department, held: 0, renewed: none }
  terms = Terms { tiers: editor_tiers(basic: 2) }
  repricing = renewal.reprice(terms, terms, needs.as_listed(terms, [holding]))
  Renewal { month: YearMonth { year, month }, repricing }
}

test "contracts are added up by department, and by the month and year that they renew" {
  renewals = [due(2028, 6, "risk"), due(2027, 6, "risk"), due(2027, 6, "markets")]
  expect by_department(renewals).map(line => "{line.department else "none"} {line.saving}")
    == ["markets 100.00", "risk 200.00", "none 300.00"]

  months = by_month(renewals)
  expect months.map(line => "{line.month} {line.saving}") == ["2027-06 400.00", "2028-06 200.00"]
  expect months[0].by_department == by_department(renewals[1..])
}

expect total([]) == 0 and by_department([]).is_empty() and by_month([]).is_empty()
