// Matches what one person used with their seats. Work that they did in a tool that they no longer
// hold falls to one that they do. Otherwise giving up a duplicate would lead to a suggestion to
// drop the features that made it one.
part of findings

// `held` and `usage` are all of one person's.
fn assign_work(held: [HeldRow], usage: [UsageRow], catalog: [Contract]) -> List<SeatRow> {
  claim result.size == held.size
  claim every at, seat in held {
    result[at] == SeatRow { ..seat.with_own_use(usage), used: result[at].used }
      and every feature in seat.with_own_use(usage).used { result[at].used.has(feature) }
  }

  // No work in a former tool is dropped if one of their seats can do it, and none is made up.
  claim every use in usage {
    every feature in use.features {
      if use.is_former(held) and held.any(seat => seat.can_take_over(use, feature, catalog)) {
        any at, seat in held {
          seat.can_take_over(use, feature, catalog) and result[at].used.has(feature)
        }
      }
    }
  }

  claim every at, seat in held {
    every feature in result[at].used {
      seat.with_own_use(usage).used.has(feature) or any use in usage {
        use.is_former(held)
          and use.features.has(feature)
          and seat.can_take_over(use, feature, catalog)
      }
    }
  }

  var rows = held.map(seat => seat.with_own_use(usage))
  if not usage.any(use => use.is_former(held)) { return rows }

  // A seat may have thousands of features to do, so they're looked up in these.
  var work = rows.map(row => Set.of(row.used))
  for use in usage {
    invariant is_listed(work, rows)

    if not use.is_former(held) { continue }
    for feature in use.features {
      at = successor(feature, use, held, work, catalog) else continue
      if work[at].add(feature) { rows[at].used.push(feature) }
      prove rows[at].used.has(feature)
    }
  }

  rows
}

spec fn is_listed(work: [Set<Name>], rows: [SeatRow]) -> Bool {
  work.size == rows.size and every at, row in rows {
    every feature: Name { work[at].has(feature) == row.used.has(feature) }
  }
}

fn HeldRow.with_own_use(self, usage: [UsageRow]) -> SeatRow {
  claim result.contract_id == @contract_id
    and result.tier == @tier
    and result.assigned_on == @assigned_on
    and result.has_usage_data == @has_usage_data
  claim if usage.any(use => use.contract_id == @contract_id) {
    any use in usage {
      use.contract_id == @contract_id and result.used == use.features
    }
  } else {
    result.used.is_empty()
  }

  used = usage.first_where(use => use.contract_id == @contract_id)?.features else []
  SeatRow {
    contract_id: @contract_id,
    tier: @tier,
    assigned_on: @assigned_on,
    has_usage_data: @has_usage_data,
    used,
  }
}

fn UsageRow.is_former(self, held: [HeldRow]) -> Bool {
  claim result == every seat in held { seat.contract_id != @contract_id }

  not held.any(seat => seat.contract_id == @contract_id)
}

// Prefers a seat that has this work to do anyway, and then one that isn't idle.
fn successor(
  feature: Name,
  use: UsageRow,
  held: [HeldRow],
  work: [Set<Name>],
  catalog: [Contract],
) -> Size? {
  claim (result is not none) == held.any(seat => seat.can_take_over(use, feature, catalog))
  claim if result is some(at) {
    at < held.size and held[at].can_take_over(use, feature, catalog)
  }

  var best: Size? = none
  for at, seat in held {
    if not seat.can_take_over(use, feature, catalog) { continue }
    if work[at].has(feature) { return at }
    is_better = best is some(so_far) and work[so_far].is_empty() and not work[at].is_empty()
    if best is none or is_better { best = at }
  }

  best
}

fn HeldRow.can_take_over(self, use: UsageRow, feature: Name, catalog: [Contract]) -> Bool {
  spec own = find_contract(catalog, @contract_id)
  claim result == (own.job == use.job and tier_covers(own, @tier, [feature]))

  contract = find_contract(catalog, @contract_id)
  contract.job == use.job
    and contract.renewal_terms.tiers[contract.tier_position(@tier)].features.has(feature)
}
