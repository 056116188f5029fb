// Turns the rules' advice on one person's seats into the suggestions that their lead sees.
part of findings

// `rows` are all the seats of one person.
fn review_seats(rows: [SeatRow], catalog: [Contract], person: Circumstances) -> List<Finding> {
  require has_distinct_contracts(rows)
  claim result.size == rows.size

  // This is all that a lead is shown of a seat, and none of it is a price. The claims below say
  // that the only text in a suggestion is a tier's name or a contract's id.
  claim every at, row in rows {
    result[at] == Finding {
      contract_id: row.contract_id,
      product: row.contract(catalog).product,
      tier: row.tier,
      features_used: row.used,
      overlaps_with: row.overlaps(rows, catalog),
      suggestion: result[at].suggestion,
    }
  }

  // The tier that a lead is shown covers the seat's work and any that it takes over, and none
  // that's cheaper does.
  claim every at, row in rows {
    if suggested_tier(result[at]) is some(name) {
      is_cheapest_fit(name, row.contract(catalog), result)
    }
  }

  claim every finding in result {
    if finding.suggestion is :change_tier(new) { new.tier != finding.tier }
  }

  claim every at, row in rows {
    if result[at].suggestion is :no_covering_tier {
      every tier in row.contract(catalog).renewal_terms.tiers { not has_all(tier, row.used) }
    }
  }

  // The seat that `covered_by` names stays, is for the same job, and does this one's work already.
  claim every at, row in rows {
    if result[at].suggestion is :release_duplicate(replacement) {
      any kept, keeper in rows {
        keeper.contract_id == replacement.covered_by
          and suggested_tier(result[kept]) is not none
          and keeper.contract(catalog).job == row.contract(catalog).job
          and tier_covers(keeper.contract(catalog), keeper.tier, row.used)
      }
    }
  }

  claim every at, row in rows {
    (result[at].suggestion is :protected(excuse) and excuse.reason == :no_usage_data)
      == not row.has_usage_data
  }

  claim every at, row in rows {
    (result[at].suggestion is :release_idle | :protected(_))
      == (row.used.is_empty() or not row.has_usage_data)
  }

  claim every at, row in rows {
    (result[at].suggestion is :release_idle)
      == (row.has_usage_data and row.used.is_empty() and person.protection(row.assigned_on) is none)
  }

  claim if is_new_or_away(person) {
    every finding in result { finding.suggestion is not :release_idle }
  }

  seats = List.filled_by(rows.size, at => rows[at].seat(catalog))
  prove every at, row in rows { row.is_described_by(seats[at], row.contract(catalog)) }
  advice = overlap.advise(seats, person)
  found = List.filled_by(rows.size, at => {
    row = rows[at]
    Finding {
      contract_id: row.contract_id,
      product: row.contract(catalog).product,
      tier: row.tier,
      features_used: row.used,
      overlaps_with: row.overlaps(rows, catalog),
      suggestion: by_name(advice[at], seats[at], rows),
    }
  })

  // A seat has the same work to do, whether its duplicates are found by name or by position.
  prove every at, row in rows {
    every other, finding in found {
      (finding.contract_id == row.contract_id) == (other == at)
        and is_replaced_by(finding, row.contract_id)
          == (advice[other] is :duplicate(keeper) and keeper == at)
        and finding.features_used == seats[other].used
    }
  }

  prove every at, row in rows {
    every tier in seats[at].tiers {
      does_all_work(tier, row.contract_id, found) == overlap.does_all_work(tier, seats, advice, at)
    }
  }

  prove every at, seat in seats {
    if suggested_tier(found[at]) is some(name) {
      advice[at] is :use_tier(chosen) and seat.tiers[chosen].name == name
    }
  }

  found
}

// A primary key sees to this. The proofs need it, since a duplicate gives its keeper by contract.
fn has_distinct_contracts(rows: [SeatRow]) -> Bool {
  every at in 0..rows.size {
    every earlier in 0..at { rows[earlier].contract_id != rows[at].contract_id }
  }
}

spec fn suggested_tier(finding: Finding) -> Str? {
  match finding.suggestion {
    :keep => finding.tier
    :change_tier(new) => new.tier
    :release_idle | :release_duplicate(_) | :protected(_) | :no_covering_tier => none
  }
}

spec fn tier_covers(contract: Contract, name: Str, features: [Name]) -> Bool {
  any tier in contract.renewal_terms.tiers { tier.name == name and has_all(tier, features) }
}

spec fn is_cheapest_fit(name: Str, contract: Contract, found: [Finding]) -> Bool {
  any named in contract.renewal_terms.tiers {
    named.name == name
      and does_all_work(named, contract.id, found)
      and every tier in contract.renewal_terms.tiers {
        if does_all_work(tier, contract.id, found) { named.price <= tier.price }
      }
  }
}

spec fn does_all_work(tier: Tier, contract_id: Str, found: [Finding]) -> Bool {
  every finding in found {
    if finding.contract_id == contract_id or is_replaced_by(finding, contract_id) {
      has_all(tier, finding.features_used)
    }
  }
}

spec fn is_replaced_by(finding: Finding, contract_id: Str) -> Bool {
  finding.suggestion is :release_duplicate(replacement) and replacement.covered_by == contract_id
}

// The person's other contracts for the same job as this one.
fn SeatRow.overlaps(self, rows: [SeatRow], catalog: [Contract]) -> List<Text> {
  claim every id: Text {
    result.has(id)
      == (id != @contract_id and any other in rows {
        other.contract_id == id and other.contract(catalog).job == @contract(catalog).job
      })
  }

  job = @contract(catalog).job
  var ids = List<Text>()
  for other in rows {
    if other.contract(catalog).job == job and other.contract_id != @contract_id {
      ids.push(other.contract_id)
    }
  }

  ids
}

fn SeatRow.contract(self, catalog: [Contract]) -> read Contract {
  find_contract(catalog, @contract_id)
}

fn find_contract(catalog: [Contract], id: Str) -> read Contract {
  claim result.id == id and catalog.has(result)

  catalog.first_where(contract => contract.id == id)
    else panic("a foreign key keeps a seat's tier, and a deleted contract has none")
}

fn SeatRow.seat(self, catalog: [Contract]) -> Seat {
  claim @is_described_by(result, @contract(catalog))

  contract = @contract(catalog)
  held = contract.tier_position(@tier)
  Seat {
    job: contract.job,
    tiers: contract.renewal_terms.tiers,
    held,
    assigned_on: @assigned_on,
    has_usage_data: @has_usage_data,
    used: @used,
  }
}

spec fn SeatRow.is_described_by(self, seat: Seat, contract: Contract) -> Bool {
  seat.job == contract.job
    and seat.tiers == contract.renewal_terms.tiers
    and seat.tiers[seat.held].name == @tier
    and seat.assigned_on == @assigned_on
    and seat.has_usage_data == @has_usage_data
    and seat.used == @used
}

// The rules know tiers and seats by position, and callers know them by name.
fn by_name(advice: Advice, seat: Seat, rows: [SeatRow]) -> Suggestion {
  match advice {
    :use_tier(at) if at == seat.held => :keep
    :use_tier(at) => :change_tier(NewTier { tier: seat.tiers[at].name })
    :no_covering_tier => :no_covering_tier
    :protected(reason) => :protected(Excuse { reason })
    :idle => :release_idle
    :duplicate(keeper) => :release_duplicate(Replacement { covered_by: rows[keeper].contract_id })
  }
}
