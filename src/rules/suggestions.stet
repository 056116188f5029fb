// Turns the rules' advice on one person's seats into the suggestions that their lead sees.
import ../names { Name }
import ./advice { Advice, Seat, has_all }
import ./overlap
import ./protection { Circumstances, is_new_or_away }
import ./shown { Excuse, Finding, NewTier, Replacement, Suggestion }
import ./terms { Tier, has_distinct_names }

// `seats` are all of one person's.
pub fn review_seats(seats: [Seat], person: Circumstances) -> List<Finding> {
  require has_distinct_contracts(seats)
  proved require seats.all(seat => has_distinct_names(seat.tiers))
  claim result.size == seats.size

  // This is all that a lead is shown of a seat, and none of it is a price. The claims below say
  // that the only text in a suggestion is a tier's name or a contract's id.
  claim every at, seat in seats {
    result[at] == Finding {
      contract_id: seat.contract_id,
      product: seat.product,
      tier: seat.held_tier().name,
      features_used: seat.used,
      overlaps_with: overlaps(seat, seats),
      suggestion: result[at].suggestion,
    }
  }

  // The tier that a lead is shown covers the seat's work and any that it takes over, and none
  // that's cheaper does.
  claim every at, seat in seats {
    if suggested_tier(result[at]) is some(name) { is_cheapest_fit(name, seat, result) }
  }

  claim every finding in result {
    if finding.suggestion is :change_tier(new) { new.tier != finding.tier }
  }

  claim every at, seat in seats {
    if result[at].suggestion is :no_covering_tier {
      every tier in seat.tiers { not has_all(tier, seat.used) }
    }
  }

  // The seat that `covered_by` names stays, is for the same job, and does this one's work already.
  claim every at, seat in seats {
    if result[at].suggestion is :release_duplicate(replacement) {
      any kept, keeper in seats {
        keeper.contract_id == replacement.covered_by
          and suggested_tier(result[kept]) is not none
          and keeper.job == seat.job
          and tier_covers(keeper, keeper.held_tier().name, seat.used)
      }
    }
  }

  claim every at, seat in seats {
    (result[at].suggestion is :protected(excuse) and excuse.reason == :no_usage_data)
      == not seat.has_usage_data
  }

  claim every at, seat in seats {
    (result[at].suggestion is :release_idle | :protected(_))
      == (seat.used.is_empty() or not seat.has_usage_data)
  }

  claim every at, seat in seats {
    (result[at].suggestion is :release_idle)
      == (seat.has_usage_data
        and seat.used.is_empty()
        and person.protection(seat.assigned_on) is none)
  }

  claim if is_new_or_away(person) {
    every finding in result { finding.suggestion is not :release_idle }
  }

  advice = overlap.advise(seats, person)
  found = List.filled_by(seats.size, at => {
    seat = seats[at]
    Finding {
      contract_id: seat.contract_id,
      product: seat.product,
      tier: seat.held_tier().name,
      features_used: seat.used,
      overlaps_with: overlaps(seat, seats),
      suggestion: by_name(advice[at], seat, seats),
    }
  })

  // A seat has the same work to do, whether its duplicates are found by name or by position.
  prove every at, seat in seats {
    every other, finding in found {
      (finding.contract_id == seat.contract_id) == (other == at)
        and is_replaced_by(finding, seat.contract_id)
          == (advice[other] is :duplicate(keeper) and keeper == at)
        and finding.features_used == seats[other].used
    }
  }

  prove every at, seat in seats {
    every tier in seat.tiers {
      does_all_work(tier, seat.contract_id, found) == overlap.does_all_work(tier, seats, advice, at)
    }
  }

  prove every at, seat in seats {
    if suggested_tier(found[at]) is some(name) {
      advice[at] is :use_tier(chosen) and seat.tiers[chosen].name == name
    }
  }

  found
}

// A primary key sees to this. The proofs need it, since a duplicate gives its keeper by contract.
fn has_distinct_contracts(seats: [Seat]) -> Bool {
  every at in 0..seats.size {
    every earlier in 0..at { seats[earlier].contract_id != seats[at].contract_id }
  }
}

pub spec fn suggested_tier(finding: Finding) -> Str? {
  match finding.suggestion {
    :keep => finding.tier
    :change_tier(new) => new.tier
    :release_idle | :release_duplicate(_) | :protected(_) | :no_covering_tier => none
  }
}

pub spec fn tier_covers(seat: Seat, name: Str, features: [Name]) -> Bool {
  any tier in seat.tiers { tier.name == name and has_all(tier, features) }
}

spec fn is_cheapest_fit(name: Str, seat: Seat, found: [Finding]) -> Bool {
  any named in seat.tiers {
    named.name == name
      and does_all_work(named, seat.contract_id, found)
      and every tier in seat.tiers {
        if does_all_work(tier, seat.contract_id, found) { named.price <= tier.price }
      }
  }
}

spec fn does_all_work(tier: Tier, contract_id: Str, found: [Finding]) -> Bool {
  every finding in found {
    if finding.contract_id == contract_id or is_replaced_by(finding, contract_id) {
      has_all(tier, finding.features_used)
    }
  }
}

pub spec fn is_replaced_by(finding: Finding, contract_id: Str) -> Bool {
  finding.suggestion is :release_duplicate(replacement) and replacement.covered_by == contract_id
}

// The person's other contracts for the same job as this one.
fn overlaps(seat: Seat, seats: [Seat]) -> List<Text> {
  claim every id: Text {
    result.has(id)
      == (id != seat.contract_id
        and any other in seats { other.contract_id == id and other.job == seat.job })
  }

  var ids = List<Text>()
  for other in seats {
    if other.job == seat.job and other.contract_id != seat.contract_id {
      ids.push(other.contract_id)
    }
  }

  ids
}

// The rules know tiers and seats by position, and callers know them by name.
fn by_name(advice: Advice, seat: Seat, seats: [Seat]) -> Suggestion {
  match advice {
    :use_tier(at) if at == seat.held => :keep
    :use_tier(at) => :change_tier(NewTier { tier: seat.tiers[at].name })
    :no_covering_tier => :no_covering_tier
    :protected(reason) => :protected(Excuse { reason })
    :idle => :release_idle
    :duplicate(keeper) => :release_duplicate(Replacement { covered_by: seats[keeper].contract_id })
  }
}
