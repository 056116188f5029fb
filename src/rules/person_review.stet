// Reviews one person: what's suggested for each of their seats, and what their lead said about it.
import ./advice { Seat }
import ./answers { DecisionRow, decision_on, has_open_release_contest, has_open_tier_contest }
import ./protection { Circumstances }
import ./shown { Finding }
import ./suggestions { is_replaced_by, review_seats, suggested_tier, tier_covers }
import ./terms { has_distinct_names }
import ./verdicts { Counting }

// `seats` have all the work that they're to do, and `decisions` are oldest first.
pub fn review_person(
  seats: [Seat],
  decisions: [DecisionRow],
  person: Circumstances,
) -> List<Finding> {
  proved require seats.all(seat => has_distinct_names(seat.tiers))
  claim result.size == seats.size
  claim every at, finding in review_seats(seats, person) {
    result[at] == Finding { ..finding, decision: decision_on(finding, decisions) }
  }

  // If a seat that I used is changed or taken away, I'm left with one for the same job that has all
  // that I used it for, whatever my lead decides and whichever changes are counted.
  claim every counting: Counting {
    every at, seat in seats {
      if not seat.used.is_empty() and result[at].renewed_tier(counting) != seat.held_tier().name {
        any kept, keeper in seats {
          keeper.job == seat.job
            and result[kept].renewed_tier(counting) is some(name)
            and tier_covers(keeper, name, seat.used)
        }
      }
    }
  }

  // No change to my seat is suggested while its contract has no recorded use, so none is counted.
  claim every at, seat in seats { seat.has_usage_data or not result[at].suggestion.is_change() }

  // A release that I contested is never counted until a lead confirms releasing that seat.
  claim every counting: Counting {
    every at, seat in seats {
      if has_open_release_contest(decisions, seat.contract_id) {
        result[at].renewed_tier(counting) is not none
      }
    }
  }

  // Once I contest a change of tier, no change to that seat at that tier is counted until a lead
  // confirms one.
  claim every counting: Counting {
    every at, seat in seats {
      if has_open_tier_contest(decisions, seat.contract_id, seat.held_tier().name) {
        result[at].renewed_tier(counting) == seat.held_tier().name
      }
    }
  }

  var found = review_seats(seats, person)

  prove every at, seat in seats {
    every kept, keeper in seats {
      if is_replaced_by(found[at], keeper.contract_id)
          and suggested_tier(found[kept]) is some(name) {
        tier_covers(keeper, name, seat.used)
      }
    }
  }

  for edit finding in found { finding.decision = decision_on(finding, decisions) }

  found
}
