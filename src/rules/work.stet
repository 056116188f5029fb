// Work that someone did in a tool that they no longer hold falls to one that they do. Otherwise
// giving up a duplicate would lead to a suggestion to drop the features that made it one.
import sql { Row }
import ../names { Name }
import ./advice { Seat, has_all }

// All that someone used of one tool in the window, whether or not they hold it now. Its contract
// may have been deleted, and so not be in the catalog.
pub data UsageRow is Row { person_id: Text, contract_id: Text, job: Text, features: List<Name> }

// `held` and `usage` are all of one person's, and each seat has its own use already.
pub fn take_over_work(take held: List<Seat>, usage: [UsageRow]) -> List<Seat> {
  claim result.size == (old held).size
  claim every at, seat in old held {
    identical(result[at], Seat { ..seat, used: result[at].used })
      and every feature in seat.used { result[at].used.has(feature) }
  }

  // No work in a former tool is dropped if one of their seats can do it, and none is made up.
  claim every use in usage {
    every feature in use.features {
      if use.is_former(old held) and (old held).any(seat => can_take_over(seat, use, feature)) {
        any at, seat in old held {
          can_take_over(seat, use, feature) and result[at].used.has(feature)
        }
      }
    }
  }

  claim every at, seat in old held {
    every feature in result[at].used {
      seat.used.has(feature) or any use in usage {
        use.is_former(old held) and use.features.has(feature) and can_take_over(seat, use, feature)
      }
    }
  }

  if not usage.any(use => use.is_former(held)) { return held }

  // A seat may have thousands of features to do, so they're looked up in these.
  var seats = held
  var work = seats.map(seat => Set.of(seat.used))
  for use in usage {
    invariant is_listed(work, seats)

    if not use.is_former(seats) { continue }
    for feature in use.features {
      at = successor(feature, use, seats, work) else continue
      if work[at].add(feature) { seats[at].used.push(feature) }
      prove can_take_over((old held)[at], use, feature) and seats[at].used.has(feature)
    }
  }

  seats
}

spec fn is_listed(work: [Set<Name>], seats: [Seat]) -> Bool {
  work.size == seats.size and every at, seat in seats {
    every feature: Name { work[at].has(feature) == seat.used.has(feature) }
  }
}

fn UsageRow.is_former(self, held: [Seat]) -> Bool {
  claim result == every seat in held { seat.contract_id != @contract_id }

  not held.any(seat => seat.contract_id == @contract_id)
}

// Prefers a seat that has this work to do anyway, and then one that isn't idle.
fn successor(feature: Name, use: UsageRow, held: [Seat], work: [Set<Name>]) -> Size? {
  claim (result is not none) == held.any(seat => can_take_over(seat, use, feature))
  claim if result is some(at) { at < held.size and can_take_over(held[at], use, feature) }

  var best: Size? = none
  for at, seat in held {
    if not can_take_over(seat, use, feature) { continue }
    if work[at].has(feature) { return at }
    is_better = best is some(so_far) and work[so_far].is_empty() and not work[at].is_empty()
    if best is none or is_better { best = at }
  }

  best
}

fn can_take_over(seat: Seat, use: UsageRow, feature: Name) -> Bool {
  claim result == (seat.job == use.job and has_all(seat.tiers[seat.held], [feature]))

  seat.job == use.job and seat.held_tier().features.has(feature)
}
