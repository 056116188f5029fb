// Advises on all of one person's seats together, so that one tool can take over another's work.
//
// A seat's keeper is the seat that will do its work, which at first is itself.
import time
import ../names { Name }
import ./advice { Advice, Seat, covers, has_all }
import ./protection { Circumstances, is_new_or_away }
import ./terms { Money, Tier }

pub fn advise(seats: [Seat], person: Circumstances) -> List<Advice> {
  claim result.size == seats.size

  // A suggested tier covers the seat's own work and any that it takes over, and none that's cheaper
  // does.
  claim every at, seat in seats {
    if result[at] is :use_tier(chosen) {
      chosen < seat.tiers.size
        and does_all_work(seat.tiers[chosen], seats, result, at)
        and every tier in seat.tiers {
          if does_all_work(tier, seats, result, at) { seat.tiers[chosen].price <= tier.price }
        }
    }
  }

  claim every at, seat in seats {
    if result[at] is :no_covering_tier {
      every tier in seat.tiers { not has_all(tier, seat.used) }
    }
  }

  // A duplicate's keeper stays, and does the work even if its own change of tier is contested.
  claim every at, seat in seats {
    if result[at] is :duplicate(keeper) {
      keeper < seats.size and result[keeper] is :use_tier(_) and can_replace(seats[keeper], seat)
    }
  }

  claim every at, seat in seats {
    (result[at] is :protected(:no_usage_data)) == not seat.has_usage_data
  }

  claim every at, seat in seats {
    (result[at] is :idle | :protected(_)) == (seat.used.is_empty() or not seat.has_usage_data)
  }

  claim every at, seat in seats {
    (result[at] is :idle)
      == (seat.has_usage_data
        and seat.used.is_empty()
        and person.protection(seat.assigned_on) is none)
  }

  claim if is_new_or_away(person) {
    every advice in result { advice is not :idle }
  }

  keepers = choose_keepers(seats)
  List.filled_by(seats.size, at => {
    if keepers[at] != at { return Advice.duplicate(keepers[at]) }
    with_work(seats, keepers, at).advice(person)
  })
}

// How my days of leave are split into records never changes the advice on any seat of mine.
pub proof fn split_is_ignored(seats: [Seat], person: Circumstances, leave: List<protection.Leave>) {
  spec resplit = Circumstances { ..person, leave }

  require protection.has_same_days_off(resplit, person)

  claim advise(seats, resplit) == advise(seats, person)

  prove every assigned_on: time.Date? {
    resplit.protection(assigned_on) == person.protection(assigned_on)
  } by {
    protection.only_days_matter(person, leave, assigned_on)
  }
}

pub spec fn does_all_work(tier: Tier, seats: [Seat], advice: [Advice], keeper: Int) -> Bool {
  every at, seat in seats {
    if at == keeper or (advice.get(at) is some(:duplicate(its_keeper)) and its_keeper == keeper) {
      has_all(tier, seat.used)
    }
  }
}

spec fn can_replace(keeper: Seat, spare: Seat) -> Bool {
  keeper.job == spare.job
    and keeper.has_usage_data
    and spare.has_usage_data
    and not keeper.used.is_empty()
    and not spare.used.is_empty()
    and has_all(keeper.tiers[keeper.held], keeper.used)
    and has_all(keeper.tiers[keeper.held], spare.used)
}

spec fn is_sound(seats: [Seat], keepers: [Size]) -> Bool {
  keepers.size == seats.size and every at, keeper in keepers {
    keeper < seats.size
      and keepers[keeper] == keeper
      and (keeper == at or can_replace(seats[keeper], seats[at]))
  }
}

// Makes the merge that saves most until none is left. That's the best choice for two tools, though
// with more it may not be.
fn choose_keepers(seats: [Seat]) -> List<Size> {
  claim is_sound(seats, result)

  var keepers: List<Size> = List.filled_by(seats.size, at => at)
  while best_merge(seats, keepers) is some((spare, keeper)) {
    keepers = keepers.map(each => if each == spare { keeper } else { each })
  }

  keepers
}

spec fn can_merge(seats: [Seat], keepers: [Size], spare: Size, keeper: Size) -> Bool {
  keeper < seats.size
    and keepers.size == seats.size
    and keepers[keeper] == keeper
    and every at, seat in seats {
      if keepers[at] == spare { can_replace(seats[keeper], seat) }
    }
}

// Returns a seat to give up, and the one that takes over its work.
fn best_merge(seats: [Seat], keepers: [Size]) -> (Size, Size)? {
  proved require is_sound(seats, keepers)
  claim if result is some((spare, keeper)) { can_merge(seats, keepers, spare, keeper) }

  working = List.filled_by(seats.size, at => with_work(seats, keepers, at))
  prices = working.map(seat => advised_price(seat))
  var best: (Size, Size)? = none, best_saving: Money = 0
  for spare in 0..seats.size {
    invariant if best is some(pair) { can_merge(seats, keepers, pair.0, pair.1) }

    for keeper in 0..seats.size {
      if spare == keeper or keepers[spare] != spare or keepers[keeper] != keeper { continue }
      merged = merged_price(working[spare], working[keeper]) else continue
      saving = prices[spare] + prices[keeper] - merged
      if saving > best_saving {
        best = (spare, keeper)
        best_saving = saving
      }
    }
  }

  best
}

// The list price of doing both seats' work with `keeper`, if that can do it.
fn merged_price(spare: Seat, keeper: Seat) -> Money? {
  claim (result is not none) == can_replace(keeper, spare)

  if not spare.has_usage_data or not keeper.has_usage_data { return none }
  if spare.job != keeper.job or spare.used.is_empty() or keeper.used.is_empty() { return none }
  merged = Seat { ..keeper, used: union(keeper.used, spare.used) }
  if not covers(keeper.tiers[keeper.held], merged.used) { return none }
  advised_price(merged)
}

fn advised_price(seat: Seat) -> Money { seat.tiers[seat.cheapest_tier() else seat.held].price }

// The seat at `keeper`, as if it had been used for all the work that it's to do.
fn with_work(seats: [Seat], keepers: [Size], keeper: Size) -> Seat {
  claim identical(result, Seat { ..seats[keeper], used: result.used })
  claim every at, seat in seats {
    if keepers[at] == keeper {
      every feature in seat.used { result.used.has(feature) }
    }
  }

  claim every feature in result.used {
    any at, seat in seats { keepers[at] == keeper and seat.used.has(feature) }
  }

  var used = List<Name>()
  for at, seat in seats {
    if keepers[at] == keeper { used = union(used, seat.used) }
  }

  Seat { ..seats[keeper], used }
}

fn union(features: [Name], more: [Name]) -> List<Name> {
  claim every feature: Name {
    result.has(feature) == (features.has(feature) or more.has(feature))
  }

  var all = Set.of(features)
  all.extend(more)
  all.keys()
}
