// Counts what becomes of each contract's seats. Of the code behind procurement's report, this is
// the last that sees a person.
import server/db { Tx }
import ./access { Buyer }
import ./contracts { Contract }
import ./findings { Holder }
import ./people { Person }
import ./reviews { Review }
import ./rules/needs { Holding, Needs }
import ./rules/shown { Finding }
import ./rules/verdicts { Counting, Verdict }

pub data Progress { pending: Int = 0, confirmed: Int = 0, contested: Int = 0 }

pub data Tally {
  contract: Contract,
  holdings: List<Holding> = [],
  progress: Progress = Progress {},
}

// This is the one place where it matters whether the contract has a list of seats.
pub fn Tally.needs(self) -> Needs {
  spec terms = @contract.renewal_terms
  claim if @contract.has_seat_list {
    identical(result, needs.as_listed(terms, @holdings))
  } else {
    identical(result, needs.as_paid(terms))
  }

  if not @contract.has_seat_list { return needs.as_paid(@contract.renewal_terms) }
  needs.as_listed(@contract.renewal_terms, @holdings)
}

// Other requests get a turn each time that this many people have been reviewed.
const people_at_once = 200

pub fn tally_seats(
  buyer: Buyer,
  edit tx: Tx,
  review: Review,
  catalog: [Contract],
  counting: Counting,
) -> List<Tally> {
  // Everyone is reviewed once, and each contract's tally is of all that was found.
  claim if succeeds {
    last all_people returned everyone and reviewed().map(holder => holder.person) == everyone
  }

  claim if succeeds { result.map(tally => tally.contract) == catalog }
  claim if succeeds {
    every tally in result { tally.is_of(reviewed(), counting) }
  }

  claim before findings.about(_, asked, tools, _) { asked == review and tools == catalog }

  // It only fails if a statement does, so that no refusal depends on who was found.
  claim if fails { all_people failed _ or findings.about failed _ }

  var tallies = catalog.map(contract => Tally { contract })
  everyone = all_people(buyer, edit tx)
  for people in everyone.chunks(people_at_once) {
    invariant tallies.map(tally => tally.contract) == catalog
    invariant every tally in tallies { tally.is_of(reviewed(), counting) }
    invariant reviewed().map(holder => holder.person) + _rest.remaining().flat_map(chunk => chunk)
      == everyone

    holders = findings.about(edit tx, review, catalog, people)
    add_to_each(edit tallies, holders, counting)
  }

  tallies
}

fn all_people(buyer: Buyer, edit tx: Tx) -> List<Person> {
  tx.all<Person>("select * from {access.people_for_totals(buyer)} order by id")
}

spec fn reviewed() -> [Holder] { findings.about.calls.flat_map(call => call.result else []) }

fn add_to_each(edit tallies: List<Tally>, holders: [Holder], counting: Counting) {
  claim tallies.map(tally => tally.contract) == (old tallies).map(tally => tally.contract)
  claim every earlier: List<Holder> {
    every at, tally in old tallies {
      if tally.is_of(earlier, counting) { tallies[at].is_of(earlier + holders, counting) }
    }
  }

  for edit tally in tallies { tally.add_all(holders, counting) }
}

// The tally has each of these people's seats in its contract, and no others.
spec fn Tally.is_of(self, holders: [Holder], counting: Counting) -> Bool {
  @holdings == holders.flat_map(holder => holdings_of(holder, @contract, counting))
    and @progress.pending == holders.sum(holder => changes(holder, @contract, none))
    and @progress.confirmed == holders.sum(holder => changes(holder, @contract, :confirmed))
    and @progress.contested == holders.sum(holder => changes(holder, @contract, :contested))
}

spec fn holdings_of(holder: Holder, contract: Contract, counting: Counting) -> [Holding] {
  holder.seats.flat_map(seat => if seat.contract_id == contract.id {
    [holding_of(holder.person.department, seat, contract, counting)]
  } else {
    []
  })
}

spec fn holding_of(
  department: Text,
  seat: Finding,
  contract: Contract,
  counting: Counting,
) -> Holding {
  tiers = contract.renewal_terms.tiers
  Holding {
    department,
    held: tiers.find_where(tier => tier.name == seat.tier) else 0,
    renewed: tiers.find_where(tier => seat.renewed_tier(counting) == tier.name),
  }
}

spec fn changes(holder: Holder, contract: Contract, verdict: Verdict?) -> Int {
  holder.seats.count(
    seat => seat.contract_id == contract.id
      and seat.suggestion.is_change()
      and seat.decision?.verdict == verdict
  )
}

fn Tally.add_all(edit self, holders: [Holder], counting: Counting) {
  claim @contract == old @contract
  claim every earlier: List<Holder> {
    if (old self).is_of(earlier, counting) { @is_of(earlier + holders, counting) }
  }

  for holder in holders { @add_holder(holder, counting) }
}

fn Tally.add_holder(edit self, holder: Holder, counting: Counting) {
  claim @contract == old @contract
  claim @holdings == old @holdings + holdings_of(holder, @contract, counting)
  claim @progress.pending == old @progress.pending + changes(holder, @contract, none)
  claim @progress.confirmed == old @progress.confirmed + changes(holder, @contract, :confirmed)
  claim @progress.contested == old @progress.contested + changes(holder, @contract, :contested)

  for finding in holder.seats {
    if finding.contract_id == @contract.id { @add(holder.person.department, finding, counting) }
  }
}

fn Tally.add(edit self, department: Text, finding: Finding, counting: Counting) {
  claim @holdings == old @holdings + [holding_of(department, finding, @contract, counting)]

  held = @contract.tier_position(finding.tier)
  renewed = finding.renewed_tier(counting).map(name => @contract.tier_position(name))
  @holdings.push(Holding { department, held, renewed })

  if not finding.suggestion.is_change() { return }
  match finding.decision?.verdict {
    none => @progress.pending += 1
    some(:confirmed) => @progress.confirmed += 1
    some(:contested) => @progress.contested += 1
  }
}

// A tally depends on nothing about a person but their department and what becomes of their seats.
// So it's the same whatever their id, name, team, leave and use, and whatever reason their lead
// gave.
pub proof fn hides_people(
  a: Tally,
  b: Tally,
  people: [Holder],
  others: [Holder],
  counting: Counting,
) {
  require identical(a.contract, b.contract)
  require a.is_of(people, counting) and b.is_of(others, counting)
  require people.size == others.size
    and every at, holder in people { is_counted_alike(holder, others[at], counting) }
  claim a == b

  prove every at, holder in people {
    holdings_of(holder, a.contract, counting) == holdings_of(others[at], a.contract, counting)
      and changes(holder, a.contract, none) == changes(others[at], a.contract, none)
      and changes(holder, a.contract, :confirmed) == changes(others[at], a.contract, :confirmed)
      and changes(holder, a.contract, :contested) == changes(others[at], a.contract, :contested)
  } by {
    hides_person(holder, others[at], a.contract, counting)
  }
}

proof fn hides_person(a: Holder, b: Holder, contract: Contract, counting: Counting) {
  require is_counted_alike(a, b, counting)
  claim holdings_of(a, contract, counting) == holdings_of(b, contract, counting)
  claim every verdict: Verdict? {
    changes(a, contract, verdict) == changes(b, contract, verdict)
  }

  prove every at, seat in a.seats {
    holding_of(a.person.department, seat, contract, counting)
      == holding_of(b.person.department, b.seats[at], contract, counting)
  }
}

spec fn is_counted_alike(a: Holder, b: Holder, counting: Counting) -> Bool {
  a.person.department == b.person.department
    and a.seats.size == b.seats.size
    and every at, seat in a.seats {
      other = b.seats[at]
      seat.contract_id == other.contract_id
        and seat.tier == other.tier
        and seat.renewed_tier(counting) == other.renewed_tier(counting)
        and seat.suggestion.is_change() == other.suggestion.is_change()
        and seat.decision?.verdict == other.decision?.verdict
    }
}
