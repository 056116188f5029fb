// Gathers what's known about some people, and has the rules advise on their seats.
part suggestions, work

import json { Json }
import sql { Row }
import time { Date }
import server/db { Tx }
import server/http
import ./access
import ./contracts { Contract }
import ./names { Code, Name }
import ./people { Person }
import ./reviews { Review }
import ./rules/advice { Advice, Seat, has_all }
import ./rules/answers { DecisionRow, decision_on, has_open_release_contest, has_open_tier_contest }
import ./rules/overlap
import ./rules/protection { Circumstances, Leave, Window, is_new_or_away }
import ./rules/shown { Excuse, Finding, NewTier, Replacement, Suggestion }
import ./rules/terms { Tier }
import ./rules/verdicts { Counting }
import ./usage { has_day_between }

pub data Holder is Json { person: Person, seats: List<Finding> }

data LeaveRow is Row { person_id: Text, leave: Leave }

// `has_usage_data` says whether the contract has anyone's use in the window.
data HeldRow is Row {
  person_id: Text,
  contract_id: Text,
  tier: Text,
  assigned_on: Date?,
  has_usage_data: Bool,
}

// All that someone used of one tool in the window, whether or not they hold it now. Its contract
// may have been deleted, and so not be in the catalog.
data UsageRow is Row { person_id: Text, contract_id: Text, job: Text, features: List<Name> }

// A seat, and the work that it has to do.
data SeatRow {
  contract_id: Text,
  tier: Text,
  assigned_on: Date?,
  has_usage_data: Bool,
  used: List<Name>,
}

// What the database has on some people, for one review.
data Records {
  leave: List<LeaveRow>,
  seats: List<HeldRow>,
  usage: List<UsageRow>,
  decisions: List<DecisionRow>,
}

// For the routes that call `about`, which is slow for people who have many overlapping tools.
pub const options = http.Options { cpu: 20s }

// `catalog` is every contract, as this transaction sees them.
pub fn about(edit tx: Tx, review: Review, catalog: [Contract], people: [Person]) -> List<Holder> {
  claim if succeeds { result.map(holder => holder.person) == people }
  claim if fails { read_records failed _ }
  claim before read_records(_, asked, ids) {
    asked == review and ids == people.map(person => person.id)
  }

  claim before review_people(_, records, tools, window, _) {
    read_records returned records and tools == catalog and window == review.window
  }

  claim if succeeds { review_people returned result }

  records = read_records(edit tx, review, people.map(person => person.id))
  review_people(people, records, catalog, review.window, time.date(Clock.now()))
}

fn read_records(edit tx: Tx, review: Review, ids: [Code]) -> Records {
  leave = tx.all<LeaveRow>("select * from {access.leave_of(ids)}")
  in_use = access.contracts_used_between(review.window.first_day, review.window.last_day)
  seats = tx.all<HeldRow>("""
    select *, contract_id in (select id from {in_use}) as has_usage_data
    from {access.seats_of(ids)} order by contract_id
    """)

  usage = tx.all<UsageRow>("""
    select used.*, contract.job
    from (
      select person_id, contract_id, array_agg(distinct feature) as features
      from {access.usage_of(ids)}
      where {has_day_between(review.window.first_day, review.window.last_day)}
      group by person_id, contract_id) used
    join {access.contracts_ever_loaded()} on contract.id = used.contract_id
    order by person_id, contract_id
    """)

  // Oldest first. If there's no telling which of two came last, it's taken to be the contest.
  decisions = tx.all<DecisionRow>("""
    select * from {access.decisions_of(ids)} where review_id = {review.id}
    order by answer_number, decided_at, verdict = 'contested'
    """)

  Records { leave, seats, usage, decisions }
}

fn review_people(
  people: [Person],
  records: Records,
  catalog: [Contract],
  window: Window,
  today: Date,
) -> List<Holder> {
  claim result.size == people.size
  claim every at, person in people { result[at].person == person }

  // Each person is judged by all of their own leave, seats, use and decisions, and nobody else's.
  claim every at, person in people {
    leave = records.leave.filter(row => row.person_id == person.id).map(row => row.leave)
    circumstances = Circumstances { window, today, started_on: person.started_on, leave }
    seats = records.seats.filter(row => row.person_id == person.id)
    usage = records.usage.filter(row => row.person_id == person.id)
    decisions = records.decisions.filter(row => row.person_id == person.id)
    result[at].seats
      == review_person(assign_work(seats, usage, catalog), decisions, catalog, circumstances)
  }

  leave = records.leave.group_by(row => row.person_id)
  seats = records.seats.group_by(row => row.person_id)
  usage = records.usage.group_by(row => row.person_id)
  decisions = records.decisions.group_by(row => row.person_id)
  prove every person in people {
    (leave.get(person.id) else []) == records.leave.filter(row => row.person_id == person.id)
      and (seats.get(person.id) else []) == records.seats.filter(row => row.person_id == person.id)
      and (usage.get(person.id) else []) == records.usage.filter(row => row.person_id == person.id)
      and (decisions.get(person.id) else [])
        == records.decisions.filter(row => row.person_id == person.id)
  }

  people.map(person => {
    own_leave = (leave.get(person.id) else []).map(row => row.leave)
    circumstances = Circumstances { window, today, started_on: person.started_on, leave: own_leave }
    own_seats = assign_work(seats.get(person.id) else [], usage.get(person.id) else [], catalog)
    own_decisions = decisions.get(person.id) else []
    Holder { person, seats: review_person(own_seats, own_decisions, catalog, circumstances) }
  })
}

fn review_person(
  rows: [SeatRow],
  decisions: [DecisionRow],
  catalog: [Contract],
  person: Circumstances,
) -> List<Finding> {
  claim result.size == rows.size
  claim every at, finding in review_seats(rows, catalog, person) {
    result[at] == Finding { ..finding, decision: decision_on(finding, decisions) }
  }

  // If a seat that I used is changed or taken away, I'm left with one for the same job that has all
  // that I used it for, whatever my lead decides and whichever changes are counted.
  claim every counting: Counting {
    every at, row in rows {
      if not row.used.is_empty() and result[at].renewed_tier(counting) != row.tier {
        any kept, keeper in rows {
          keeper.contract(catalog).job == row.contract(catalog).job
            and result[kept].renewed_tier(counting) is some(name)
            and tier_covers(keeper.contract(catalog), name, row.used)
        }
      }
    }
  }

  // No change to my seat is suggested while its contract has no recorded use, so none is counted.
  claim every at, row in rows { row.has_usage_data or not result[at].suggestion.is_change() }

  // A release that I contested is never counted until a lead confirms releasing that seat.
  claim every counting: Counting {
    every at, row in rows {
      if has_open_release_contest(decisions, row.contract_id) {
        result[at].renewed_tier(counting) is not none
      }
    }
  }

  // Once I contest a change of tier, no change to that seat at that tier is counted until a lead
  // confirms one.
  claim every counting: Counting {
    every at, row in rows {
      if has_open_tier_contest(decisions, row.contract_id, row.tier) {
        result[at].renewed_tier(counting) == row.tier
      }
    }
  }

  var found = review_seats(rows, catalog, person)

  prove every at, row in rows {
    every kept, keeper in rows {
      if is_replaced_by(found[at], keeper.contract_id)
          and suggested_tier(found[kept]) is some(name) {
        tier_covers(keeper.contract(catalog), name, row.used)
      }
    }
  }

  for edit finding in found { finding.decision = decision_on(finding, decisions) }

  found
}
