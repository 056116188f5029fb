// Gathers what's known about some people, and has the rules advise on their seats.
part suggestions, work

import json { Json }
import sql { Row }
import time { Date }
import server/db { Tx }
import server/http
import ./access
import ./contracts { Contract }
import ./names { Code, Name }
import ./people { Person }
import ./reviews { Review }
import ./rules/advice { Advice, Seat, has_all }
import ./rules/overlap
import ./rules/protection { Circumstances, Leave, Protection, Window, is_new_or_away }
import ./rules/terms { Tier }
import ./rules/verdicts { Counting, Verdict }
import ./usage { has_day_between }

pub type Suggestion =
  | keep
  | change_tier(NewTier)
  | release_idle
  | release_duplicate(Replacement)
  | protected(Excuse)
  | no_covering_tier

pub Suggestion is Json {
  tag = :member("action")
  is_saved = true
}

pub fn Suggestion.is_change(self) -> Bool {
  claim result == (self is not :keep | :protected(_) | :no_covering_tier)

  match self {
    :change_tier(_) | :release_idle | :release_duplicate(_) => true
    :keep | :protected(_) | :no_covering_tier => false
  }
}

fn Suggestion.is_release(self) -> Bool { self is :release_idle | :release_duplicate(_) }

pub data NewTier { tier: Text }
pub data Replacement { covered_by: Text }
pub data Excuse { reason: Protection }

pub data Decision is Json, Row {
  verdict: Verdict,
  reason: Text?,
  decided_by: Int,
  decided_at: Moment,
}

// `tier` and `suggestion` are those that the lead saw.
pub data DecisionRow is Row {
  review_id: Int,
  person_id: Text,
  contract_id: Text,
  tier: Text,
  suggestion: json.AsText<Suggestion>,
  decision: Decision,
}

pub data Finding is Json {
  contract_id: Text,
  product: Text,
  tier: Text,
  features_used: List<Name>,
  overlaps_with: List<Text>,
  suggestion: Suggestion,
  decision: Decision? = none,
}

// The seat's tier after the renewal, or none if it's given up.
pub fn Finding.renewed_tier(self, counting: Counting) -> Text? {
  claim if @decision?.verdict == :contested { result == @tier }
  claim if counting == :confirmed and @decision is none { result == @tier }
  claim if not @suggestion.is_change() { result == @tier }

  // Every other change is made, just as it was suggested.
  spec is_counted =
    @decision?.verdict == :confirmed or (@decision is none and counting == :uncontested)
  claim if is_counted and @suggestion is :change_tier(new) { result == new.tier }
  claim (result is none) == (is_counted and @suggestion is :release_idle | :release_duplicate(_))

  if not counting.includes(@decision?.verdict) { return @tier }
  match @suggestion {
    :change_tier(new) => new.tier
    :release_idle | :release_duplicate(_) => none
    :keep | :protected(_) | :no_covering_tier => @tier
  }
}

pub data Holder is Json { person: Person, seats: List<Finding> }

data LeaveRow is Row { person_id: Text, leave: Leave }

// `has_usage_data` says whether the contract has anyone's use in the window.
data HeldRow is Row {
  person_id: Text,
  contract_id: Text,
  tier: Text,
  assigned_on: Date?,
  has_usage_data: Bool,
}

// All that someone used of one tool in the window, whether or not they hold it now. Its contract
// may have been deleted, and so not be in the catalog.
data UsageRow is Row { person_id: Text, contract_id: Text, job: Text, features: List<Name> }

// A seat, and the work that it has to do.
data SeatRow {
  contract_id: Text,
  tier: Text,
  assigned_on: Date?,
  has_usage_data: Bool,
  used: List<Name>,
}

// What the database has on some people, for one review.
data Records {
  leave: List<LeaveRow>,
  seats: List<HeldRow>,
  usage: List<UsageRow>,
  decisions: List<DecisionRow>,
}

// For the routes that call `about`, which is slow for people who have many overlapping tools.
pub const options = http.Options { cpu: 20s }

// `catalog` is every contract, as this transaction sees them.
pub fn about(edit tx: Tx, review: Review, catalog: [Contract], people: [Person]) -> List<Holder> {
  claim if succeeds { result.map(holder => holder.person) == people }
  claim if fails { read_records failed _ }
  claim before read_records(_, asked, ids) {
    asked == review and ids == people.map(person => person.id)
  }

  claim before review_people(_, records, tools, window, _) {
    read_records returned records and tools == catalog and window == review.window
  }

  claim if succeeds { review_people returned result }

  records = read_records(edit tx, review, people.map(person => person.id))
  review_people(people, records, catalog, review.window, time.date(Clock.now()))
}

fn read_records(edit tx: Tx, review: Review, ids: [Code]) -> Records {
  leave = tx.all<LeaveRow>("select * from {access.leave_of(ids)}")
  in_use = access.contracts_used_between(review.window.first_day, review.window.last_day)
  seats = tx.all<HeldRow>("""
    select *, contract_id in (select id from {in_use}) as has_usage_data
    from {access.seats_of(ids)} order by contract_id
    """)

  usage = tx.all<UsageRow>("""
    select used.*, contract.job
    from (
      select person_id, contract_id, array_agg(distinct feature) as features
      from {access.usage_of(ids)}
      where {has_day_between(review.window.first_day, review.window.last_day)}
      group by person_id, contract_id) used
    join {access.contracts_ever_loaded()} on contract.id = used.contract_id
    order by person_id, contract_id
    """)

  // Oldest first. If there's no telling which of two came last, it's taken to be the contest.
  decisions = tx.all<DecisionRow>("""
    select * from {access.decisions_of(ids)} where review_id = {review.id}
    order by answer_number, decided_at, verdict = 'contested'
    """)

  Records { leave, seats, usage, decisions }
}

fn review_people(
  people: [Person],
  records: Records,
  catalog: [Contract],
  window: Window,
  today: Date,
) -> List<Holder> {
  claim result.size == people.size
  claim every at, person in people { result[at].person == person }

  // Each person is judged by all of their own leave, seats, use and decisions, and nobody else's.
  claim every at, person in people {
    leave = records.leave.filter(row => row.person_id == person.id).map(row => row.leave)
    circumstances = Circumstances { window, today, started_on: person.started_on, leave }
    seats = records.seats.filter(row => row.person_id == person.id)
    usage = records.usage.filter(row => row.person_id == person.id)
    decisions = records.decisions.filter(row => row.person_id == person.id)
    result[at].seats
      == review_person(assign_work(seats, usage, catalog), decisions, catalog, circumstances)
  }

  leave = records.leave.group_by(row => row.person_id)
  seats = records.seats.group_by(row => row.person_id)
  usage = records.usage.group_by(row => row.person_id)
  decisions = records.decisions.group_by(row => row.person_id)
  prove every person in people {
    (leave.get(person.id) else []) == records.leave.filter(row => row.person_id == person.id)
      and (seats.get(person.id) else []) == records.seats.filter(row => row.person_id == person.id)
      and (usage.get(person.id) else []) == records.usage.filter(row => row.person_id == person.id)
      and (decisions.get(person.id) else [])
        == records.decisions.filter(row => row.person_id == person.id)
  }

  people.map(person => {
    own_leave = (leave.get(person.id) else []).map(row => row.leave)
    circumstances = Circumstances { window, today, started_on: person.started_on, leave: own_leave }
    own_seats = assign_work(seats.get(person.id) else [], usage.get(person.id) else [], catalog)
    own_decisions = decisions.get(person.id) else []
    Holder { person, seats: review_person(own_seats, own_decisions, catalog, circumstances) }
  })
}

fn review_person(
  rows: [SeatRow],
  decisions: [DecisionRow],
  catalog: [Contract],
  person: Circumstances,
) -> List<Finding> {
  claim result.size == rows.size
  claim every at, finding in review_seats(rows, catalog, person) {
    result[at] == Finding { ..finding, decision: decision_on(finding, decisions) }
  }

  // If a seat that I used is changed or taken away, I'm left with one for the same job that has all
  // that I used it for, whatever my lead decides and whichever changes are counted.
  claim every counting: Counting {
    every at, row in rows {
      if not row.used.is_empty() and result[at].renewed_tier(counting) != row.tier {
        any kept, keeper in rows {
          keeper.contract(catalog).job == row.contract(catalog).job
            and result[kept].renewed_tier(counting) is some(name)
            and tier_covers(keeper.contract(catalog), name, row.used)
        }
      }
    }
  }

  // No change to my seat is suggested while its contract has no recorded use, so none is counted.
  claim every at, row in rows { row.has_usage_data or not result[at].suggestion.is_change() }

  // A release that I contested is never counted until a lead confirms releasing that seat.
  claim every counting: Counting {
    every at, row in rows {
      if has_open_contest(decisions, row.contract_id) {
        result[at].renewed_tier(counting) is not none
      }
    }
  }

  // Once I contest a change of tier, no change to that seat at that tier is counted until a lead
  // confirms one.
  claim every counting: Counting {
    every at, row in rows {
      if has_open_tier_contest(decisions, row.contract_id, row.tier) {
        result[at].renewed_tier(counting) == row.tier
      }
    }
  }

  var found = review_seats(rows, catalog, person)

  prove every at, row in rows {
    every kept, keeper in rows {
      if is_replaced_by(found[at], keeper.contract_id)
          and suggested_tier(found[kept]) is some(name) {
        tier_covers(keeper.contract(catalog), name, row.used)
      }
    }
  }

  for edit finding in found { finding.decision = decision_on(finding, decisions) }

  found
}

// Releasing the seat was contested, and hasn't been confirmed since. `rows` are oldest first.
spec fn has_open_contest(rows: [DecisionRow], contract_id: Str) -> Bool {
  any at, row in rows {
    is_about_release(row, contract_id)
      and row.decision.verdict == :contested
      and every later in at + 1..rows.size {
        not (is_about_release(rows[later], contract_id)
          and rows[later].decision.verdict == :confirmed)
      }
  }
}

spec fn is_about_release(row: DecisionRow, contract_id: Str) -> Bool {
  row.contract_id == contract_id and row.suggestion.value is :release_idle | :release_duplicate(_)
}

// Moving the seat from this tier was contested, and no change from it has been confirmed since.
spec fn has_open_tier_contest(rows: [DecisionRow], contract_id: Str, tier: Str) -> Bool {
  any at, row in rows {
    contests_tier(row, contract_id, tier) and every later in at + 1..rows.size {
      not (is_at_tier(rows[later], contract_id, tier)
        and rows[later].decision.verdict == :confirmed)
    }
  }
}

spec fn contests_tier(row: DecisionRow, contract_id: Str, tier: Str) -> Bool {
  is_at_tier(row, contract_id, tier)
    and row.suggestion.value is :change_tier(_)
    and row.decision.verdict == :contested
}

spec fn is_at_tier(row: DecisionRow, contract_id: Str, tier: Str) -> Bool {
  row.contract_id == contract_id and row.tier == tier
}

// `rows` are oldest first.
fn decision_on(finding: Finding, rows: [DecisionRow]) -> Decision? {
  spec contest = standing_contest(finding.contract_id, rows)
  spec keeps_seat =
    finding.suggestion is :release_idle | :release_duplicate(_) and contest is not none
  claim if keeps_seat { result == contest }

  spec tier_contest = standing_tier_contest(finding.contract_id, finding.tier, rows)
  spec keeps_tier = finding.suggestion.is_change() and tier_contest is not none
  claim if keeps_tier and not keeps_seat { result == tier_contest }

  // Any other decision only counts for the change that the lead saw, and the latest answer to that
  // one is never overlooked.
  spec is_held_back = keeps_seat or keeps_tier
  claim if not is_held_back and result is some(decision) {
    any at, row in rows {
      is_about(row, finding)
        and row.decision == decision
        and every later in at + 1..rows.size { not is_about(rows[later], finding) }
    }
  }

  claim (result is not none) == (is_held_back or any row in rows { is_about(row, finding) })

  if finding.suggestion.is_release()
      and standing_contest(finding.contract_id, rows) is some(found) {
    return found
  }

  if finding.suggestion.is_change()
      and standing_tier_contest(finding.contract_id, finding.tier, rows) is some(found) {
    return found
  }

  seen = (finding.contract_id, finding.tier, finding.suggestion)
  rows.last_where(row => (row.contract_id, row.tier, row.suggestion.value) == seen)?.decision
}

// The latest answer about releasing the seat, if that's a contest.
fn standing_contest(contract_id: Str, rows: [DecisionRow]) -> Decision? {
  claim (result is not none) == has_open_contest(rows, contract_id)
  claim if result is some(contest) {
    contest.verdict == :contested and any at, row in rows {
      row.decision == contest
        and is_about_release(row, contract_id)
        and every later in at + 1..rows.size { not is_about_release(rows[later], contract_id) }
    }
  }

  latest =
    try rows.last_where(row => row.contract_id == contract_id and row.suggestion.value.is_release())
  if latest.decision.verdict == :contested { latest.decision } else { none }
}

// The latest contest of moving the seat from this tier, unless a change from it was confirmed
// since.
fn standing_tier_contest(contract_id: Str, tier: Str, rows: [DecisionRow]) -> Decision? {
  claim (result is not none) == has_open_tier_contest(rows, contract_id, tier)
  claim if result is some(contest) {
    any at, row in rows {
      row.decision == contest
        and contests_tier(row, contract_id, tier)
        and every later in at + 1..rows.size { not contests_tier(rows[later], contract_id, tier) }
    }
  }

  latest = try rows.last_where(
    row => row.contract_id == contract_id
      and row.tier == tier
      and (row.decision.verdict == :confirmed or row.suggestion.value is :change_tier(_))
  )

  if latest.decision.verdict == :contested { latest.decision } else { none }
}

pub spec fn is_about(row: DecisionRow, finding: Finding) -> Bool {
  row.contract_id == finding.contract_id
    and row.tier == finding.tier
    and row.suggestion.value == finding.suggestion
}
