// Gathers what's known about some people, and has the rules advise on their seats.
part suggestions

import json { Json }
import sql { Row }
import time { Date }
import server/db { Tx }
import server/http
import ./access
import ./contracts { Contract }
import ./names { Code, Name }
import ./people { Person }
import ./reviews { Review }
import ./rules/advice { Advice, Seat, has_all }
import ./rules/overlap
import ./rules/protection { Circumstances, Leave, Protection, is_new_or_away }
import ./rules/terms { Tier }
import ./rules/verdicts { Counting, Verdict }

pub type Suggestion =
  | keep
  | change_tier(NewTier)
  | release_idle
  | release_duplicate(Replacement)
  | protected(Excuse)
  | no_covering_tier

pub Suggestion is Json {
  tag = :member("action")
  is_saved = true
}

pub fn Suggestion.is_change(self) -> Bool {
  match self {
    :change_tier(_) | :release_idle | :release_duplicate(_) => true
    :keep | :protected(_) | :no_covering_tier => false
  }
}

pub data NewTier { tier: Text }
pub data Replacement { covered_by: Text }
pub data Excuse { reason: Protection }

pub data Decision is Json, Row {
  verdict: Verdict,
  reason: Text?,
  decided_by: Int,
  decided_at: Moment,
}

// A decision only applies while the seat's tier and suggestion are those that the lead saw.
pub data DecisionRow is Row {
  review_id: Int,
  person_id: Text,
  contract_id: Text,
  tier: Text,
  suggestion: json.AsText<Suggestion>,
  decision: Decision,
}

pub data Finding is Json {
  contract_id: Text,
  product: Text,
  tier: Text,
  features_used: List<Name>,
  overlaps_with: List<Text>,
  suggestion: Suggestion,
  decision: Decision? = none,
}

// The seat's tier after the renewal, or none if it's given up.
pub fn Finding.renewed_tier(self, counting: Counting) -> Text? {
  claim if @decision?.verdict == :contested { result == @tier }
  claim if counting == :confirmed and @decision is none { result == @tier }
  claim if not @suggestion.is_change() { result == @tier }

  if not counting.includes(@decision?.verdict) { return @tier }
  match @suggestion {
    :change_tier(new) => new.tier
    :release_idle | :release_duplicate(_) => none
    :keep | :protected(_) | :no_covering_tier => @tier
  }
}

pub data Holder is Json { person: Person, seats: List<Finding> }

data LeaveRow is Row { person_id: Text, leave: Leave }

data SeatRow is Row {
  person_id: Text,
  contract_id: Text,
  tier: Text,
  assigned_on: Date?,
  used: List<Name>,
}

// For the routes that call `about`, which is slow for people who have many overlapping tools.
pub const options = http.Options { cpu: 20s }

// `catalog` is every contract, as this transaction sees them.
pub fn about(edit tx: Tx, review: Review, catalog: [Contract], people: [Person]) -> List<Holder> {
  (ids, window, today) = (people.map(person => person.id), review.window, time.date(Clock.now()))
  leave = tx.all<LeaveRow>("select * from {access.leave_of(ids)}").group_by(row => row.person_id)
  seats = tx.all<SeatRow>("""
    select person_id, contract_id, tier, assigned_on, coalesce(features, '\{}') as used
    from {access.seats_of(ids)}
    left join (
      select person_id, contract_id, array_agg(distinct feature) as features
      from {access.usage_of(ids)}
      where day between {window.first_day} and {window.last_day}
      group by person_id, contract_id) recent using (person_id, contract_id)
    order by contract_id
    """)
    .group_by(row => row.person_id)

  decisions = tx.all<DecisionRow>(
    "select * from {access.decisions_of(ids)} where review_id = {review.id}"
  ).group_by(row => row.person_id)

  people.map(person => {
    own_leave = (leave.get(person.id) else []).map(row => row.leave)
    circumstances = Circumstances { window, today, started_on: person.started_on, leave: own_leave }
    var found = review_seats(seats.get(person.id) else [], catalog, circumstances)
    for edit finding in found {
      finding.decision = decision_on(finding, decisions.get(person.id) else [])
    }

    Holder { person, seats: found }
  })
}

fn decision_on(finding: Finding, rows: [DecisionRow]) -> Decision? {
  seen = (finding.contract_id, finding.tier, finding.suggestion)
  rows.first_where(row => (row.contract_id, row.tier, row.suggestion.value) == seen)?.decision
}
