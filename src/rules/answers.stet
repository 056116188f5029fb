// Which of a lead's answers applies to the change that's suggested for a seat now. In this file,
// `rows` are all the answers about one person in one review, oldest first.
import json
import sql { Row }
import ./shown { Decision, Finding, Suggestion }

// `tier` and `suggestion` are those that the lead saw.
pub data DecisionRow is Row {
  review_id: Int,
  person_id: Text,
  contract_id: Text,
  tier: Text,
  suggestion: json.AsText<Suggestion>,
  decision: Decision,
}

pub fn decision_on(finding: Finding, rows: [DecisionRow]) -> Decision? {
  spec contest = standing_release_contest(finding.contract_id, rows)
  spec keeps_seat =
    finding.suggestion is :release_idle | :release_duplicate(_) and contest is not none
  claim if keeps_seat { result == contest }

  spec tier_contest = standing_tier_contest(finding.contract_id, finding.tier, rows)
  spec keeps_tier = finding.suggestion.is_change() and tier_contest is not none
  claim if keeps_tier and not keeps_seat { result == tier_contest }

  // Any other decision only counts for the change that the lead saw, and the latest answer to that
  // one is never overlooked.
  spec is_held_back = keeps_seat or keeps_tier
  claim if not is_held_back and result is some(decision) {
    any at, row in rows {
      is_about(row, finding)
        and row.decision == decision
        and every later in at + 1..rows.size { not is_about(rows[later], finding) }
    }
  }

  claim (result is not none) == (is_held_back or any row in rows { is_about(row, finding) })

  if finding.suggestion.is_release()
      and standing_release_contest(finding.contract_id, rows) is some(found) {
    return found
  }

  if finding.suggestion.is_change()
      and standing_tier_contest(finding.contract_id, finding.tier, rows) is some(found) {
    return found
  }

  seen = (finding.contract_id, finding.tier, finding.suggestion)
  rows.last_where(row => (row.contract_id, row.tier, row.suggestion.value) == seen)?.decision
}

// The latest answer about releasing the seat, if that's a contest.
fn standing_release_contest(contract_id: Str, rows: [DecisionRow]) -> Decision? {
  claim (result is not none) == has_open_release_contest(rows, contract_id)
  claim if result is some(contest) {
    contest.verdict == :contested and any at, row in rows {
      row.decision == contest
        and is_about_release(row, contract_id)
        and every later in at + 1..rows.size { not is_about_release(rows[later], contract_id) }
    }
  }

  latest =
    try rows.last_where(row => row.contract_id == contract_id and row.suggestion.value.is_release())
  if latest.decision.verdict == :contested { latest.decision } else { none }
}

// The latest contest of moving the seat from this tier, unless a change from it was confirmed
// since.
fn standing_tier_contest(contract_id: Str, tier: Str, rows: [DecisionRow]) -> Decision? {
  claim (result is not none) == has_open_tier_contest(rows, contract_id, tier)
  claim if result is some(contest) {
    any at, row in rows {
      row.decision == contest
        and contests_tier(row, contract_id, tier)
        and every later in at + 1..rows.size { not contests_tier(rows[later], contract_id, tier) }
    }
  }

  for row in reverse rows {
    if row.contract_id != contract_id or row.tier != tier { continue }
    match row.decision.verdict {
      :confirmed => return none
      // A contested release neither starts such a contest nor ends one.
      :contested => if row.suggestion.value is :change_tier(_) { return row.decision }
    }
  }

  none
}

// ## The terms that the claims use

// Releasing the seat was contested, and hasn't been confirmed since.
pub spec fn has_open_release_contest(rows: [DecisionRow], contract_id: Str) -> Bool {
  any at, row in rows {
    is_about_release(row, contract_id)
      and row.decision.verdict == :contested
      and every later in at + 1..rows.size {
        not (is_about_release(rows[later], contract_id)
          and rows[later].decision.verdict == :confirmed)
      }
  }
}

spec fn is_about_release(row: DecisionRow, contract_id: Str) -> Bool {
  row.contract_id == contract_id and row.suggestion.value is :release_idle | :release_duplicate(_)
}

// Moving the seat from this tier was contested, and no change from it has been confirmed since.
pub spec fn has_open_tier_contest(rows: [DecisionRow], contract_id: Str, tier: Str) -> Bool {
  any at, row in rows {
    contests_tier(row, contract_id, tier) and every later in at + 1..rows.size {
      not (is_at_tier(rows[later], contract_id, tier)
        and rows[later].decision.verdict == :confirmed)
    }
  }
}

spec fn contests_tier(row: DecisionRow, contract_id: Str, tier: Str) -> Bool {
  is_at_tier(row, contract_id, tier)
    and row.suggestion.value is :change_tier(_)
    and row.decision.verdict == :contested
}

spec fn is_at_tier(row: DecisionRow, contract_id: Str, tier: Str) -> Bool {
  row.contract_id == contract_id and row.tier == tier
}

spec fn is_about(row: DecisionRow, finding: Finding) -> Bool {
  row.contract_id == finding.contract_id
    and row.tier == finding.tier
    and row.suggestion.value == finding.suggestion
}
