// What a lead is shown of a seat: the change that's suggested, and any decision about it.
import json { Json }
import sql { Row }
import ../names { Name }
import ./protection { Protection }
import ./verdicts { Counting, Verdict }

pub type Suggestion =
  | keep
  | change_tier(NewTier)
  | release_idle
  | release_duplicate(Replacement)
  | protected(Excuse)
  | no_covering_tier

pub Suggestion is Json {
  tag = :member("action")
  is_saved = true
}

pub fn Suggestion.is_change(self) -> Bool {
  claim result == (self is not :keep | :protected(_) | :no_covering_tier)

  match self {
    :change_tier(_) | :release_idle | :release_duplicate(_) => true
    :keep | :protected(_) | :no_covering_tier => false
  }
}

pub fn Suggestion.is_release(self) -> Bool { self is :release_idle | :release_duplicate(_) }

pub data NewTier { tier: Text }
pub data Replacement { covered_by: Text }
pub data Excuse { reason: Protection }

pub data Decision is Json, Row {
  verdict: Verdict,
  reason: Text?,
  decided_by: Int,
  decided_at: Moment,
}

pub data Finding is Json {
  contract_id: Text,
  product: Text,
  tier: Text,
  features_used: List<Name>,
  overlaps_with: List<Text>,
  suggestion: Suggestion,
  decision: Decision? = none,
}

// The seat's tier after the renewal, or none if it's given up.
pub fn Finding.renewed_tier(self, counting: Counting) -> Text? {
  claim if @decision?.verdict == :contested { result == @tier }
  claim if counting == :confirmed and @decision is none { result == @tier }
  claim if not @suggestion.is_change() { result == @tier }

  // Every other change is made, just as it was suggested.
  spec is_counted =
    @decision?.verdict == :confirmed or (@decision is none and counting == :uncontested)
  claim if is_counted and @suggestion is :change_tier(new) { result == new.tier }
  claim (result is none) == (is_counted and @suggestion is :release_idle | :release_duplicate(_))

  if not counting.includes(@decision?.verdict) { return @tier }
  match @suggestion {
    :change_tier(new) => new.tier
    :release_idle | :release_duplicate(_) => none
    :keep | :protected(_) | :no_covering_tier => @tier
  }
}
