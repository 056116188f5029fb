// What a team lead can say about a suggested change.
import json { Json }
import sql { Row }

pub type Verdict = confirmed | contested
pub Verdict is Json
pub Verdict is Row

// Which of the suggested changes a report takes to happen.
pub type Counting = uncontested | confirmed
pub Counting is Json

pub fn Counting.includes(self, verdict: Verdict?) -> Bool {
  claim if verdict == :contested { not result }
  claim if verdict == :confirmed { result }

  match self {
    :uncontested => verdict != :contested
    :confirmed => verdict == :confirmed
  }
}
