// What a team lead can say about a suggested change.
import json { Json }
import sql { Row }

pub type Verdict = confirmed | contested
pub Verdict is Json
pub Verdict is Row
