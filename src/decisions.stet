// Team leads confirm or contest the changes that are suggested for their own people.
import error
import json { Json }
import server/db { Tx }
import server/verbs { Verbs }
import ./access { Lead }
import ./batch { Batch }
import ./contracts
import ./findings { Holder }
import ./names { Code, Name }
import ./people { Person }
import ./reviews
import ./rules/answers { DecisionRow }
import ./rules/shown { Decision, Suggestion }
import ./rules/verdicts { Verdict }

pub fn add_routes(edit router: access.Router) {
  router.with(findings.options, group => group.change("POST /reviews/:id/decisions", decide))
}

type Reason = Text
  where not it.is_blank() and it.char_count() <= 2_000, "must have 1 to 2,000 characters"

// `tier` and `suggestion` repeat what the lead's list showed.
data Answer is Json {
  person_id: Code,
  contract_id: Code,
  tier: Name,
  suggestion: Suggestion,
  verdict: Verdict,
  reason: Reason? = none,
}

fn decide(lead: Lead, edit tx: Tx, id: Int, answers: Batch<Answer>) {
  claim before findings.about(_, review, catalog, _) {
    reviews.find(_, id) returned review and contracts.all returned catalog
  }

  // A lead only looks at, and decides for, people who were just found in their own team.
  claim before findings.about(_, _, _, people) { team_members(_, lead, _) returned people }
  claim before save(_, _, _, rows) {
    any team_members(_, _, _) returned members {
      every row in rows { members.any(member => member.id == row.person_id) }
    }
  }

  // What's saved is what they answered, and each answer is about a change that their list has now.
  claim before save(_, _, _, rows) {
    rows.size == answers.items.size and every at, row in rows {
      row.review_id == id
        and row.decision.decided_by == lead.account_id
        and answers.items[at].is_saved_as(row)
    }
  }

  claim before save(_, _, _, _) {
    any findings.about(_, _, _, _) returned found {
      every answer in answers.items {
        any holder in found {
          holder.person.id == answer.person_id and answer.is_about_change_for(holder)
        }
      }
    }
  }

  claim if succeeds { save returned _ }

  review = reviews.find(edit tx, id)
  answers.check_distinct(answer => (answer.person_id, answer.contract_id))

  members = team_members(edit tx, lead, answers.items.map(answer => answer.person_id))
  catalog = contracts.all(edit tx)
  found = findings.about(edit tx, review, catalog, members)
  holders = Map.of(found, holder => (holder.person.id, holder))
  for index, answer in answers.items {
    invariant every earlier in answers.items[..index] {
      any holder in found {
        holder.person.id == earlier.person_id and earlier.is_about_change_for(holder)
      }
    }

    check_answer(answer, holders) catch e { fail batch.at_item(index, e) }
  }

  now = Clock.now()
  rows = answers.items.map(answer => DecisionRow {
    review_id: id,
    person_id: answer.person_id,
    contract_id: answer.contract_id,
    tier: answer.tier,
    suggestion: json.AsText(answer.suggestion),
    decision: Decision {
      verdict: answer.verdict,
      reason: answer.reason,
      decided_by: lead.account_id,
      decided_at: now,
    },
  })

  save(edit tx, lead, holders.keys(), rows)
}

spec fn Answer.is_saved_as(self, row: DecisionRow) -> Bool {
  row.person_id == @person_id
    and row.contract_id == @contract_id
    and row.tier == @tier
    and row.suggestion.value == @suggestion
    and row.decision.verdict == @verdict
    and row.decision.reason == @reason
}

spec fn Answer.is_about_change_for(self, holder: Holder) -> Bool {
  holder.seats.first_where(seat => seat.contract_id == @contract_id) is some(finding)
    and finding.tier == @tier
    and finding.suggestion == @suggestion
    and finding.suggestion.is_change()
}

fn team_members(edit tx: Tx, lead: Lead, ids: [Code]) -> List<Person> {
  tx.all<Person>("select * from {access.team_of(lead)} where id = any({ids})")
}

fn save(edit tx: Tx, lead: Lead, members: [Code], rows: [DecisionRow]) {
  _ = tx.insert_all(access.editable_decisions(lead, members), rows, """
    (review_id, person_id, contract_id, tier, suggestion, verdict) do update set
      reason = excluded.reason, decided_by = excluded.decided_by, decided_at = excluded.decided_at,
      answer_number = excluded.answer_number
    """)
}

// Someone in another team gets the same 404 as someone who doesn't exist.
fn check_answer(answer: Answer, team: Map<Code, Holder>) {
  claim succeeds
    == (team.get(answer.person_id) is some(member)
      and answer.is_about_change_for(member)
      and (answer.verdict == :confirmed or answer.reason is not none))

  if answer.verdict == :contested and answer.reason is none {
    fail error.bad_request("a contested change needs a reason")
  }

  missing = error.not_found("nobody in your team holds that seat")
  holder = team.get(answer.person_id) else fail missing
  finding =
    holder.seats.first_where(seat => seat.contract_id == answer.contract_id) else fail missing

  if finding.tier != answer.tier or finding.suggestion != answer.suggestion {
    fail error.conflict("that isn't what the list shows now", code: "suggestion_changed")
  }

  if not finding.suggestion.is_change() {
    fail error.conflict("no change is suggested for that seat", code: "nothing_to_decide")
  }
}
