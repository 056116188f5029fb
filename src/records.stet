// Reads what the database has on some people, for one review.
import sql { Row }
import time { Date }
import server/db { Tx }
import ./access
import ./names { Code }
import ./reviews { Review }
import ./rules/answers { DecisionRow }
import ./rules/protection { Leave }
import ./rules/work { UsageRow }
import ./usage_days { has_day_between }

pub data LeaveRow is Row { person_id: Text, leave: Leave }

// `has_usage_data` says whether the contract has anyone's use in the window.
pub data SeatRow is Row {
  person_id: Text,
  contract_id: Text,
  tier: Text,
  assigned_on: Date?,
  has_usage_data: Bool,
}

pub data Records {
  leave: List<LeaveRow>,
  seats: List<SeatRow>,
  usage: List<UsageRow>,
  decisions: List<DecisionRow>,
}

pub fn read_records(edit tx: Tx, review: Review, ids: [Code]) -> Records {
  leave = tx.all<LeaveRow>("select * from {access.leave_of(ids)}")
  in_use = access.contracts_used_between(review.window.first_day, review.window.last_day)
  seats = tx.all<SeatRow>("""
    select *, contract_id in (select id from {in_use}) as has_usage_data
    from {access.seats_of(ids)} order by contract_id
    """)

  usage = tx.all<UsageRow>("""
    select used.*, contract.job
    from (
      select person_id, contract_id, array_agg(distinct feature) as features
      from {access.usage_of(ids)}
      where {has_day_between(review.window.first_day, review.window.last_day)}
      group by person_id, contract_id) used
    join {access.contracts_ever_loaded()} on contract.id = used.contract_id
    order by person_id, contract_id
    """)

  // Oldest first. If there's no telling which of two came last, it's taken to be the contest.
  decisions = tx.all<DecisionRow>("""
    select * from {access.decisions_of(ids)} where review_id = {review.id}
    order by answer_number, decided_at, verdict = 'contested'
    """)

  Records { leave, seats, usage, decisions }
}
