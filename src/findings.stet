// Sorts the records of some people by person, and has the rules review each one's seats.
import json { Json }
import time { Date }
import server/db { Tx }
import server/http
import ./contracts { Contract }
import ./people { Person }
import ./records { Records, SeatRow, read_records }
import ./reviews { Review }
import ./rules/advice { Seat }
import ./rules/person_review { review_person }
import ./rules/protection { Circumstances, Window }
import ./rules/shown { Finding }
import ./rules/terms { has_distinct_names }
import ./rules/work { UsageRow, take_over_work }

pub data Holder is Json { person: Person, seats: List<Finding> }

// For the routes that call `about`, which is slow for people who have many overlapping tools.
pub const options = http.Options { cpu: 20s }

// `catalog` is every contract, as this transaction sees them.
pub fn about(edit tx: Tx, review: Review, catalog: [Contract], people: [Person]) -> List<Holder> {
  claim if succeeds { result.map(holder => holder.person) == people }
  claim if fails { read_records failed _ }
  claim before read_records(_, asked, ids) {
    asked == review and ids == people.map(person => person.id)
  }

  claim before review_people(_, records, tools, window, _) {
    read_records returned records and tools == catalog and window == review.window
  }

  claim if succeeds { review_people returned result }

  records = read_records(edit tx, review, people.map(person => person.id))
  review_people(people, records, catalog, review.window, time.date(Clock.now()))
}

fn review_people(
  people: [Person],
  records: Records,
  catalog: [Contract],
  window: Window,
  today: Date,
) -> List<Holder> {
  claim result.size == people.size
  claim every at, person in people { result[at].person == person }

  // Each person is judged by all of their own leave, seats, use and decisions, and nobody else's.
  claim every at, person in people {
    leave = records.leave.filter(row => row.person_id == person.id).map(row => row.leave)
    circumstances = Circumstances { window, today, started_on: person.started_on, leave }
    rows = records.seats.filter(row => row.person_id == person.id)
    usage = records.usage.filter(row => row.person_id == person.id)
    decisions = records.decisions.filter(row => row.person_id == person.id)
    seats = take_over_work(seats_from(rows, usage, catalog), usage)
    result[at].seats == review_person(seats, decisions, circumstances)
  }

  leave = records.leave.group_by(row => row.person_id)
  seats = records.seats.group_by(row => row.person_id)
  usage = records.usage.group_by(row => row.person_id)
  decisions = records.decisions.group_by(row => row.person_id)
  prove every person in people {
    (leave.get(person.id) else []) == records.leave.filter(row => row.person_id == person.id)
      and (seats.get(person.id) else []) == records.seats.filter(row => row.person_id == person.id)
      and (usage.get(person.id) else []) == records.usage.filter(row => row.person_id == person.id)
      and (decisions.get(person.id) else [])
        == records.decisions.filter(row => row.person_id == person.id)
  }

  people.map(person => {
    own_leave = (leave.get(person.id) else []).map(row => row.leave)
    circumstances = Circumstances { window, today, started_on: person.started_on, leave: own_leave }
    own_usage = usage.get(person.id) else []
    own_seats =
      take_over_work(seats_from(seats.get(person.id) else [], own_usage, catalog), own_usage)
    own_decisions = decisions.get(person.id) else []
    Holder { person, seats: review_person(own_seats, own_decisions, circumstances) }
  })
}

// One person's seats as the rules see them, each with just what they used of that same tool.
fn seats_from(rows: [SeatRow], usage: [UsageRow], catalog: [Contract]) -> List<Seat> {
  claim result.size == rows.size
  claim every at, row in rows {
    is_described_by(row, result[at], contracts.find_in(catalog, row.contract_id))
  }

  claim every seat in result { has_own_use(seat, usage) and has_distinct_names(seat.tiers) }

  List.filled_by(rows.size, at => {
    row = rows[at]
    contract = contracts.find_in(catalog, row.contract_id)
    Seat {
      contract_id: contract.id,
      product: contract.product,
      job: contract.job,
      tiers: contract.renewal_terms.tiers,
      held: contract.tier_position(row.tier),
      assigned_on: row.assigned_on,
      has_usage_data: row.has_usage_data,
      used: usage.first_where(use => use.contract_id == row.contract_id)?.features else [],
    }
  })
}

spec fn is_described_by(row: SeatRow, seat: Seat, contract: Contract) -> Bool {
  seat.contract_id == row.contract_id
    and seat.product == contract.product
    and seat.job == contract.job
    and seat.tiers == contract.renewal_terms.tiers
    and seat.tiers[seat.held].name == row.tier
    and seat.assigned_on == row.assigned_on
    and seat.has_usage_data == row.has_usage_data
}

spec fn has_own_use(seat: Seat, usage: [UsageRow]) -> Bool {
  if usage.all(use => use.contract_id != seat.contract_id) { return seat.used.is_empty() }
  any use in usage {
    use.contract_id == seat.contract_id and seat.used == use.features
  }
}
