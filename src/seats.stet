// Administrators load who holds each contract's seats.
import json { Json }
import sql { Row }
import time { Date }
import server/db { Page, Tx }
import server/owned
import server/verbs { Verbs }
import ./access { Admin }
import ./batch { Batch }
import ./contracts
import ./names { Code, Name, NewName }
import ./people

pub fn add_routes(edit router: access.Router) {
  router.query("GET /contracts/:id/seats", list_seats)
  router.with(batch.options, group => group.change("PUT /contracts/:id/seats", replace_seats))
}

pub data Assignment is Json, Row { person_id: Code, tier: Name, assigned_on: Date? = none }
data NewAssignment is Json, Row { person_id: Code, tier: NewName, assigned_on: Date? = none }
data NewSeatRow is Row { contract_id: Text, assignment: NewAssignment }

// The batch is the contract's whole list, as its vendor would export it.
fn replace_seats(admin: Admin, edit tx: Tx, id: Code, assignments: Batch<NewAssignment>) {
  contracts.check_known(edit tx, id)
  assignments.check_distinct(assignment => assignment.person_id)
  people.check_known(admin, edit tx, assignments.items.map(assignment => assignment.person_id))

  tiers = tx.all<Text>("select name from {access.tiers()} where contract_id = {id}")
  if assignments.items.find_where(assignment => not tiers.has(assignment.tier)) is some(index) {
    fail batch.refusal(index, "the contract has no such tier")
  }

  seats = access.editable_seats(admin)
  rows = assignments.items.map(assignment => NewSeatRow { contract_id: id, assignment })
  tx.execute("delete from {seats} where contract_id = {id}")
  _ = tx.insert_all(seats, rows)
  tx.execute("""
    update {access.editable_contracts(admin)} set has_seat_list = true
    where id = {id} and not has_seat_list
    """)
}

fn list_seats(
  admin: Admin,
  edit tx: Tx,
  id: Code,
  paging: owned.Wanted<1_000>,
) -> Page<Assignment> {
  contracts.check_known(edit tx, id)
  seats = access.editable_seats(admin).where("contract_id = {id}")
  tx.page<Assignment>(seats, "person_id", paging.page())
}
