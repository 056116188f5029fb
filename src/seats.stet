// Administrators load who holds each contract's seats, and which features were used each day.
import error
import json { Json }
import sql { Row }
import time { Date }
import server/db { Page, Tx }
import server/owned
import server/verbs { Verbs }
import ./access { Admin }
import ./batch { Batch }
import ./names { Code, Name, NewName }
import ./people

pub fn add_routes(edit router: access.Router) {
  router.query("GET /contracts/:id/seats", list_seats)
  router.change("DELETE /contracts/:id/usage/:day", delete_usage)
  router.with(batch.options, group => {
    group.change("PUT /contracts/:id/seats", replace_seats)
    group.change("POST /contracts/:id/usage", load_usage)
  })
}

fn check_contract(edit tx: Tx, id: Code) {
  _ = error.found(tx.one<Text>("select id from {access.contracts()} where id = {id}"))
}

pub data Assignment is Json, Row { person_id: Code, tier: Name, assigned_on: Date? = none }
data NewAssignment is Json, Row { person_id: Code, tier: NewName, assigned_on: Date? = none }
data NewSeatRow is Row { contract_id: Text, assignment: NewAssignment }

// The batch is the contract's whole list, as its vendor would export it.
fn replace_seats(admin: Admin, edit tx: Tx, id: Code, assignments: Batch<NewAssignment>) {
  check_contract(edit tx, id)
  assignments.check_distinct(assignment => assignment.person_id)
  people.check_known(admin, edit tx, assignments.items.map(assignment => assignment.person_id))

  tiers = tx.all<Text>("select name from {access.tiers()} where contract_id = {id}")
  if assignments.items.find_where(assignment => not tiers.has(assignment.tier)) is some(index) {
    fail batch.refusal(index, "the contract has no such tier")
  }

  seats = access.editable_seats(admin)
  rows = assignments.items.map(assignment => NewSeatRow { contract_id: id, assignment })
  tx.execute("delete from {seats} where contract_id = {id}")
  _ = tx.insert_all(seats, rows)
  tx.execute("""
    update {access.editable_contracts(admin)} set has_seat_list = true
    where id = {id} and not has_seat_list
    """)
}

fn list_seats(
  admin: Admin,
  edit tx: Tx,
  id: Code,
  paging: owned.Wanted<1_000>,
) -> Page<Assignment> {
  check_contract(edit tx, id)
  seats = access.editable_seats(admin).where("contract_id = {id}")
  tx.page<Assignment>(seats, "person_id", paging.page())
}

data NewUse is Json, Row { person_id: Code, day: Date, feature: NewName }
data NewUsageRow is Row { contract_id: Text, use: NewUse }

// A feature that no tier lists is kept too, since it shows that the seat isn't idle.
fn load_usage(admin: Admin, edit tx: Tx, id: Code, usage: Batch<NewUse>) {
  check_contract(edit tx, id)
  people.check_known(admin, edit tx, usage.items.map(use => use.person_id))
  rows = usage.items.map(use => NewUsageRow { contract_id: id, use })
  _ = tx.insert_all(access.editable_usage(admin), rows, "do nothing")
}

fn delete_usage(admin: Admin, edit tx: Tx, id: Code, day: Date) {
  check_contract(edit tx, id)
  tx.must_change(
    "delete from {access.editable_usage(admin)} where contract_id = {id} and day = {day}"
  )
}
