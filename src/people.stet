// Administrators load people and their leave.
import json { Json }
import sql { Row }
import time { Date }
import server/db { Page, Tx }
import server/owned
import server/verbs { Verbs }
import ./access { Admin }
import ./batch { Batch }
import ./names { Code, Name, NewName }

pub fn add_routes(edit router: access.Router) {
  router.read("GET /people", list_people)
  router.read("GET /leave", list_leave)
  router.change("DELETE /leave/:person_id/:first_day", delete_leave)
  router.with(batch.options, group => {
    group.change("POST /people", load_people)
    group.change("POST /leave", load_leave)
  })
}

pub data Person is Json, Row {
  id: Code,
  name: Name,
  department: Name,
  team: Name,
  started_on: Date,
}

data NewPerson is Json, Row {
  id: Code,
  name: NewName,
  department: NewName,
  team: NewName,
  started_on: Date,
}

fn load_people(admin: Admin, edit tx: Tx, people: Batch<NewPerson>) {
  people.check_distinct(person => person.id)
  _ = tx.insert_all(access.editable_people(admin), people.items, """
    (id) do update set
      name = excluded.name, department = excluded.department, team = excluded.team,
      started_on = excluded.started_on
    """)
}

fn list_people(admin: Admin, paging: owned.Wanted<1_000>) -> Page<Person> {
  db.page<Person>(access.editable_people(admin), "id", paging.page())
}

// Refuses a batch that names someone who hasn't been loaded. `ids` has one for each of its items.
pub fn check_known(admin: Admin, edit tx: Tx, ids: [Code]) {
  wanted = Set.of(ids).keys()
  known =
    Set.of(tx.all<Text>("select id from {access.editable_people(admin)} where id = any({wanted})"))

  if ids.find_where(id => not known.has(id)) is some(index) {
    fail batch.refusal(index, "no person has that id")
  }
}

// Leave as it's loaded and listed. Both days are part of it, and with no `last_day` it goes on
// until further notice.
data LeaveRecord is Json, Row { person_id: Code, first_day: Date, last_day: Date? = none }

fn load_leave(admin: Admin, edit tx: Tx, leave: Batch<LeaveRecord>) {
  for index, record in leave.items {
    if record.last_day is some(last_day) and last_day < record.first_day {
      fail batch.refusal(index, "the leave ends before it begins")
    }
  }

  leave.check_distinct(record => (record.person_id, record.first_day))
  check_known(admin, edit tx, leave.items.map(record => record.person_id))
  _ = tx.insert_all(
    access.editable_leave(admin),
    leave.items,
    "(person_id, first_day) do update set last_day = excluded.last_day",
  )
}

fn list_leave(admin: Admin, paging: owned.Wanted<1_000>) -> Page<LeaveRecord> {
  db.page<LeaveRecord>(access.editable_leave(admin), "person_id, first_day", paging.page())
}

fn delete_leave(admin: Admin, edit tx: Tx, person_id: Code, first_day: Date) {
  tx.must_change("""
    delete from {access.editable_leave(admin)}
    where person_id = {person_id} and first_day = {first_day}
    """)
}
