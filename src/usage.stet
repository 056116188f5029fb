// Administrators load which features were used each day.
//
// So that a long window takes no longer to read than a short one, days are stored a year to a row.
// Its `days` has a bit for each, and the first is for `year_start`.
// - usage_year has the days on which one person used one feature of a contract.
// - usage_load has the days that one load had any use on, so together a contract's rows have the
//   days on which anyone used it. If loads shared a row there, they'd have to take turns.
import json { Json }
import sql
import time { Date }
import server/db { Tx }
import server/verbs { Verbs }
import ./access { Admin }
import ./batch { Batch }
import ./contracts
import ./names { Code, NewName }
import ./people

pub fn add_routes(edit router: access.Router) {
  router.change("DELETE /contracts/:id/usage/:day", delete_usage)
  router.with(batch.options, group => group.change("POST /contracts/:id/usage", load_usage))
}

pub type DayCount {}
pub type InWindow {}

// How many of a row's days are from `first` to `last`. Positions outside its year are left out.
pub fn days_between(first: Date, last: Date) -> sql.Fragment<DayCount> {
  "bit_count(substring(days from {first}::date - year_start + 1 for {last}::date - {first}::date + 1))"
}

// Whether a row has any such day. Its year is tested first, since that's in an index.
pub fn has_day_between(first: Date, last: Date) -> sql.Fragment<InWindow> {
  "year_start between {first}::date - 365 and {last} and {days_between(first, last)} > 0"
}

data NewUse is Json { person_id: Code, day: Date, feature: NewName }

// A feature that no tier lists is kept too, since it shows that the seat isn't idle.
fn load_usage(admin: Admin, edit tx: Tx, id: Code, usage: Batch<NewUse>) {
  contracts.check_known(edit tx, id)
  ids = usage.items.map(use => use.person_id)
  people.check_known(admin, edit tx, ids)

  // Loads change rows in the same order, so that they can't deadlock. They write even those that
  // have their days already, so that they conflict with taking one of those days back.
  days = usage.items.map(use => use.day)
  tx.execute("""
    insert into {access.editable_usage(admin)} (contract_id, person_id, year_start, feature, days)
    select {id}, person_id, year_start, feature, bit_or(set_bit(0::bit(366), day - year_start, 1))
    from (
      select *, date_trunc('year', day::timestamp)::date as year_start
      from unnest({ids}::text[], {days}::date[], {usage.items.map(use => use.feature)}::text[])
        sent (person_id, day, feature)) used
    group by person_id, year_start, feature order by person_id, year_start, feature
    on conflict (person_id, contract_id, year_start, feature)
      do update set days = usage_year.days | excluded.days
    """)

  tx.execute("""
    insert into {access.editable_usage_loads(admin)} (contract_id, year_start, days)
    select {id}, year_start, bit_or(set_bit(0::bit(366), day - year_start, 1))
    from (
      select day, date_trunc('year', day::timestamp)::date as year_start
      from unnest({Set.of(days).keys()}::date[]) day) used
    group by year_start
    """)
}

fn delete_usage(admin: Admin, edit tx: Tx, id: Code, day: Date) {
  contracts.check_known(edit tx, id)
  tx.must_change("""
    update {access.editable_usage_loads(admin)} set days = set_bit(days, {day}::date - year_start, 0)
    where contract_id = {id} and {has_day_between(day, day)}
    """)

  used = access.editable_usage(admin).where("contract_id = {id} and {has_day_between(day, day)}")
  tx.execute("delete from {used} where bit_count(days) = 1")
  tx.execute("update {used} set days = set_bit(days, {day}::date - year_start, 0)")
}
