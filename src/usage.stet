// Administrators load which features were used each day. src/usage_days.stet says how that's
// stored.
import json { Json }
import time { Date }
import server/db { Tx }
import server/verbs { Verbs }
import ./access { Admin }
import ./batch { Batch }
import ./contracts
import ./names { Code, NewName }
import ./people
import ./usage_days { days_of_group, days_without, has_day_between, year_start_of_day }

pub fn add_routes(edit router: access.Router) {
  router.change("DELETE /contracts/:id/usage/:day", delete_usage)
  router.with(batch.options, group => group.change("POST /contracts/:id/usage", load_usage))
}

data NewUse is Json { person_id: Code, day: Date, feature: NewName }

// A feature that no tier lists is kept too, since it shows that the seat isn't idle.
fn load_usage(admin: Admin, edit tx: Tx, id: Code, usage: Batch<NewUse>) {
  contracts.check_known(edit tx, id)
  ids = usage.items.map(use => use.person_id)
  people.check_known(admin, edit tx, ids)

  // Loads change rows in the same order, so that they can't deadlock. They write even those that
  // have their days already, so that they conflict with taking one of those days back.
  days = usage.items.map(use => use.day)
  tx.execute("""
    insert into {access.editable_usage(admin)} (contract_id, person_id, year_start, feature, days)
    select {id}, person_id, year_start, feature, {days_of_group}
    from (
      select *, {year_start_of_day} as year_start
      from unnest({ids}::text[], {days}::date[], {usage.items.map(use => use.feature)}::text[])
        sent (person_id, day, feature)) used
    group by person_id, year_start, feature order by person_id, year_start, feature
    on conflict (person_id, contract_id, year_start, feature)
      do update set days = usage_year.days | excluded.days
    """)

  tx.execute("""
    insert into {access.editable_usage_loads(admin)} (contract_id, year_start, days)
    select {id}, year_start, {days_of_group}
    from (
      select day, {year_start_of_day} as year_start
      from unnest({Set.of(days).keys()}::date[]) day) used
    group by year_start
    """)
}

fn delete_usage(admin: Admin, edit tx: Tx, id: Code, day: Date) {
  contracts.check_known(edit tx, id)
  tx.must_change("""
    update {access.editable_usage_loads(admin)} set days = {days_without(day)}
    where contract_id = {id} and {has_day_between(day, day)}
    """)

  used = access.editable_usage(admin).where("contract_id = {id} and {has_day_between(day, day)}")
  tx.execute("delete from {used} where bit_count(days) = 1")
  tx.execute("update {used} set days = {days_without(day)}")
}
