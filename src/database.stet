// The tables.
import server/db
import server/db_rules
import server/idempotency_sql

pub type Migrations {}

// At startup the server runs any of these that it hasn't run before. To change a table, add a step
// at the end, and never edit one that has run.
pub Migrations is db.Schema {
  steps = [
    // Another app has another id, so neither starts on the other's database.
    db.app_id("a1ce8b4dac409369"),
    idempotency_sql.create_table,
    db.step(
      "create_account",
      """
        create table account (
          id bigserial primary key,
          name text not null,
          role text not null,
          team text,
          token_hash bytea unique,
          constraint only_leads_have_teams check ((role = 'lead') = (team is not null)));
        insert into account (name, role) values ('admin', 'admin')
        """,
    ),
    db.step(
      "create_contract",
      """
        create table contract (
          id text primary key,
          product text not null,
          job text not null,
          renews_on date not null,
          minimum_seats bigint not null,
          minimum_spend numeric(13, 2) not null);
        create table tier (
          contract_id text not null references contract on delete cascade,
          name text not null,
          price numeric(9, 2) not null,
          seats bigint not null,
          features text[] not null,
          primary key (contract_id, name));
        create table discount (
          contract_id text not null references contract on delete cascade,
          from_seats bigint not null,
          percent numeric(5, 2) not null,
          primary key (contract_id, from_seats))
        """,
    ),
    db.step(
      "create_person",
      """
        create table person (
          id text primary key,
          name text not null,
          department text not null,
          team text not null,
          started_on date not null);
        create index person_by_team on person (team, id);
        create table leave (
          person_id text not null references person,
          first_day date not null,
          last_day date check (last_day >= first_day),
          primary key (person_id, first_day))
        """,
    ),
    db.step(
      "create_seat",
      """
        create table seat (
          contract_id text not null references contract,
          person_id text not null references person,
          tier text not null,
          assigned_on date,
          primary key (contract_id, person_id),
          foreign key (contract_id, tier) references tier deferrable initially deferred);
        create index seat_by_person on seat (person_id);
        create table usage (
          contract_id text not null references contract on delete cascade,
          person_id text not null references person,
          day date not null,
          feature text not null,
          primary key (person_id, contract_id, day, feature));
        create index usage_by_day on usage (contract_id, day)
        """,
    ),
    db.step(
      "create_review",
      """
        create table review (
          id bigserial primary key,
          first_day date not null,
          last_day date not null check (last_day >= first_day),
          starter_days bigint not null)
        """,
    ),
    db.step(
      "create_decision",
      """
        create table decision (
          review_id bigint not null references review,
          person_id text not null references person,
          contract_id text not null references contract on delete cascade,
          tier text not null,
          suggestion jsonb not null,
          verdict text not null,
          reason text,
          decided_by bigint not null references account,
          decided_at timestamptz not null,
          primary key (review_id, person_id, contract_id, tier, suggestion))
        """,
    ),
    db_rules.on_insert("decided_by_own_lead", "decision", is_by_own_lead),
    db_rules.on_update("changed_by_own_lead", "decision", is_by_own_lead),
    // No route could revoke a token that was stored for this account.
    db.step(
      "first_admin_has_no_stored_token",
      """
        update account set token_hash = null where id = 1;
        alter table account
          add constraint first_admin_has_no_stored_token check (id <> 1 or token_hash is null)
        """,
    ),
    // An older build would take a deleted contract for a live one, and fail on its lack of tiers.
    db.step(
      "add_contract_is_deleted",
      "alter table contract add column is_deleted boolean not null default false",
    ).block_rollback(),
    // Servers' clocks may differ, so `decided_at` can't say which answer is the latest. It's all
    // that there is for those that were saved before this step, whose number is 0.
    db.step(
      "add_decision_answer_number",
      """
        alter table decision add column answer_number bigint not null default 0;
        create sequence answer_numbers owned by decision.answer_number;
        alter table decision alter column answer_number set default nextval('answer_numbers')
        """,
    ),
    // An older build would ignore an offer, and leave it in place as its contract's date or tiers
    // changed. Loading a contract deletes its tiers and adds them again, so that key is deferred.
    db.step(
      "create_offer",
      """
        create table offer (
          contract_id text primary key references contract,
          minimum_seats bigint not null,
          minimum_spend numeric(13, 2) not null);
        create table offer_tier (
          contract_id text not null references offer on delete cascade,
          name text not null,
          price numeric(9, 2) not null,
          primary key (contract_id, name),
          foreign key (contract_id, name) references tier deferrable initially deferred);
        create table offer_discount (
          contract_id text not null references offer on delete cascade,
          from_seats bigint not null,
          percent numeric(5, 2) not null,
          primary key (contract_id, from_seats))
        """,
    ).block_rollback(),
    // An older build would ignore it, and give the same review other suggestions and savings.
    db.step(
      "add_review_leave_days",
      "alter table review add column leave_days bigint not null default 1",
    ).block_rollback(),
    // An older build would load seats without setting it. Nothing recorded an empty list before.
    db.step(
      "add_contract_has_seat_list",
      """
        alter table contract add column has_seat_list boolean not null default false;
        update contract set has_seat_list = true where id in (select contract_id from seat)
        """,
    ).block_rollback(),
    // A confirmation ends earlier contests of a change of tier, so it has to outlast a contest of
    // its own suggestion. An older build would show the first of the two answers.
    db.step(
      "add_verdict_to_decision_key",
      """
        alter table decision drop constraint decision_pkey,
          add primary key (review_id, person_id, contract_id, tier, suggestion, verdict)
        """,
    ).block_rollback(),
    // src/usage_days.stet describes these tables. Renaming the old one first keeps it from being
    // added to as it's copied, and the keys are quicker to add afterwards.
    db.step(
      "store_usage_by_year",
      """
        alter table usage rename to old_usage;
        create table usage_year (
          contract_id text not null,
          person_id text not null,
          year_start date not null,
          feature text not null,
          days bit(366) not null);
        insert into usage_year
          select contract_id, person_id, year_start, feature,
            bit_or(set_bit(0::bit(366), day - year_start, 1))
          from (select *, date_trunc('year', day::timestamp)::date as year_start from old_usage) used
          group by person_id, contract_id, year_start, feature
          order by person_id, contract_id, year_start, feature;
        drop table old_usage;
        alter table usage_year
          add primary key (person_id, contract_id, year_start, feature),
          add foreign key (contract_id) references contract,
          add foreign key (person_id) references person;
        create index usage_year_by_contract on usage_year (contract_id, year_start);
        create table usage_load (
          contract_id text not null references contract,
          year_start date not null,
          days bit(366) not null);
        insert into usage_load
          select contract_id, year_start, bit_or(days) from usage_year
          group by contract_id, year_start;
        create index usage_load_by_contract on usage_load (contract_id, year_start);
        analyze usage_year
        """,
    ).block_rollback(),
  ]
}

// This only applies as a decision is saved, so one that was made stays when its person changes
// team.
const is_by_own_lead: Literal = """
  exists (
    select 1 from account join person on person.team = account.team
    where account.id = new.decided_by and person.id = new.person_id)
  """
