// The tables.
import server/db
import server/idempotency_sql

pub type Migrations {}

// At startup the server runs any of these that it hasn't run before. To change a table, add a step
// at the end, and never edit one that has run.
pub Migrations is db.Schema {
  steps = [
    // Another app has another id, so neither starts on the other's database.
    db.app_id("83f545e9f46ffd37"),
    idempotency_sql.create_table,
    db.step(
      "create_account",
      """
        create table account (
          id bigserial primary key,
          name text not null,
          role text not null,
          token_hash bytea unique);
        insert into account (name, role) values ('admin', 'admin')
        """,
    ),
    db.step(
      "create_person",
      """
        create table person (id bigserial primary key, name text not null)
        """,
    ),
    db.step(
      "create_bundle",
      """
        create table bundle (
          id bigserial primary key,
          title text not null,
          effective_on date not null,
          changes jsonb not null,
          status text not null check (status in ('draft', 'approved', 'withdrawn')),
          drafted_by bigint not null references account,
          approved_by bigint references account,
          approved_at timestamptz);
        create index bundle_by_date on bundle (status, effective_on)
        """,
    ),
    db.step(
      "create_records",
      """
        create table department_record (
          code text not null,
          starts_on date not null,
          ends_on date check (ends_on > starts_on),
          name text not null,
          primary key (starts_on, code));
        create unique index latest_department on department_record (code) where ends_on is null;
        
        create table position_record (
          code text not null,
          starts_on date not null,
          ends_on date check (ends_on > starts_on),
          title text not null,
          department text not null,
          reports_to text,
          holder bigint references person,
          primary key (starts_on, code));
        create unique index latest_position on position_record (code) where ends_on is null;
        create index position_by_end on position_record (ends_on) where ends_on is not null;
        
        create table timeline_lock (id integer primary key check (id = 1));
        insert into timeline_lock values (1)
        """,
    ),
    db.step(
      "add_bundle_revision",
      """
        alter table bundle add revision bigint not null default 1
        """,
    ),
    db.step(
      "add_bundle_withdrawal",
      """
        alter table bundle
          add withdrawn_by bigint references account,
          add withdrawn_at timestamptz
        """,
    ),
    db.step(
      "add_account_person",
      """
        alter table account add person bigint references person
        """,
    ),
  ]
}
