// The tables. What the code calls a dated row is a "record" in their names.
import server/db
import server/db_rules
import server/idempotency_sql

pub type Migrations {}

// At startup the server runs any of these that it hasn't run before. To change a table, add a step
// at the end, and never edit one that has run.
pub Migrations is db.Schema {
  steps = [
    // Another app has another id, so neither starts on the other's database.
    db.app_id("83f545e9f46ffd37"),
    idempotency_sql.create_table,
    db.step(
      "create_account",
      """
        create table account (
          id bigserial primary key,
          name text not null,
          role text not null,
          token_hash bytea unique);
        insert into account (name, role) values ('admin', 'admin')
        """,
    ),
    db.step(
      "create_person",
      """
        create table person (id bigserial primary key, name text not null)
        """,
    ),
    db.step(
      "create_bundle",
      """
        create table bundle (
          id bigserial primary key,
          title text not null,
          effective_on date not null,
          changes jsonb not null,
          status text not null check (status in ('draft', 'approved', 'withdrawn')),
          drafted_by bigint not null references account,
          approved_by bigint references account,
          approved_at timestamptz);
        create index bundle_by_date on bundle (status, effective_on)
        """,
    ),
    db.step(
      "create_records",
      """
        create table department_record (
          code text not null,
          starts_on date not null,
          ends_on date check (ends_on > starts_on),
          name text not null,
          primary key (starts_on, code));
        create unique index latest_department on department_record (code) where ends_on is null;
        
        create table position_record (
          code text not null,
          starts_on date not null,
          ends_on date check (ends_on > starts_on),
          title text not null,
          department text not null,
          reports_to text,
          holder bigint references person,
          primary key (starts_on, code));
        create unique index latest_position on position_record (code) where ends_on is null;
        create index position_by_end on position_record (ends_on) where ends_on is not null;
        
        create table timeline_lock (id integer primary key check (id = 1));
        insert into timeline_lock values (1)
        """,
    ),
    db.step(
      "add_bundle_revision",
      """
        alter table bundle add revision bigint not null default 1
        """,
    ),
    db.step(
      "add_bundle_withdrawal",
      """
        alter table bundle
          add withdrawn_by bigint references account,
          add withdrawn_at timestamptz
        """,
    ),
    db.step(
      "add_account_person",
      """
        alter table account add person bigint references person
        """,
    ),
    db.step("index_departments", "create index department_by_code on department_record (code)"),
    db_rules.always(
      "department_records_are_apart",
      "department_record",
      """
        not exists (
          select 1 from department_record later
          where later.code = department_record.code
            and later.starts_on > department_record.starts_on
            and later.starts_on < coalesce(department_record.ends_on, 'infinity'))
        """,
    ),
    // No two rows of one position overlap, and nor do two of one holder. Exclusion constraints
    // would say the same, but made a large bundle eight times slower. So each statement notes whose
    // rows it added or lengthened, and from when, and those are checked together at the commit.
    // The last statement here has the rows that are already stored checked too.
    db.step(
      "keep_position_records_apart",
      """
        create table unchecked_records (codes text[], holders bigint[], since date not null);

        create function note_unchecked_records() returns trigger language plpgsql
        set enable_nestloop = off set jit = off as $$
        begin
          if tg_op = 'INSERT' then
            insert into unchecked_records
            select array_agg(code), array_agg(holder), min(starts_on) from written
            having count(*) > 0;
          else
            insert into unchecked_records
            select array_agg(written.code), array_agg(written.holder),
              min(coalesce(was.ends_on, written.starts_on))
            from written left join was
              on (was.code, was.starts_on) = (written.code, written.starts_on)
              and was.holder is not distinct from written.holder
            where was.code is null or was.ends_on < coalesce(written.ends_on, 'infinity')
            having count(*) > 0;
          end if;
          return null;
        end $$;

        create trigger note_inserts after insert on position_record
          referencing new table as written execute function note_unchecked_records();
        create trigger note_updates after update on position_record
          referencing old table as was new table as written
          execute function note_unchecked_records();

        create function check_noted_records() returns trigger language plpgsql
        set plan_cache_mode = force_custom_plan set jit = off as $$
        declare
          noted record;
        begin
          with taken as (delete from unchecked_records returning *)
          select array(select distinct unnest(codes) from taken) as codes,
            array(select distinct unnest(holders) from taken) as holders,
            (select min(since) from taken) as since
          into noted;
          if noted.since is null then return null; end if;

          perform from timeline_lock for update;
          if exists (
            select from (
              select ends_on, holder,
                lead(starts_on) over (partition by code collate "C" order by starts_on) as next_of_code,
                lead(starts_on) over (partition by holder order by starts_on) as next_of_holder
              from position_record
              where (ends_on is null or ends_on > noted.since)
                and (code = any(noted.codes) or holder = any(noted.holders))) as dated
            where next_of_code < coalesce(ends_on, 'infinity')
              or holder is not null and next_of_holder < coalesce(ends_on, 'infinity'))
          then
            raise check_violation using message = 'records of one position or one holder overlap';
          end if;
          return null;
        end $$;

        create constraint trigger position_records_are_apart after insert on unchecked_records
          initially deferred for each row execute function check_noted_records();

        insert into unchecked_records
        select array_agg(code), array_agg(holder), min(starts_on) from position_record
        having count(*) > 0
        """,
    ),
    // The dated rows follow from the approved bundles, so one of those can only be withdrawn.
    db_rules.on_update(
      "decided_bundle_is_final",
      "bundle",
      """
        old.status = 'draft' or (
          old.status = 'approved' and new.status = 'withdrawn'
            and new.effective_on = old.effective_on and new.changes = old.changes)
        """,
    ),
    db_rules.on_delete("decided_bundle_is_kept", "bundle", "old.status = 'draft'"),
    // Its one token is ADMIN_TOKEN.
    db.step(
      "first_admin_has_no_stored_token",
      """
        update account set token_hash = null where id = 1;
        alter table account
          add constraint first_admin_has_no_stored_token check (id <> 1 or token_hash is null)
        """,
    ),
    // A bundle that has been moved is withdrawn, and it and its one replacement name each other.
    db.step(
      "add_bundle_replacement",
      """
        alter table bundle
          add replaces bigint,
          add replaced_by bigint check (replaced_by is null or status = 'withdrawn'),
          add unique (replaces, id),
          add unique (replaced_by, id);
        alter table bundle
          add foreign key (replaced_by, id) references bundle (id, replaces),
          add foreign key (replaces, id) references bundle (id, replaced_by) initially deferred
        """,
    ),
    // Postgres takes a column with a whole unique index for a key. A change of token would then
    // wait for every write under way that named the account in a bundle.
    db.step(
      "token_is_not_a_key",
      """
        create unique index account_by_token on account (token_hash) where token_hash is not null;
        alter table account drop constraint account_token_hash_key
        """,
    ),
  ]
}
