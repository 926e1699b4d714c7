// What the database refuses, whoever writes, and the upgrade of an older one.
import keys { KeyChecks }
import sql
import server/scenarios
import server/test_db
import ../main { fake_keys, with_server, with_upgraded_server }
import ../samples { ada }
import ./clients { admin, found_company, plan_promotion, replan, withdraw }
import ./replies { accepted_replan }
import ./stored { can_commit }

with scenarios
with Keys, KeyChecks = fake_keys()

fn position_row(code: Str, starts_on: Str, ends_on: Str?, holder: Int?) -> Sql {
  """
    insert into position_record (code, starts_on, ends_on, title, department, holder)
    values ({code}, {starts_on}::text::date, {ends_on}::text::date, 'Clerk', 'hq', {holder})
    """
}

test "the database refuses two rows of a position for one date" {
  with_server(() => {
    _ = found_company()
    expect not can_commit([position_row("lead", "2026-01-01", "2027-01-02", none)])
    expect not can_commit([position_row("lead", "9999-12-30", "9999-12-31", none)])
    expect can_commit([position_row("lead", "2026-01-01", "2027-01-01", none)])
    expect not can_commit(["update position_record set ends_on = ends_on + 1"])
    expect not can_commit(["update position_record set starts_on = starts_on - 1"])
  })
}

test "the database refuses two rows of a department for one date" {
  with_server(() => {
    _ = found_company()
    expect not can_commit([
      "insert into department_record values ('hq', '2026-01-01', '2027-01-02', 'Old')",
    ])
    expect not can_commit([
      "insert into department_record values ('hq', '2028-01-01', '2028-01-02', 'New')",
    ])
    expect can_commit([
      "insert into department_record values ('hq', '2026-01-01', '2027-01-01', 'Old')",
    ])
  })
}

test "the database refuses a person in two positions on one date" {
  with_server(() => {
    _ = found_company()
    expect not can_commit([position_row("coo", "2026-01-01", "2027-01-02", ada)])
    expect not can_commit(["update position_record set holder = 1 where code = 'lead'"])

    // It's the commit that counts, and not the order of the steps.
    hire = position_row("coo", "2027-06-01", none, ada)
    expect not can_commit([hire])
    expect can_commit([
      hire,
      "update position_record set ends_on = '2027-06-01' where code = 'ceo'",
    ])
  })
}

test "the database refuses to alter or delete a bundle that has been approved" {
  with_server(() => {
    hana = found_company()
    expect not can_commit(["update bundle set changes = '[]'"])
    expect not can_commit(["update bundle set status = 'draft'"])
    expect not can_commit(["update bundle set status = 'withdrawn', effective_on = '2030-01-01'"])
    expect not can_commit(["delete from bundle"])

    expect withdraw(hana, 1).status() == 200
    expect not can_commit(["update bundle set status = 'approved'"])
    expect not can_commit(["delete from bundle"])
  })
}

test "the database refuses a moved bundle that's in effect twice, or has no replacement" {
  with_server(() => {
    _ = plan_promotion()
    replacement: Sql = """
      insert into bundle (id, title, effective_on, changes, status, drafted_by, replaces)
      select max(id) + 1, 'A plan', '2099-08-01', '[]', 'approved', 1, 4 from bundle
      """
    withdrawal: Sql = "update bundle set status = 'withdrawn', replaced_by = 5 where id = 4"
    expect not can_commit([replacement], by_foreign_key: true)
    expect not can_commit([withdrawal], by_foreign_key: true)
    expect not can_commit([replacement, "update bundle set replaced_by = 5 where id = 4"])
    expect can_commit([replacement, withdrawal])
    expect not can_commit([replacement], by_foreign_key: true)
  })
}

// ## Upgrades

test "a database from before these rules is upgraded, with its rows" {
  stored: List<Sql> = [
    "insert into department_record values ('hq', '2026-01-01', null, 'HQ')",
    "insert into position_record values ('ceo', '2026-01-01', '2026-02-01', 'Boss', 'hq')",
    "insert into position_record values ('ceo', '2026-02-01', null, 'CEO', 'hq')",
    "update account set token_hash = sha256('a second token')",
  ]
  with_upgraded_server(9, stored, () => {
    expect admin().get("/chart").text_at("positions.0.title") == "CEO"
    expect test_db.rows("select id from account where token_hash is not null").is_empty()
    expect not can_commit(["update account set token_hash = sha256('another')"])
    expect not can_commit(["update position_record set ends_on = ends_on + 1"])
  })
}

test "a bundle that was approved before there were replans can be moved" {
  stored: List<Sql> = [
    """
      insert into bundle (title, effective_on, changes, status, drafted_by)
      values ('Founding', '2026-01-01',
        '[\{"type":"open_department","department":"hq","name":"HQ"}]', 'approved', 1)
      """,
    "insert into department_record values ('hq', '2026-01-01', null, 'HQ')",
  ]
  with_upgraded_server(15, stored, () => {
    expect not admin().get("/bundles/1").body.contains("replace")
    _ = accepted_replan(admin(), replan(move: [(1, "2026-01-02")]))
    expect admin().get("/chart?on=2026-01-01").int_at("departments.size") == 0
    expect admin().get("/chart?on=2026-01-02").int_at("departments.size") == 1
  })
}
