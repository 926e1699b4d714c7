import ./samples { ada, bo, ed, founding, vacate }

fn company() -> Chart { Chart.empty().after(founding()) }

expect team_under(company(), "cto") == ["cto", "lead", "dev"]
expect team_under(company(), "dev") == ["dev"]
expect team_under(company(), "ceo").size == 5
expect team_of(company(), bo) == ["cto", "lead", "dev"]
expect team_of(company(), ed).is_empty()

test "approval passes up over vacant positions, as far as the top" {
  expect escalate(company(), "lead") == Escalation { skipped: [], approver: "cto" }
  expect escalate(company(), "ceo") == Escalation { skipped: [], approver: none }

  thinned = company().after([vacate("cto", bo)])
  expect escalate(thinned, "dev") == Escalation { skipped: ["lead", "cto"], approver: "ceo" }
  expect escalate(thinned.after([vacate("ceo", ada)]), "lead")
    == Escalation { skipped: ["cto", "ceo"], approver: none }
}
