// Sends the server random requests, and compares each reply with what the model says.
import json
import random
import time { Date }
import server/scenarios { Reply, TestClient }
import ./clients
import ../model { Company, Plan, Post }
import ../samples

const today: Str = "2027-03-01"  // By the test's clock.

pub type Trial {
  staff: TestClient,
  managers: List<(Int, TestClient)>,  // One for each person.
  dates: List<Text>,  // The date of each of the model's days. The company is founded on the first.
  rng: random.Rng,
  pub readonly approved: List<Plan>,
  drafts: List<Plan> = [],
  refusals_repeated: Int = 0,
  pub readonly drafts_approved: Int = 0,
  pub readonly replanned: Map<Text, Int> = Map(),  // How many entries of each list took effect.
  pub readonly histories_cut: Int = 0,             // How many a manager got only a part of.
}

pub fn Trial.new(take dates: List<Text>, seed: Int) -> Trial {
  founding = Plan { id: 1, day: 0, changes: samples.founding() }
  staff = clients.found_company()
  managers = [1, 2, 3, 4, 5].map(id => (id, clients.account("manager-{id}", :manager, id)))
  Trial { staff, managers, dates, rng: random.new(seed), approved: [founding] }
}

// ## Changing the timeline

// Each request has to be accepted exactly if the model accepts it.
pub fn Trial.act(edit self) {
  if @rng.below(3) == 0 {
    // A few drafts are left waiting, so that the timeline changes under them.
    if @drafts.size < 5 { @draft() } else { @decide() }
  } else if @approved.size > 1 and @rng.below(25) == 0 {
    @withdraw()
  } else {
    @record()
  }
}

// The first date on which these plans make no sense together.
fn Trial.first_conflict(self, plans: [Plan]) -> Text? {
  added = plans.filter(plan => not @approved.has(plan))
  for day, date in @dates {
    if model.company_on(plans, day) is none { return date }
    if date < today { continue }
    for new in added.filter(plan => plan.day == day) {
      if plans.any(other => model.overrides(new, other) or model.overrides(other, new)) {
        return date
      }
    }
  }

  none
}

// Returns whether the request that would leave `plans` approved was accepted.
fn Trial.compare_decision(self, plans: [Plan], reply: Reply, success: Int) -> Bool {
  conflict = @first_conflict(plans)
  expect reply.status() == if conflict is none { success } else { 409 }
  if conflict is some(date) { expect reply.text_at("conflict.on") == date }
  conflict is none
}

fn Trial.record(edit self) {
  changes = model.any_changes(edit @rng)
  plan = Plan { id: 0, day: @rng.below(@dates.size), changes }
  reply = clients.record(@staff, @dates[plan.day], plan.changes)
  if @compare_decision(@approved + [plan], reply, 201) {
    @approved.push(Plan { ..plan, id: reply.int_at("id") })
  } else if @refusals_repeated < 20 {
    @refusals_repeated += 1
    expect clients.record(@staff, @dates[plan.day], plan.changes).body == reply.body
  }
}

fn Trial.withdraw(edit self) {
  id = @approved[1 + @rng.below(@approved.size - 1)].id
  rest = @approved.filter(plan => plan.id != id)
  if @compare_decision(rest, clients.withdraw(@staff, id), 200) { @approved = rest }
}

// A draft can't be for the past.
fn Trial.draft(edit self) {
  past = @dates.count(date => date < today)
  (day, changes) = (past + @rng.below(@dates.size - past), model.any_changes(edit @rng))
  @drafts.push(Plan { id: clients.draft(@staff, @dates[day], changes), day, changes })
}

// Checks the oldest draft and then approves it. The check has to foretell the approval exactly.
fn Trial.decide(edit self) {
  plan = @drafts.remove(0)
  verdict = @staff.get("/bundles/{plan.id}/check")
  reply = clients.approve(@staff, plan.id)
  if @compare_decision(@approved + [plan], reply, 200) {
    expect verdict.body == `{"revision":1,"fits":true}`
    @approved.push(plan)
    @drafts_approved += 1
  } else {
    expect verdict.json_at("fits") == "false"
    expect verdict.json_at("conflict") == reply.json_at("conflict")
  }
}

// Enters a record for each day in turn, so that codes close and are used again. A check has to
// foretell the headcount that each leaves.
pub fn Trial.reuse_codes(edit self) {
  for day in 1..@dates.size {
    company = model.company_on(@approved, day) else panic("what's approved fits")
    changes = model.any_turnover(edit @rng, company)
    period = @any_period().0
    body = clients.replan(record: [(@dates[day], changes)])
    verdict = @staff.post("/replans/check?{period}", body)
    id = clients.record(@staff, @dates[day], changes).int_at("id")
    expect verdict.json_at("headcount") == @staff.get("/headcount?{period}").body
    @approved.push(Plan { id, day, changes })
  }
}

// ## Replanning

// Checks a replan and then sends it. The check has to foretell it, and both to agree with the
// model.
pub fn Trial.replan(edit self) {
  var staying = @approved
  withdrawn = @pick(edit staying)
  moved = @pick(edit staying).map(plan => {
    Plan { ..plan, day: (plan.day + 1 + @rng.below(@dates.size - 1)) % @dates.size }
  })

  drafts = copy @drafts.first_items(@rng.below(5) / 2)
  var records = List<Plan>()
  while @rng.below(4) == 0 or (withdrawn + moved + drafts + records).is_empty() {
    changes = model.any_changes(edit @rng)
    records.push(Plan { id: 0, day: @rng.below(@dates.size), changes })
  }

  body = clients.replan(
    withdrawn.map(plan => plan.id),
    moved.map(plan => (plan.id, @dates[plan.day])),
    drafts.map(plan => plan.id),
    records.map(plan => (@dates[plan.day], plan.changes)),
  )
  (period, to) = @any_period()
  verdict = @staff.post("/replans/check?{period}", body)
  reply = @staff.post("/replans", body)
  @drafts.remove_range(0, drafts.size)

  plans = staying + moved + drafts + records
  if not @compare_decision(plans, reply, 200) {
    expect verdict.body == `{"fits":false,"conflict":` + reply.json_at("conflict") + `}`
    return
  }

  expect verdict.json_at("headcount") == @staff.get("/headcount?{period}").body
  expect differences_in(verdict) == differences(@approved, plans, to)
  @approved = staying
  for (list, added) in [("moved", moved), ("approved", drafts), ("recorded", records)] {
    for at, plan in added {
      @approved.push(Plan { ..plan, id: reply.int_at("{list}.{at}.id") })
    }
  }

  for list in ["withdrawn", "moved", "approved", "recorded"] {
    @replanned.get_or_insert(list, 0) += reply.int_at("{list}.size")
  }
}

// As a query, and with its last day.
fn Trial.any_period(edit self) -> (Text, Int) {
  to = @rng.below(@dates.size)
  ("from={@dates[@rng.below(to + 1)]}&to={@dates[to]}", to)
}

// Takes up to two plans out of the list, but not the company's founding.
fn Trial.pick(edit self, edit plans: List<Plan>) -> List<Plan> {
  List.filled_by(
    min(@rng.below(3), plans.size - 1),
    _ => plans.remove(1 + @rng.below(plans.size - 1)),
  )
}

// What's only in that day's chart before, and what's only in it after.
fn differences(was: [Plan], now: [Plan], day: Int) -> List<Company> {
  (some(before), some(after)) =
    (model.company_on(was, day), model.company_on(now, day)) else panic("both timelines fit")
  [without(before, after), without(after, before)]
}

fn without(take company: Company, other: Company) -> Company {
  company.departments.retain((code, name) => other.departments.get(code) != name)
  company.posts.retain((code, post) => other.posts.get(code) != post)
  company
}

fn differences_in(verdict: Reply) -> List<Company> {
  listed = json.parse(verdict.json_at("differences"))
  ["before", "after"].map(side => {
    departments = listed.at("departments").items().map(item => item.at(side))
    positions = listed.at("positions").items().map(item => item.at(side))
    company_of(
      departments.filter(item => item.at("code").opt_text() is not none),
      positions.filter(item => item.at("code").opt_text() is not none),
    )
  })
}

// ## Reading it back

pub fn Trial.compare_reports(edit self) {
  days = List.filled_by(@dates.size, day => @served_company(day))
  for to, company in days {
    expect model.company_on(@approved, to) == company
    for from in 0..=to { @compare_headcount(days, from, to) }
  }

  for code in model.positions { @compare_histories(days, code) }
}

fn Trial.served_company(self, day: Int) -> Company {
  chart = json.parse(@staff.get("/chart?on={@dates[day]}").body)
  company_of(chart.at("departments").items().list(), chart.at("positions").items().list())
}

fn company_of(departments: [json.Node], positions: [json.Node]) -> Company {
  var company = Company {}
  for item in departments {
    company.departments[item.at("code").text()] = item.at("name").text()
  }

  for item in positions { company.posts[item.at("code").text()] = post_of(item) }

  company
}

fn post_of(item: json.Node) -> Post {
  Post {
    title: item.at("title").text(),
    department: item.at("department").text(),
    boss: item.at("reports_to").opt_text(),
    holder: item.at("holder").at("id").opt_int(),
  }
}

fn Trial.compare_headcount(self, days: [Company], from: Int, to: Int) {
  counts = json.parse(@staff.get("/headcount?from={@dates[from]}&to={@dates[to]}").body)
  served = counts.at("departments").items().map(line => model.Count {
    code: line.at("code").text(),
    name: line.at("name").text(),
    starting: line.at("starting").int(),
    arrivals: line.at("arrivals").int(),
    departures: line.at("departures").int(),
    ending: line.at("ending").int(),
  })

  expect served == model.headcount(days[from..to + 1])
}

fn Trial.compare_histories(edit self, days: [Company], code: Str) {
  whole = List.filled_by<Post?>(days.size, day => days[day].posts.get(code))
  @compare_history(@staff, code, model.spells(whole))

  now = @dates.count(date => date < today)
  for (person, manager) in copy @managers {
    may_ask = days[now].is_in_team(code, person)
    seen = List.filled_by<Post?>(days.size, day => {
      is_shown = if day < now {
        whole[day..now].all(post => post is not none)
      } else {
        days[day].is_in_team(code, person)
      }

      if may_ask and is_shown { whole[day] } else { none }
    })

    @compare_history(manager, code, model.spells(seen))
    if may_ask and seen != whole { @histories_cut += 1 }
  }
}

fn Trial.compare_history(self, caller: TestClient, code: Str, expected: [model.Spell]) {
  reply = caller.get("/positions/{code}/history")
  expect reply.status() == if expected.is_empty() { 404 } else { 200 }
  if expected.is_empty() { return }

  served = json.parse(reply.body).at("spells").items().map(item => {
    (item.at("from").text(), item.at("through").opt_text(), post_of(item))
  })

  expect served
    == expected.map(spell => (@dates[spell.from], @dates.get(spell.until).map(eve_of), spell.post))
}

fn eve_of(date: Text) -> Text {
  "{Date.parse(date)?.plus_days(-1) else panic("it's a date")}"
}
