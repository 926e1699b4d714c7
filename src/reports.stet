// The routes that read the chart. They show approved changes only.
import error
import json { Json }
import time { Date }
import server/db { Tx }
import server/http
import server/verbs { Verbs }
import ./access { Planner, Viewer }
import ./chart { Chart }
import ./comparison { Difference, differences }
import ./fields { Code, Day, PersonId }
import ./headcount
import ./history
import ./people
import ./row_store
import ./teams
import ./tokens { Bearer }
import ./views { DepartmentView, PersonView, PositionView, SpellView }

pub fn add_routes(edit router: http.Router<Bearer>) {
  router.query("GET /chart", show_chart)
  router.query("GET /chart/compare", compare_charts)
  router.query("GET /team", show_team)
  router.query("GET /team/compare", compare_teams)
  router.query("GET /positions/:code/approver", show_approver)
  router.query("GET /positions/:code/history", show_history)
  router.query("GET /headcount", show_headcount)
}

// ## One date

data When is http.Query { on: Day? = none }

fn When.day(self) -> Date { @on else fields.today() }

data WholeChart is Json {
  on: Date,
  departments: List<DepartmentView>,
  positions: List<PositionView>,
}

fn show_chart(_: Planner, edit tx: Tx, when: When) -> WholeChart {
  on = when.day()
  chart = row_store.chart_on(edit tx, on)
  positions = views.positions(edit tx, chart, chart.positions().keys())
  WholeChart { on, departments: views.departments(chart), positions }
}

data Whose is http.Query { person: PersonId? = none }

fn leader_for(edit tx: Tx, viewer: Viewer, whose: Whose) -> PersonId {
  claim if succeeds { viewer.may_see_team_of(result) }

  leader = viewer.team_leader(whose.person)
  people.check_known(edit tx, [leader])
  leader
}

// `head` is the person's own position. On a day when they have none, their team is empty.
data Team { on: Date, person: PersonId, head: Code?, positions: List<PositionView> }
Team is Json { writes_null = true }

fn show_team(viewer: Viewer, edit tx: Tx, whose: Whose, when: When) -> Team {
  claim never uses row_store.chart_on except [team_on]
  claim if succeeds {
    any team_on(_, _, leader, day) returned team {
      result == team and (whose.person else viewer.person) == leader and (when.on else day) == day
    }
  }

  person = leader_for(edit tx, viewer, whose)
  team_on(edit tx, viewer, person, when.day())
}

// The routes that show a team get it here, and never hold the rest of the chart.
fn team_on(edit tx: Tx, viewer: Viewer, person: PersonId, on: Date) -> Team {
  proved require viewer.may_see_team_of(person)
  claim if succeeds {
    any row_store.chart_on(_, day) returned chart {
      day == on and views.shows_just(result.positions, chart, teams.team_of(chart, person))
    }
  }

  chart = row_store.chart_on(edit tx, on)
  positions = views.positions(edit tx, chart, teams.team_of(chart, person))
  Team { on, person, head: chart.position_of(person), positions }
}

data Approver { on: Date, is_vacant: Bool, skipped: List<Code>, approver: ApproverView? }
Approver is Json { writes_null = true }

// A manager may know who will approve for their team, but not what else is planned for that person.
data ApproverView is Json {
  code: Code,
  title: Text? = none,
  department: Code? = none,
  reports_to: Code?? = none,
  holder: PersonView?,
}

spec fn ApproverView.has_details(self) -> Bool {
  @title is not none or @department is not none or @reports_to is not none
}

fn show_approver(viewer: Viewer, edit tx: Tx, code: Code, when: When) -> Approver {
  // About the future, a manager only gets an answer for a position in their own team, and only sees
  // the approver's whole position if that's in it too.
  claim if succeeds and not viewer.sees_everyone {
    any row_store.chart_on(_, day) returned chart {
      (any fields.today() returned today { day <= today })
        or viewer.person is some(me)
          and teams.team_of(chart, me).has(code)
          and if result.approver is some(view) and view.has_details() {
            teams.team_of(chart, me).has(view.code)
          }
    }
  }

  // The reply is what `escalate` finds for this position, in the chart of the date that was asked
  // for.
  claim if succeeds {
    any row_store.chart_on(_, day) returned chart {
      (when.on else day) == day and any teams.escalate(searched, start) returned nearest {
        identical(searched, chart)
          and start == code
          and result.skipped == nearest.skipped
          and result.approver?.code == nearest.approver
      }
    }
  }

  claim row_store.chart_on.calls.size <= 1

  on = when.day()
  chart = row_store.chart_on(edit tx, on)
  position = error.found(chart.positions().get(code))

  // This is a 404 too, so that a manager can't learn which positions are planned for other teams.
  is_planned = on > fields.today()
  if is_planned and not sees_plans_for(viewer, chart, code) { fail error.not_found() }

  found = teams.escalate(chart, code)
  approver = found.approver.map(above => {
    PositionView { title, department, reports_to, holder, .. } =
      views.positions(edit tx, chart, [above])[0]
    if is_planned and not sees_plans_for(viewer, chart, above) {
      ApproverView { code: above, holder }
    } else {
      ApproverView { code: above, title, department, reports_to: some(reports_to), holder }
    }
  })

  Approver { on, is_vacant: position.holder is none, skipped: found.skipped, approver }
}

fn sees_plans_for(viewer: Viewer, chart: Chart, code: Code) -> Bool {
  viewer.sees_everyone or (viewer.person is some(me) and teams.team_of(chart, me).has(code))
}

// ## Two dates

pub data Period is http.Query { from: Day, to: Day }

pub fn Period.in_order(self) -> (Day, Day) {
  error.check(@from <= @to, "`from` can't be after `to`.", code: "backward_period")
  (@from, @to)
}

pub data ChartComparison is Json {
  departments: List<Difference<DepartmentView>>,
  positions: List<Difference<PositionView>>,
}

fn compare_charts(_: Planner, edit tx: Tx, period: Period) -> ChartComparison {
  (from, to) = period.in_order()
  first = row_store.chart_on(edit tx, from)
  second = row_store.chart_on(edit tx, to)
  compare(edit tx, first, second)
}

pub fn compare(edit tx: Tx, first: Chart, second: Chart) -> ChartComparison {
  before = by_code(views.positions(edit tx, first, first.positions().keys()))
  after = by_code(views.positions(edit tx, second, second.positions().keys()))
  ChartComparison {
    departments: differences(departments_by_code(first), departments_by_code(second)),
    positions: differences(before, after),
  }
}

data TeamComparison is Json { person: PersonId, positions: List<Difference<PositionView>> }

// A position that joins or leaves the team is only shown on the date when it's in it.
fn compare_teams(viewer: Viewer, edit tx: Tx, whose: Whose, period: Period) -> TeamComparison {
  claim never uses row_store.chart_on except [team_on]

  person = leader_for(edit tx, viewer, whose)
  (from, to) = period.in_order()
  before = by_code(team_on(edit tx, viewer, person, from).positions)
  after = by_code(team_on(edit tx, viewer, person, to).positions)
  TeamComparison { person, positions: differences(before, after) }
}

fn departments_by_code(chart: Chart) -> Map<Code, DepartmentView> {
  Map.of(views.departments(chart), view => (view.code, view))
}

fn by_code(positions: [PositionView]) -> Map<Code, PositionView> {
  Map.of(positions, view => (view.code, view))
}

pub data Headcount is Json { departments: List<headcount.Line> }

fn show_headcount(_: Planner, edit tx: Tx, period: Period) -> Headcount {
  claim if succeeds {
    any row_store.positions_during(_, first, last) returned saved {
      first == period.from
        and last == period.to
        and any row_store.departments_during(_, since, until) returned open {
          since == first
            and until == last
            and headcount.are_right(result.departments, open, saved, first, last)
        }
    }
  }

  (from, to) = period.in_order()
  departments = row_store.departments_during(edit tx, from, to)
  positions = row_store.positions_during(edit tx, from, to)
  Headcount { departments: headcount.report(departments, positions, from, to) }
}

// ## Every date

data History is Json { code: Code, spells: List<SpellView> }

fn show_history(viewer: Viewer, edit tx: Tx, code: Code) -> History {
  claim if succeeds {
    any history.rows_for(_, asker, asked) returned shown {
      asker == viewer and asked == code and any views.spells_of(_, given) returned listed {
        given == shown and result.spells == listed and not shown.is_empty()
      }
    }
  }

  shown = history.rows_for(edit tx, viewer, code)
  if shown.is_empty() { fail error.not_found() }
  History { code, spells: views.spells_of(edit tx, shown) }
}
