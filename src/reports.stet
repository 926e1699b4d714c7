// The routes that read the chart. They show approved changes only.
import error
import json { Json }
import time { Date }
import server/db { Tx }
import server/http
import server/verbs { Verbs }
import ./access { Planner, Viewer }
import ./chart { Chart }
import ./fields { Code, Day, PersonId }
import ./people
import ./records
import ./teams
import ./views { DepartmentView, PositionView }

pub fn add_routes(edit router: http.Router<Text>) {
  router.query("GET /chart", show_chart)
  router.query("GET /team", show_team)
  router.query("GET /positions/:code/approver", show_approver)
}

data When is http.Query { on: Day? = none }

fn When.day(self) -> Date { @on else fields.today() }

data WholeChart is Json {
  on: Date,
  departments: List<DepartmentView>,
  positions: List<PositionView>,
}

fn show_chart(_: Planner, edit tx: Tx, when: When) -> WholeChart {
  on = when.day()
  chart = records.chart_on(edit tx, on)
  positions = views.positions(edit tx, chart, chart.positions().keys())
  WholeChart { on, departments: views.departments(chart), positions }
}

data Whose is http.Query { person: PersonId? = none }

fn leader_for(edit tx: Tx, viewer: Viewer, whose: Whose) -> PersonId {
  leader = viewer.team_leader(whose.person)
  people.check_known(edit tx, [leader])
  leader
}

// `head` is the person's own position. On a day when they have none, their team is empty.
data Team { on: Date, person: PersonId, head: Code?, positions: List<PositionView> }
Team is Json { writes_null = true }

fn show_team(viewer: Viewer, edit tx: Tx, whose: Whose, when: When) -> Team {
  (person, on) = (leader_for(edit tx, viewer, whose), when.day())
  chart = records.chart_on(edit tx, on)
  positions = views.positions(edit tx, chart, teams.team_of(chart, person))
  Team { on, person, head: chart.position_of(person), positions }
}

data Approver { on: Date, is_vacant: Bool, skipped: List<Code>, approver: PositionView? }
Approver is Json { writes_null = true }

fn show_approver(viewer: Viewer, edit tx: Tx, code: Code, when: When) -> Approver {
  on = when.day()
  chart = records.chart_on(edit tx, on)
  position = error.found(chart.positions().get(code))

  // This is a 404 too, so that a manager can't learn which positions are planned for other teams.
  if on > fields.today() and not sees_plans_for(viewer, chart, code) { fail error.not_found() }

  found = teams.escalate(chart, code)
  approver = found.approver.map(above => views.positions(edit tx, chart, [above])[0])
  Approver { on, is_vacant: position.holder is none, skipped: found.skipped, approver }
}

fn sees_plans_for(viewer: Viewer, chart: Chart, code: Code) -> Bool {
  viewer.sees_everyone or (viewer.person is some(me) and teams.team_of(chart, me).has(code))
}
