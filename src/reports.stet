// The routes that read the chart. They show approved changes only.
import json { Json }
import time { Date }
import server/db { Tx }
import server/http
import server/verbs { Verbs }
import ./access { Planner }
import ./fields { Day }
import ./records
import ./views { DepartmentView, PositionView }

pub fn add_routes(edit router: http.Router<Text>) { router.query("GET /chart", show_chart) }

data When is http.Query { on: Day? = none }

fn When.day(self) -> Date { @on else fields.today() }

data WholeChart is Json {
  on: Date,
  departments: List<DepartmentView>,
  positions: List<PositionView>,
}

fn show_chart(_: Planner, edit tx: Tx, when: When) -> WholeChart {
  on = when.day()
  chart = records.chart_on(edit tx, on)
  positions = views.positions(edit tx, chart, chart.positions().keys())
  WholeChart { on, departments: views.departments(chart), positions }
}
