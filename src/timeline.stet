// Plays bundles forward in time, to find what each day's chart is or why there can't be one.
import json { Json }
import time { Date }
import ./change { Change }
import ./chart { Chart }
import ./fields { Code, Day, Name }
import ./problem { Problem }
import ./sketch { Position }

pub data Scheduled { id: Int, effective_on: Day, changes: List<Change> }

// What became of each department and position that changed on one day. None means that it closed.
pub type Turn {
  pub readonly on: Date,
  pub readonly departments: Map<Code, Name?>,
  pub readonly positions: Map<Code, Position?>,
}

// The first day that wouldn't make sense. `bundles` are those of that day that change something
// which the problem names.
pub data Conflict is Json { on: Date, problem: Problem, bundles: List<Int> }

// `start` is the chart before the earliest of the bundles, which can be in any order. Those that
// share a date take effect together. A chart only changes on those dates, so checking each of them
// covers the whole future.
pub fn replay(take start: Chart, bundles: [Scheduled]) -> List<Turn> {
  var chart = start, turns = List<Turn>()
  in_order = bundles.sorted_by(bundle => (bundle.effective_on, bundle.id))
  for together in in_order.chunks_by(bundle => bundle.effective_on) {
    on = together[0].effective_on
    changes = together.flat_map(bundle => bundle.changes)
    chart = chart.after(changes) catch problem {
      fail Conflict { on, bundles: involved_in(problem, together), problem }
    }

    turns.push(turn_of(chart, on, changes))
  }

  turns
}

fn turn_of(chart: Chart, on: Date, changes: [Change]) -> Turn {
  var turn = Turn { on, departments: Map(), positions: Map() }
  for change in changes {
    match change.subject() {
      :department(code) => turn.departments[code] = chart.departments().get(code)
      :position(code) => turn.positions[code] = chart.positions().get(code)
    }
  }

  turn
}

fn involved_in(problem: Problem, bundles: [Scheduled]) -> List<Int> {
  named = problem.subjects()
  bundles
    .filter(bundle => bundle.changes.any(change => named.has(change.subject())))
    .map(bundle => bundle.id)
    .sorted()
}
