// Plays bundles forward in time, to find what each day's chart is or why there can't be one.
part proofs/timeline

import json { Json }
import time { Date }
import ./change { Change, Subject }
import ./chart { Chart }
import ./fields { Code, Day, Name }
import ./loops { is_loop }
import ./openings { Openings }
import ./problem { Problem }
import ./sketch { Position }

// A record or a replan is judged before it's saved, so the bundles that it would make have no `id`
// yet. The changes are borrowed, since one replan may move millions of them.
pub data Scheduled { id: Int?, effective_on: Day, changes: [Change], replaces: Int? = none }

// The order within a date, which only decides which of several problems is reported.
fn Scheduled.rank(self) -> Int { @id else Int.max_value() }

// What became of each department and position that changed on one day. None means that it closed.
pub type Turn {
  pub readonly on: Date,
  pub readonly departments: Map<Code, Name?>,
  pub readonly positions: Map<Code, Position?>,
  pub readonly chart: ProofOnly<Chart>,  // The whole chart that day.
}

// The first day that wouldn't make sense. `bundles` are those of that day that change something
// which the problem names. One that has no id goes by that of the bundle it replaces, if any.
pub data Conflict is Json { on: Date, problem: Problem, bundles: List<Int> }

// ## What the turns say about any date

// The last word on a position up to that day, which is what its saved rows will say.
spec fn position_on(start: Chart, turns: [Turn], day: Date, code: Code) -> Position? {
  last = turns.last() else return start.positions().get(code)
  if last.on <= day and last.positions.get(code) is some(position) { return position }
  position_on(start, turns[..turns.size - 1], day, code)
}

spec fn department_on(start: Chart, turns: [Turn], day: Date, code: Code) -> Name? {
  last = turns.last() else return start.departments().get(code)
  if last.on <= day and last.departments.get(code) is some(name) { return name }
  department_on(start, turns[..turns.size - 1], day, code)
}

// The chart of the last turn up to that day.
spec fn chart_on(start: Chart, turns: [Turn], day: Date) -> Chart {
  last = turns.last() else return start
  if last.on <= day { last.chart } else { chart_on(start, turns[..turns.size - 1], day) }
}

// Read on that day, the turns give exactly this chart.
spec fn spell_out(start: Chart, turns: [Turn], day: Date, chart: Chart) -> Bool {
  every code: Code {
    position_on(start, turns, day, code) == chart.positions().get(code)
      and department_on(start, turns, day, code) == chart.departments().get(code)
  }
}

spec fn is_loop_on(start: Chart, turns: [Turn], day: Date, ring: [Code]) -> Bool {
  ring.size > 0 and every code in ring {
    position_on(start, turns, day, code)?.reports_to is some(boss) and ring.has(boss)
  }
}

spec fn are_in_order(turns: [Turn]) -> Bool {
  every i in 0..turns.size {
    every j in 0..i { turns[j].on < turns[i].on }
  }
}

// It only has what a bundle of its date names.
spec fn is_asked_for(turn: Turn, bundles: [Scheduled]) -> Bool {
  (every code, _ in turn.departments { is_named(bundles, turn.on, :department(code)) })
    and every code, _ in turn.positions { is_named(bundles, turn.on, :position(code)) }
}

spec fn is_named(bundles: [Scheduled], day: Date, subject: Subject) -> Bool {
  any bundle in bundles {
    bundle.effective_on == day and any change in bundle.changes { change.subject() == subject }
  }
}

// ## Replaying

// `start` is the chart before the earliest of the bundles, which can be in any order. Those that
// share a date take effect together.
pub fn replay(take start: Chart, bundles: [Scheduled]) -> List<Turn> {
  // On every date, the turns so far add up to a Chart, and so keep all of its rules.
  claim if succeeds {
    every day: Date {
      spell_out(old start, result, day, chart_on(old start, result, day))
    }
  }

  // Above all, there's no date on which someone reports to themselves.
  claim if succeeds {
    every day: Date {
      every ring: List<Code> { not is_loop_on(old start, result, day, ring) }
    }
  }

  // Each bundle takes effect whole, on its own date.
  claim if succeeds {
    every bundle in bundles {
      every change in bundle.changes {
        chart_on(old start, result, bundle.effective_on).shows(change)
      }
    }
  }

  // Nothing else changes.
  claim if succeeds {
    every turn in result { is_asked_for(turn, bundles) }
  }

  claim if succeeds { are_in_order(result) }

  spec first = start
  by_date = bundles.group_by(bundle => bundle.effective_on)
  dates = by_date.keys().sorted()
  prove every i in 0..dates.size {
    every j in 0..i { dates[j] < dates[i] }
  }

  var chart = start, turns = List<Turn>()
  for at, on in dates {
    invariant turns.size == at and every i in 0..at { turns[i].on == dates[i] }
    invariant follow_from(first, turns)
    invariant identical(chart, last_chart(first, turns))
    invariant every turn in turns { is_asked_for(turn, bundles) and has_all(turn, bundles) }

    together = by_date[on].sorted_by(Scheduled.rank)
    changes = together.flat_map(bundle => bundle.changes)
    proof gathers_the_day(bundles, on, together, changes)
    chart = chart.after(changes) catch problem {
      fail Conflict { on, bundles: involved_in(problem, together), problem }
    }

    turns.push(turn_of(chart, on, changes))
  }

  proof cover_every_date(first, turns, bundles)
  turns
}

fn turn_of(chart: Chart, on: Date, changes: [Change]) -> Turn {
  claim result.on == on and identical(result.chart, chart)
  claim every code, name in result.departments {
    name == chart.departments().get(code)
      and any change in changes { change.subject() == :department(code) }
  }

  claim every code, position in result.positions {
    position == chart.positions().get(code)
      and any change in changes { change.subject() == :position(code) }
  }

  claim every change in changes {
    match change.subject() {
      :department(code) => result.departments.has(code)
      :position(code) => result.positions.has(code)
    }
  }

  var turn = Turn { on, departments: Map(), positions: Map(), chart: proof_only(chart) }
  for change in changes {
    match change.subject() {
      :department(code) => turn.departments[code] = chart.departments().get(code)
      :position(code) => turn.positions[code] = chart.positions().get(code)
    }
  }

  turn
}

// ## Conflicts

// The first place where one of `added` would override what another of its date's bundles opens, or
// be overridden by one. A replay lets that pass, because a correction of the past may do it.
pub fn clash_of_openings(added: [Scheduled], bundles: [Scheduled]) -> Conflict? {
  by_date = added.group_by(bundle => bundle.effective_on)
  for on in by_date.keys().sorted() {
    together = bundles.filter(bundle => bundle.effective_on == on).sorted_by(Scheduled.rank)
    if clash_on(on, by_date[on], together) is some(conflict) { return conflict }
  }

  none
}

fn clash_on(on: Date, added: [Scheduled], together: [Scheduled]) -> Conflict? {
  var ours = Openings(), all = Openings()
  for bundle in added { ours.add(bundle.changes) }
  for bundle in together { all.add(bundle.changes) }

  overriding = first_override(all, added) else first_override(ours, together) else return none
  problem = Problem.about(overriding.subject(), :contradiction)
  Conflict { on, bundles: involved_in(problem, together), problem }
}

fn first_override(openings: Openings, bundles: [Scheduled]) -> Change? {
  for bundle in bundles {
    for change in bundle.changes {
      if openings.are_overridden_by(change) { return change }
    }
  }

  none
}

fn involved_in(problem: Problem, bundles: [Scheduled]) -> List<Int> {
  named = problem.subjects()
  bundles
    .filter(bundle => bundle.changes.any(change => named.has(change.subject())))
    .filter_map(bundle => bundle.id else bundle.replaces)
    .sorted()
}
