// What `replay` keeps true from one turn to the next, and why that covers the dates in between.
part of timeline

// Every bundle of the turn's date has taken effect in its chart.
spec fn has_all(turn: Turn, bundles: [Scheduled]) -> Bool {
  every bundle in bundles {
    if bundle.effective_on == turn.on {
      every change in bundle.changes { turn.chart.shows(change) }
    }
  }
}

spec fn last_chart(start: Chart, turns: [Turn]) -> Chart {
  last = turns.last() else return start
  last.chart
}

// The turn has all that differs between the chart before it and its own.
spec fn follows(before: Chart, turn: Turn) -> Bool {
  every code: Code {
    turn.chart.positions().get(code) == (turn.positions.get(code) else before.positions().get(code))
      and turn.chart.departments().get(code)
        == (turn.departments.get(code) else before.departments().get(code))
  }
}

spec fn follow_from(start: Chart, turns: [Turn]) -> Bool {
  last = turns.last() else return true
  earlier = turns[..turns.size - 1]
  follows(last_chart(start, earlier), last) and follow_from(start, earlier)
}

proof fn turns_add_up(start: Chart, turns: [Turn], day: Date) {
  require follow_from(start, turns), are_in_order(turns)
  claim spell_out(start, turns, day, chart_on(start, turns, day))

  if turns.last() is some(last) {
    earlier = turns[..turns.size - 1]
    turns_add_up(start, earlier, day)
  }
}

proof fn chart_on_turn(start: Chart, turns: [Turn], i: Int) {
  require are_in_order(turns), 0 <= i < turns.size
  claim identical(chart_on(start, turns, turns[i].on), turns[i].chart)

  if i < turns.size - 1 { chart_on_turn(start, turns[..turns.size - 1], i) }
}

proof fn no_loop_on(start: Chart, turns: [Turn], day: Date, chart: Chart) {
  require spell_out(start, turns, day, chart)
  claim every ring: List<Code> { not is_loop_on(start, turns, day, ring) }
}
