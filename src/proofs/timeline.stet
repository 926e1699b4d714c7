// What `replay` keeps true from one turn to the next, and why that covers the dates in between.
part of timeline

// Every bundle of the turn's date has taken effect in its chart.
spec fn has_all(turn: Turn, bundles: [Scheduled]) -> Bool {
  every bundle in bundles {
    if bundle.effective_on == turn.on {
      every change in bundle.changes { turn.chart.shows(change) }
    }
  }
}

spec fn last_chart(start: Chart, turns: [Turn]) -> Chart {
  last = turns.last() else return start
  last.chart
}

// The turn has all that differs between the chart before it and its own.
spec fn follows(before: Chart, turn: Turn) -> Bool {
  every code: Code {
    turn.chart.positions().get(code) == (turn.positions.get(code) else before.positions().get(code))
      and turn.chart.departments().get(code)
        == (turn.departments.get(code) else before.departments().get(code))
  }
}

spec fn follow_from(start: Chart, turns: [Turn]) -> Bool {
  last = turns.last() else return true
  earlier = turns[..turns.size - 1]
  follows(last_chart(start, earlier), last) and follow_from(start, earlier)
}

proof fn gathers_the_day(bundles: [Scheduled], on: Date, together: [Scheduled], changes: [Change]) {
  require is_permutation(together, bundles.filter(bundle => bundle.effective_on == on))
  require identical(changes, together.flat_map(bundle => bundle.changes))
  claim every change in changes { is_named(bundles, on, change.subject()) }
  claim every bundle in bundles {
    if bundle.effective_on == on {
      every change in bundle.changes { changes.has(change) }
    }
  }

  prove every bundle in bundles {
    if bundle.effective_on == on { together.has(bundle) }
  }
}

proof fn cover_every_date(start: Chart, turns: [Turn], bundles: [Scheduled]) {
  require follow_from(start, turns), are_in_order(turns)
  require every turn in turns { has_all(turn, bundles) }
  require every bundle in bundles {
    any turn in turns { turn.on == bundle.effective_on }
  }

  claim every day: Date { spell_out(start, turns, day, chart_on(start, turns, day)) } by {
    turns_add_up(start, turns, day)
  }

  claim every day: Date {
    every ring: List<Code> { not is_loop_on(start, turns, day, ring) }
  }

  claim every bundle in bundles {
    every change in bundle.changes { chart_on(start, turns, bundle.effective_on).shows(change) }
  }

  prove every i in 0..turns.size {
    identical(chart_on(start, turns, turns[i].on), turns[i].chart)
  } by {
    chart_on_turn(start, turns, i)
  }
}

proof fn turns_add_up(start: Chart, turns: [Turn], day: Date) {
  require follow_from(start, turns), are_in_order(turns)
  claim spell_out(start, turns, day, chart_on(start, turns, day))

  if turns.last() is some(last) {
    earlier = turns[..turns.size - 1]
    turns_add_up(start, earlier, day)
  }
}

proof fn chart_on_turn(start: Chart, turns: [Turn], i: Int) {
  require are_in_order(turns), 0 <= i < turns.size
  claim identical(chart_on(start, turns, turns[i].on), turns[i].chart)

  if i < turns.size - 1 { chart_on_turn(start, turns[..turns.size - 1], i) }
}
