import random
import ./model
import ./samples { close, ed, fill, founding, report, retitle }

fn in_month(month: time.Month, id: Int, changes: [Change]) -> Scheduled {
  Scheduled { id, effective_on: Date { year: 2027, month, day: 1 }, changes }
}

fn play(bundles: [Scheduled]) -> List<Turn> { replay(Chart.empty().after(founding()), bundles) }

test "two bundles that are fine alone can make a loop, on the later one's date" {
  april = in_month(4, 2, [report("cfo", "cto")])
  june = in_month(6, 1, [report("cto", "cfo")])
  unrelated = in_month(6, 3, [retitle("dev", "Analyst")])
  expect play([april]).size == 1 and play([june]).size == 1
  expect play([june, unrelated, april]) fails Conflict {
    on: Date { month: 6, .. },
    problem: Problem { reason: :reporting_loop, .. },
    bundles: [1],
  }
}

test "a loop is refused even if a later bundle would end it" {
  expect play([
    in_month(4, 1, [report("cto", "dev")]),
    in_month(5, 2, [report("cto", "ceo")]),
  ]) fails Conflict { on: Date { month: 4, .. }, .. }
}

test "an earlier bundle can't take away what a later one needs" {
  hire = in_month(6, 1, [fill("lead", ed)])
  flatten = in_month(4, 2, [close("lead"), report("dev", "cto")])
  expect play([hire, flatten]) fails Conflict {
    problem: Problem { reason: :position_not_open, .. },
    bundles: [1],
    ..,
  }
}

test "neither of two bundles on one day can override the other" {
  expect play([
    in_month(4, 1, [report("dev", "cto")]),
    in_month(4, 2, [report("dev", "cfo")]),
  ]) fails Conflict { problem: Problem { reason: :contradiction, .. }, bundles: [1, 2], .. }
}

test "an opening clashes with an amendment whichever is added, and not with a third bundle" {
  bundles = [
    in_month(4, 1, [samples.open("coo", "hq", "ceo")]),
    in_month(4, 2, [retitle("coo", "Chief")]),
    in_month(4, 3, [retitle("dev", "Analyst")]),
    in_month(5, 4, [retitle("coo", "Head")]),
  ]
  expect bundles.map(added => clash_of_openings([added], bundles)?.bundles else [])
    == [[1, 2], [1, 2], [], []]
}

test "of several clashes the earliest is found, however the bundles are listed" {
  bundles = [
    in_month(6, 1, [samples.open("coo", "hq", "ceo")]),
    in_month(6, 2, [retitle("coo", "Chief")]),
    in_month(5, 3, [samples.open("cio", "hq", "ceo")]),
    in_month(5, 4, [report("cio", "cto")]),
    in_month(4, 5, [retitle("dev", "Analyst")]),
  ]
  expect clash_of_openings(bundles, bundles)?.bundles == [3, 4]
  expect clash_of_openings(bundles.reversed(), bundles)?.bundles == [3, 4]
}

test "each turn has just what changed on its day" {
  turns = play([in_month(5, 1, [close("lead")]), in_month(4, 2, [report("dev", "cto")])])
  expect turns.map(turn => turn.positions.keys()) == [["dev"], ["lead"]]
  expect turns[0].positions["dev"]?.reports_to == "cto" and turns[1].positions["lead"] is none
}

test "dates are played in order, however far apart they are and however they're listed" {
  last = Scheduled {
    id: 1,
    effective_on: Date { year: 9999, month: 12, day: 31 },
    changes: [close("lead")],
  }

  first = Scheduled {
    id: 2,
    effective_on: Date { year: 2, month: 1, day: 1 },
    changes: [report("dev", "cto")],
  }

  expect play([last, first]).map(turn => turn.on.year) == [2, 9999]
  expect play([]).is_empty()
}

// The sample company as it might be read back, in an order that the seed picks.
fn read_back(seed: Int) -> Chart {
  company = Chart.empty().after(founding())
  var rng = random.new(seed)
  var departments = company.departments().keys(), positions = company.positions().keys()
  rng.shuffle(edit departments)
  rng.shuffle(edit positions)
  Chart.of(
    Map.of(departments, code => (code, company.departments()[code])),
    Map.of(positions, code => (code, company.positions()[code])),
  )
}

fn conflict_of(take start: Chart, bundles: [Scheduled]) -> Conflict? {
  _ = replay(start, bundles) catch conflict { return conflict }
  none
}

test "the order in which rows and bundles are read makes no difference to a conflict" (seed: u32) {
  var rng = random.new(seed)
  lists = List.filled_by(1 + rng.below(3), _ => model.any_changes(edit rng))
  var bundles = List<Scheduled>()
  for id, changes in lists {
    bundles.push(in_month(if rng.below(3) == 0 { 5 } else { 4 }, id, changes))
  }

  first = conflict_of(read_back(0), bundles)
  for order in 1..5 {
    rng.shuffle(edit bundles)
    expect conflict_of(read_back(order), bundles) == first
  }
}
