import ./samples { april, clerk, in_april }

fn held(holder: Int?, from: Int, until: Int?) -> Spell {
  Spell { span: april(from, until), value: clerk("a", holder).details }
}

expect of_rows([]) == []

test "rows that say the same are joined in any order, but not across a gap or a change" {
  expect of_rows([clerk("a", 1, 9, none), clerk("a", 1, 1, 5), clerk("a", 1, 5, 9)])
    == [held(1, 1, none)]
  expect of_rows([clerk("a", 1, 10, 20), clerk("a", 1, 1, 9)]) == [held(1, 1, 9), held(1, 10, 20)]

  away_for_a_day = [clerk("a", 1, 1, 9), clerk("a", none, 9, 10), clerk("a", 1, 10, none)]
  expect of_rows(away_for_a_day) == [held(1, 1, 9), held(none, 9, 10), held(1, 10, none)]
}

test "a position's opening is found in any order, and not across a day when its code was closed" {
  rows = [
    clerk("a", 1, 10, 15),
    clerk("a", 2, 1, 4),
    clerk("a", 3, 16, none),
    clerk("a", none, 5, 10),
  ]
  expect [1, 3, 5, 9, 10, 14, 16, 30].map(day => Int(last_opening(rows, in_april(day)).day))
    == [1, 1, 5, 5, 5, 5, 16, 16]
}
