import ./samples { april, clerk }

fn held(holder: Int?, from: Int, until: Int?) -> Spell {
  Spell { span: april(from, until), value: clerk("a", holder).details }
}

expect of_rows([]) == []

test "rows that say the same are joined in any order, but not across a gap or a change" {
  expect of_rows([clerk("a", 1, 9, none), clerk("a", 1, 1, 5), clerk("a", 1, 5, 9)])
    == [held(1, 1, none)]
  expect of_rows([clerk("a", 1, 10, 20), clerk("a", 1, 1, 9)]) == [held(1, 1, 9), held(1, 10, 20)]

  away_for_a_day = [clerk("a", 1, 1, 9), clerk("a", none, 9, 10), clerk("a", 1, 10, none)]
  expect of_rows(away_for_a_day) == [held(1, 1, 9), held(none, 9, 10), held(1, 10, none)]
}
