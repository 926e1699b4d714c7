import ./samples { april, in_april }

expect april(1, 2).last_day() == in_april(1)
expect april(1, none).last_day() is none

test "a span has its first day, and not its end" {
  expect [4, 5, 8, 9].map(day => april(5, 9).covers(in_april(day))) == [false, true, true, false]
  expect april(5, none).covers(in_april(30))
  expect [(1, 4), (1, 5), (8, 20), (9, 20)].map(
    ((from, to)) => april(5, 9).overlaps(in_april(from), in_april(to))
  ) == [false, true, true, false]
}

test "two spans that only touch share no day" {
  expect april(1, 5).shared_with(april(5, none)) is none
  expect april(1, 6).shared_with(april(5, none)) == april(5, 6)
  expect april(5, none).shared_with(april(1, none)) == april(5, none)
}
