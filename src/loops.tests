fn lines(pairs: [(Code, Code)]) -> Positions {
  Map.of(pairs, ((code, boss)) => {
    (code, Position { title: "Clerk", department: "hq", reports_to: boss, holder: none })
  })
}

expect find_loop(lines([("a", "b"), ("b", "top"), ("c", "b")]), ["a", "c"]) is none
expect find_loop(lines([("a", "a")]), ["a"]) is some(["a"])

// The position that only leads to the loop isn't part of it.
expect find_loop(lines([("a", "b"), ("b", "c"), ("c", "b")]), ["a"]) is some(["b", "c"])
