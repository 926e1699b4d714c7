// What differs between the charts of two dates.
import json { Json }
import ./fields { Code }

// A side is null if the department or the position isn't there on that date.
pub data Difference<T> { code: Code, before: T?, after: T? }
pub Difference<T: Json> is Json { writes_null = true }

pub fn differences<T: Equal + Copy>(
  before: Map<Code, T>,
  after: Map<Code, T>,
) -> List<Difference<T>> {
  codes = before.keys() + after.keys().filter(code => not before.has(code))
  codes
    .filter(code => before.get(code) != after.get(code))
    .sorted()
    .map(code => Difference { code, before: before.get(code), after: after.get(code) })
}

test "it lists what came, went or changed, and nothing else" {
  before: Map<Code, Int> = Map.of_pairs([("went", 1), ("stayed", 2), ("changed", 3)])
  after: Map<Code, Int> = Map.of_pairs([("stayed", 2), ("changed", 4), ("came", 5)])
  expect differences(before, after) == [
    Difference { code: "came", before: none, after: 5 },
    Difference { code: "changed", before: 3, after: 4 },
    Difference { code: "went", before: 1, after: none },
  ]
}
