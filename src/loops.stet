// Finds reporting loops.
import ./fields { Code }
import ./sketch { Position }

pub type Positions = Map<Code, Position>

// Each of these positions reports to one of them, so following the lines never reaches the top.
pub spec fn is_loop(positions: Positions, ring: [Code]) -> Bool {
  ring.size > 0 and every code in ring {
    positions.get(code) is some(position) and position.reports_to is some(boss) and ring.has(boss)
  }
}

pub spec fn is_outside_loops(positions: Positions, code: Code) -> Bool {
  every ring: List<Code> {
    if is_loop(positions, ring) { not ring.has(code) }
  }
}

// Returns a loop that one of `starts` is in or leads to. Each position in it reports to the next,
// and the last to the first. No line is followed twice, however deep the chart is.
pub fn find_loop(positions: Positions, starts: [Code]) -> List<Code>? {
  claim if result is some(ring) { is_loop(positions, ring) }
  claim if result is none {
    every start in starts { is_outside_loops(positions, start) }
  }

  var cleared = Set<Code>()
  for start in starts {
    // This is why a climb may stop at a position that an earlier one passed.
    invariant every code in cleared { is_outside_loops(positions, code) }

    match climb(positions, start, cleared) {
      :looped(ring) => return ring
      :ended(path) => cleared.extend(path)
    }
  }

  none
}

type Climb = looped(List<Code>) | ended(List<Code>)

// Follows the lines up from `start`, until they end, repeat or reach a position that's cleared.
fn climb(positions: Positions, start: Code, cleared: Set<Code>) -> Climb {
  proved require every code in cleared { is_outside_loops(positions, code) }
  claim if result is :looped(ring) { is_loop(positions, ring) }
  claim if result is :ended(path) {
    is_outside_loops(positions, start) and every code in path { is_outside_loops(positions, code) }
  }

  var path = List<Code>(), places = Map<Code, Int>(), here = start
  while not cleared.has(here) {
    invariant every code, place in places { 0 <= place < path.size and path[place] == code }
    invariant every i in 0..path.size {
      positions.get(path[i]) is some(position)
        and position.reports_to == if i + 1 < path.size { path[i + 1] } else { here }
    }

    invariant if is_outside_loops(positions, here) {
      is_outside_loops(positions, start)
        and every code in path { is_outside_loops(positions, code) }
    }

    if places.get(here) is some(place) { return :looped(copy path[place..]) }
    position = positions.get(here) else break
    boss = position.reports_to else break
    places[here] = path.size
    path.push(here)
    here = boss
  }

  :ended(path)
}

// If there was no loop before, a new one has to pass through a position that has changed.
pub proof fn none_is_new(before: Positions, now: Positions, changed: [Code]) {
  require every ring: List<Code> { not is_loop(before, ring) }
  require every code: Code { changed.has(code) or now.get(code) == before.get(code) }
  require every code in changed { is_outside_loops(now, code) }
  claim every ring: List<Code> { not is_loop(now, ring) }
}
