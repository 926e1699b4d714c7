// Counts a department's people, and those who came and went.
import json { Json }
import sql { Row }
import time { Date }
import ./fields { Code }

// An unbroken time that one person spends in one department, whichever of its positions they hold.
// `ends_on` is the first day that they aren't there.
pub data Stint is Row { department: Code, starts_on: Date, ends_on: Date? }
  where if ends_on is some(end) { starts_on < end }

pub data Tally is Json { starting: Int, arrivals: Int, departures: Int, ending: Int }

pub spec fn Tally.adds_up(self) -> Bool { @starting + @arrivals - @departures == @ending }

// A change takes effect at the start of its day. So one on `from` is already in `starting`, and one
// on `to` is counted as an arrival or a departure.
pub fn tally(stints: [Stint], from: Date, to: Date) -> Tally {
  proved require from <= to
  claim result.adds_up()

  // Each number is counted by itself, and none is worked out from the others.
  Tally {
    starting: stints.count(stint => stint.covers(from)),
    arrivals: stints.count(stint => from < stint.starts_on <= to),
    departures: stints.count(stint => stint.ends_on is some(end) and from < end <= to),
    ending: stints.count(stint => stint.covers(to)),
  }
}

fn Stint.covers(self, day: Date) -> Bool {
  @starts_on <= day and not (@ends_on is some(end) and end <= day)
}
