// Which of a code's rows a caller's history is made from. A planner gets them all. A manager gets:
// - none, unless the code's position is in their team today
// - that position's whole past, but nothing of an earlier one that had the same code
// - only those later days on which it's in their team
// The rows are cut before they're joined into spells, so that not even a spell's end tells of
// another team's plans.
import time { Date }
import server/db { Tx }
import ./access { Viewer }
import ./dated_rows { PositionRow }
import ./fields { Code, PersonId, earlier }
import ./membership { Link, is_settled }
import ./row_store
import ./spans { Span }
import ./spells { count_on, say }

pub fn rows_for(edit tx: Tx, viewer: Viewer, code: Code) -> List<PositionRow> {
  claim if succeeds and viewer.sees_everyone {
    any row_store.of_position(_, asked) returned saved { asked == code and result == saved }
  }

  claim if succeeds and not viewer.sees_everyone and not result.is_empty() {
    any visible_parts(given, links, manager, today) returned parts {
      result == parts
        and viewer.person == manager
        and (any part in parts { part.span.covers(today) })
        and (any fields.today() returned now { now == today })
        and (any row_store.of_position(_, asked) returned saved {
          asked == code
            and given == saved.filter(row => row.span.starts_on >= last_opening(saved, today))
        })
        and any row_store.links_from(_, day) returned stored { day == today and links == stored }
    }
  }

  // A manager is shown nothing of an earlier position, since the code has been open ever since each
  // day that they're shown.
  claim if succeeds and not viewer.sees_everyone {
    every part in result {
      any row_store.of_position(_, _) returned saved {
        any fields.today() returned today { is_open_throughout(saved, part.span.starts_on, today) }
      }
    }
  }

  saved = row_store.of_position(edit tx, code)
  if viewer.sees_everyone { return saved }

  me = viewer.person else return []
  today = fields.today()
  opened = last_opening(saved, today)
  current = saved.filter(row => row.span.starts_on >= opened)
  parts = visible_parts(current, row_store.links_from(edit tx, today), me, today)
  if parts.any(part => part.span.covers(today)) { parts } else { [] }
}

// ## The past

// On each day from `first` until the day before `end`.
spec fn is_open_throughout(rows: [PositionRow], first: Date, end: Date) -> Bool {
  every day: Date {
    if first <= day < end {
      any row in rows { row.span.covers(day) }
    }
  }
}

// The day on which the position that's open today opened. A code is closed for at least a day
// between two positions, so any row that starts before then is of an earlier one.
fn last_opening(rows: [PositionRow], today: Date) -> Date {
  claim result <= today and is_open_throughout(rows, result, today)
  claim every row in rows {
    if row.span.starts_on < result { row.span.ends_on is some(end) and end < result }
  }

  newest_last = rows.sorted_by(row => row.span.starts_on)
  var opened = today
  for at, row in reverse newest_last {
    invariant every later in newest_last[at..] {
      if later.span.starts_on < opened { later.span.ends_on is some(end) and end < opened }
    }

    if not (row.span.ends_on is some(end) and end < opened) {
      opened = min(opened, row.span.starts_on)
    }
  }

  opened
}

// ## The later days

spec fn may_be_seen(part: PositionRow, links: [Link], manager: PersonId, today: Date) -> Bool {
  every day: Date {
    if today <= day and part.span.covers(day) { is_settled(links, part.code, manager, day, true) }
  }
}

spec fn is_hidden(
  row: PositionRow,
  day: Date,
  links: [Link],
  manager: PersonId,
  today: Date,
) -> Bool {
  is_settled(links, row.code, manager, max(day, today), false)
}

spec fn is_part_of(part: PositionRow, whole: PositionRow) -> Bool {
  part.code == whole.code and part.details == whole.details and every day: Date {
    if part.span.covers(day) { whole.span.covers(day) }
  }
}

// Cuts out of `rows` each day after today on which their position isn't in the manager's team.
// `links` has to have all that hold today or later.
fn visible_parts(
  rows: [PositionRow],
  links: [Link],
  manager: PersonId,
  today: Date,
) -> List<PositionRow> {
  // A manager never sees a plan for a position on a day when it isn't in their team.
  claim if succeeds {
    every part in result { may_be_seen(part, links, manager, today) }
  }

  // A day is only left out if the position is outside the team then, or today for a day in the
  // past.
  claim if succeeds {
    every row in rows {
      every day: Date {
        if row.span.covers(day) {
          say(result, day, row.details) or is_hidden(row, day, links, manager, today)
        }
      }
    }
  }

  // The parts say nothing that the rows don't, and don't overlap unless those do.
  claim if succeeds {
    every part in result {
      any row in rows { is_part_of(part, row) }
    }
  }

  claim if succeeds {
    every day: Date { count_on(result, day) <= count_on(rows, day) }
  }

  by_code = links.group_by(link => link.code)
  var parts = List<PositionRow>()
  for at, row in rows {
    invariant every part in parts { may_be_seen(part, links, manager, today) }
    invariant every part in parts {
      any whole in rows { is_part_of(part, whole) }
    }

    invariant every day: Date { count_on(parts, day) <= count_on(rows[..at], day) }
    invariant every done in rows[..at] {
      every day: Date {
        if done.span.covers(day) {
          say(parts, day, done.details) or is_hidden(done, day, links, manager, today)
        }
      }
    }

    if row.span.has_ended_by(today) {
      parts.push(row)
      continue
    }

    var starts_on = row.span.starts_on
    loop {
      invariant row.span.covers(starts_on) and row.span.covers(max(starts_on, today))
      invariant every part in parts { may_be_seen(part, links, manager, today) }
      invariant every part in parts {
        any whole in rows { is_part_of(part, whole) }
      }

      invariant every day: Date {
        count_on(parts, day)
          <= count_on(rows[..at], day) + if row.span.starts_on <= day < starts_on { 1 } else { 0 }
      }

      invariant every done in rows[..at] {
        every day: Date {
          if done.span.covers(day) {
            say(parts, day, done.details) or is_hidden(done, day, links, manager, today)
          }
        }
      }

      invariant every day: Date {
        if row.span.starts_on <= day < starts_on {
          say(parts, day, row.details) or is_hidden(row, day, links, manager, today)
        }
      }

      found =
        membership.standing(by_code, row.code, manager, max(starts_on, today), proof_only(links))
      ends_on = earlier(found.ends_on, row.span.ends_on)
      if found.is_in_team {
        parts.push(PositionRow { ..row, span: Span { starts_on, ends_on } })
      }

      if ends_on == row.span.ends_on { break }
      starts_on = ends_on else panic("only an end that has a date is earlier than another")
    }
  }

  parts
}
