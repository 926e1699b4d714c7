// The days on which a position is in someone's team. It follows one position's reporting lines up,
// since a whole chart for each date would cost too much.
import error
import sql { Row }
import time { Date }
import ./chart { Chart }
import ./dated_rows { PositionRow }
import ./fields { Code, PersonId, earlier }
import ./spans { Span }
import ./spells { count_on, say }
import ./teams

// The part of a position's row that decides whose team it's in.
pub data Link is Row { code: Code, span: Span, reports_to: Code?, holder: PersonId? }

spec fn agree(links: [Link], chart: Chart, day: Date) -> Bool {
  every link in links {
    if link.span.covers(day) {
      chart.positions().get(link.code) is some(position)
        and position.reports_to == link.reports_to
        and position.holder == link.holder
    }
  }
}

// `is_in_team` is what the manager's team would show that day, in any chart that has these links.
spec fn is_settled(
  links: [Link],
  code: Code,
  manager: PersonId,
  day: Date,
  is_in_team: Bool,
) -> Bool {
  every chart: Chart {
    every team: List<Code> {
      if agree(links, chart, day) and teams.is_team_of(chart, manager, team) {
        team.has(code) == is_in_team
      }
    }
  }
}

spec fn may_be_seen(part: PositionRow, links: [Link], manager: PersonId, today: Date) -> Bool {
  every day: Date {
    if today <= day and part.span.covers(day) { is_settled(links, part.code, manager, day, true) }
  }
}

spec fn is_hidden(
  row: PositionRow,
  day: Date,
  links: [Link],
  manager: PersonId,
  today: Date,
) -> Bool {
  is_settled(links, row.code, manager, max(day, today), false)
}

spec fn is_part_of(part: PositionRow, whole: PositionRow) -> Bool {
  part.code == whole.code and part.details == whole.details and every day: Date {
    if part.span.covers(day) { whole.span.covers(day) }
  }
}

// Cuts out of `rows` each day after today on which their position isn't in the manager's team.
// `links` has to have all that hold today or later.
pub fn visible_parts(
  rows: [PositionRow],
  links: [Link],
  manager: PersonId,
  today: Date,
) -> List<PositionRow> {
  // A manager never sees a plan for a position on a day when it isn't in their team.
  claim if succeeds {
    every part in result { may_be_seen(part, links, manager, today) }
  }

  // A day is only left out if the position is outside the team then, or today for a day in the
  // past.
  claim if succeeds {
    every row in rows {
      every day: Date {
        if row.span.covers(day) {
          say(result, day, row.details) or is_hidden(row, day, links, manager, today)
        }
      }
    }
  }

  // The parts say nothing that the rows don't, and don't overlap unless those do.
  claim if succeeds {
    every part in result {
      any row in rows { is_part_of(part, row) }
    }
  }

  claim if succeeds {
    every day: Date { count_on(result, day) <= count_on(rows, day) }
  }

  by_code = links.group_by(link => link.code)
  var parts = List<PositionRow>()
  for at, row in rows {
    invariant every part in parts { may_be_seen(part, links, manager, today) }
    invariant every part in parts {
      any whole in rows { is_part_of(part, whole) }
    }

    invariant every day: Date { count_on(parts, day) <= count_on(rows[..at], day) }
    invariant every done in rows[..at] {
      every day: Date {
        if done.span.covers(day) {
          say(parts, day, done.details) or is_hidden(done, day, links, manager, today)
        }
      }
    }

    if row.span.has_ended_by(today) {
      parts.push(row)
      continue
    }

    var starts_on = row.span.starts_on
    loop {
      invariant row.span.covers(starts_on) and row.span.covers(max(starts_on, today))
      invariant every part in parts { may_be_seen(part, links, manager, today) }
      invariant every part in parts {
        any whole in rows { is_part_of(part, whole) }
      }

      invariant every day: Date {
        count_on(parts, day)
          <= count_on(rows[..at], day) + if row.span.starts_on <= day < starts_on { 1 } else { 0 }
      }

      invariant every done in rows[..at] {
        every day: Date {
          if done.span.covers(day) {
            say(parts, day, done.details) or is_hidden(done, day, links, manager, today)
          }
        }
      }

      invariant every day: Date {
        if row.span.starts_on <= day < starts_on {
          say(parts, day, row.details) or is_hidden(row, day, links, manager, today)
        }
      }

      found = standing(by_code, row.code, manager, max(starts_on, today), proof_only(links))
      ends_on = earlier(found.ends_on, row.span.ends_on)
      if found.is_in_team {
        parts.push(PositionRow { ..row, span: Span { starts_on, ends_on } })
      }

      if ends_on == row.span.ends_on { break }
      starts_on = ends_on else panic("only an end that has a date is earlier than another")
    }
  }

  parts
}

// The answer stays the same at least until the day before `ends_on`, or forever if that's none.
data Standing { is_in_team: Bool, ends_on: Date? }

fn standing(
  by_code: Map<Code, List<Link>>,
  code: Code,
  manager: PersonId,
  day: Date,
  links: ProofOnly<[Link]>,
) -> Standing {
  proved require every key, group in by_code {
    every link in group { link.code == key and links.has(link) }
  }

  claim if succeeds { is_before(day, result.ends_on) }
  claim if succeeds {
    every later: Date {
      if day <= later and is_before(later, result.ends_on) {
        is_settled(links, code, manager, later, result.is_in_team)
      }
    }
  }

  var next = code, ends_on: Date? = none
  for _ in 0..by_code.size {
    invariant is_before(day, ends_on)
    invariant every later: Date {
      every chart: Chart {
        every team: List<Code> {
          if day <= later
              and is_before(later, ends_on)
              and agree(links, chart, later)
              and teams.is_team_of(chart, manager, team) {
            team.has(code) == team.has(next)
          }
        }
      }
    }

    link = (by_code.get(next) else break).first_where(each => each.span.covers(day)) else break
    ends_on = earlier(ends_on, link.span.ends_on)
    if link.holder == manager { return Standing { is_in_team: true, ends_on } }
    next = link.reports_to else return Standing { is_in_team: false, ends_on }
  }

  fail error.other("the rows for {day} are damaged: a reporting line loops or leads nowhere")
}

spec fn is_before(day: Date, end: Date?) -> Bool { not (end is some(date) and date <= day) }
