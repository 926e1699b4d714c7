// The days on which a position is in someone's team. It follows one position's reporting lines up,
// since a whole chart for each date would cost too much.
import error
import sql { Row }
import time { Date }
import ./fields { Code, PersonId }
import ./history { PositionRecord }

// The part of a position's record that decides whose team it's in.
pub data Link is Row {
  code: Code,
  starts_on: Date,
  ends_on: Date?,
  reports_to: Code?,
  holder: PersonId?,
}

fn Link.covers(self, day: Date) -> Bool {
  @starts_on <= day and not (@ends_on is some(end) and end <= day)
}

// Cuts out of `records` each day after today on which their position isn't in the manager's team.
// `links` has to have all that hold today or later.
pub fn visible_parts(
  records: [PositionRecord],
  links: [Link],
  manager: PersonId,
  today: Date,
) -> List<PositionRecord> {
  by_code = links.group_by(link => link.code)
  var parts = List<PositionRecord>()
  for record in records {
    if record.ends_on is some(end) and end <= today {
      parts.push(record)
      continue
    }

    var starts_on = record.starts_on
    loop {
      found = standing(by_code, record.code, manager, max(starts_on, today))
      ends_on = earlier(found.ends_on, record.ends_on)
      if found.is_in_team { parts.push(PositionRecord { ..record, starts_on, ends_on }) }
      if ends_on == record.ends_on { break }
      starts_on = ends_on else panic("only an end that has a date is earlier than another")
    }
  }

  parts
}

// The answer stays the same at least until the day before `ends_on`, or forever if that's none.
data Standing { is_in_team: Bool, ends_on: Date? }

fn standing(by_code: Map<Code, List<Link>>, code: Code, manager: PersonId, day: Date) -> Standing {
  var next = code, ends_on: Date? = none
  for _ in 0..by_code.size {
    link = (by_code.get(next) else break).first_where(each => each.covers(day)) else break
    ends_on = earlier(ends_on, link.ends_on)
    if link.holder == manager { return Standing { is_in_team: true, ends_on } }
    next = link.reports_to else return Standing { is_in_team: false, ends_on }
  }

  fail error.other("the records for {day} are damaged: a reporting line loops or leads nowhere")
}

// None is later than any date.
fn earlier(first: Date?, second: Date?) -> Date? {
  (some(a), some(b)) = (first, second) else return first else second
  min(a, b)
}
