// The days on which a position is in someone's team. It follows one position's reporting lines up,
// since a whole chart for each date would cost too much.
import error
import sql { Row }
import time { Date }
import ./chart { Chart }
import ./fields { Code, PersonId, earlier }
import ./spans { Span }
import ./teams

// The part of a position's row that decides whose team it's in.
pub data Link is Row { code: Code, span: Span, reports_to: Code?, holder: PersonId? }

spec fn agree(links: [Link], chart: Chart, day: Date) -> Bool {
  every link in links {
    if link.span.covers(day) {
      chart.positions().get(link.code) is some(position)
        and position.reports_to == link.reports_to
        and position.holder == link.holder
    }
  }
}

// `is_in_team` is what the manager's team would show that day, in any chart that has these links.
pub spec fn is_settled(
  links: [Link],
  code: Code,
  manager: PersonId,
  day: Date,
  is_in_team: Bool,
) -> Bool {
  every chart: Chart {
    every team: List<Code> {
      if agree(links, chart, day) and teams.is_team_of(chart, manager, team) {
        team.has(code) == is_in_team
      }
    }
  }
}

// The answer stays the same at least until the day before `ends_on`, or forever if that's none.
pub data Standing { is_in_team: Bool, ends_on: Date? }

pub fn standing(
  by_code: Map<Code, List<Link>>,
  code: Code,
  manager: PersonId,
  day: Date,
  links: ProofOnly<[Link]>,
) -> Standing {
  proved require every key, group in by_code {
    every link in group { link.code == key and links.has(link) }
  }

  claim if succeeds { is_before(day, result.ends_on) }
  claim if succeeds {
    every later: Date {
      if day <= later and is_before(later, result.ends_on) {
        is_settled(links, code, manager, later, result.is_in_team)
      }
    }
  }

  var next = code, ends_on: Date? = none
  for _ in 0..by_code.size {
    invariant is_before(day, ends_on)
    invariant every later: Date {
      every chart: Chart {
        every team: List<Code> {
          if day <= later
              and is_before(later, ends_on)
              and agree(links, chart, later)
              and teams.is_team_of(chart, manager, team) {
            team.has(code) == team.has(next)
          }
        }
      }
    }

    link = (by_code.get(next) else break).first_where(each => each.span.covers(day)) else break
    ends_on = earlier(ends_on, link.span.ends_on)
    if link.holder == manager { return Standing { is_in_team: true, ends_on } }
    next = link.reports_to else return Standing { is_in_team: false, ends_on }
  }

  fail error.other("the rows for {day} are damaged: a reporting line loops or leads nowhere")
}

spec fn is_before(day: Date, end: Date?) -> Bool { not (end is some(date) and date <= day) }
