// Who is below a position, and who is above it.
import ./chart { Chart }
import ./fields { Code, PersonId }
import ./loops { is_loop }

spec fn superior(chart: Chart, code: Code) -> Code? { chart.positions().get(code)?.reports_to }

// The person's position and all below it, or nothing if they hold none.
pub fn team_of(chart: Chart, person: PersonId) -> List<Code> {
  claim is_team_of(chart, person, result)

  team_under(chart, chart.position_of(person) else return [])
}

pub spec fn is_team_of(chart: Chart, person: PersonId, team: [Code]) -> Bool {
  head = chart.position_of(person) else return team.size == 0
  is_team_under(chart, head, team)
}

// It has the position `head` and all that report to it, directly or through others, once each. A
// chart has no loops, so the last part leaves room for nobody from outside the team.
spec fn is_team_under(chart: Chart, head: Code, team: [Code]) -> Bool {
  team.has(head)
    and team.all_distinct(code => code)
    and (every boss in team { has_reports_of(chart, boss, team) })
    and every code in team { code == head or reports_into(chart, code, team) }
}

spec fn reports_into(chart: Chart, code: Code, team: [Code]) -> Bool {
  superior(chart, code) is some(boss) and team.has(boss)
}

fn team_under(chart: Chart, head: Code) -> List<Code> {
  claim is_team_under(chart, head, result)

  reports = direct_reports(chart)
  var team: List<Code> = [head], next = 0
  while next < team.size {
    invariant team.has(head) and team.all_distinct(code => code)
    invariant every i in 0..next { has_reports_of(chart, team[i], team) }
    invariant every code in team { code == head or reports_into(chart, code, team[..next]) }

    // The head can't turn up again as someone's report, or the team would be a loop.
    prove not is_loop(chart.positions(), team)
    prove not reports_into(chart, head, team)

    if reports.get(team[next]) is some(direct) { team.extend(direct) }
    next += 1
  }

  team
}

spec fn has_reports_of(chart: Chart, boss: Code, team: [Code]) -> Bool {
  every code: Code {
    if superior(chart, code) == boss { team.has(code) }
  }
}

fn direct_reports(chart: Chart) -> Map<Code, List<Code>> {
  claim every boss, direct in result {
    every code in direct { superior(chart, code) == boss }
  }

  claim every _, direct in result { direct.all_distinct(code => code) }

  claim every code: Code {
    if superior(chart, code) is some(boss) { result.get(boss) is some(direct) and direct.has(code) }
  }

  var reports = Map<Code, List<Code>>()
  positions = chart.positions()
  for code, position in positions {
    invariant every boss, direct in reports {
      direct.all_distinct(each => each)
        and every done in direct { superior(chart, done) == boss and not _rest.has(done) }
    }

    invariant every done: Code {
      if not _rest.has(done) and superior(chart, done) is some(boss) {
        reports.get(boss) is some(direct) and direct.has(done)
      }
    }

    if position.reports_to is some(boss) { reports.get_or_insert(boss, []).push(code) }
  }

  reports
}

// What's planned for the rest of the company makes no difference to who is in a team. Two charts
// give the same one unless the person moves, or a line that leads from or into the team does.
pub proof fn other_lines_are_ignored(
  a: Chart,
  b: Chart,
  person: PersonId,
  in_a: [Code],
  in_b: [Code],
) {
  require is_team_of(a, person, in_a), is_team_of(b, person, in_b)
  require a.position_of(person) == b.position_of(person)
  require every code: Code {
    if in_a.has(code) or reports_into(b, code, in_a) { superior(a, code) == superior(b, code) }
  }

  claim every code: Code { in_a.has(code) == in_b.has(code) }

  // Positions that were in just one of the two would report to each other, in a loop.
  only_a = in_a.filter(code => not in_b.has(code))
  only_b = in_b.filter(code => not in_a.has(code))
  prove not is_loop(a.positions(), only_a)
  prove not is_loop(b.positions(), only_b)
  prove every code in only_a { reports_into(a, code, only_a) }
  prove every code in only_b { reports_into(b, code, only_b) }
  prove only_a.size == 0
  prove only_b.size == 0
}

// `skipped` are the vacant positions on the way up, nearest first.
pub data Escalation { skipped: List<Code>, approver: Code? }

// Finds the nearest filled position above this one. There's none if all of those are vacant.
pub fn escalate(chart: Chart, code: Code) -> Escalation {
  require chart.positions().has(code)
  claim leads_up(chart, code, result.skipped, result.approver)
  claim every vacant in result.skipped { chart.positions().get(vacant)?.holder is none }
  claim if result.approver is some(found) { chart.positions().get(found)?.holder is not none }

  var skipped = List<Code>(), above = chart.positions()[code].reports_to
  while above is some(next) and chart.positions()[next].holder is none {
    invariant leads_up(chart, code, skipped, above)

    skipped.push(next)
    above = chart.positions()[next].reports_to
  }

  Escalation { skipped, approver: above }
}

// The reporting lines go from `start` through each of `path` in turn, and then to `end`.
spec fn leads_up(chart: Chart, start: Code, path: [Code], end: Code?) -> Bool {
  superior(chart, path.last() else start) == end and every i in 0..path.size {
    superior(chart, if i == 0 { start } else { path[i - 1] }) == path[i]
  }
}
