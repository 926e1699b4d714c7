// Who is below a position, and who is above it.
import ./chart { Chart }
import ./fields { Code, PersonId }

spec fn superior(chart: Chart, code: Code) -> Code? { chart.positions().get(code)?.reports_to }

pub fn team_of(chart: Chart, person: PersonId) -> List<Code> {
  team_under(chart, chart.position_of(person) else return [])
}

// The position `head`, and all that report to it, directly or through others.
fn team_under(chart: Chart, head: Code) -> List<Code> {
  claim result.has(head)
  claim every boss in result { has_reports_of(chart, boss, result) }

  // A chart has no loops, so this leaves room for nobody from outside the team.
  claim every code in result {
    code == head or superior(chart, code) is some(boss) and result.has(boss)
  }

  reports = direct_reports(chart)
  var team: List<Code> = [head], next = 0
  while next < team.size {
    if reports.get(team[next]) is some(direct) { team.extend(direct) }
    next += 1
  }

  team
}

spec fn has_reports_of(chart: Chart, boss: Code, team: [Code]) -> Bool {
  every code: Code {
    if superior(chart, code) == boss { team.has(code) }
  }
}

fn direct_reports(chart: Chart) -> Map<Code, List<Code>> {
  claim every boss, direct in result {
    every code in direct { superior(chart, code) == boss }
  }

  claim every code: Code {
    if superior(chart, code) is some(boss) { result.get(boss) is some(direct) and direct.has(code) }
  }

  var reports = Map<Code, List<Code>>()
  for code, position in chart.positions() {
    if position.reports_to is some(boss) { reports.get_or_insert(boss, []).push(code) }
  }

  reports
}

// `skipped` are the vacant positions on the way up, nearest first.
pub data Escalation { skipped: List<Code>, approver: Code? }

// Finds the nearest filled position above this one. There's none if all of those are vacant.
pub fn escalate(chart: Chart, code: Code) -> Escalation {
  require chart.positions().has(code)
  claim leads_up(chart, code, result.skipped, result.approver)
  claim every vacant in result.skipped { chart.positions().get(vacant)?.holder is none }
  claim if result.approver is some(found) { chart.positions().get(found)?.holder is not none }

  var skipped = List<Code>(), above = chart.positions()[code].reports_to
  while above is some(next) and chart.positions()[next].holder is none {
    invariant leads_up(chart, code, skipped, above)

    skipped.push(next)
    above = chart.positions()[next].reports_to
  }

  Escalation { skipped, approver: above }
}

// The reporting lines go from `start` through each of `path` in turn, and then to `end`.
spec fn leads_up(chart: Chart, start: Code, path: [Code], end: Code?) -> Bool {
  superior(chart, path.last() else start) == end and every i in 0..path.size {
    superior(chart, if i == 0 { start } else { path[i - 1] }) == path[i]
  }
}
