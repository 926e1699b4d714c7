// Who is below a position, and who is above it.
import ./chart { Chart }
import ./fields { Code, PersonId }

spec fn superior(chart: Chart, code: Code) -> Code? { chart.positions().get(code)?.reports_to }

pub fn team_of(chart: Chart, person: PersonId) -> List<Code> {
  team_under(chart, chart.position_of(person) else return [])
}

// The position `head`, and all that report to it, directly or through others.
fn team_under(chart: Chart, head: Code) -> List<Code> {
  claim result.has(head)

  // A chart has no loops, so this leaves room for nobody from outside the team.
  claim every code in result {
    code == head or superior(chart, code) is some(boss) and result.has(boss)
  }

  reports = chart.positions().keys().group_by(code => chart.positions()[code].reports_to)
  var team: List<Code> = [head], next = 0
  while next < team.size {
    if reports.get(some(team[next])) is some(direct) { team.extend(direct) }
    next += 1
  }

  team
}

// `skipped` are the vacant positions on the way up, nearest first.
pub data Escalation { skipped: List<Code>, approver: Code? }

// Finds the nearest filled position above this one. There's none if all of those are vacant.
pub fn escalate(chart: Chart, code: Code) -> Escalation {
  require chart.positions().has(code)
  claim leads_up(chart, code, result.skipped, result.approver)
  claim every vacant in result.skipped { chart.positions().get(vacant)?.holder is none }
  claim if result.approver is some(found) { chart.positions().get(found)?.holder is not none }

  var skipped = List<Code>(), above = chart.positions()[code].reports_to
  while above is some(next) and chart.positions()[next].holder is none {
    invariant leads_up(chart, code, skipped, above)

    skipped.push(next)
    above = chart.positions()[next].reports_to
  }

  Escalation { skipped, approver: above }
}

// The reporting lines go from `start` through each of `path` in turn, and then to `end`.
spec fn leads_up(chart: Chart, start: Code, path: [Code], end: Code?) -> Bool {
  superior(chart, path.last() else start) == end and every i in 0..path.size {
    superior(chart, if i == 0 { start } else { path[i - 1] }) == path[i]
  }
}
