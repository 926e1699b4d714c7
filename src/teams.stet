// Who is below a position, and who is above it.
import ./chart { Chart }
import ./fields { Code, PersonId }

spec fn superior(chart: Chart, code: Code) -> Code? { chart.positions().get(code)?.reports_to }

pub fn team_of(chart: Chart, person: PersonId) -> List<Code> {
  team_under(chart, chart.position_of(person) else return [])
}

// The position `head`, and all that report to it, directly or through others.
fn team_under(chart: Chart, head: Code) -> List<Code> {
  claim result.has(head)

  // A chart has no loops, so this leaves room for nobody from outside the team.
  claim every code in result {
    code == head or superior(chart, code) is some(boss) and result.has(boss)
  }

  reports = chart.positions().keys().group_by(code => chart.positions()[code].reports_to)
  var team: List<Code> = [head], next = 0
  while next < team.size {
    if reports.get(some(team[next])) is some(direct) { team.extend(direct) }
    next += 1
  }

  team
}
