// Why some changes can't take effect.
import json { Json }
import ./change { Subject }
import ./fields { Code, PersonId }

pub table Reason          | message: Str {
  department_already_open | "The department is already open."
  department_not_open     | "The department isn't open on that date."
  position_already_open   | "The position is already open."
  position_not_open       | "The position isn't open on that date."
  position_filled         | "Someone still holds the position."
  not_the_holder          | "The person doesn't hold the position."
  holds_two_positions     | "The person would hold two positions."
  superior_not_open       | "The first position would report to the second, which isn't open on that date."
  reporting_loop          | "These positions would report to each other in a loop."
  contradiction           | "One change would undo another that takes effect on the same date."
}

pub Reason is Json

// The other fields say what the reason is about.
pub data Problem {
  reason: Reason,
  department: Code? = none,
  positions: List<Code> = [],
  person: PersonId? = none,
}

pub fn Problem.about(subject: Subject, reason: Reason) -> Problem {
  match subject {
    :department(code) => Problem { reason, department: code }
    :position(code) => Problem { reason, positions: [code] }
  }
}

pub fn Problem.subjects(self) -> Set<Subject> {
  var subjects = Set.of(@positions.map(code => Subject.position(code)))
  if @department is some(code) { subjects.add(Subject.department(code)) }
  subjects
}
