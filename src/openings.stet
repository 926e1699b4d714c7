// A bundle may amend what it opens. Another bundle of the same date may not, since part of the
// first would then never take effect.
import ./change { Change, Move, NewPosition, NewTitle, ReportingLine }
import ./fields { Code }

// Something that an opening sets, and that one other kind of change can set too.
type Detail = name(Code) | title(Code) | department(Code) | superior(Code)

fn detail_set_by(change: Change) -> Detail? {
  match change {
    :rename_department(new) => :name(new.department)
    :retitle_position(new) => :title(new.position)
    :move_position(new) => :department(new.position)
    :set_reporting_line(new) => :superior(new.position)
    else => none
  }
}

// The details that bundles open with and don't amend, each as the change that would restate it.
pub type Openings { details: Map<Detail, Change> }

pub fn Openings.new() -> Openings { Openings { details: Map() } }

// Adds those of one bundle.
pub fn Openings.add(edit self, changes: [Change]) {
  var own = Map<Detail, Change>()
  for change in changes {
    match change {
      :open_department(new) => own[:name(new.department)] = :rename_department(new)
      :open_position(new) => {
        NewPosition { position, title, department, reports_to } = new
        own[:title(position)] = :retitle_position(NewTitle { position, title })
        own[:department(position)] = :move_position(Move { position, department })
        own[:superior(position)] = :set_reporting_line(ReportingLine { position, reports_to })
      }
      else => {}
    }
  }

  for amended in changes.filter_map(detail_set_by) { _ = own.swap_remove(amended) }
  for detail, same in own { @details[detail] = same }
}

pub fn Openings.are_overridden_by(self, change: Change) -> Bool {
  detail_set_by(change) is some(detail) and @details.get(detail) is some(same) and change != same
}
