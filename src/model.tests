// A slow, plain version of the rules, to compare the server with. It starts from nothing for each
// question, checks every position on every day, and calls none of the server's functions.
import random
import ./change { Change }
import ./fields { Code }
import ./samples

pub data Post { title: Text, department: Text, boss: Text?, holder: Int? }
pub data Company { departments: Map<Text, Text> = Map(), posts: Map<Text, Post> = Map() }
pub data Plan { id: Int, day: Int, changes: List<Change> }

// It's none if the plans don't make sense on that day or an earlier one.
pub fn company_on(plans: [Plan], last_day: Int) -> Company? {
  var company = Company {}
  for day in 0..=last_day {
    changes = plans.filter(plan => plan.day == day).flat_map(plan => plan.changes)
    if changes.any(a => changes.any(b => contradicts(a, b))) { return none }
    for pass in Pass.all {
      for change in changes {
        if not company.apply(pass, change) { return none }
      }
    }

    if not company.makes_sense() { return none }
  }

  company
}

// Whether one of two changes on the same day would never be seen.
fn contradicts(first: Change, second: Change) -> Bool {
  match (first, second) {
    (:open_department(a), :close_department(b)) => a.department == b.department
    (:rename_department(a), :rename_department(b)) => a.department == b.department and a != b
    (:open_position(a), :close_position(b)) => a.position == b.position
    (:retitle_position(a), :retitle_position(b)) => a.position == b.position and a != b
    (:move_position(a), :move_position(b)) => a.position == b.position and a != b
    (:set_reporting_line(a), :set_reporting_line(b)) => a.position == b.position and a != b
    (:rename_department(a), :close_department(b)) => a.department == b.department
    (:retitle_position(a), :close_position(b)) => a.position == b.position
    (:move_position(a), :close_position(b)) => a.position == b.position
    (:set_reporting_line(a), :close_position(b)) => a.position == b.position
    (:fill_position(a), :vacate_position(b)) => a == b
    else => false
  }
}

// Whether `rival` changes what `opener` opens with on the same day, in a way that `opener` doesn't.
pub fn overrides(rival: Plan, opener: Plan) -> Bool {
  rival.day == opener.day and rival.changes.any(change => {
    not opener.changes.has(change) and opener.changes.any(opening => amends(change, opening))
  })
}

fn amends(change: Change, opening: Change) -> Bool {
  match (change, opening) {
    (:rename_department(a), :open_department(b)) => a.department == b.department and a != b
    (:retitle_position(a), :open_position(b)) => a.position == b.position and a.title != b.title
    (:move_position(a), :open_position(b)) =>
      a.position == b.position and a.department != b.department
    (:set_reporting_line(a), :open_position(b)) =>
      a.position == b.position and a.reports_to != b.reports_to
    else => false
  }
}

type Pass = opening | altering | filling | closing

// Returns false if the change can't be made.
fn Company.apply(edit self, pass: Pass, change: Change) -> Bool {
  match (pass, change) {
    (:opening, :open_department(new)) => {
      if @departments.has(new.department) { return false }
      @departments[new.department] = new.name
    }
    (:opening, :open_position(new)) => {
      if @posts.has(new.position) { return false }
      @posts[new.position] = Post {
        title: new.title,
        department: new.department,
        boss: new.reports_to,
        holder: none,
      }
    }
    (:altering, :rename_department(new)) => {
      edit name = @departments.get(new.department) else return false
      name = new.name
    }
    (:altering, :retitle_position(new)) => {
      edit post = @posts.get(new.position) else return false
      post.title = new.title
    }
    (:altering, :move_position(new)) => {
      edit post = @posts.get(new.position) else return false
      post.department = new.department
    }
    (:altering, :set_reporting_line(new)) => {
      edit post = @posts.get(new.position) else return false
      post.boss = new.reports_to
    }
    (:altering, :vacate_position(seat)) => {
      edit post = @posts.get(seat.position) else return false
      return post.holder.take() == seat.person
    }
    (:filling, :fill_position(seat)) => {
      edit post = @posts.get(seat.position) else return false
      return replace(edit post.holder, seat.person) is none
    }
    (:closing, :close_position(closed)) =>
      return @posts.swap_remove(closed.position) is some(post) and post.holder is none
    (:closing, :close_department(closed)) =>
      return @departments.swap_remove(closed.department) is not none
    else => {}
  }

  true
}

fn Company.makes_sense(self) -> Bool {
  for _, post in @posts {
    if not @departments.has(post.department) { return false }
    if post.holder is not none and @posts.count((_, other) => other.holder == post.holder) > 1 {
      return false
    }

    var above = copy post.boss
    for _ in 0..@posts.size {
      boss = @posts.get(above else break) else return false
      above = boss.boss
    }

    if above is not none { return false }
  }

  true
}

fn Company.people_in(self, department: Str) -> Set<Int> {
  Set.of(@posts.filter_map((_, post) => if post.department == department {
    post.holder
  } else {
    none
  }))
}

pub data Count {
  code: Text,
  name: Text = "",
  starting: Int = 0,
  arrivals: Int = 0,
  departures: Int = 0,
  ending: Int = 0,
}

// `days` are those of the period. A code gets a new line on each day when it opens.
pub fn headcount(days: [Company]) -> List<Count> {
  var lines = List<Count>()
  for code in Set.of(days.flat_map(company => company.departments.keys())).keys().sorted() {
    for day, company in days {
      was_open = day > 0 and days[day - 1].departments.has(code)
      if not was_open {
        if not company.departments.has(code) { continue }
        lines.push(Count { code })
      }

      edit line = lines[lines.size - 1]
      if company.departments.get(code) is some(name) { line.name = name }
      staff = company.people_in(code)
      if day == 0 {
        line.starting = staff.size
      } else {
        before = days[day - 1].people_in(code)
        line.arrivals += staff.difference(before).size
        line.departures += before.difference(staff).size
      }

      if day == days.size - 1 { line.ending = staff.size }
    }
  }

  lines
}

pub fn Company.is_in_team(self, code: Str, manager: Int) -> Bool {
  post = @posts.get(code) else return false
  post.holder == manager or (post.boss is some(boss) and @is_in_team(boss, manager))
}

// `until` is the first day after it.
pub data Spell { from: Int, until: Int, post: Post }

// `days` has the position as it is on each day, or none where it isn't to be shown.
pub fn spells(days: [Post?]) -> List<Spell> {
  var found = List<Spell>()
  for day, shown in days {
    post = shown else continue
    if day == 0 or days[day - 1] != post { found.push(Spell { from: day, until: day, post }) }
    found[found.size - 1].until += 1
  }

  found
}

// There are so few codes and people that changes often clash.
pub const positions: List<Code> = ["ceo", "cfo", "cto", "lead", "dev", "coo"]
const departments: List<Code> = ["hq", "eng", "lab"]

pub fn any_changes(edit rng: random.Rng) -> List<Change> {
  first = any_change(edit rng)
  if rng.below(2) == 0 { return [first] }
  if first is :vacate_position(seat) {
    return [first, samples.fill(positions[rng.below(6)], seat.person)]
  }

  [first, any_change(edit rng)]
}

fn any_change(edit rng: random.Rng) -> Change {
  (position, other) = (positions[rng.below(6)], positions[rng.below(6)])
  (department, person) = (departments[rng.below(3)], 1 + rng.below(5))
  match rng.below(16) {
    0 => samples.open_department(department)
    1 => samples.rename(department, "Name {person}")
    2 => samples.close_department(department)
    3 => samples.open(position, department, other)
    4 => samples.retitle(position, "Title {person}")
    5 => samples.close(position)
    6 => samples.report(position, none)
    7 | 8 => samples.report(position, other)
    9 | 10 => samples.move(position, department)
    11 | 12 => samples.fill(position, person)
    else => samples.vacate(position, person)
  }
}

// Changes that fit `company`, and often open or close the department lab or the position coo.
pub fn any_turnover(edit rng: random.Rng, company: Company) -> List<Change> {
  var changes: List<Change> = [samples.retitle("dev", "Title {rng.below(2)}")]
  has_lab = rng.below(3) > 0
  if has_lab != company.departments.has("lab") {
    changes.push(
      if has_lab { samples.open_department("lab") } else { samples.close_department("lab") }
    )
  }

  if has_lab and rng.below(2) == 0 { changes.push(samples.rename("lab", "Name {rng.below(3)}")) }

  (was, has_coo) = (company.posts.get("coo"), rng.below(4) > 0)
  is_filled = has_coo and rng.below(4) > 0
  if is_filled != (was?.holder is not none) {
    changes.push(
      if is_filled { samples.fill("coo", samples.ed) } else { samples.vacate("coo", samples.ed) }
    )
  }

  if not has_coo {
    return if was is none { changes } else { changes + [samples.close("coo")] }
  }

  if was is none { changes.push(samples.open("coo", "hq", none)) }
  changes.push(samples.move("coo", if has_lab and rng.below(4) > 0 { "lab" } else { "hq" }))
  changes.push(samples.report("coo", positions[rng.below(5)]))
  changes
}
