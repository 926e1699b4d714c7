// The server, compared with the plain model over random requests.
import keys { KeyChecks }
import server/scenarios
import ../main { fake_keys, with_server }
import ./trial { Trial }

with scenarios
with Keys, KeyChecks = fake_keys()

// Changes a month apart can't show that a date is off by a day, so the second list has days
// running. They cross the end of a month, and today.
const calendars: List<List<Text>> = [
  ["2027-01-01", "2027-02-01", "2027-03-01", "2027-04-01", "2027-05-01", "2027-06-01"],
  ["2027-01-01", "2027-02-28", "2027-03-01", "2027-03-02", "2027-03-03", "2027-03-04"],
]

test "the server agrees with the model on what fits, on each chart, headcount and history" {
  set_time_limit(5m)
  (seed, dates) = (each(1, 2, 3, 4), each(calendars))
  with_server(() => {
    var trial = Trial(dates, seed)
    for _ in 0..5 {
      for _ in 0..150 { trial.act() }
      trial.compare_reports()
    }

    // Agreeing would show little if nearly everything had been refused.
    expect trial.approved.size > 25 and trial.drafts_approved > 2 and trial.histories_cut > 0
  })
}

test "the server agrees with the model on replans, and a check foretells each" {
  set_time_limit(5m)
  (seed, dates) = (each(1, 2, 3, 4), each(calendars))
  with_server(() => {
    var trial = Trial(dates, seed)
    for _ in 0..5 {
      for _ in 0..25 {
        for _ in 0..4 { trial.act() }
        trial.replan()
      }

      trial.compare_reports()
    }

    expect trial.replanned.size == 4 and trial.replanned.all((_, entries) => entries > 0)
    expect trial.replanned["moved"] > 15
  })
}

test "the server agrees with the model when codes close and are used again" {
  set_time_limit(5m)
  seed = each(1..7)
  with_server(() => {
    // These are days running, on both sides of today.
    dates: List<Text> = ["2027-01-01"]
      + List.filled_by(12, n => "2027-02-{17 + n}")
      + List.filled_by(4, n => "2027-03-0{1 + n}")
    var trial = Trial(dates, seed)
    trial.reuse_codes()
    trial.compare_reports()
  })
}
