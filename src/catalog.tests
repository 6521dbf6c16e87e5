import ./checkin
import ./days { Day }
import ./library { Library }
import ./patterns { Issue, Schedule }
import ./publishers { Plan, first_day }
import ./samples { library_of, title_at }
import ./subscriptions { Arrival }

type Delay = Int where -90 <= it <= 90

// A title whose issues have all come, from January 2025 to December 2026.
fn after_two_years(plan: Plan, issues: [Issue], delay: Delay) -> Library {
  schedule = Schedule { patterns: [plan.pattern(plan.first_number(), 0)] }
  var library = library_of(Title { ..title_at(["east"]), schedule })
  for issue in issues.filter(each => each.dated < first_day(24)) {
    on: Day = issue.dated + delay
    _ = checkin.receive(edit library, "birds", ["east"], Arrival { label: issue.label, on }, on)
  }

  library
}

fn is_accepted(library: Library, pattern: Pattern) -> Bool {
  var changed = copy library
  _ = set_pattern(edit changed, "birds", pattern) catch _ { return false }
  true
}

test "a pattern may go on or be corrected, but can't disown the issues that have come" (
  plan: Plan,
  delay: Delay,
) {
  issues = plan.issues(plan.first_number(), 0)
  library = after_two_years(plan, issues, delay)
  for issue in issues {
    restated = Pattern {
      ..plan.pattern(issue.label.first, 0),
      skips: days.Months {},
      omits: days.Months {},
    }

    // Any issue can be given a date that's a few months out.
    expect is_accepted(library, Pattern { ..restated, date: days.date(issue.dated + 120) })

    // An issue of January 2028 can have any number but one that has come.
    expect is_accepted(library, plan.pattern(issue.label.first, 36))
      == (issue.dated >= first_day(24))
  }

  // A pattern that replaces theirs has to number them in the same way, with or without volumes.
  other = Plan { ..plan, turn: if plan.turn is :no_volumes { :yearly } else { :no_volumes } }
  for years in 0..3 {
    expect not is_accepted(library, Pattern {
      ..other.pattern(other.first_number(), 0),
      date: days.date(first_day(0) - 365 * years),
    })
  }
}
