import ./publishers { every_plan, first_day }
import ./samples { date, day, monthly, months, number }

fn listed(issues: [Issue], since: Str) -> Text {
  issues
    .filter(issue => issue.dated >= day(since))
    .map(issue => "{issue.label} {days.date(issue.dated)}")
    .join(", ")
}

fn between(pattern: Pattern, since: Str, until: Str) -> Text {
  listed(pattern.issues(day(until)), since)
}

test "a volume restarts its numbers, or runs on" {
  volumes = each(Volumes.after_count(12), Volumes.in_months(months("jan")))
  expect between(Pattern { ..monthly(), volumes }, "2025-12-01", "2026-01-01")
    == "v.1:no.12 2025-12-01, v.2:no.1 2026-01-01"
  expect between(Pattern { ..monthly(), volumes, is_continuous: true }, "2026-12-01", "2027-01-01")
    == "v.2:no.24 2026-12-01, v.3:no.25 2027-01-01"
}

test "a summer gap uses up no number, and a volume that's due in it begins after it" {
  pattern = Pattern { ..monthly(), skips: months("jul,aug") }
  expect between(pattern, "2025-06-01", "2025-09-01") == "v.1:no.6 2025-06-01, v.1:no.7 2025-09-01"
  expect between(
    Pattern { ..pattern, volumes: :in_months(months("jul")) },
    "2025-07-01",
    "2025-09-01",
  ) == "v.2:no.1 2025-09-01"
}

test "an omitted month uses up its number, and a volume turns as it would have" {
  volumes = each(Volumes.after_count(12), Volumes.in_months(months("jan")))
  pattern = Pattern { ..monthly(), first: number("1:2"), date: date("2025-02-01"), volumes }
  expect between(Pattern { ..pattern, omits: months("dec,jan") }, "2025-11-01", "2026-02-01")
    == "v.1:no.11 2025-11-01, v.2:no.2 2026-02-01"
}

test "omitting months takes away the issues that are dated in them, and changes nothing else" (
  frequency: Frequency,
  skips: Months,
  doubles: Months,
  omits: Months,
) {
  (whole, until) = (Pattern { ..monthly(), frequency, skips, doubles }, day("2029-01-01"))
  expect Pattern { ..whole, omits }.issues(until)
    == whole.issues(until).filter(issue => not omits.has(days.month_of(days.date(issue.dated))))
}

test "a double issue takes two numbers and two months, even across volumes" {
  pattern = Pattern { ..monthly(), doubles: months("jul,dec") }
  expect between(pattern, "2025-07-01", "2025-09-01")
    == "v.1:no.7/8 2025-07-01, v.1:no.9 2025-09-01"
  expect between(pattern, "2025-12-01", "2026-02-01")
    == "v.1:no.12/v.2:no.1 2025-12-01, v.2:no.2 2026-02-01"
}

test "a weekly has 53 numbers in some years, and its double ends the month" {
  pattern = Pattern { ..monthly(), frequency: :weekly, doubles: months("dec") }
  expect between(pattern, "2025-12-17", "2026-01-07")
    == "v.1:no.51 2025-12-17, v.1:no.52/53 2025-12-24, v.2:no.1 2026-01-07"
}

test "a date at the end of a month comes back after February" {
  pattern = Pattern { first: number("9"), date: date("2025-01-31"), frequency: :monthly }
  expect between(pattern, "2025-02-01", "2025-03-31") == "no.10 2025-02-28, no.11 2025-03-31"
  expect between(Pattern { ..pattern, frequency: :semimonthly }, "2025-01-01", "2025-03-17")
    == "no.9 2025-01-31, no.10 2025-02-17, no.11 2025-02-28, no.12 2025-03-17"
}

test "each frequency gives its number of issues in a year" {
  counts = Frequency.all.map(frequency => {
    Pattern { ..monthly(), frequency }.issues(day("2025-12-30")).size
  })

  expect counts == [52, 26, 24, 12, 6, 4, 2, 1]
}

test "a pattern that contradicts itself has a flaw" {
  expect monthly().flaw() is none
  expect Pattern { ..monthly(), volumes: :without_volumes }.flaw() == :needs_volume_rule
  expect Pattern { ..monthly(), first: number("7") }.flaw() == :needs_volume
  expect Pattern { ..monthly(), first: number("1:13"), volumes: :after_count(12) }.flaw()
    == :starts_past_volume_end
  expect Pattern { ..monthly(), skips: months("jan") }.flaw() == :starts_in_skipped_month
  expect Pattern { ..monthly(), skips: months("jul"), doubles: months("jul") }.flaw()
    == :doubles_skipped_month
  resting = Pattern { ..monthly(), omits: months("jul,aug") }
  expect Pattern { ..resting, skips: months("sep"), doubles: months("jun") }.flaw() is none
  expect Pattern { ..resting, date: date("2025-08-31") }.flaw() == :starts_in_omitted_month
  expect Pattern { ..resting, skips: months("aug") }.flaw() == :omits_skipped_month
  expect Pattern { ..resting, doubles: months("aug") }.flaw() == :omits_double_month
}

test "a new pattern takes over from its first number and its date" {
  schedule = Schedule { patterns: [monthly()] }
  quarterly = Pattern {
    ..monthly(),
    first: number("2:1"),
    date: date("2025-03-01"),
    frequency: :quarterly,
  }

  expect listed(schedule.changed_to(quarterly).issues(day("2025-06-01")), "2025-02-01")
    == "v.1:no.2 2025-02-01, v.2:no.1 2025-03-01, v.2:no.2 2025-06-01"

  corrected = Pattern { ..monthly(), date: date("2025-01-15") }
  expect schedule.changed_to(quarterly).changed_to(corrected).patterns == [corrected]
}

test "numbers and dates only go up, through any change of pattern" (
  steps: List<(Frequency, Months, Months, u8, u8)>,
) {
  var schedule = Schedule { patterns: [monthly()] }
  for (frequency, skips, doubles, start, weeks) in steps {
    first = Number { volume: 1 + start / 16, number: 1 + start % 16 }
    begins = days.date(day("2025-01-01") + 7 * Int(weeks))
    schedule =
      schedule.changed_to(Pattern { ..monthly(), first, date: begins, frequency, skips, doubles })
  }

  issues = schedule.issues(day("2031-01-01"))
  for index in 1..issues.size {
    expect issues[index - 1].label.last < issues[index].label.first
    expect issues[index - 1].dated < issues[index].dated
  }
}

test "each mix of doubles, gaps and volumes is predicted as a plain model numbers it" {
  (plan, start) = (every_plan(), each(0, 2, 4, 11))
  (first, end) = (plan.first_number(), first_day(36))
  expect plan.pattern(first, start).issues(end)
    == plan.issues(first, start).filter(issue => issue.dated <= end)
}

// Walks the calendar a day at a time, and returns those on which an issue could come.
fn issue_days(frequency: Frequency, start: time.Date) -> List<time.Date> {
  var found = List<time.Date>()
  for passed in 0..5 * 366 {
    when = days.date(start.day_number() + passed)
    is_due = match frequency {
      :weekly => passed % 7 == 0
      :fortnightly => passed % 14 == 0
      :semimonthly => (when.day - start.day).abs() is 0 | 14 and when.day <= 28
      :semiannual => when.day == start.day and (when.month - start.month) % 6 == 0
      :annual => when.day == start.day and when.month == start.month
      :monthly | :bimonthly | :quarterly => panic("`publishers` has the model for these")
    }

    if is_due { found.push(when) }
  }

  found
}

test "the other frequencies are predicted as a walk through the calendar numbers them" {
  frequency = each(Frequency.weekly, :fortnightly, :semimonthly, :semiannual, :annual)
  start = date(each("2024-02-01", "2024-02-28", "2025-06-15", "2025-12-14"))
  (skips, doubles) = (each(Months {}, months("jul,aug")), each(Months {}, months("dec")))
  slots = issue_days(frequency, start)
  var expected = List<Issue>(), volume = 1, count = 0, year = start.year, is_second_half = false
  for at, slot in slots {
    if slot.year > 2027 and not is_second_half { break }
    if skips.has(days.month_of(slot)) and not is_second_half { continue }
    if slot.year > year {
      volume += 1
      count = 0
      year = slot.year
    }

    count += 1
    numbered = number("{volume}:{count}")
    if is_second_half {
      expected[expected.size - 1].label.last = numbered
    } else {
      expected.push(Issue { label: Label.single(numbered), dated: slot.day_number() })
    }

    left_in_month = slots[at + 1..].count(later => later.year_month() == slot.year_month())
    is_second_half = not is_second_half
      and doubles.has(days.month_of(slot))
      and (frequency is :semiannual | :annual or left_in_month == 1)
  }

  expect Pattern { ..monthly(), date: start, frequency, skips, doubles }.issues(day("2027-12-31"))
    == expected
}
