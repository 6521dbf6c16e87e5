import random
import ./days { Day, Months }
import ./findings { Finding }
import ./options { pattern_command }
import ./patterns { Frequency, Schedule, VolumeSize, Volumes }
import ./samples { date, day, deliver, monthly, months, number, title_at }
import ./subscriptions { Arrival, Period }
import ./titles { Title }

fn proposal_for(title: Title, today: Day) -> Pattern? {
  Finding.of(title, today)?.proposal?.pattern
}

// How the publisher of a monthly with 12 numbers to a volume changes it, from 2026.
fn changes() -> List<Pattern> {
  base = Pattern { ..monthly(), first: number("2:1"), date: date("2026-01-01") }
  [
    Pattern { ..base, frequency: :bimonthly },
    Pattern { ..base, frequency: :quarterly },
    Pattern { ..base, frequency: :semimonthly },
    Pattern { ..base, frequency: :weekly },
    Pattern { ..base, skips: months("jul,aug") },
    Pattern { ..base, doubles: months("jul") },
    Pattern { ..base, skips: months("aug"), doubles: months("nov") },
    Pattern { ..base, first: number("2:13"), is_continuous: true },
    Pattern { ..base, volumes: :in_months(months("jan,jul")) },
    Pattern { ..base, volumes: :after_count(8) },
  ]
}

test "staff who adopt each proposal end up with the publisher's real pattern" {
  change = changes()[each(0..changes().size)]
  var rng = random.new(each(0..40)), title = title_at(["east"]), adopted = 0
  title.schedule = Schedule { patterns: [Pattern { ..monthly(), volumes: :after_count(12) }] }
  truth = title.schedule.changed_to(change)
  for issue in truth.issues(day("2028-12-31")) {
    today = issue.dated + 8 + rng.below(5)
    _ = title.subscription("east").receive(Arrival { label: issue.label, on: today })
    if proposal_for(title, today) is some(pattern) {
      title.schedule = title.schedule.changed_to(pattern)
      adopted += 1
    }
  }

  expect 1 <= adopted <= 3
  predicted = title.schedule.issues(day("2029-12-20"))
  real = truth.issues(day("2029-12-20"))
  expect predicted.map(issue => issue.label) == real.map(issue => issue.label)
  for index, issue in real { expect (predicted[index].dated - issue.dated).abs() <= 4 }
}

fn proposed(arrivals: Str) -> Text {
  var title = title_at(["east"])
  deliver(edit title, "east", arrivals)
  pattern_command("birds", proposal_for(title, day("2026-06-01")) else return "nothing")
}

test "a first summer gap is proposed as a gap, and not as a slip in the dates" {
  expect proposed("1:5 2025-05-06, 1:6 2025-06-04, 1:7 2025-09-05, 1:8 2025-10-07, 1:9 2025-11-05")
    == "pattern birds --first v.1:no.5 --dated 2025-05-01 --frequency monthly --new-volume jan --skip jul,aug"
}

test "nothing is proposed for a title that's merely erratic" {
  expect proposed(
    "1:1 2025-01-05, 1:2 2025-03-20, 1:3 2025-03-02, 1:4 2025-05-25, 1:5 2025-05-03, 1:6 2025-07-20, 1:7 2025-07-04"
  ) == "nothing"
}

test "a new gap is learned wherever it falls in the volume" {
  (start, length) = (each(0..12), each(1, 2))
  skips = Months { listed: Month.all.filter(month => (Int(month) - start).floor_mod(12) < length) }
  var title = title_at(["east"])
  first_month = Month.all.find_where(month => not skips.has(month)) else panic("most are left")
  truth = title.schedule.changed_to(Pattern {
    ..monthly(),
    first: number("2:1"),
    date: date("2026-{(first_month + 1).zero_pad(2)}-01"),
    skips,
  })

  for issue in truth.issues(day("2029-12-31")) {
    today = issue.dated + 8
    _ = title.subscription("east").receive(Arrival { label: issue.label, on: today })
    if proposal_for(title, today) is some(pattern) {
      title.schedule = title.schedule.changed_to(pattern)
    }
  }

  // From then on, nothing is predicted that won't be published, and nothing is left out.
  (since, until) = (day("2030-01-01"), day("2030-12-31"))
  expect title.schedule.issues(until)
      .filter(issue => issue.dated >= since)
      .map(issue => issue.label)
    == truth.issues(until).filter(issue => issue.dated >= since).map(issue => issue.label)
}

test "a new gap that keeps its numbers is learned, and is skipped if that comes to the same" {
  (start, length) = (each(0..12), each(1, 2))
  (frequency, is_continuous) =
    each<(Frequency, Bool)>((:monthly, false), (:monthly, true), (:weekly, false))
  omits = Months { listed: Month.all.filter(month => (Int(month) - start).floor_mod(12) < length) }
  whole = Pattern { ..monthly(), frequency, is_continuous }
  var title = title_at(["east"]), adopted = List<Pattern>()
  title.schedule = Schedule { patterns: [whole] }
  title.subscription("east").pay(Period { from: day("2025-01-01"), to: day("2030-12-31") })

  // The publisher begins to leave the gap after a full year.
  published = whole.issues(day("2030-12-31")).filter(issue => {
    issue.dated < day("2026-02-01") or not omits.has(days.month_of(days.date(issue.dated)))
  })

  for issue in published.filter(issue => issue.dated < day("2029-01-01")) {
    today = issue.dated + 8
    _ = title.subscription("east").receive(Arrival { label: issue.label, on: today })
    if proposal_for(title, today) is some(pattern) {
      title.schedule = title.schedule.changed_to(pattern)
      adopted.push(pattern)
    }
  }

  // Nothing is predicted that wasn't or won't be published, and nothing is left out.
  expect title.schedule.issues(day("2030-12-31")) == published

  // Only a gap at the end of a volume whose numbers restart can be a skip.
  for month in omits.listed {
    is_at_end = not is_continuous and Month.all[Int(month)..].all(later => omits.has(later))
    expect (adopted.last() else panic("one was adopted")).skips.has(month) == is_at_end
  }
}

// What's proposed after two years in which `real` is published and `set` is predicted. The issues
// with a place in `late` come a month late.
fn proposed_for(set: Pattern, real: Pattern, late: [Int] = [], is_dated: Bool = true) -> Pattern? {
  var title = title_at(["east"])
  title.schedule = Schedule { patterns: [set] }
  for at, issue in real.issues(day("2026-12-31")) {
    on = issue.dated + if late.has(at) { 35 } else { 5 }
    _ = title.subscription("east")
      .receive(Arrival { label: issue.label, on: if is_dated { on } else { none } })
  }

  proposal_for(title, day("2027-01-09"))
}

fn summer_gap() -> Pattern { Pattern { ..monthly(), omits: months("jul,aug") } }

test "empty months are omitted despite late printings, or with no dates to go by" {
  expect proposed_for(monthly(), summer_gap(), late: [1, 4, 8, 12, 17]) == summer_gap()
  expect proposed_for(monthly(), summer_gap(), is_dated: false) == summer_gap()
}

test "a double that never comes is omitted as both of its months" {
  expect proposed_for(Pattern { ..monthly(), doubles: months("jul") }, summer_gap()) == summer_gap()
}

test "empty months are omitted along with another change, or beside those that already are" {
  doubling = Pattern { ..summer_gap(), doubles: months("nov") }
  expect proposed_for(monthly(), doubling) == doubling
  longer = Pattern { ..monthly(), omits: months("mar,jul,aug") }
  expect proposed_for(summer_gap(), longer) == longer
}

test "a gap that uses up no number is skipped, though it leaves the last months empty" {
  skipping = Pattern { ..monthly(), skips: months("jul,aug") }
  expect proposed_for(monthly(), skipping)
    == Pattern { ..skipping, first: number("1:7"), date: date("2025-09-01") }
}

test "a title that omits months can change its frequency" {
  bimonthly = Pattern { ..monthly(), frequency: :bimonthly }
  expect proposed_for(summer_gap(), bimonthly) == bimonthly
}

test "paid years that were never checked in aren't omitted, and don't hide a later change" {
  var title = title_at(["east"])
  deliver(edit title, "east", "3:1 2027-01-05")
  expect scoring.is_failing(title, day("2027-01-05"))
  expect proposal_for(title, day("2027-01-05")) is none
  deliver(edit title, "east", "3:2 2027-03-05, 3:3 2027-05-05, 3:4 2027-07-05")
  expect proposal_for(title, day("2027-07-05")) == Pattern {
    ..monthly(),
    first: number("3:1"),
    date: date("2027-01-01"),
    frequency: :bimonthly,
  }
}

test "an omitted month whose issues come back is predicted again" {
  real = each(
    monthly(),
    Pattern { ..monthly(), omits: months("aug") },
    Pattern { ..monthly(), doubles: months("jul") },
    Pattern { ..monthly(), skips: months("jul,aug") },
  )
  proposed = proposed_for(summer_gap(), real) else panic("nothing is proposed")
  until = day("2028-12-31")
  expect Schedule { patterns: [summer_gap()] }.changed_to(proposed).issues(until)
    == real.issues(until)
}

test "a continuous title is only ever proposed a volume size that it has had, and ends up right" {
  (frequency, size) = (
    each<Frequency>(:weekly, :semimonthly, :monthly, :quarterly),
    each<VolumeSize>(2, 3, 4, 6, 11, 12),
  )
  before = Pattern {
    ..monthly(),
    first: number("11:121"),
    volumes: each(Volumes.after_count(12), monthly().volumes),
    is_continuous: true,
  }

  var title = Title { ..title_at(["east"]), schedule: Schedule { patterns: [before] } }
  real = title.schedule.changed_to(Pattern {
    ..before,
    first: number("12:133"),
    date: date("2026-01-01"),
    frequency,
    volumes: :after_count(size),
  }).issues(day("2050-01-01"))

  // The issue on one side of the first new turn may be lost.
  lost = each(0, 132 + size, 133 + size)
  for issue in real.first_items(84).filter(each => each.label.first.number != lost) {
    today = issue.dated + 3
    _ = title.subscription("east").receive(Arrival { label: issue.label, on: today })
    pattern = proposal_for(title, today) else continue
    if pattern.volumes is :after_count(count) {
      expect count == size or count == 12 or (lost > 0 and (count - size).abs() == 1)
    }

    title.schedule = title.schedule.changed_to(pattern)
  }

  predicted = title.schedule.issues(day("2050-01-01"))
  expect predicted[84..100].map(issue => issue.label) == real[84..100].map(issue => issue.label)
}

test "a continuous title keeps its volume size, though the issues around a turn were lost" {
  before = Pattern {
    ..monthly(),
    first: number("21:241"),
    volumes: :after_count(12),
    is_continuous: true,
  }

  weekly = Pattern {
    ..before,
    first: number("22:253"),
    date: date("2026-01-01"),
    frequency: :weekly,
  }

  var title = Title { ..title_at(["east"]), schedule: Schedule { patterns: [before] } }
  for issue in title.schedule.changed_to(weekly).issues(day("2026-07-31")) {
    if issue.label.first.number is 241..=252 | 264 | 265 { continue }
    _ = title.subscription("east").receive(Arrival { label: issue.label, on: issue.dated })
  }

  expect proposal_for(title, day("2026-07-31")) == weekly
}
