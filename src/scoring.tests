import ./samples { date, day, deliver, label, monthly, number, title_at }
import ./subscriptions { Arrival, Period }

// Nothing is paid for, so the months that a list leaves out aren't failures in themselves.
fn fails_with(arrivals: Str) -> Bool {
  var title = title_at(["east"])
  title.subscription("east").paid = []
  deliver(edit title, "east", arrivals)
  is_failing(title, day("2027-01-01"))
}

test "a steady delay, a lost copy and two late printings aren't a failing pattern" {
  expect not fails_with("1:1 2025-03-01, 1:2 2025-04-03, 1:3 2025-04-28, 1:5 2025-07-01")
  expect not fails_with(
    "1:1 2025-01-05, 1:2 2025-02-05, 1:3 2025-04-01, 1:4 2025-05-01, 1:5 2025-05-05"
  )
}

test "three wrong predictions are a failing pattern" {
  expect not fails_with("1:1 2025-01-05, 1:2 2025-03-05, 1:3 2025-05-05")
  expect fails_with("1:1 2025-01-05, 1:2 2025-03-05, 1:3 2025-05-05, 1:4 2025-07-05")
  expect fails_with("1:12 2025-12-05, 1:13 2026-01-05, 1:14 2026-02-05, 1:15 2026-03-05")
}

test "the same surprise two years running is a failing pattern" {
  expect not fails_with("1:7/8 2025-07-05, 2:1/2 2026-01-05")
  expect fails_with("1:7/8 2025-07-05, 2:7/8 2026-07-05")
}

test "a volume that ends early two years running is a failure, but one lost copy at its end isn't" {
  expect not fails_with("1:11 2025-11-05, 2:1 2026-01-05, 2:12 2026-12-05, 3:1 2027-01-01")
  expect not fails_with("1:11 2025-11-05, 2:1 2026-01-05, 2:12, 3:1 2027-01-01")
  expect fails_with("1:11 2025-11-05, 2:1 2026-01-05, 2:11 2026-11-05, 3:1 2027-01-01")
}

test "back issues that were entered without dates aren't judged" {
  expect not fails_with("1:1/3, 1:4/6, 1:7/9")
}

type MonthNumber = Int where 1 <= it <= 12
type Width = Int where 0 <= it <= 2

fn learned(title: Title) -> (Int, List<Outcome>) {
  history = History.of(title, day("2027-01-01"))
  outcomes = Trial.of(history, title.schedule.patterns[0]).outcomes(history.calendar)
  (history.usual_delay, outcomes)
}

test "later copies of what has come teach nothing, however they're labeled" (
  firsts: List<(Width, u8)>,
  copies: List<(MonthNumber, Width)>,
) {
  var title = title_at(["east", "west"]), done = 0
  for (width, delay) in firsts {
    if done == 12 { break }
    (first, last) = (done + 1, min(done + 1 + width, 12))
    on = day("2025-{first.zero_pad(2)}-01") + Int(delay)
    _ = title.subscription("east").receive(Arrival { label: label("1:{first}/{last}"), on })
    done = last
  }

  before = learned(title)
  for (first, width) in copies {
    if first + width <= done {
      deliver(edit title, "west", "1:{first}/{first + width} 2026-09-01")
    }
  }

  expect learned(title) == before
}

type Year = Int where 0 <= it <= 2
type Fate = lost | unpaid | undated | at_west

// An issue with no fate comes on time to east, which has paid for it.
test "a month that's empty two years running is a failure, if it was paid for" (
  fates: List<(Year, Bool, Fate)>,
) {
  var title = title_at(["east", "west"]), empty = Set<(Int, Int)>()
  title.subscription("west").paid = []
  title.subscription("east").paid[0].to = day("2027-12-31")
  for index in 0..36 {
    (year, month) = (index / 12, 1 + index % 12)
    (issue, dated) = ("{year + 1}:{month}", "{2025 + year}-{month.zero_pad(2)}-01")
    fate =
      fates.first_where(((at, is_july, _)) => (at, if is_july { 7 } else { 3 }) == (year, month))
    match fate?.2 {
      none => deliver(edit title, "east", "{issue} {dated}")
      some(:undated) => deliver(edit title, "east", issue)
      some(:at_west) => deliver(edit title, "west", "{issue} {dated}")
      some(:lost) => _ = empty.add((year, month))
      some(:unpaid) =>
        title.subscription("east").cancel(Period { from: day(dated), to: day(dated) })
    }

    // It counts from when a later issue comes, until one comes that's over a year later.
    if fate?.2 is some(:lost) | some(:unpaid) { continue }
    expect is_failing(title, day(dated))
      == empty.any(((at, of)) => { empty.has((at - 1, of)) and (year, month) <= (at + 1, of) })
  }
}

test "a weekly's month is empty only if none of its issues came, and all were paid for" {
  var title = title_at(["east"])
  title.schedule.patterns[0].frequency = :weekly
  deliver(edit title, "east", "1:1/26, 1:32/53, 2:1/25, 2:31")
  expect is_failing(title, day("2026-08-10"))
  if each(true, false) {
    deliver(edit title, "east", each("1:27", "2:30"))
  } else {
    title.subscription("east").cancel(Period { from: day("2025-07-30"), to: day("2025-07-30") })
  }

  expect not is_failing(title, day("2026-08-10"))
}

test "empty months stop counting once a later pattern takes over" {
  var title = title_at(["east"])
  deliver(edit title, "east", "1:1/6, 1:9/12, 2:1/6, 2:9/10")
  expect is_failing(title, day("2026-11-01"))
  title.schedule.patterns.push(Pattern {
    ..monthly(),
    first: number("2:9"),
    date: date("2026-09-01"),
  })

  expect not is_failing(title, day("2026-11-01"))
}

test "a replacement's wrong label still counts, in the month that it should have come" {
  expect fails_with("1:1/2 2025-08-01, 1:3/4 2025-08-01, 1:5/6 2025-08-01, 1:7 2025-07-05")
  expect fails_with("1:7/8 2025-07-05, 2:9 2026-09-05, 2:7/8 2026-11-05")
  expect not fails_with("1:11/12 2025-11-05, 2:9 2026-09-05, 2:7/8 2026-11-05")
}
