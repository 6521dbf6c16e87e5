import ./samples { day, deliver, number, title_at }

// Runs the claims on each day of 2025 and 2026, and returns the days on which west claims this
// number.
fn claim_days(take title: Title, wanted: Str, claim_days: Days = 90) -> List<Text> {
  terms = Terms { grace_days: 14, claim_days }
  var dates = List<Text>()
  for today in day("2025-01-01")..=day("2026-12-31") {
    awaited = comparison.awaited(History.of(title, today), day("2025-01-01"), today)
    if due(title.subscription("west"), awaited, terms, today)
        .any(item => item.awaited.dating.number == number(wanted)) {
      title.subscription("west").claimed[number(wanted)] = today
      dates.push("{days.date(today)}")
    }
  }

  dates
}

fn with_east(arrivals: Str) -> Title {
  var title = title_at(["east", "west"])
  deliver(edit title, "east", arrivals)
  title
}

test "a lost copy is claimed after its grace, and every four weeks until the deadline" {
  expect claim_days(with_east("1:1 2025-01-06"), "1:1")
    == ["2025-01-21", "2025-02-18", "2025-03-18"]
}

test "a late printing waits for the last week" {
  expect claim_days(with_east("1:1 2025-01-06"), "1:2") == ["2025-04-26"]
}

test "once a late printing is out, the other branches get their grace" {
  expect claim_days(with_east("1:1 2025-01-01, 1:2 2025-04-01"), "1:2") == ["2025-04-16"]
}

test "a title that comes early still gets its grace from the issue's date" {
  expect claim_days(with_east("1:1 2024-12-10"), "1:1")[0] == "2025-01-16"
}

test "a long delay doesn't lose the claim, and a near deadline doesn't shorten the grace" {
  expect claim_days(with_east("1:1 2025-03-01"), "1:1", 60) == ["2025-02-24"]
  expect claim_days(with_east("1:1 2025-01-01"), "1:1", 15) == ["2025-01-16"]
}

test "a combined issue satisfies each of its numbers" {
  var title = with_east("1:2 2025-02-01, 1:3 2025-03-01, 1:4 2025-04-01")
  deliver(edit title, "west", "1:2/4 2025-04-01")
  expect claim_days(title, each("1:2", "1:3", "1:4")).is_empty()
}

test "a subscription covers the issues that are dated on its first and last days" {
  var title = with_east("1:5 2025-05-01")
  title.subscription("west").paid = [
    subscriptions.Period { from: day("2025-02-01"), to: day("2025-03-01") },
  ]
  expect ["1:1", "1:2", "1:3", "1:4"].map(issue => claim_days(title, issue).size) == [0, 3, 3, 0]
}

test "an extra issue isn't claimed unless it's paid for on any date that it could have" {
  var title = with_east("1:13 2025-11-20")
  expect claim_days(title, "1:13") == ["2025-12-16", "2026-01-13", "2026-02-10"]
  title.subscription("west").paid[0].to = day("2025-11-30")
  expect claim_days(title, "1:13").is_empty()
}

test "an extra issue isn't claimed across a lapse in the subscription" {
  var title = with_east("1:13 2025-11-01")
  title.subscription("west")
    .cancel(subscriptions.Period { from: day("2025-11-02"), to: day("2025-11-30") })
  expect claim_days(title, "1:13").is_empty()
}

test "an extra issue that comes late is paid for on the day it came, too" {
  var title = with_east("1:13 2026-01-04")
  expect claim_days(title, "1:13")[0] == "2026-01-19"
  title.subscription("west").paid[0].to = day("2026-01-03")
  expect claim_days(title, "1:13").is_empty()
}

test "an extra issue gets its grace from the latest date that it could have" {
  // Its number falls in December, so its deadline may be as early as March 31.
  expect claim_days(with_east("1:13 2026-03-16"), "1:13") == ["2026-03-31"]
  expect claim_days(with_east("1:13 2026-03-17"), "1:13").is_empty()
  expect claim_days(with_east("1:13 2025-06-01"), "1:13").is_empty()
}
