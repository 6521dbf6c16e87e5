import ./scoring
import ./samples { day, deliver, label, title_at }

fn history(title: Title) -> History { History.of(title, day("2026-01-01")) }

test "the usual delay comes from each issue's first copy, and ignores one late printing" {
  var title = title_at(["east", "west"])
  expect history(title).usual_delay == 0
  deliver(edit title, "east", "1:1 2025-01-30, 1:2 2025-03-12, 1:3 2025-03-30")
  deliver(edit title, "west", "1:1 2025-01-11, 1:3 2025-03-13")
  expect history(title).usual_delay == 12
}

test "an issue may come before its date" {
  var title = title_at(["east"])
  deliver(edit title, "east", "1:1 2024-12-22")
  expect history(title).usual_delay == -10
}

test "an issue that's undated or wasn't predicted teaches nothing" {
  var title = title_at(["east"])
  deliver(edit title, "east", "1:1, 1:2, 1:3 2025-03-06, 1:13 2025-12-20")
  expect history(title).usual_delay == 5
}

test "each arrival advances the pattern, past all that it covers" {
  var title = title_at(["east", "west"])
  expect history(title).upcoming()[0].label == label("1:1")
  deliver(edit title, "east", "1:11/2:1 2025-11-05")
  deliver(edit title, "west", "1:12 2025-12-05, 2:13 2025-12-06")
  expect history(title).upcoming()[0].label == label("2:2")
}

test "arrivals are still matched to the pattern on a day long before them" {
  var title = title_at(["east"])
  deliver(edit title, "east", "1:1 2025-01-06")
  expect History.of(title, day("2020-01-01")).usual_delay == 5
}

test "a double counts once, even if a later copy is entered as two issues" {
  var title = title_at(["east", "west"])
  deliver(edit title, "east", "1:7/8 2025-07-03")
  deliver(edit title, "west", "1:7 2025-10-03, 1:8 2025-10-03")
  expect history(title).usual_delay == 2
  expect not scoring.is_failing(title, day("2026-01-01"))
}

test "an issue isn't a replacement if any branch had it in time" {
  var title = title_at(["east", "west"])
  deliver(edit title, "east", "1:1 2025-03-01, 1:2 2025-02-21")
  expect history(title).usual_delay == 20
  deliver(edit title, "west", "1:1 2025-01-04")
  expect history(title).usual_delay == 3
}
