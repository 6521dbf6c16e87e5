import ./patterns { Pattern }
import ./samples { date, day, deliver, monthly, number, title_at }

// A pattern such as "2:13 2026-01-01 continuous".
fn pattern(text: Str) -> Pattern {
  words = text.words().list()
  Pattern {
    ..monthly(),
    first: number(words[0]),
    date: date(words[1]),
    is_continuous: words.has("continuous"),
  }
}

fn resolved(patterns: Str, received: Str, wanted: Str) -> Text {
  var title = title_at(["east"])
  title.schedule.patterns = patterns.split_text(", ").map(text => pattern(text))
  deliver(edit title, "east", received)
  "{Aliases.of(title, day("2026-06-01")).resolve(number(wanted))}"
}

const unbroken = "1:1 2025-01-01 continuous"

test "a continuous number resolves to the volume that it's predicted in" {
  expect resolved(unbroken, "1:12/13", "1:13") == "v.2:no.13"
  expect resolved(unbroken, "1:12, 2:11", "2:11") == "v.1:no.11"
  expect resolved(unbroken, "1:1/4, 2:5", "2:5") == "v.1:no.5"
  expect resolved(unbroken, "1:13, 1:999, 2:1", "1:13") == "v.2:no.13"
}

test "a continuous number that isn't predicted resolves to the first volume that it came in" {
  expect resolved(unbroken, "2:99, 1:99", "2:99") == "v.1:no.99"
  expect resolved("{unbroken}, 4:20 2026-01-01 continuous", "2:15, 3:15", "3:15") == "v.2:no.15"
}

test "a restart is a number of its own, whatever the pattern says" {
  expect resolved("1:1 2025-01-01", "1:13", "1:13") == "v.1:no.13"
  expect resolved(unbroken, "1:1", "2:1") == "v.2:no.1"
  expect resolved(unbroken, "1:12, 2:3", "2:3") == "v.2:no.3"
  expect resolved(unbroken, "1:12, 2:2, 2:12", "2:12") == "v.2:no.12"
  restart = "{unbroken}, 2:1 2026-01-01 {each("", "continuous")}"
  expect resolved(restart, "1:12, 1:13, 2:12", "1:12") == "v.1:no.12"
  expect resolved(restart, "1:12, 1:13, 2:12", "1:13") == "v.1:no.13"
}

test "numbers run on through a change of pattern" {
  expect resolved("1:1 2025-01-01, 2:13 2026-01-01 continuous", "1:13", "1:13") == "v.2:no.13"
  expect resolved("{unbroken}, 2:13 2026-01-01", "1:13", "1:13") == "v.2:no.13"
  expect resolved("{unbroken}, 2:13 2026-01-01", "2:25", "2:25") == "v.2:no.25"

  // The title was suspended after no.7, so both patterns predict no.8.
  expect resolved("{unbroken}, 2:8 2026-01-01 continuous", "1:7", "1:8") == "v.2:no.8"
}
