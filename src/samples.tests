// Short ways to write the values that tests need, and to read a statement back.
import time
import ./days { Day, Days, Months, TypedDate }
import ./library { Library, Publisher }
import ./names { Contact }
import ./numbering { Label, Number }
import ./patterns { Pattern, Schedule }
import ./subscriptions { Arrival, Period, Subscription }
import ./titles { Title }

pub fn date(text: Str) -> TypedDate {
  TypedDate.of(time.Date.read(text) else panic("not a date")) else panic("the command refuses it")
}

pub fn day(text: Str) -> Day { date(text).day_number() }
pub fn label(text: Str) -> Label { Label.read(text) else panic("not an issue") }
pub fn number(text: Str) -> Number { label(text).first }
pub fn months(text: Str) -> Months { Months.read(text) else panic("not months") }

// Volume 1 is the year 2025, and each issue is dated the first of its month.
pub fn monthly() -> Pattern {
  Pattern {
    first: number("1:1"),
    date: date("2025-01-01"),
    frequency: :monthly,
    volumes: :in_months(months("jan")),
  }
}

// A `monthly` title, which these branches have paid for through 2025 and 2026.
pub fn title_at(branches: [Str]) -> Title {
  var title = Title {
    name: "Bird Life",
    publisher: "acme",
    schedule: Schedule { patterns: [monthly()] },
  }

  paid = Period { from: day("2025-01-01"), to: day("2026-12-31") }
  for branch in branches { title.subscriptions[branch] = Subscription { paid: [paid] } }
  title
}

// A library with this title as "birds", its branches, and its publisher.
pub fn library_of(title: Title, claim_days: Days = 90) -> Library {
  contact = Contact { name: "Someone", address: ["Somewhere"] }
  var library = Library { contact }
  library.publishers["acme"] = Publisher { contact, claim_days }
  for code, _ in title.subscriptions { library.branches[code] = Contact { ..contact, name: code } }
  library.titles["birds"] = title
  library
}

// Checks in a list such as "1:1 2025-01-09, 1:2", where an issue with no date is undated.
pub fn deliver(edit title: Title, branch: Str, arrivals: Str) {
  for arrival in arrivals.split_text(", ") {
    (issue, on) = arrival.cut(' ')
    _ = title.subscription(branch)
      .receive(Arrival { label: label(issue), on: on.map(text => day(text)) })
  }
}

// Returns a branch's statement, from what `holdings` or `owed` printed for it and one title.
pub fn statement_in(printed: Str, branch: Str) -> Text {
  copy printed.lines()[1].trim_prefix("  {branch}: ")
}

// Splits a holdings statement into one of what's held and one of what's lacking.
pub fn held_and_lacking(statement: Str) -> (Str, Str) {
  (held, lacking) = statement.cut_text(" (lacks ")
  (held, (lacking else "none").trim_suffix(")"))
}
