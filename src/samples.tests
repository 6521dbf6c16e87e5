// Short ways to write the values that tests need.
import time
import ./days { Day, Months, TypedDate }
import ./library { Library, Publisher }
import ./names { Contact }
import ./numbering { Label, Number }
import ./patterns { Pattern, Schedule }
import ./subscriptions { Arrival, Period, Subscription }
import ./titles { Title }

pub fn date(text: Str) -> TypedDate {
  TypedDate.of(time.Date.read(text) else panic("not a date")) else panic("the command refuses it")
}

pub fn day(text: Str) -> Day { date(text).day_number() }
pub fn label(text: Str) -> Label { Label.read(text) else panic("not an issue") }
pub fn number(text: Str) -> Number { label(text).first }
pub fn months(text: Str) -> Months { Months.read(text) else panic("not months") }

// Volume 1 is the year 2025, and each issue is dated the first of its month.
pub fn monthly() -> Pattern {
  Pattern {
    first: number("1:1"),
    date: date("2025-01-01"),
    frequency: :monthly,
    volumes: :in_months(months("jan")),
  }
}

// A `monthly` title, which these branches have paid for through 2025 and 2026.
pub fn title_at(branches: [Str]) -> Title {
  var title = Title {
    name: "Bird Life",
    publisher: "acme",
    schedule: Schedule { patterns: [monthly()] },
  }

  paid = Period { from: day("2025-01-01"), to: day("2026-12-31") }
  for branch in branches { title.subscriptions[branch] = Subscription { paid: [paid] } }
  title
}

// A library with this title as "birds", its branches, and a publisher that allows 90 days.
pub fn library_of(title: Title) -> Library {
  contact = Contact { name: "Someone", address: ["Somewhere"] }
  var library = Library { contact }
  library.publishers["acme"] = Publisher { contact, claim_days: 90 }
  for code, _ in title.subscriptions { library.branches[code] = Contact { ..contact, name: code } }
  library.titles["birds"] = title
  library
}

// Checks in a list such as "1:1 2025-01-09, 1:2", where an issue with no date is undated.
pub fn deliver(edit title: Title, branch: Str, arrivals: Str) {
  for arrival in arrivals.split_text(", ") {
    (issue, on) = arrival.cut(' ')
    _ = title.subscription(branch)
      .receive(Arrival { label: label(issue), on: on.map(text => day(text)) })
  }
}
