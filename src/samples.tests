// Short ways to write the values that tests need.
import time
import ./days { Day, Months }
import ./numbering { Label, Number }
import ./patterns { Pattern }

pub fn date(text: Str) -> time.Date { time.Date.read(text) else panic("not a date") }
pub fn day(text: Str) -> Day { date(text).day_number() }
pub fn label(text: Str) -> Label { Label.read(text) else panic("not an issue") }
pub fn number(text: Str) -> Number { label(text).first }
pub fn months(text: Str) -> Months { Months.read(text) else panic("not months") }

// Volume 1 is the year 2025, and each issue is dated the first of its month.
pub fn monthly() -> Pattern {
  Pattern {
    first: number("1:1"),
    date: date("2025-01-01"),
    frequency: :monthly,
    volumes: :in_months(months("jan")),
  }
}
