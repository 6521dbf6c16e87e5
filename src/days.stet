// Days are kept as day numbers, so that grace periods and deadlines are plain arithmetic.
import time

pub type Day = time.DayNumber

pub const earliest: Day = -719_528  // 0000-01-01
pub const latest: Day = 376_199     // 2999-12-31, the last that can be typed

// A length of time that staff set, of up to ten years.
pub type Days = Int where 0 <= it <= 3650

// A date that someone typed. A year outside this range is a slip, such as 0026 for 2026.
pub type TypedDate = time.Date where 1600 <= it.year <= 2999, "has to be in the years 1600 to 2999"

pub fn date(day: Day) -> time.Date { time.Date.from_day_number(day) }

pub type Month = jan | feb | mar | apr | may | jun | jul | aug | sep | oct | nov | dec

pub fn month_of(when: time.Date) -> Month { Month.all[when.month - 1] }

// Some months of the year, which are written as "jul,aug".
pub data Months { listed: List<Month> = [] }

pub fn Months.toggled(self, month: Month) -> Months {
  Months { listed: Month.all.filter(each => @has(each) != (each == month)) }
}

// Without this it would be saved as its text, and an empty one wouldn't read back.
pub Months is StandIn {
  fn stand_in(self) -> List<Month> { @listed }
  fn from_stand_in(take listed: List<Month>) -> Months? { Months { listed } }
}

pub fn Months.has(self, month: Month) -> Bool { @listed.has(month) }

pub Months is Shown {
  fn text(self) -> Text { @listed.map(month => month.name).join(",") }
}

pub Months is FromText {
  misfit = "has to be months, such as jan or jul,aug"

  fn read(text: Str) -> Months? {
    var named = List<Month>()
    for name in text.split(',') { named.push(try Month.from_name(name.lower_ascii())) }
    Months { listed: Month.all.filter(month => named.has(month)) }
  }
}

expect Months.read("Aug,jul,aug") == Months { listed: [:jul, :aug] }
expect Months.read("jul,") is none
expect "{date(earliest)} {date(latest)}" == "0000-01-01 2999-12-31"
