// A plain model of how a publisher numbers its issues, which calls nothing that predicts one.
// Months are counted from January 2025.
import ./days { Day, Months }
import ./numbering { Label, Number }
import ./patterns { Frequency, Issue, Pattern, Volumes }
import ./samples { day, months }

pub table Pace | months: Int | frequency: Frequency {
  monthly      | 1           | :monthly
  bimonthly    | 2           | :bimonthly
  quarterly    | 3           | :quarterly
}

pub type Turn = yearly | after_four | no_volumes
pub type Double = december | may | no_double

pub type Summer = published | skipped | omitted

pub data Plan { pace: Pace, turn: Turn, is_continuous: Bool, summer: Summer, double: Double }

pub fn first_day(month: Int) -> Day { day("{2025 + month / 12}-{(month % 12 + 1).zero_pad(2)}-01") }

pub fn is_summer(month: Int) -> Bool { month % 12 is 6 | 7 }

pub fn Plan.following(self, number: Number, is_new_volume: Bool) -> Number {
  if not is_new_volume { return Number { ..number, number: number.number + 1 } }
  Number { volume: number.volume + 1, number: if @is_continuous { number.number + 1 } else { 1 } }
}

// Returns the issues from month `start` to the end of 2028.
pub fn Plan.issues(self, first: Number, start: Int) -> List<Issue> {
  var issues = List<Issue>(), number = first, year = start / 12, is_second_half = false
  for month in start..48 by @pace.months {
    if @summer is :skipped and is_summer(month) and not is_second_half { continue }
    is_new_volume = match @turn {
      :yearly => month / 12 > year
      :after_four => number.number % 4 == 0
      :no_volumes => false
    }

    if month > start { number = @following(number, is_new_volume) }
    year = month / 12
    if is_second_half {
      issues[issues.size - 1].label.last = number
    } else if not (@summer is :omitted and is_summer(month)) {
      issues.push(Issue { label: Label { first: number, last: number }, dated: first_day(month) })
    }

    is_second_half = not is_second_half and (@double, month % 12) is (:december, 11) | (:may, 4)
  }

  issues
}

// Returns what staff would enter for it.
pub fn Plan.pattern(self, first: Number, start: Int) -> Pattern {
  volumes: Volumes = match @turn {
    :yearly => :in_months(months("jan"))
    :after_four => :after_count(4)
    :no_volumes => :without_volumes
  }

  Pattern {
    first,
    date: days.date(first_day(start)),
    frequency: @pace.frequency,
    volumes,
    is_continuous: @is_continuous,
    skips: if @summer is :skipped { months("jul,aug") } else { Months {} },
    doubles: match @double {
      :december => months("dec")
      :may => months("may")
      :no_double => Months {}
    },
    omits: if @summer is :omitted { months("jul,aug") } else { Months {} },
  }
}

pub fn Plan.first_number(self) -> Number {
  Number { volume: if @turn is :no_volumes { 0 } else { 1 }, number: 1 }
}

pub fn every_plan() -> Plan {
  Plan {
    pace: each(Pace.all),
    turn: each(Turn.all),
    is_continuous: each(false, true),
    summer: each(Summer.all),
    double: each(Double.all),
  }
}
