// Numbering patterns, and the issues that they predict.
import time
import ./days { Day, Month, Months, TypedDate }
import ./numbering { Label, Number }

// `spacing` is the usual number of days from one issue to the next.
pub table Frequency | spacing: Size {
  weekly            | 7
  fortnightly       | 14
  semimonthly       | 15
  monthly           | 30
  bimonthly         | 61
  quarterly         | 91
  semiannual        | 182
  annual            | 365
}

pub type VolumeSize = Int where 1 <= it <= numbering.max_typed_number

// When a new volume begins.
pub type Volumes =
  | without_volumes
  | after_count(VolumeSize)  // after each number that's a multiple of this
  | in_months(Months)        // with the first issue in or after each of these months

pub data Pattern {
  first: Number,    // the number that the pattern starts with
  date: TypedDate,  // that issue's date
  frequency: Frequency,
  volumes: Volumes = :without_volumes,
  is_continuous: Bool = false,  // Numbers run on through a new volume, and don't restart at 1.
  skips: Months = Months {},    // No issue comes in these, and no number is used up.
  doubles: Months = Months {},  // Each of these has an issue that covers two numbers.
  omits: Months = Months {},    // No issue comes in these, but its number is used up.
}

// An issue that a pattern predicts, and its date.
pub data Issue { label: Label, dated: Day }

pub fn Issue.month(self) -> Month { days.month_of(days.date(@dated)) }

// Whether an issue came so long before its date that either the entry or the pattern is wrong.
pub fn is_far_too_early(dated: Day, came: Day) -> Bool { dated - came > 182 }

// Whether numbers only go up, so that none belongs to two issues.
pub spec fn is_in_order(issues: [Issue]) -> Bool {
  (every issue in issues { issue.label.first <= issue.label.last })
    and every later in 0..issues.size {
      every earlier in 0..later { issues[earlier].label.last < issues[later].label.first }
    }
}

pub spec fn is_predicted(calendar: [Issue], number: Number) -> Bool {
  any issue in calendar { issue.label.prints(number) }
}

pub fn printed_numbers(calendar: [Issue]) -> Set<Number> {
  claim every number: Number { result.has(number) == is_predicted(calendar, number) }

  var numbers = Set<Number>()
  for issue in calendar { numbers.extend(issue.label.printed_numbers()) }
  numbers
}

pub table Flaw            | message: Str {
  needs_volume_rule       | "the first issue has a volume, so give --per-volume or --new-volume"
  needs_volume            | "the first issue has no volume, so give one, as in 12:1"
  starts_past_volume_end  | "the first issue's number is above --per-volume. Is it --continuous?"
  starts_in_skipped_month | "the first issue's date is in a month that's skipped"
  doubles_skipped_month   | "a month can't be both skipped and double"
  starts_in_omitted_month | "the first issue's date is in a month that's omitted"
  omits_skipped_month     | "a month can't be both omitted and skipped"
  omits_double_month      | "a month can't be both omitted and double"
}

pub fn Pattern.flaw(self) -> Flaw? {
  has_volume_rule = @volumes is not :without_volumes
  if @first.volume > 0 and not has_volume_rule { return :needs_volume_rule }
  if @first.volume == 0 and has_volume_rule { return :needs_volume }
  if @volumes is :after_count(count) and not @is_continuous and @first.number > count {
    return :starts_past_volume_end
  }

  if @skips.has(days.month_of(@date)) { return :starts_in_skipped_month }
  if @doubles.listed.any(month => @skips.has(month)) { return :doubles_skipped_month }
  if @omits.has(days.month_of(@date)) { return :starts_in_omitted_month }
  if @omits.listed.any(month => @skips.has(month)) { return :omits_skipped_month }
  if @omits.listed.any(month => @doubles.has(month)) { return :omits_double_month }
  none
}

// A slot is a date on which the frequency allows an issue. Slot 0 is the first issue's.
fn Pattern.slot(self, index: Size) -> time.Date {
  found = match @frequency {
    :weekly => @date.plus_days(7 * index)
    :fortnightly => @date.plus_days(14 * index)
    :semimonthly => half_months_after(@date, index)
    :monthly => @date.plus_months(index)
    :bimonthly => @date.plus_months(2 * index)
    :quarterly => @date.plus_months(3 * index)
    :semiannual => @date.plus_months(6 * index)
    :annual => @date.plus_months(12 * index)
  }

  found else panic("nothing is predicted as far as the year 9999")
}

// The two issues of a month are 14 days apart, such as on the 1st and the 15th.
fn half_months_after(start: time.Date, count: Size) -> time.Date? {
  is_second = start.day > 14
  early_day = if is_second { start.day - 14 } else { start.day }
  halves = if is_second { count + 1 } else { count }
  month = try start.plus_months(halves / 2)
  day = min(early_day + 14 * (halves % 2), time.days_in_month(month.year, month.month))
  time.Date.of(month.year, month.month, day)
}

// A double issue takes up its own slot and the next. If a month has several slots, those are its
// last two, as with a weekly's Christmas issue.
fn Pattern.is_double(self, index: Size) -> Bool {
  month = days.month_of(@slot(index))
  if not @doubles.has(month) { return false }
  if @frequency.spacing >= Frequency.monthly.spacing { return true }
  days.month_of(@slot(index + 1)) == month and days.month_of(@slot(index + 2)) != month
}

// Returns the number that follows `number`, when the two are dated `before` and `after`.
fn Pattern.successor(self, number: Number, before: time.Date, after: time.Date) -> Number {
  claim number < result

  is_new_volume = match @volumes {
    :without_volumes => false
    :after_count(count) => number.number > 0 and number.number % count == 0
    :in_months(months) => any_begins_between(months, before, after)
  }

  Number {
    volume: if is_new_volume { number.volume + 1 } else { number.volume },
    number: if is_new_volume and not @is_continuous { 1 } else { number.number + 1 },
  }
}

fn any_begins_between(months: Months, before: time.Date, after: time.Date) -> Bool {
  for step in 1..=before.year_month().months_until(after.year_month()) {
    if months.has(Month.all[(before.month - 1 + step) % 12]) { return true }
  }

  false
}

// Returns the issues that are dated up to and including `until`, in order.
pub fn Pattern.issues(self, until: Day) -> List<Issue> {
  claim is_in_order(result)
  claim every issue in result { @first <= issue.label.first and issue.dated <= until }

  // Nothing is predicted in an omitted month.
  claim every issue in result { not @omits.has(issue.month()) }

  var issues = List<Issue>(), index: Size = 0, number = @first, numbered_on: time.Date = @date
  loop {
    invariant is_in_order(issues) and @first <= number and (index > 0 or issues.is_empty())
    invariant every issue in issues {
      @first <= issue.label.first and issue.label.last <= number and issue.dated <= until
    }

    date = @slot(index)
    if date.day_number() > until { return issues }
    if @skips.has(days.month_of(date)) {
      index += 1
      continue
    }

    if index > 0 { number = @successor(number, numbered_on, date) }
    first = number
    numbered_on = date
    if @is_double(index) {
      index += 1
      numbered_on = @slot(index)
      number = @successor(first, date, numbered_on)
    }

    if not @omits.has(days.month_of(date)) {
      issues.push(Issue { label: Label { first, last: number }, dated: date.day_number() })
    }

    index += 1
  }
}

// A title's patterns, oldest first. Each holds until the next one starts.
pub data Schedule { patterns: List<Pattern> = [] }

// Returns the schedule that follows `pattern` from its first issue on, whatever was set before.
pub fn Schedule.changed_to(self, pattern: Pattern) -> Schedule {
  var patterns = @patterns.filter(past => past.first < pattern.first and past.date < pattern.date)
  patterns.push(pattern)
  Schedule { patterns }
}

// Whether `pattern` would give later issues the numbers that earlier ones have.
pub fn Schedule.is_new_series(self, pattern: Pattern) -> Bool {
  oldest = @patterns.first() else return false
  pattern.first < oldest.first and pattern.date > oldest.date
}

pub fn Schedule.issues(self, until: Day) -> List<Issue> {
  // No number is predicted twice, through any changes of pattern.
  claim is_in_order(result)

  var issues = List<Issue>()
  for pattern in @patterns { issues = pattern.continuing(issues, until) }

  issues
}

pub fn Schedule.is_ever_continuous(self) -> Bool { @patterns.any(pattern => pattern.is_continuous) }

pub fn Schedule.without_omits(self) -> Schedule {
  Schedule { patterns: @patterns.map(pattern => Pattern { ..pattern, omits: Months {} }) }
}

// Returns those of the `earlier` issues that come before this pattern starts, and then its own.
pub fn Pattern.continuing(self, earlier: [Issue], until: Day) -> List<Issue> {
  claim if is_in_order(earlier) { is_in_order(result) }

  start = @date.day_number()
  var kept = earlier.filter(issue => issue.dated < start and issue.label.first < @first)

  // This pattern may start with the second number of what was to be a double issue.
  if edit kept.last() is some(issue) and issue.label.covers(@first) {
    issue.label = Label.single(issue.label.first)
  }

  kept + @issues(until)
}

// Finds the issue that has a number on its cover, among issues that are in order.
pub fn issue_with(issues: [Issue], number: Number) -> Issue? {
  claim if is_in_order(issues) {
    every issue in issues { issue.label.prints(number) == (result == issue) }
  }

  claim if result is some(found) { issues.has(found) }

  issue = try issues.get(issues.partition_point(each => each.label.last < number))
  if issue.label.prints(number) { issue } else { none }
}

// Whether none of these issues, which are in order, has this number on its cover.
pub fn is_extra(issues: [Issue], number: Number) -> Bool { issue_with(issues, number) is none }

// Returns how far these labels have advanced the pattern. An extra issue doesn't count, since a
// high number on it doesn't mean that the lower ones are out.
pub fn latest_among(issues: [Issue], labels: [Label]) -> Number? {
  labels
    .filter(label => label.printed_numbers().any(number => issue_with(issues, number) is not none))
    .map(label => label.last)
    .max()
}
