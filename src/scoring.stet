// Judges how well a pattern has predicted the issues that really came.
import ./days { Day }
import ./delays { delay_samples, delays_of, usual }
import ./first_copies { FirstCopy }
import ./history { History }
import ./numbering { Label, Number }
import ./patterns { Issue, Pattern }
import ./subscriptions { Period }
import ./titles { Title }

// Predictions keep failing if `failure_limit` of the latest `recent_issues` were wrong.
const recent_issues = 8
pub const failure_limit = 3

// Two years and a bit, so that something that happens once a year is seen twice.
const window_days = 800

// How one issue compared with what was predicted for it.
pub data Outcome {
  label: Label,
  as_of: Day,  // when it came, or would have if it's a replacement
  predicted: Issue?,
  usual_delay: Int,  // as it had been learned by then
  days_off: Int,     // from the expected day, and 0 if it wasn't predicted or is a replacement
  is_on_time: Bool,
  never_came: Label?,  // the volume before's last issue, if it's left out for a second year
}

pub fn Outcome.has_wrong_label(self) -> Bool { @predicted?.label != @label }

pub fn Outcome.is_miss(self) -> Bool {
  @has_wrong_label() or not @is_on_time or @never_came is not none
}

// The latest arrivals under a title's current pattern, against which any calendar can be tried.
pub data Trial {
  first_copies: List<FirstCopy>,
  earlier: List<Label>,   // the first copies before those
  received: List<Label>,  // all that any branch has, dated or not, as entered and as resolved
  paid: List<Period>,     // by any branch
  since: Number,          // the current pattern's first
  earlier_delays: List<Int>,
  tolerance: Int,  // how many days an issue may be from its expected day
}

fn Trial.of(history: History, current: Pattern) -> Trial {
  firsts = history.first_copies
  newest = firsts.map(first => first.as_of()).max() else days.earliest

  // If a title has outrun its dates, a later start would take its lead for the usual delay.
  lead = -(delays_of(history.calendar, firsts).last() else 0)
  has_outrun = newest + lead > titles.horizon(newest)
  start = firsts.find_where(first => {
    first.label.first >= current.first and (has_outrun or first.as_of() >= newest - window_days)
  }) else firsts.size

  Trial {
    first_copies: firsts[start..],
    earlier: firsts[..start].map(first => first.label),
    received: Set.of(
      (history.entered_sightings + history.sightings).map(sighting => sighting.label)
    ).keys(),
    paid: history.title.subscriptions.map((_, subscription) => subscription.paid).flatten(),
    since: current.first,
    earlier_delays: delays_of(history.calendar, firsts[..start]).last_items(delay_samples),
    tolerance: max(current.frequency.spacing / 2, 5),
  }
}

// Goes through the arrivals in order, learning the usual delay on the way as the command does.
pub fn Trial.outcomes(self, calendar: [Issue]) -> List<Outcome> {
  var outcomes = List<Outcome>(), learned = copy @earlier_delays, early_turns = List<Day>()
  for first in @first_copies {
    (label, as_of) = (first.label, first.as_of())
    predicted = patterns.issue_with(calendar, label.first)
    delay = first.delay(predicted)
    usual_delay = usual(learned) else delay else 0
    days_off = (delay else usual_delay) - usual_delay
    is_on_time = days_off.abs() <= @tolerance
    left_out = @left_out(calendar, outcomes.last()?.label, label)
    is_repeat = early_turns.any(earlier => is_a_year_apart(earlier, as_of))
    outcomes.push(Outcome {
      label,
      as_of,
      predicted,
      usual_delay,
      days_off,
      is_on_time,
      never_came: if is_repeat { left_out } else { none },
    })

    if left_out is not none { early_turns.push(as_of) }
    if delay is some(known) { learned.push(known) }
  }

  outcomes
}

// If a volume turns between two arrivals, returns the old one's last issue unless some branch has
// it. Once, that may be a lost copy. Each year, it's a gap that the pattern doesn't have.
fn Trial.left_out(self, calendar: [Issue], previous: Label?, next: Label) -> Label? {
  reached = (try previous).last
  if reached.volume >= next.first.volume { return none }
  turn = calendar.partition_point(issue => issue.label.first.volume <= reached.volume)
  last = (try calendar.get(turn - 1)).label
  has_come = last.first <= reached or @received.any(label => label.covers(last.first))
  if has_come { none } else { last }
}

pub fn Trial.has_come(self, issue: Issue) -> Bool {
  @received.any(label => label.covers(issue.label.first) or label.covers(issue.label.last))
}

fn Trial.is_absent(self, issue: Issue) -> Bool {
  not @has_come(issue) and @paid.any(period => period.includes(issue.dated))
}

fn month_count(issue: Issue) -> Int {
  date = days.date(issue.dated)
  12 * date.year + date.month
}

// Returns the issues of each month that's empty for a second year: they were all paid for, and none
// came. The second is in the twelve months before the latest issue that did come.
pub fn Trial.absences(self, calendar: [Issue]) -> List<Issue> {
  latest = patterns.latest_among(calendar, @received) else return []
  reached = calendar.last_where(issue => issue.label.first <= latest) else panic("it's predicted")
  by_month = calendar
    .filter(issue => reached.dated - window_days <= issue.dated < reached.dated)
    .group_by(issue => month_count(issue))
  var absent = List<Issue>()
  for month in month_count(reached) - 12..month_count(reached) {
    earlier = by_month.get(month - 12) else continue
    later = by_month.get(month) else continue
    both = earlier + later
    if later.any(issue => issue.label.first >= @since) and both.all(issue => @is_absent(issue)) {
      absent += both
    }
  }

  absent.sorted_by(issue => issue.dated)
}

// How a calendar did in a trial.
pub data Score { outcomes: List<Outcome>, absences: List<Issue> }

pub fn Trial.score(self, calendar: [Issue]) -> Score {
  Score { outcomes: @outcomes(calendar), absences: @absences(calendar) }
}

pub fn Score.misses(self) -> List<Outcome> { @outcomes.filter(outcome => outcome.is_miss()) }

pub fn Score.is_failing(self) -> Bool { keeps_failing(@outcomes) or not @absences.is_empty() }

// A surprise that comes just once a year, such as a new summer double, counts when it's repeated.
pub fn keeps_failing(outcomes: [Outcome]) -> Bool {
  recent = outcomes.last_items(recent_issues)
  recent.count(outcome => outcome.is_miss()) >= failure_limit
    or recent.any(outcome => outcome.never_came is not none)
    or recent.any(outcome => outcomes.any(earlier => is_yearly_repeat(earlier, outcome)))
}

fn is_yearly_repeat(earlier: Outcome, later: Outcome) -> Bool {
  earlier.has_wrong_label()
    and later.has_wrong_label()
    and is_a_year_apart(earlier.as_of, later.as_of)
}

fn is_a_year_apart(earlier: Day, later: Day) -> Bool { (later - earlier - 365).abs() <= 31 }

// A title's trial, and how its own predictions did in it.
pub data Assessment { history: History, current: Pattern, trial: Trial, score: Score }

// Returns none for a title that has no pattern.
pub fn Assessment.of(title: Title, today: Day) -> Assessment? {
  current = try title.schedule.patterns.last()
  history = History.of(title, today)
  trial = Trial.of(history, current)
  score = trial.score(history.calendar)
  Assessment { history, current, trial, score }
}

pub fn is_failing(title: Title, today: Day) -> Bool {
  Assessment.of(title, today) is some(assessment) and assessment.score.is_failing()
}
