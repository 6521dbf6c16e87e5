// Searches for a pattern that explains a title's latest arrivals. Each likely starting point is
// tried with each frequency, and is then improved one change at a time.
import ./days { Day, Month, Months, TypedDate }
import ./numbering { Number }
import ./patterns { Frequency, Issue, Pattern, Volumes }
import ./scoring { Outcome, Trial }
import ./volume_rules { rules_to_try, with_yearly_volumes }

// Costs are in days of error. A change to the pattern has to save more than it costs.
const miss_cost = 60
const max_error_cost = 120
const unseen_cost = 10
const change_cost = 10
const new_frequency_cost = 15

// More than three skipped months, because a gap that's taken for a slip in the dates would be
// claimed again every year.
const new_date_cost = 35

// The issue from which a new pattern might hold.
data Start { first: Number, dated: Day, cost: Int }

data Search {
  trial: Trial,
  calendar: List<Issue>,  // the current predictions, from the trial's first issue on
  until: Day,
  volume_rules: List<Volumes>,
}

// Returns the cheapest change to `current` that the search finds, however badly it fits.
// `outcomes` are those of `calendar` in the trial.
pub fn cheapest_change(
  current: Pattern,
  calendar: [Issue],
  trial: Trial,
  outcomes: [Outcome],
) -> Pattern? {
  oldest = try outcomes.first()
  search = Search {
    trial,
    calendar: calendar.filter(issue => issue.label.last >= oldest.label.first),
    until: (try outcomes.map(outcome => outcome.as_of).max()) + 366,
    volume_rules: rules_to_try(current, trial),
  }

  base = with_yearly_volumes(current)
  var candidates = List<(Pattern, Int)>()
  for start in starts(outcomes, calendar, min(trial.tolerance, 10)) {
    date = TypedDate.of(days.date(start.dated)) else continue
    if date <= current.date and start.first != current.first { continue }
    for frequency in Frequency.all {
      var seed = Pattern { ..base, first: start.first, date, frequency }, seed_cost = start.cost
      if frequency != current.frequency {
        seed = Pattern { ..seed, skips: Months {}, doubles: Months {}, omits: Months {} }
        seed_cost += new_frequency_cost
      }

      if search.improved(seed, seed_cost) is some(candidate) { candidates.push(candidate) }
    }
  }

  // Of two that fit equally, the one that starts earlier explains more. Otherwise a title with two
  // volumes a year would be given a new pattern for each.
  (pattern, _) = try candidates.min_by(((candidate, cost)) => (cost, candidate.date))
  pattern
}

// A change begins at the first of a run of misses, or a little before it shows.
fn starts(outcomes: [Outcome], calendar: [Issue], snap_days: Int) -> List<Start> {
  var found = List<Start>()
  for index, outcome in outcomes {
    if outcomes.size - index < scoring.failure_limit { break }
    if not outcome.is_miss() or (index > 0 and outcomes[index - 1].is_miss()) { continue }
    for earlier in outcomes[..index + 1].last_items(3) {
      issue = earlier.predicted else continue
      found.push_unique(Start { first: issue.label.first, dated: issue.dated, cost: 0 })
    }

    // The post makes this date a few days out, so one of the old dates is better if it's near.
    estimate = outcome.as_of - outcome.usual_delay
    near = calendar.first_where(issue => (issue.dated - estimate).abs() <= snap_days)
    found.push(Start {
      first: outcome.label.first,
      dated: near?.dated else estimate,
      cost: new_date_cost,
    })
  }

  // A slow drift is taken for delay, so it can have begun long before any miss.
  if outcomes.first()?.predicted is some(issue) {
    found.push_unique(Start { first: issue.label.first, dated: issue.dated, cost: 0 })
  }

  found
}

fn Search.predictions(self, pattern: Pattern) -> List<Issue> {
  pattern.continuing(@calendar, @until)
}

// Returns none for a pattern that staff couldn't set.
fn Search.error(self, pattern: Pattern) -> Int? {
  if pattern.flaw() is not none { return none }
  predictions = @predictions(pattern)
  outcomes = @trial.outcomes(predictions)

  // A number that was never published would be claimed, so a pattern pays for inventing one.
  newest = (try outcomes.last()).label.last
  unseen = predictions.count(issue => issue.label.first <= newest)
    - outcomes.count(outcome => outcome.predicted is not none)
  unseen * unseen_cost + outcomes.sum(outcome => outcome_cost(outcome))
}

fn outcome_cost(outcome: Outcome) -> Int {
  days_off = if outcome.predicted is none { max_error_cost } else { outcome.days_off.abs() }
  min(days_off, max_error_cost) + if outcome.is_miss() { miss_cost } else { 0 }
}

// Makes the best single change for as long as one pays. Returns the pattern and its whole cost.
fn Search.improved(self, seed: Pattern, seed_cost: Int) -> (Pattern, Int)? {
  var pattern = seed, error = try @error(seed), spent = seed_cost
  loop {
    tried = @variations(pattern).filter_map(variation => (variation, try @error(variation)))
    (best, best_error) = try tried.min_by(((_, each_error)) => each_error)
    if best_error + change_cost >= error { return (pattern, spent + error) }
    pattern = best
    error = best_error
    spent += change_cost
  }
}

fn Search.variations(self, pattern: Pattern) -> List<Pattern> {
  var all = List<Pattern>()

  // The first wins a tie, and two months in which nothing came are a gap and not an unseen double.
  for month in Month.all {
    all.push(Pattern { ..pattern, skips: pattern.skips.toggled(month) })
    all.push(Pattern { ..pattern, doubles: pattern.doubles.toggled(month) })
  }

  // A month is omitted only once it's been empty twice, but it may stop being so at any time.
  for month in pattern.omits.listed {
    restored = Pattern { ..pattern, omits: pattern.omits.toggled(month) }
    all.push(restored)
    all.push(Pattern { ..restored, skips: pattern.skips.toggled(month) })
  }

  if pattern.first.volume > 0 {
    all.push(Pattern { ..pattern, is_continuous: not pattern.is_continuous })
    for volumes in @volume_rules { all.push(Pattern { ..pattern, volumes }) }
  }

  all
}
