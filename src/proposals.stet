// Searches for a pattern that explains a title's latest arrivals. Each likely starting point is
// tried with each frequency, and is then improved one change at a time.
import ./days { Day, Month, Months, TypedDate }
import ./numbering { Number }
import ./patterns { Frequency, Issue, Pattern, Volumes }
import ./scoring { Outcome, Score, Trial }
import ./volume_rules { keeping_size, rules_to_try, with_yearly_volumes }

// Costs are in days of error. A change to the pattern has to save more than it costs.
const miss_cost = 60
const max_error_cost = 120
const unseen_cost = 10
const change_cost = 10
const new_frequency_cost = 15

// More than three skipped months, because a gap that's taken for a slip in the dates would be
// claimed again every year.
const new_date_cost = 35

pub data Proposal { pattern: Pattern, score: Score }

// The issue from which a new pattern might hold.
data Start { first: Number, dated: Day, cost: Int }

data Search {
  trial: Trial,
  calendar: List<Issue>,  // the current predictions, from the trial's first issue on
  until: Day,
  volume_rules: List<Volumes>,
}

// Returns the pattern that does best in the trial, if any does well enough.
pub fn propose(current: Pattern, calendar: [Issue], trial: Trial) -> Proposal? {
  best = try best_fit(current, calendar, trial)
  pattern = keeping_size(
    current,
    best.pattern,
    kept => trial.score(changed_to(calendar, kept)) == best.score,
  )
  Proposal { ..best, pattern }
}

fn best_fit(current: Pattern, calendar: [Issue], trial: Trial) -> Proposal? {
  found = searched(current, calendar, trial)
  resting = without_empty_months(current, calendar, trial) else return found
  score = trial.score(changed_to(calendar, resting))
  just_resting: Proposal? = if score.is_failing() {
    none
  } else {
    Proposal { pattern: resting, score }
  }

  // The first wins a tie, so months are omitted only if that fits better than any other change.
  [found, just_resting, searched(resting, calendar, trial)]
    .filter_map(proposal => proposal)
    .min_by(proposal => proposal.score.misses().size + proposal.score.absences.size)
}

// Returns the calendar as it would be if staff adopted a pattern.
fn changed_to(calendar: [Issue], pattern: Pattern) -> List<Issue> {
  pattern.continuing(calendar, calendar.last()?.dated else days.earliest)
}

// Returns the pattern with no issues in the months that are empty for a second year, if any are. It
// starts just after the last issue that came in one of them, so that it explains all the years
// since.
fn without_empty_months(current: Pattern, calendar: [Issue], trial: Trial) -> Pattern? {
  absences = trial.absences(calendar)
  if absences.is_empty() { return none }

  // A double that never comes leaves both of its months empty.
  var pattern = with_yearly_volumes(current)
  pattern.doubles.listed.retain(month => not absences.any(issue => issue.month() == month))
  issues = changed_to(calendar, pattern)
  empty = Set.of(trial.absences(issues).map(issue => issue.month()))

  own = issues.filter(issue => issue.label.first >= current.first)
  last_came = own.find_last_where(issue => empty.has(issue.month()) and trial.has_come(issue))
  start = try own[last_came else 0..].first_where(issue => not empty.has(issue.month()))
  pattern.first = start.label.first
  pattern.date = try TypedDate.of(days.date(start.dated))
  for month in empty { pattern.omits = pattern.omits.toggled(month) }

  // At the end of a volume, a skipped month can come to the same.
  for month in Month.all.filter(each => empty.has(each)) {
    skipping = Pattern {
      ..pattern,
      skips: pattern.skips.toggled(month),
      omits: pattern.omits.toggled(month),
    }

    if changed_to(calendar, skipping) == changed_to(calendar, pattern) { pattern = skipping }
  }

  if pattern.flaw() is none { pattern } else { none }
}

// Returns the best pattern that the search finds, if at most half as many predictions are wrong.
fn searched(current: Pattern, calendar: [Issue], trial: Trial) -> Proposal? {
  outcomes = trial.outcomes(calendar)
  oldest = try outcomes.first()
  search = Search {
    trial,
    calendar: calendar.filter(issue => issue.label.last >= oldest.label.first),
    until: (try outcomes.map(outcome => outcome.as_of).max()) + 366,
    volume_rules: rules_to_try(current, trial),
  }

  base = with_yearly_volumes(current)
  var candidates = List<(Pattern, Int)>()
  for start in starts(outcomes, calendar, min(trial.tolerance, 10)) {
    date = TypedDate.of(days.date(start.dated)) else continue
    if date <= current.date and start.first != current.first { continue }
    for frequency in Frequency.all {
      var seed = Pattern { ..base, first: start.first, date, frequency }, seed_cost = start.cost
      if frequency != current.frequency {
        seed = Pattern { ..seed, skips: Months {}, doubles: Months {}, omits: Months {} }
        seed_cost += new_frequency_cost
      }

      if search.improved(seed, seed_cost) is some(candidate) { candidates.push(candidate) }
    }
  }

  // Of two that fit equally, the one that starts earlier explains more. Otherwise a title with two
  // volumes a year would be given a new pattern for each.
  (pattern, _) = try candidates.min_by(((candidate, cost)) => (cost, candidate.date))
  score = trial.score(changed_to(calendar, pattern))
  is_better = 2 * score.misses().size <= outcomes.count(outcome => outcome.is_miss())
  if not is_better or scoring.keeps_failing(score.outcomes) { return none }

  // Empty months before its start would stop counting. That will do only if it ends another
  // failure.
  can_leave = scoring.keeps_failing(outcomes)
  is_ended = score.absences.all(issue => can_leave and issue.label.first < pattern.first)
  if is_ended { Proposal { pattern, score } } else { none }
}

// A change begins at the first of a run of misses, or a little before it shows.
fn starts(outcomes: [Outcome], calendar: [Issue], snap_days: Int) -> List<Start> {
  var found = List<Start>()
  for index, outcome in outcomes {
    if outcomes.size - index < scoring.failure_limit { break }
    if not outcome.is_miss() or (index > 0 and outcomes[index - 1].is_miss()) { continue }
    for earlier in outcomes[..index + 1].last_items(3) {
      issue = earlier.predicted else continue
      found.push_unique(Start { first: issue.label.first, dated: issue.dated, cost: 0 })
    }

    // The post makes this date a few days out, so one of the old dates is better if it's near.
    estimate = outcome.as_of - outcome.usual_delay
    near = calendar.first_where(issue => (issue.dated - estimate).abs() <= snap_days)
    found.push(Start {
      first: outcome.label.first,
      dated: near?.dated else estimate,
      cost: new_date_cost,
    })
  }

  // A slow drift is taken for delay, so it can have begun long before any miss.
  if outcomes.first()?.predicted is some(issue) {
    found.push_unique(Start { first: issue.label.first, dated: issue.dated, cost: 0 })
  }

  found
}

fn Search.predictions(self, pattern: Pattern) -> List<Issue> {
  pattern.continuing(@calendar, @until)
}

// Returns none for a pattern that staff couldn't set.
fn Search.error(self, pattern: Pattern) -> Int? {
  if pattern.flaw() is not none { return none }
  predictions = @predictions(pattern)
  outcomes = @trial.outcomes(predictions)

  // A number that was never published would be claimed, so a pattern pays for inventing one.
  newest = (try outcomes.last()).label.last
  unseen = predictions.count(issue => issue.label.first <= newest)
    - outcomes.count(outcome => outcome.predicted is not none)
  unseen * unseen_cost + outcomes.sum(outcome => outcome_cost(outcome))
}

fn outcome_cost(outcome: Outcome) -> Int {
  days_off = if outcome.predicted is none { max_error_cost } else { outcome.days_off.abs() }
  min(days_off, max_error_cost) + if outcome.is_miss() { miss_cost } else { 0 }
}

// Makes the best single change for as long as one pays. Returns the pattern and its whole cost.
fn Search.improved(self, seed: Pattern, seed_cost: Int) -> (Pattern, Int)? {
  var pattern = seed, error = try @error(seed), spent = seed_cost
  loop {
    tried = @variations(pattern).filter_map(variation => (variation, try @error(variation)))
    (best, best_error) = try tried.min_by(((_, each_error)) => each_error)
    if best_error + change_cost >= error { return (pattern, spent + error) }
    pattern = best
    error = best_error
    spent += change_cost
  }
}

fn Search.variations(self, pattern: Pattern) -> List<Pattern> {
  var all = List<Pattern>()

  // The first wins a tie, and two months in which nothing came are a gap and not an unseen double.
  for month in Month.all {
    all.push(Pattern { ..pattern, skips: pattern.skips.toggled(month) })
    all.push(Pattern { ..pattern, doubles: pattern.doubles.toggled(month) })
  }

  // A month is omitted only once it's been empty twice, but it may stop being so at any time.
  for month in pattern.omits.listed {
    restored = Pattern { ..pattern, omits: pattern.omits.toggled(month) }
    all.push(restored)
    all.push(Pattern { ..restored, skips: pattern.skips.toggled(month) })
  }

  if pattern.first.volume > 0 {
    all.push(Pattern { ..pattern, is_continuous: not pattern.is_continuous })
    for volumes in @volume_rules { all.push(Pattern { ..pattern, volumes }) }
  }

  all
}
