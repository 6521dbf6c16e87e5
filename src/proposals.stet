// Chooses the pattern that `review` proposes for a title whose predictions keep failing.
import ./days { Month, TypedDate }
import ./patterns { Issue, Pattern }
import ./scoring { Outcome, Score, Trial }
import ./search { cheapest_change }
import ./volume_rules { keeping_size, with_yearly_volumes }

pub data Proposal { pattern: Pattern, score: Score }

// Returns the candidate that fails least in the trial, if there's any.
pub fn propose(current: Pattern, calendar: [Issue], trial: Trial) -> Proposal? {
  best = try candidates(current, calendar, trial)
    .min_by(each => each.score.misses().size + each.score.absences.size)
  pattern =
    keeping_size(current, best.pattern, kept => tried(kept, calendar, trial).score == best.score)
  Proposal { ..best, pattern }
}

// Returns whichever of these do well enough: a change that the search finds, dropping the empty
// months, and both. The first wins a tie, so months are dropped only if that beats any other
// change.
fn candidates(current: Pattern, calendar: [Issue], trial: Trial) -> List<Proposal> {
  var found: List<Proposal?> = [improvement_on(current, calendar, trial)]
  if without_empty_months(current, calendar, trial) is some(with_gap) {
    gap_alone = tried(with_gap, calendar, trial)
    if not gap_alone.score.is_failing() { found.push(gap_alone) }
    found.push(improvement_on(with_gap, calendar, trial))
  }

  found.filter_map(proposal => proposal)
}

fn tried(pattern: Pattern, calendar: [Issue], trial: Trial) -> Proposal {
  Proposal { pattern, score: trial.score(calendar_under(pattern, calendar)) }
}

// Returns the calendar as it would be if staff adopted a pattern.
fn calendar_under(pattern: Pattern, calendar: [Issue]) -> List<Issue> {
  pattern.continuing(calendar, calendar.last()?.dated else days.earliest)
}

// Returns the change to `base` that the search finds, if it's much better than `calendar`.
fn improvement_on(base: Pattern, calendar: [Issue], trial: Trial) -> Proposal? {
  before = trial.outcomes(calendar)
  proposal = tried(try cheapest_change(base, calendar, trial, before), calendar, trial)
  if proposal.is_much_better(before) { proposal } else { none }
}

// Whether at most half as many predictions are wrong as `before`, and they no longer keep failing.
fn Proposal.is_much_better(self, before: [Outcome]) -> Bool {
  is_halved = 2 * @score.misses().size <= before.count(outcome => outcome.is_miss())
  if not is_halved or scoring.keeps_failing(@score.outcomes) { return false }

  // Empty months before its start would stop counting. That will do only if it ends another
  // failure.
  can_leave = scoring.keeps_failing(before)
  @score.absences.all(issue => can_leave and issue.label.first < @pattern.first)
}

// Returns the pattern with no issues in the months that are empty for a second year, if any are. It
// starts just after the last issue that came in one of them, so that it explains all the years
// since.
fn without_empty_months(current: Pattern, calendar: [Issue], trial: Trial) -> Pattern? {
  absences = trial.absences(calendar)
  if absences.is_empty() { return none }

  // A double that never comes leaves both of its months empty.
  var pattern = with_yearly_volumes(current)
  pattern.doubles.listed.retain(month => not absences.any(issue => issue.month() == month))
  issues = calendar_under(pattern, calendar)
  empty = Set.of(trial.absences(issues).map(issue => issue.month()))

  own = issues.filter(issue => issue.label.first >= current.first)
  last_came = own.find_last_where(issue => empty.has(issue.month()) and trial.has_come(issue))
  start = try own[last_came else 0..].first_where(issue => not empty.has(issue.month()))
  pattern.first = start.label.first
  pattern.date = try TypedDate.of(days.date(start.dated))
  for month in empty { pattern.omits = pattern.omits.toggled(month) }

  // At the end of a volume, a skipped month can come to the same.
  for month in Month.all.filter(each => empty.has(each)) {
    skipping = Pattern {
      ..pattern,
      skips: pattern.skips.toggled(month),
      omits: pattern.omits.toggled(month),
    }

    if calendar_under(skipping, calendar) == calendar_under(pattern, calendar) {
      pattern = skipping
    }
  }

  if pattern.flaw() is none { pattern } else { none }
}
