// What staff are told about a title whose predictions keep failing.
import ./days { Day }
import ./history { History }
import ./options { pattern_command }
import ./patterns { Issue }
import ./proposals { Proposal }
import ./scoring { Assessment, Outcome, Score }
import ./titles { Title }

// Returns a line for staff if the title's predictions keep failing, and otherwise nothing.
pub fn pattern_warning(code: Str, title: Title, today: Day) -> Text {
  if not scoring.is_failing(title, today) { return "" }
  "Note: predictions for {title.name} keep failing. See: serials review {code}\n"
}

pub data Finding {
  misses: List<Outcome>,  // the issues that didn't come as predicted
  absences: List<Issue>,  // those that didn't come at all
  judged: Int,            // how many predictions were judged, right or wrong
  proposal: Proposal?,
}

// Returns none unless the title's predictions keep failing.
pub fn Finding.of(title: Title, today: Day) -> Finding? {
  Assessment { history, current, trial, score } = try Assessment.of(title, today)
  if not score.is_failing() { return none }
  absences = other_absences(score, history)
  Finding {
    misses: score.misses(),
    absences,
    judged: score.outcomes.size + absences.size,
    proposal: proposals.propose(current, history.calendar, trial),
  }
}

// Leaves out the absences at the end of a volume, if a miss already stands for those.
fn other_absences(score: Score, history: History) -> List<Issue> {
  if score.outcomes.all(outcome => outcome.never_came is none) { return score.absences }
  score.absences.filter(issue => history.sightings.any(later => {
    later.label.first.volume == issue.label.first.volume and later.label.first > issue.label.last
  }))
}

// Counts the judged predictions that a proposal gets right. It isn't blamed for an absence that
// wasn't one of those.
fn Finding.count_right(self, proposal: Proposal) -> Int {
  still_absent = @absences.count(issue => proposal.score.absences.has(issue))
  @judged - proposal.score.misses().size - still_absent
}

pub fn Finding.text(self, code: Str, name: Str) -> Text {
  failed = @misses.size + @absences.size
  var text = "{name}: {failed} of the last {@judged} predictions failed.\n"
  for miss in @misses { text.add("  {miss.label} {what_went_wrong(miss)}\n") }
  for issue in @absences {
    text.add("  {issue.label} was paid for, but came to no branch\n")
  }

  if @proposal is some(proposal) {
    text.add("This pattern gets {@count_right(proposal)} of them right. To adopt it:\n")
    text.add("  serials {pattern_command(code, proposal.pattern)}\n")
  } else {
    text.add("No other pattern fits much better. Check the entries, or ask the publisher.\n")
  }

  text
}

fn what_went_wrong(miss: Outcome) -> Text {
  predicted = miss.predicted else return "wasn't predicted"
  if miss.has_wrong_label() { return "was predicted as {predicted.label}" }
  if miss.never_came is some(last) { return "came without {last} before it, for a second year" }
  "came {miss.days_off.abs()} days {if miss.days_off > 0 { "later" } else { "earlier" }} than expected"
}
