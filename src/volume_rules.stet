// Which rule for beginning a volume goes in a proposed pattern.
import ./days { Month, Months }
import ./numbering { Label, Number }
import ./patterns { Pattern, VolumeSize, Volumes }
import ./scoring { Trial }

// A volume of 12 monthly numbers is really a year, and stays one if the title goes quarterly.
pub fn with_yearly_volumes(pattern: Pattern) -> Pattern {
  if pattern.volumes is not :after_count(_) { return pattern }
  until = pattern.date.day_number() + 4 * 366
  issues = pattern.issues(until)
  for volumes in calendar_rules() {
    yearly = Pattern { ..pattern, volumes }
    if yearly.issues(until) == issues { return yearly }
  }

  pattern
}

// Returns the rules that a search tries, in order. The title's own size is always one, since lost
// issues can hide it from `sizes_seen`.
pub fn rules_to_try(current: Pattern, trial: Trial) -> List<Volumes> {
  var rules = calendar_rules()
  if current.volumes is :after_count(_) { rules.push(current.volumes) }
  for size in sizes_seen(trial) { rules.push_unique(:after_count(size)) }
  rules
}

// A search can settle on another rule that fits no better than the title's own size. A continuous
// title then keeps its size.
pub fn keeping_size(
  current: Pattern,
  found: Pattern,
  fits_as_well: fn(Pattern) -> Bool,
) -> Pattern {
  if not (current.is_continuous and found.is_continuous) { return found }
  if current.volumes is not :after_count(_) { return found }
  kept = Pattern { ..found, volumes: current.volumes }
  if fits_as_well(kept) { kept } else { found }
}

// One or two volumes a year. A quarterly fits several of these equally, and the first wins, so
// they're in an order that puts the month of an issue ahead of the months before it.
fn calendar_rules() -> List<Volumes> {
  var rules = List<Volumes>()
  for index in reverse 1..13 {
    rules.push(:in_months(Months { listed: [Month.all[index % 12]] }))
  }

  for index in reverse 1..7 {
    rules.push(:in_months(Months { listed: [Month.all[index % 6], Month.all[index % 6 + 6]] }))
  }

  rules
}

// Returns each size that a volume which ended in the trial may have had.
fn sizes_seen(trial: Trial) -> List<VolumeSize> {
  labels = trial.earlier + trial.first_copies.map(first => first.label)
  oldest = labels.first() else return []
  var sizes = List<Int>(), previous: Turn? = none
  for index in 1..labels.size {
    turn = Turn.between(labels[index - 1], labels[index]) else continue
    if index > trial.earlier.size {
      sizes += turn.old_sizes(previous?.new_openings() else [oldest.first.number])
    }

    previous = turn
  }

  sizes.filter_map(size => VolumeSize.of(size))
}

// The last number that came in one volume, and the first that came in a later one. If numbers run
// on and some were lost between those two, they could have been in either volume.
data Turn { last: Number, next: Number }

fn Turn.between(earlier: Label, later: Label) -> Turn? {
  if earlier.last.volume < later.first.volume {
    Turn { last: earlier.last, next: later.first }
  } else {
    none
  }
}

fn Turn.runs_on(self) -> Bool { @next.number > @last.number }

// Returns the numbers that the new volume may have begun with.
fn Turn.new_openings(self) -> List<Int> {
  if @runs_on() { [@last.number + 1, @next.number] } else { [1] }
}

// Returns the sizes that the old volume may have had, if it began with one of `openings`.
fn Turn.old_sizes(self, openings: [Int]) -> List<Int> {
  if not @runs_on() { return [@last.number] }
  @new_openings().flat_map(new_opening => openings.map(opening => new_opening - opening))
}
