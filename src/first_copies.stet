// Finds each issue's first copy at any branch, and tells which of those are replacements.
import ./aliases { Aliases }
import ./days { Day }
import ./numbering { Label, Number }
import ./patterns { Issue }
import ./subscriptions { Arrival }

pub data FirstCopy { label: Label, timing: Timing }

// The day that a replacement really came says nothing about the title, so it isn't kept.
pub type Timing = came(on: Day) | replacement(would_have_come: Day)

// Returns the day that it counts as of. Don't time an issue by it, since it may be an estimate.
pub fn FirstCopy.as_of(self) -> Day {
  match @timing {
    :came(day) | :replacement(day) => day
  }
}

// Returns the dated sightings that were the first to bring their first number, in order of number.
// Branches may enter one issue under different labels, and it should count only once.
pub fn first_copies_among(
  entered: [Arrival],
  aliases: Aliases,
  calendar: [Issue],
) -> List<FirstCopy> {
  // Of two that came on one day and start alike, the longer goes first.
  by_day = entered
    .filter_map(sighting => (try sighting.on, sighting.label))
    .sorted_by(((on, label)) => (on, label.first, -label.last.volume, -label.last.number))
  var placed = List<Placed>(), seen = Set<Number>()
  for (on, label) in by_day {
    if not seen.has(aliases.resolve(label.first)) {
      placed.push(Placed.of(label, on, aliases, calendar))
    }

    seen.extend(label.printed_numbers().map(number => aliases.resolve(number)))
  }

  placed.sort_by(each => each.label.first)
  placed.map(each => FirstCopy { label: each.label, timing: each.timing(placed) })
}

// A first copy's place among the predicted issues.
data Placed {
  label: Label,    // as entered
  numbers: Label,  // resolved
  came: Day,
  dated: Day,  // its issue's date, or for an extra, that of the issue before it
  is_extra: Bool,
}

fn Placed.of(label: Label, came: Day, aliases: Aliases, calendar: [Issue]) -> Placed {
  numbers = aliases.resolve_ends(label)
  before = calendar.get(calendar.partition_point(issue => issue.label.first <= numbers.first) - 1)
  Placed {
    label,
    numbers,
    came,
    dated: before?.dated else came,
    is_extra: patterns.is_extra(calendar, numbers.first),
  }
}

// Whether this is a later issue that came on an earlier day, and so shows that `other` was lost.
fn Placed.overtakes(self, other: Placed) -> Bool {
  if @came >= other.came or @numbers.first <= other.numbers.last { return false }

  // A no.13 may come at any time of year, so it says nothing of the issues that weren't due yet.
  if @is_extra and not other.is_extra and @came < other.dated { return false }
  not patterns.is_far_too_early(@dated, @came)
}

// It's a replacement if any issue overtook it, and would have had the delay of the first that did.
fn Placed.timing(self, all: [Placed]) -> Timing {
  leader =
    all.filter(each => each.overtakes(self)).min_by(each => each.came) else return :came(@came)
  :replacement(@dated + leader.came - leader.dated)
}

// Returns the days from its date to its arrival, unless it's a replacement or wasn't predicted.
pub fn FirstCopy.delay(self, predicted: Issue?) -> Int? {
  :came(on) = @timing else return none
  on - (try predicted).dated
}
