// What a title's arrivals at all of its branches say about it.
import ./aliases { Aliases }
import ./days { Day }
import ./numbering { Label, Number }
import ./patterns { Issue, is_in_order }
import ./resolved { ResolvedTitle }
import ./sightings { are_sightings, is_first_day, sightings_in }
import ./subscriptions { Arrival }
import ./titles { Title }

// The usual delay is learned from this many of the latest issues.
pub const delay_samples = 7

pub data History {
  title: ResolvedTitle,
  calendar: List<Issue>,
  horizon: Day,  // two years on, which the calendar passes only to stay ahead of what has come
  sightings: List<Arrival>,  // of the resolved labels
  entered_sightings: List<Arrival>,  // of the labels that staff entered
  usual_delay: Int,  // days from an issue's date to its arrival, and negative if it comes early
}

// An issue, and the day on which any branch first got it. A replacement's real day says nothing
// about the title, so it has the day on which it would have come, and is never timed.
pub data FirstCopy { label: Label, on: Day, is_replacement: Bool = false }

pub fn History.of(title: Title, today: Day) -> History {
  claim is_in_order(result.calendar)
  claim identical(result.title, ResolvedTitle.of(title, today))
  claim are_sightings(result.entered_sightings, title.subscriptions)
  claim are_sightings(result.sightings, result.title.subscriptions)

  // The calendar is the title's own, for at least two years from today.
  claim result.calendar == title.calendar(today) or any sighting in result.entered_sightings {
    sighting.on is some(day) and day > today and result.calendar == title.calendar(day)
  }

  resolved = ResolvedTitle.of(title, today)
  entered = sightings_in(title.subscriptions)
  is_as_entered = resolved.subscriptions == title.subscriptions
  sightings = if is_as_entered { entered } else { sightings_in(resolved.subscriptions) }

  // With --today in the past, there can be arrivals after it, and the calendar has to reach them.
  newest = entered.filter_map(sighting => sighting.on).max() else today
  calendar = title.calendar(max(today, newest))
  usual_delay = usual(delays(calendar, first_copies(entered, resolved.aliases, calendar))) else 0
  horizon = titles.horizon(max(today, newest))
  History { title: resolved, calendar, horizon, sightings, entered_sightings: entered, usual_delay }
}

// Returns the dated arrivals that were the first to bring their first number, in order of number.
// Branches may enter one issue under different labels, and it should count only once.
pub fn first_copies(sightings: [Arrival], aliases: Aliases, calendar: [Issue]) -> List<FirstCopy> {
  // Of two that came on one day and start alike, the longer goes first.
  by_day = sightings
    .filter_map(sighting => (try sighting.on, sighting.label))
    .sorted_by(((on, label)) => (on, label.first, -label.last.volume, -label.last.number))
  var firsts = List<FirstCopy>(), seen = Set<Number>()
  for (on, label) in by_day {
    if not seen.has(aliases.resolve(label.first)) { firsts.push(FirstCopy { label, on }) }
    seen.extend(label.printed_numbers().map(number => aliases.resolve(number)))
  }

  placed =
    firsts.sorted_by(first => first.label.first).map(first => Placed.of(first, aliases, calendar))
  placed.map(each => each.replacing(placed) else each.first)
}

// A first copy's place among the predicted issues.
data Placed {
  first: FirstCopy,
  numbers: Label,  // resolved
  dated: Day,      // its issue's date, or for an extra, that of the issue before it
  is_extra: Bool,
}

fn Placed.of(first: FirstCopy, aliases: Aliases, calendar: [Issue]) -> Placed {
  numbers = aliases.resolve_ends(first.label)
  before = calendar.get(calendar.partition_point(issue => issue.label.first <= numbers.first) - 1)
  Placed {
    first,
    numbers,
    dated: before?.dated else first.on,
    is_extra: patterns.is_extra(calendar, numbers.first),
  }
}

// Whether this is a later issue that came on an earlier day, and so shows that `other` was lost.
fn Placed.overtakes(self, other: Placed) -> Bool {
  if @first.on >= other.first.on or @numbers.first <= other.numbers.last { return false }

  // A no.13 may come at any time of year, so it says nothing of the issues that weren't due yet.
  if @is_extra and not other.is_extra and @first.on < other.dated { return false }
  not patterns.is_far_too_early(@dated, @first.on)
}

// Returns it as a replacement, if any issue overtook it, with the delay of the first that did.
fn Placed.replacing(self, all: [Placed]) -> FirstCopy? {
  leader = try all.filter(each => each.overtakes(self)).min_by(each => each.first.on)
  FirstCopy {
    label: @first.label,
    on: @dated + leader.first.on - leader.dated,
    is_replacement: true,
  }
}

// Returns the days from its date to its arrival, unless it's a replacement.
pub fn FirstCopy.delay(self, predicted: Issue?) -> Int? {
  if @is_replacement { none } else { @on - (try predicted).dated }
}

pub fn delays(calendar: [Issue], firsts: [FirstCopy]) -> List<Int> {
  firsts.filter_map(first => first.delay(patterns.issue_with(calendar, first.label.first)))
}

pub spec fn History.first_came(self, number: Number, day: Day) -> Bool {
  is_first_day(@sightings, number, day)
}

// Returns the median of the latest delays, so that one late printing doesn't move it.
pub fn usual(samples: [Int]) -> Int? {
  latest = samples.last_items(delay_samples).sorted()
  if latest.is_empty() { none } else { latest[(latest.size - 1) / 2] }
}

pub fn History.latest(self) -> Number? {
  patterns.latest_among(@calendar, @sightings.map(sighting => sighting.label))
}

// Returns the predicted issues that follow the latest one that any branch has, up to the horizon.
pub fn History.upcoming(self) -> List<Issue> {
  near = @calendar.filter(issue => issue.dated <= @horizon)
  latest = @latest() else return near
  near.filter(issue => issue.label.last > latest)
}
