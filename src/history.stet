// What a title's arrivals at all of its branches say about it.
import ./aliases { Aliases }
import ./days { Day }
import ./names { Code }
import ./numbering { Label, Number }
import ./patterns { Issue, is_in_order }
import ./resolved { ResolvedTitle }
import ./subscriptions { Arrival, Subscription }
import ./titles { Title }

// The usual delay is learned from this many of the latest issues.
pub const delay_samples = 7

pub data History {
  title: ResolvedTitle,
  calendar: List<Issue>,
  horizon: Day,  // two years on, which the calendar passes only to stay ahead of what has come
  sightings: List<Arrival>,  // each issue's first arrival at any branch, in order of number
  entered: List<Arrival>,  // the same, by the labels that staff entered
  usual_delay: Int,  // days from an issue's date to its arrival, and negative if it comes early
}

// An issue, and the day on which any branch first got it. A replacement's real day says nothing
// about the title, so it has the day on which it would have come, and is never timed.
pub data FirstCopy { label: Label, on: Day, is_replacement: Bool = false }

pub fn History.of(title: Title, today: Day) -> History {
  claim is_in_order(result.calendar)
  claim identical(result.title, ResolvedTitle.of(title, today))
  claim are_first_arrivals(result.entered, title.subscriptions)
  claim are_first_arrivals(result.sightings, result.title.subscriptions)

  // The calendar is the title's own, for at least two years from today.
  claim result.calendar == title.calendar(today) or any sighting in result.entered {
    sighting.on is some(day) and day > today and result.calendar == title.calendar(day)
  }

  resolved = ResolvedTitle.of(title, today)
  entered = first_arrivals(title.subscriptions)
  is_as_entered = resolved.subscriptions == title.subscriptions
  sightings = if is_as_entered { entered } else { first_arrivals(resolved.subscriptions) }

  // With --today in the past, there can be arrivals after it, and the calendar has to reach them.
  newest = entered.filter_map(sighting => sighting.on).max() else today
  calendar = title.calendar(max(today, newest))
  usual_delay = usual(delays(calendar, first_copies(entered, resolved.aliases, calendar))) else 0
  horizon = titles.horizon(max(today, newest))
  History { title: resolved, calendar, horizon, sightings, entered, usual_delay }
}

// Returns the dated arrivals that were the first to bring their first number, in order of number.
// Branches may enter one issue under different labels, and it should count only once.
pub fn first_copies(sightings: [Arrival], aliases: Aliases, calendar: [Issue]) -> List<FirstCopy> {
  // Of two that came on one day and start alike, the longer goes first.
  by_day = sightings
    .filter_map(sighting => (try sighting.on, sighting.label))
    .sorted_by(((on, label)) => (on, label.first, -label.last.volume, -label.last.number))
  var firsts = List<FirstCopy>(), seen = Set<Number>()
  for (on, label) in by_day {
    if not seen.has(aliases.resolve(label.first)) { firsts.push(FirstCopy { label, on }) }
    seen.extend(label.printed_numbers().map(number => aliases.resolve(number)))
  }

  placed =
    firsts.sorted_by(first => first.label.first).map(first => Placed.of(first, aliases, calendar))
  placed.map(each => each.replacing(placed) else each.first)
}

// A first copy's place among the predicted issues.
data Placed {
  first: FirstCopy,
  numbers: Label,  // resolved
  dated: Day,      // its issue's date, or for an extra, that of the issue before it
  is_extra: Bool,
}

fn Placed.of(first: FirstCopy, aliases: Aliases, calendar: [Issue]) -> Placed {
  numbers = aliases.resolve_ends(first.label)
  before = calendar.get(calendar.partition_point(issue => issue.label.first <= numbers.first) - 1)
  Placed {
    first,
    numbers,
    dated: before?.dated else first.on,
    is_extra: patterns.is_extra(calendar, numbers.first),
  }
}

// Whether this is a later issue that came on an earlier day, and so shows that `other` was lost.
fn Placed.overtakes(self, other: Placed) -> Bool {
  if @first.on >= other.first.on or @numbers.first <= other.numbers.last { return false }

  // A no.13 may come at any time of year, so it says nothing of the issues that weren't due yet.
  if @is_extra and not other.is_extra and @first.on < other.dated { return false }
  not patterns.is_far_too_early(@dated, @first.on)
}

// Returns it as a replacement, if any issue overtook it, with the delay of the first that did.
fn Placed.replacing(self, all: [Placed]) -> FirstCopy? {
  leader = try all.filter(each => each.overtakes(self)).min_by(each => each.first.on)
  FirstCopy {
    label: @first.label,
    on: @dated + leader.first.on - leader.dated,
    is_replacement: true,
  }
}

// Returns the days from its date to its arrival, unless it's a replacement.
pub fn FirstCopy.delay(self, predicted: Issue?) -> Int? {
  if @is_replacement { none } else { @on - (try predicted).dated }
}

pub fn delays(calendar: [Issue], firsts: [FirstCopy]) -> List<Int> {
  firsts.filter_map(first => first.delay(patterns.issue_with(calendar, first.label.first)))
}

// Whether `first` is the same issue as `arrival`, and came no later.
spec fn stands_for(first: Arrival, arrival: Arrival) -> Bool {
  first.label == arrival.label and if arrival.on is some(day) { first.on is some(on) and on <= day }
}

// Each is some branch's check-in, and every other check-in is a later copy of one of them.
spec fn are_first_arrivals(sightings: [Arrival], subscriptions: Map<Code, Subscription>) -> Bool {
  (every sighting in sightings {
    any _, subscription in subscriptions { subscription.arrivals.has(sighting) }
  })
    and every _, subscription in subscriptions {
      every arrival in subscription.arrivals {
        any sighting in sightings { stands_for(sighting, arrival) }
      }
    }
}

spec fn has_first_of(firsts: Map<Label, Arrival>, arrival: Arrival) -> Bool {
  firsts.get(arrival.label) is some(first) and stands_for(first, arrival)
}

fn first_arrivals(subscriptions: Map<Code, Subscription>) -> List<Arrival> {
  claim are_first_arrivals(result, subscriptions)

  var firsts = Map<Label, Arrival>()
  for _, subscription in subscriptions {
    invariant every label, first in firsts {
      first.label == label and any _, each in subscriptions { each.arrivals.has(first) }
    }

    invariant every branch, done in subscriptions {
      _rest.has(branch) or every arrival in done.arrivals { has_first_of(firsts, arrival) }
    }

    note_arrivals(edit firsts, subscription.arrivals)
  }

  firsts.values().sorted_by(first => (first.label.first, first.label.last))
}

fn note_arrivals(edit firsts: Map<Label, Arrival>, arrivals: [Arrival]) {
  proved require every label, first in firsts { first.label == label }
  claim every label, first in firsts {
    first.label == label and ((old firsts).get(label) == first or arrivals.has(first))
  }

  claim every _, first in old firsts { has_first_of(firsts, first) }
  claim every arrival in arrivals { has_first_of(firsts, arrival) }

  for at, arrival in arrivals {
    invariant every label, first in firsts {
      first.label == label and ((old firsts).get(label) == first or arrivals.has(first))
    }

    invariant every _, first in old firsts { has_first_of(firsts, first) }
    invariant every done in arrivals[..at] { has_first_of(firsts, done) }

    edit first = firsts.get_or_insert(arrival.label, arrival)
    if arrival.on is some(day) { first.on = min(day, first.on else day) }
  }
}

// Whether this is the day on which a number was first seen on a cover.
pub spec fn History.first_came(self, number: Number, day: Day) -> Bool {
  is_first_day(@sightings, number, day)
}

spec fn is_first_day(sightings: [Arrival], number: Number, day: Day) -> Bool {
  (any sighting in sightings { sighting.label.prints(number) and sighting.on == day })
    and every sighting in sightings {
      if sighting.label.prints(number) and sighting.on is some(on) { day <= on }
    }
}

// Returns the day on which each number first came, leaving out those that only came undated.
pub fn History.first_days(self) -> Map<Number, Day> {
  claim every number: Number {
    every day: Day { (result.get(number) == day) == @first_came(number, day) }
  }

  var firsts = Map<Number, Day>()
  for at, sighting in @sightings {
    invariant every number, day in firsts {
      any seen in @sightings[..at] { seen.label.prints(number) and seen.on == day }
    }

    invariant every seen in @sightings[..at] {
      every number: Number {
        if seen.label.prints(number) and seen.on is some(on) {
          firsts.get(number) is some(day) and day <= on
        }
      }
    }

    if sighting.on is some(day) { note_day(edit firsts, sighting.label.printed_numbers(), day) }
  }

  firsts
}

fn note_day(edit firsts: Map<Number, Day>, numbers: [Number], day: Day) {
  claim every number: Number {
    firsts.get(number)
      == if numbers.has(number) {
        min(day, (old firsts).get(number) else day)
      } else {
        (old firsts).get(number)
      }
  }

  for number in numbers { firsts[number] = min(day, firsts.get(number) else day) }
}

// Returns the median of the latest delays, so that one late printing doesn't move it.
pub fn usual(samples: [Int]) -> Int? {
  latest = samples.last_items(delay_samples).sorted()
  if latest.is_empty() { none } else { latest[(latest.size - 1) / 2] }
}

pub fn History.latest(self) -> Number? {
  patterns.latest_among(@calendar, @sightings.map(sighting => sighting.label))
}

// Returns the predicted issues that follow the latest one that any branch has, up to the horizon.
pub fn History.upcoming(self) -> List<Issue> {
  near = @calendar.filter(issue => issue.dated <= @horizon)
  latest = @latest() else return near
  near.filter(issue => issue.label.last > latest)
}
