// What a title's arrivals at all of its branches say about it.
import ./days { Day }
import ./delays { delays_of, usual }
import ./first_copies { FirstCopy, first_copies_among }
import ./numbering { Number }
import ./patterns { Issue, is_in_order }
import ./resolved { ResolvedTitle }
import ./sightings { are_sightings, is_first_day, sightings_in }
import ./subscriptions { Arrival }
import ./titles { Title }

pub data History {
  title: ResolvedTitle,
  calendar: List<Issue>,
  horizon: Day,  // two years on, which the calendar passes only to stay ahead of what has come
  sightings: List<Arrival>,  // of the resolved labels
  entered_sightings: List<Arrival>,  // of the labels that staff entered
  first_copies: List<FirstCopy>,
  usual_delay: Int,  // days from an issue's date to its arrival, and negative if it comes early
}

pub fn History.of(title: Title, today: Day) -> History {
  claim is_in_order(result.calendar)
  claim identical(result.title, ResolvedTitle.of(title, today))
  claim are_sightings(result.entered_sightings, title.subscriptions)
  claim are_sightings(result.sightings, result.title.subscriptions)

  // The calendar is the title's own, for at least two years from today.
  claim result.calendar == title.calendar(today) or any sighting in result.entered_sightings {
    sighting.on is some(day) and day > today and result.calendar == title.calendar(day)
  }

  resolved = ResolvedTitle.of(title, today)
  entered = sightings_in(title.subscriptions)
  is_as_entered = resolved.subscriptions == title.subscriptions
  sightings = if is_as_entered { entered } else { sightings_in(resolved.subscriptions) }

  // With --today in the past, there can be arrivals after it, and the calendar has to reach them.
  newest = entered.filter_map(sighting => sighting.on).max() else today
  calendar = title.calendar(max(today, newest))
  first_copies = first_copies_among(entered, resolved.aliases, calendar)
  usual_delay = usual(delays_of(calendar, first_copies)) else 0
  horizon = titles.horizon(max(today, newest))
  History {
    title: resolved,
    calendar,
    horizon,
    sightings,
    entered_sightings: entered,
    first_copies,
    usual_delay,
  }
}

pub spec fn History.first_came(self, number: Number, day: Day) -> Bool {
  is_first_day(@sightings, number, day)
}

pub fn History.latest(self) -> Number? {
  patterns.latest_among(@calendar, @sightings.map(sighting => sighting.label))
}

// Returns the predicted issues that follow the latest one that any branch has, up to the horizon.
pub fn History.upcoming(self) -> List<Issue> {
  near = @calendar.filter(issue => issue.dated <= @horizon)
  latest = @latest() else return near
  near.filter(issue => issue.label.last > latest)
}
