// What a title's arrivals at all of its branches say about it.
import ./days { Day }
import ./numbering { Label, Number }
import ./patterns { Issue }
import ./subscriptions { Arrival }
import ./titles { Title }

// The usual delay is learned from this many of the latest issues.
pub const delay_samples = 7

pub data History {
  calendar: List<Issue>,
  sightings: List<Arrival>,  // each issue's first arrival at any branch, in order of number
  usual_delay: Int,  // days from an issue's date to its arrival, and negative if it comes early
}

pub fn History.of(title: Title, today: Day) -> History {
  sightings = first_arrivals(title)

  // With --today in the past, there can be arrivals after it, and the calendar has to reach them.
  newest = sightings.filter_map(sighting => sighting.on).max() else today
  calendar = title.calendar(max(today, newest))
  History { calendar, sightings, usual_delay: usual(delays(calendar, sightings)) else 0 }
}

pub fn delays(calendar: [Issue], sightings: [Arrival]) -> List<Int> {
  sightings.filter_map(sighting => {
    issue = try patterns.issue_with(calendar, sighting.label.first)
    (try sighting.on) - issue.dated
  })
}

fn first_arrivals(title: Title) -> List<Arrival> {
  var firsts = Map<Label, Arrival>()
  for _, subscription in title.subscriptions {
    for arrival in subscription.arrivals {
      edit first = firsts.get_or_insert(arrival.label, arrival)
      if arrival.on is some(day) { first.on = min(day, first.on else day) }
    }
  }

  firsts.values().sorted_by(first => (first.label.first, first.label.last))
}

// Returns the median of the latest delays, so that one late printing doesn't move it.
pub fn usual(samples: [Int]) -> Int? {
  latest = samples.last_items(delay_samples).sorted()
  if latest.is_empty() { none } else { latest[(latest.size - 1) / 2] }
}

// Returns how far the pattern has advanced. An extra issue doesn't count, since a high number on it
// doesn't mean that the lower ones are out.
pub fn History.latest(self) -> Number? {
  @sightings
    .filter(sighting => patterns.issue_with(@calendar, sighting.label.first) is not none)
    .map(sighting => sighting.label.last)
    .max()
}

// Returns the predicted issues that follow the latest one that any branch has.
pub fn History.upcoming(self) -> List<Issue> {
  latest = @latest() else return @calendar
  @calendar.filter(issue => issue.label.last > latest)
}
