// Learns how long after their dates a title's issues usually come.
import ./first_copies { FirstCopy }
import ./patterns { Issue }

// The usual delay is learned from this many of the latest issues.
pub const delay_samples = 7

// Returns the delay of each first copy that has one, in order.
pub fn delays_of(calendar: [Issue], firsts: [FirstCopy]) -> List<Int> {
  firsts.filter_map(first => first.delay(patterns.issue_with(calendar, first.label.first)))
}

// Returns the median of the latest delays, so that one late printing doesn't move it.
pub fn usual(samples: [Int]) -> Int? {
  latest = samples.last_items(delay_samples).sorted()
  if latest.is_empty() { none } else { latest[(latest.size - 1) / 2] }
}
