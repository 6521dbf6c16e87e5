// Which numbers of a title a branch holds, and which it lacks.
import ./days { Day }
import ./numbering { Number }
import ./statements
import ./subscriptions { Subscription }
import ./titles { Title }

pub data Holdings {
  held: List<Number>,
  gaps: List<Number>,  // what's lacking between the first number held and the last
}

// Returns, in order, the numbers that were predicted or received, and any that lie between two of
// those in a volume.
pub fn known_numbers(title: Title, today: Day) -> List<Number> {
  var known = Set<Number>()
  for _, subscription in title.subscriptions {
    for arrival in subscription.arrivals { known.extend(arrival.label.printed_numbers()) }
  }

  newest = known.keys().max() else return []
  var calendar = title.calendar(today)

  // After a change to a slower pattern, what's held can be more than two years ahead of it.
  if not calendar.any(issue => issue.label.last >= newest) {
    calendar = title.calendar(days.latest)
  }

  for issue in calendar { known.extend(issue.label.printed_numbers()) }

  var numbers = List<Number>()
  for next in known.keys().sorted() {
    if numbers.last() is some(previous) and previous.volume == next.volume {
      for number in previous.number + 1..next.number { numbers.push(Number { ..next, number }) }
    }

    numbers.push(next)
  }

  numbers
}

pub fn Holdings.of(subscription: Subscription, known: [Number]) -> Holdings {
  // It holds the known numbers that its arrivals cover, and no others.
  claim every number: Number {
    result.held.has(number) == (known.has(number) and subscription.has(number))
  }

  // A gap is any other known number that's between two that it holds.
  claim every number: Number {
    result.gaps.has(number)
      == (known.has(number)
        and not subscription.has(number)
        and result.held.any(earlier => earlier < number)
        and result.held.any(later => later > number))
  }

  held = known.filter(number => subscription.has(number))
  (some(first), some(last)) = (held.min(), held.max()) else return Holdings { held, gaps: [] }
  gaps = known.filter(number => first < number and number < last and not subscription.has(number))
  Holdings { held, gaps }
}

pub fn Holdings.text(self) -> Text {
  held = statements.statement(@held)
  if @gaps.is_empty() { held } else { "{held} (lacks {statements.statement(@gaps)})" }
}
