// A sighting is the earliest check-in of one label, at any branch. An issue that branches entered
// under different labels has several, but only one `FirstCopy`.
import ./days { Day }
import ./names { Code }
import ./numbering { Label, Number }
import ./subscriptions { Arrival, Subscription }

// Whether `first` is the same issue as `arrival`, and came no later.
spec fn stands_for(first: Arrival, arrival: Arrival) -> Bool {
  first.label == arrival.label and if arrival.on is some(day) { first.on is some(on) and on <= day }
}

// Each is some branch's check-in, and every other check-in is a later copy of one of them.
pub spec fn are_sightings(sightings: [Arrival], subscriptions: Map<Code, Subscription>) -> Bool {
  (every sighting in sightings {
    any _, subscription in subscriptions { subscription.arrivals.has(sighting) }
  })
    and every _, subscription in subscriptions {
      every arrival in subscription.arrivals {
        any sighting in sightings { stands_for(sighting, arrival) }
      }
    }
}

spec fn has_first_of(by_label: Map<Label, Arrival>, arrival: Arrival) -> Bool {
  by_label.get(arrival.label) is some(first) and stands_for(first, arrival)
}

// Returns them in order of number.
pub fn sightings_in(subscriptions: Map<Code, Subscription>) -> List<Arrival> {
  claim are_sightings(result, subscriptions)

  var by_label = Map<Label, Arrival>()
  for _, subscription in subscriptions {
    invariant every label, first in by_label {
      first.label == label and any _, each in subscriptions { each.arrivals.has(first) }
    }

    invariant every branch, done in subscriptions {
      _rest.has(branch) or every arrival in done.arrivals { has_first_of(by_label, arrival) }
    }

    note_arrivals(edit by_label, subscription.arrivals)
  }

  by_label.values().sorted_by(first => (first.label.first, first.label.last))
}

fn note_arrivals(edit by_label: Map<Label, Arrival>, arrivals: [Arrival]) {
  proved require every label, first in by_label { first.label == label }
  claim every label, first in by_label {
    first.label == label and ((old by_label).get(label) == first or arrivals.has(first))
  }

  claim every _, first in old by_label { has_first_of(by_label, first) }
  claim every arrival in arrivals { has_first_of(by_label, arrival) }

  for at, arrival in arrivals {
    invariant every label, first in by_label {
      first.label == label and ((old by_label).get(label) == first or arrivals.has(first))
    }

    invariant every _, first in old by_label { has_first_of(by_label, first) }
    invariant every done in arrivals[..at] { has_first_of(by_label, done) }

    edit first = by_label.get_or_insert(arrival.label, arrival)
    if arrival.on is some(day) { first.on = min(day, first.on else day) }
  }
}

// Whether this is the day on which a number was first seen on a cover.
pub spec fn is_first_day(sightings: [Arrival], number: Number, day: Day) -> Bool {
  (any sighting in sightings { sighting.label.prints(number) and sighting.on == day })
    and every sighting in sightings {
      if sighting.label.prints(number) and sighting.on is some(on) { day <= on }
    }
}

// Returns the day on which each number first came, leaving out those that only came undated.
pub fn days_by_number(sightings: [Arrival]) -> Map<Number, Day> {
  claim every number: Number {
    every day: Day {
      (result.get(number) == day) == is_first_day(sightings, number, day)
    }
  }

  var by_number = Map<Number, Day>()
  for at, sighting in sightings {
    invariant every number, day in by_number {
      any seen in sightings[..at] { seen.label.prints(number) and seen.on == day }
    }

    invariant every seen in sightings[..at] {
      every number: Number {
        if seen.label.prints(number) and seen.on is some(on) {
          by_number.get(number) is some(day) and day <= on
        }
      }
    }

    if sighting.on is some(day) {
      note_day(edit by_number, sighting.label.printed_numbers(), day)
    }
  }

  by_number
}

fn note_day(edit by_number: Map<Number, Day>, numbers: [Number], day: Day) {
  claim every number: Number {
    by_number.get(number)
      == if numbers.has(number) {
        min(day, (old by_number).get(number) else day)
      } else {
        (old by_number).get(number)
      }
  }

  for number in numbers { by_number[number] = min(day, by_number.get(number) else day) }
}
