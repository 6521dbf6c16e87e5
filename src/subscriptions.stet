// One branch's subscription to one title.
import bytes { Bytes }
import ./days { Day }
import ./numbering { Label, Number }

// Both ends are included.
pub data Period { from: Day, to: Day }

pub fn Period.includes(self, day: Day) -> Bool { @from <= day <= @to }

fn Period.text(self) -> Text { "{days.date(@from)} to {days.date(@to)}" }

// `on` is none for an issue that was already on the shelf, which says nothing about delays.
pub data Arrival { label: Label, on: Day? }

// What a publisher has said about one branch's copy of a number.
pub type Reply =
  | promised(Day)  // It's delayed, or a replacement is coming by this day.
  | unavailable    // It exists, but can't be supplied.

pub Reply is Bytes

pub Reply is Shown {
  fn text(self) -> Text {
    match self {
      :promised(day) => "promised by {days.date(day)}"
      :unavailable => "unavailable"
    }
  }
}

pub data Subscription {
  paid: List<Period> = [],
  arrivals: List<Arrival> = [],
  claimed: Map<Number, Day> = Map(),  // when each number was last claimed
  replies: Map<Number, Reply> = Map(),
}

// Whether the branch has paid for an issue of this date.
pub fn Subscription.is_paid_for(self, dated: Day) -> Bool {
  claim result == any period in @paid { period.from <= dated <= period.to }

  @paid.any(period => period.includes(dated))
}

pub fn Subscription.is_paid_throughout(self, from: Day, to: Day) -> Bool {
  claim result == every day in from..=to {
    any period in @paid { period.from <= day <= period.to }
  }

  for day in from..to + 1 {
    if not @is_paid_for(day) { return false }
  }

  true
}

pub fn Subscription.is_paid_at_all(self, from: Day, to: Day) -> Bool {
  claim result == any day in from..=to {
    any period in @paid { period.from <= day <= period.to }
  }

  for day in from..to + 1 {
    if @is_paid_for(day) { return true }
  }

  false
}

pub fn Subscription.pay(edit self, added: Period) {
  // The days of `added` are now paid for, and no other day has changed.
  claim every day: Day {
    @is_paid_for(day) == ((old self).is_paid_for(day) or added.includes(day))
  }

  @paid = without(@paid, added)
  @paid.push(added)
}

pub fn Subscription.cancel(edit self, removed: Period) {
  // The days of `removed` are no longer paid for, and no other day has changed.
  claim every day: Day {
    @is_paid_for(day) == ((old self).is_paid_for(day) and not removed.includes(day))
  }

  @paid = without(@paid, removed)
}

fn without(periods: [Period], cut: Period) -> List<Period> {
  before = periods
    .filter(period => period.from < cut.from)
    .map(period => Period { from: period.from, to: min(period.to, cut.from - 1) })
  after = periods
    .filter(period => period.to > cut.to)
    .map(period => Period { from: max(period.from, cut.to + 1), to: period.to })
  before + after
}

// Lists the paid periods in order, with a renewal joined to the period that it follows.
pub fn Subscription.paid_text(self) -> Text {
  var joined = List<Period>()
  for period in @paid.sorted_by(each => each.from) {
    if edit joined.last() is some(previous) and previous.to + 1 == period.from {
      previous.to = period.to
    } else {
      joined.push(period)
    }
  }

  if joined.is_empty() {
    "nothing paid"
  } else {
    "paid " + joined.map(each => each.text()).join(", ")
  }
}

pub fn Subscription.has(self, number: Number, is_extra: Bool) -> Bool {
  claim result == any arrival in @arrivals { arrival.label.includes(number, is_extra) }

  @arrivals.any(arrival => arrival.label.includes(number, is_extra))
}

// Whether a number is on the cover of one of its issues.
pub spec fn Subscription.has_printed(self, number: Number) -> Bool {
  any arrival in @arrivals { arrival.label.prints(number) }
}

// Returns false, and changes nothing, if this label has been checked in already.
pub fn Subscription.receive(edit self, arrival: Arrival) -> Bool {
  // The branch gains every number that's in the issue, and no other.
  claim every number: Number {
    every is_extra: Bool {
      @has(number, is_extra)
        == ((old self).has(number, is_extra) or arrival.label.includes(number, is_extra))
    }
  }

  // No number on its cover is forgotten, since the pattern may not know of it.
  claim every number: Number {
    @has_printed(number) == ((old self).has_printed(number) or arrival.label.prints(number))
  }

  // It's on record under its own label, so taking back another check-in can't lose it.
  claim every label: Label {
    @arrivals.any(each => each.label == label)
      == (label == arrival.label or (old @arrivals).any(each => each.label == label))
  }

  if @arrivals.any(past => past.label == arrival.label) { return false }
  @arrivals.push(arrival)
  true
}

// Returns false if nothing was checked in with this label.
pub fn Subscription.take_back(edit self, label: Label) -> Bool {
  // It removes one check-in of exactly this label, and keeps all the others.
  claim result == (old @arrivals).any(arrival => arrival.label == label)
  claim @arrivals.size == old @arrivals.size - if result { 1 } else { 0 }
  claim @arrivals.filter(arrival => arrival.label != label)
    == (old @arrivals).filter(arrival => arrival.label != label)

  index = @arrivals.find_where(arrival => arrival.label == label) else return false
  _ = @arrivals.remove(index)
  true
}
