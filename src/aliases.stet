// Continuous numbering has only one no.145, whichever volume it's entered in. So the numbers that
// staff enter are resolved to one form before any is looked for. What's saved stays as entered.
import ./days { Day }
import ./numbering { Label, Number }
import ./patterns { Schedule }
import ./subscriptions { Arrival, Subscription }
import ./titles { Title }

// Volumes are in one series if the numbers run on through them.
data Volume {
  series: Size,  // the same for all of them, and for no others
  lowest: Size,  // Numbers below this have started over, and belong to this volume alone.
}

pub type Aliases {
  volumes: Map<Size, Volume> = Map(),
  homes: Map<(Size, Size), Size> = Map(),  // by series and number, the volume that it resolves to
}

pub fn Aliases.of(title: Title, today: Day) -> Aliases {
  // Without continuous numbering, every number has only one form.
  claim if not title.schedule.is_ever_continuous() {
    result.is_empty() and every number: Number { result.is_resolved(number) }
  }

  if not title.schedule.is_ever_continuous() { return Aliases {} }
  until = title.calendar(today).last()?.dated else days.earliest
  planned =
    title.schedule.without_omits().issues(until).flat_map(issue => issue.label.printed_numbers())
  labels = Set.of(titles.labels_in(title.subscriptions)).keys()
  received = Set.of(labels.flat_map(label => label.printed_numbers())).keys().sorted()

  // A number resolves to its latest prediction, or else to the first volume that it came in.
  var aliases = Aliases { volumes: volumes_of(title.schedule, planned, received) }
  for number in received.reversed() + planned {
    if aliases.key(number) is some(key) { aliases.homes[key] = number.volume }
  }

  aliases
}

// Both lists are in order.
fn volumes_of(schedule: Schedule, planned: [Number], received: [Number]) -> Map<Size, Volume> {
  planned_in = planned.group_by(number => number.volume)
  received_in = received.filter(number => number.number > 0).group_by(number => number.volume)
  var volumes = Map<Size, Volume>(), so_far = Progress {}
  for volume in Set.of(planned_in.keys() + received_in.keys()).keys().sorted() {
    contents = Contents {
      planned: span_of(planned_in.get(volume) else []),
      received: span_of(received_in.get(volume) else []),
    }

    next = so_far.next_volume(contents, schedule)
    volumes[volume] = next
    so_far = so_far.after(next, contents)
  }

  volumes
}

// One volume's lowest and highest numbers, in the patterns and on covers. It has one or both.
data Contents { planned: Label?, received: Label? }

fn span_of(numbers: [Number]) -> Label? {
  Label { first: try numbers.first(), last: try numbers.last() }
}

// How far the numbering had got in the earlier volumes.
data Progress { series: Size = 0, last_planned: Size = 0, highest_received: Size = 0 }

// Returns the highest number that shows that the next volume has started over. After 1:12, a 2:2
// has, but 13:143 after 12:144 is only in the wrong volume. A restart is near 1, and a slip is near
// where the numbering had got to, so the line is drawn halfway between them.
fn Progress.restart_limit(self) -> Size {
  // What was received may be mistyped, and what was planned may not have come yet.
  reached = min(@highest_received, @last_planned)
  max(1, reached / 2)
}

fn Progress.next_volume(self, contents: Contents, schedule: Schedule) -> Volume {
  opening = (contents.planned else contents.received)?.first else panic("it has a number")
  pattern = schedule.patterns.last_where(each => each.first <= opening)
  runs_on = (pattern?.is_continuous else false) or opening.number == @last_planned + 1
  limit = @restart_limit()
  if not runs_on or opening.number <= limit { return Volume { series: opening.volume, lowest: 1 } }

  // The publisher may have started over, though the pattern doesn't.
  has_restarted = contents.received is some(span) and span.first.number <= limit
  Volume { series: @series, lowest: if has_restarted { opening.number } else { limit + 1 } }
}

fn Progress.after(self, volume: Volume, contents: Contents) -> Progress {
  Progress {
    series: volume.series,
    last_planned: contents.planned?.last.number else @last_planned,
    highest_received: max(@highest_received, contents.received?.last.number else 0),
  }
}

fn Aliases.key(self, number: Number) -> (Size, Size)? {
  volume = try @volumes.get(number.volume)
  if number.number < volume.lowest { none } else { (volume.series, number.number) }
}

pub fn Aliases.resolve(self, number: Number) -> Number {
  claim result.number == number.number

  key = @key(number) else return number
  Number { ..number, volume: @homes.get(key) else number.volume }
}

// `resolve` changes only a volume, and only under a continuous pattern. So `may_cover` and
// `may_follow` can rule a number out without the cost of working out the aliases.
pub fn may_cover(label: Label, number: Number, schedule: Schedule) -> Bool {
  label.covers(number)
    or (label.first.number <= number.number <= label.last.number and schedule.is_ever_continuous())
}

pub fn may_follow(later: Number, earlier: Number, schedule: Schedule) -> Bool {
  later > earlier or (later.number > earlier.number and schedule.is_ever_continuous())
}

pub fn Aliases.is_empty(self) -> Bool {
  claim if result {
    every number: Number { @resolve(number) == number }
  }

  @volumes.is_empty()
}

// Whether this is the one form in which its number is claimed, lacking or owed.
pub fn Aliases.is_resolved(self, number: Number) -> Bool { @resolve(number) == number }

// Whether a number is on none of a branch's covers, in any form.
pub spec fn Aliases.is_none_of(self, entered: Subscription, wanted: Number) -> Bool {
  every number: Number {
    if entered.has_printed(number) { @resolve(number) != @resolve(wanted) }
  }
}

pub fn Aliases.resolve_all(self, numbers: [Number]) -> Set<Number> {
  claim every resolved: Number {
    result.has(resolved) == any number in numbers { @resolve(number) == resolved }
  }

  Set.of(numbers.map(number => @resolve(number)))
}

pub fn Aliases.resolve_ends(self, label: Label) -> Label {
  Label { first: @resolve(label.first), last: @resolve(label.last) }
}

// Whether `resolved` is paid for like `entered`, and has the same issues and no others.
pub spec fn Aliases.is_same_subscription(
  self,
  resolved: Subscription,
  entered: Subscription,
) -> Bool {
  resolved.paid == entered.paid
    and (every number: Number {
      if entered.has_printed(number) { resolved.has_printed(@resolve(number)) }
    })
    and (every arrival in entered.arrivals {
      if arrival.label.first.volume < arrival.label.last.volume {
        any each in resolved.arrivals { each.label == @resolve_ends(arrival.label) }
      }
    })
    and every each in resolved.arrivals {
      any arrival in entered.arrivals { @is_part_of(each, arrival) }
    }
}

spec fn Aliases.is_part_of(self, part: Arrival, arrival: Arrival) -> Bool {
  part.on == arrival.on
    and (part.label == arrival.label
      or part.label == @resolve_ends(arrival.label)
      or any number: Number {
        arrival.label.prints(number) and part.label == Label.single(@resolve(number))
      })
}

pub fn Aliases.resolve_subscription(self, entered: Subscription) -> Subscription {
  claim @is_same_subscription(result, entered)

  var resolved = Subscription {
    paid: entered.paid,
    arrivals: entered.arrivals.flat_map(arrival => @resolve_arrival(arrival)),
  }

  // If a number is on record in two forms, its last claim counts, and the resolved form's reply.
  for number, day in entered.claimed {
    edit last = resolved.claimed.get_or_insert(@resolve(number), day)
    last = max(last, day)
  }

  for number, reply in entered.replies {
    resolved.replies[@resolve(number)] = entered.replies.get(@resolve(number)) else reply
  }

  resolved
}

// The numbers on one cover can resolve to several volumes, so each becomes a check-in of its own.
fn Aliases.resolve_arrival(self, arrival: Arrival) -> List<Arrival> {
  claim every each in result { @is_part_of(each, arrival) }
  claim every number: Number {
    if arrival.label.prints(number) {
      any each in result { each.label.prints(@resolve(number)) }
    }
  }

  claim if arrival.label.first.volume < arrival.label.last.volume {
    any each in result { each.label == @resolve_ends(arrival.label) }
  }

  numbers = arrival.label.printed_numbers()
  if numbers.all(number => @is_resolved(number)) { return [arrival] }
  var labels = numbers.map(number => Label.single(@resolve(number)))

  // An issue that spans two volumes has more numbers than its cover shows.
  if arrival.label.first.volume < arrival.label.last.volume {
    labels.push(@resolve_ends(arrival.label))
  }

  labels.map(label => Arrival { ..arrival, label })
}
