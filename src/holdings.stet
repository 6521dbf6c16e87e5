// Which numbers of a title a branch holds, and which it lacks.
import ./aliases { Aliases }
import ./days { Day }
import ./names { Code }
import ./numbering { Label, Number, is_ascending }
import ./patterns { Issue, is_predicted }
import ./resolved { ResolvedTitle }
import ./statements { statement }
import ./subscriptions { Subscription }
import ./titles { Title }

pub data Holdings {
  held: List<Number>,
  gaps: List<Number>,  // what's lacking between the first number held and the last
}

// The numbers that a title is known to have.
pub data Known {
  numbers: List<Number>,
  predicted: Set<Number>,
  unpublished: Set<Number>,  // Statements break at these, but don't lack them.
}

fn Known.is_extra(self, number: Number) -> Bool { not @predicted.has(number) }

spec fn was_received(title: ResolvedTitle, number: Number) -> Bool {
  any _, subscription in title.subscriptions { subscription.has_printed(number) }
}

spec fn reaches_arrivals(calendar: [Issue], title: ResolvedTitle) -> Bool {
  every number: Number {
    if was_received(title, number) {
      any issue in calendar { issue.label.last >= number }
    }
  }
}

spec fn is_between(low: Number, number: Number, high: Number) -> Bool {
  low.volume == high.volume and low <= number and number <= high
}

// Whether a pattern uses up this number without an issue, and no branch has received it.
spec fn is_omitted(title: ResolvedTitle, today: Day, number: Number) -> Bool {
  calendar = long_calendar(title, today)
  is_predicted(numbered_issues(title, calendar), number)
    and not is_predicted(calendar, number)
    and not was_received(title, number)
}

// Returns, in order, the numbers that were predicted or received, and any that lie between two of
// those in a volume and aren't omitted.
pub fn known_numbers(title: ResolvedTitle, today: Day) -> Known {
  // Every number on the cover of any branch's issue is known.
  claim every number: Number {
    if was_received(title, number) { result.numbers.has(number) }
  }

  // Once anything has come, so is every predicted number.
  claim every number: Number {
    if not result.numbers.is_empty() and is_predicted(long_calendar(title, today), number) {
      result.numbers.has(number)
    }
  }

  // So is any number that's between two others in a volume, unless it's omitted.
  claim every low in result.numbers {
    every high in result.numbers {
      every number: Number {
        if is_between(low, number, high) {
          result.numbers.has(number) or is_omitted(title, today, number)
        }
      }
    }
  }

  // Nothing else is.
  claim every number in result.numbers {
    any low: Number {
      any high: Number {
        is_between(low, number, high)
          and (was_received(title, low) or is_predicted(long_calendar(title, today), low))
          and (was_received(title, high) or is_predicted(long_calendar(title, today), high))
      }
    }
  }

  // An omitted number never is, so no statement holds or lacks it.
  claim every number in result.numbers { not is_omitted(title, today, number) }

  claim is_ascending(result.numbers)

  // The extra ones are those that the title's pattern doesn't have.
  claim every number in result.numbers {
    result.is_extra(number) == not is_predicted(long_calendar(title, today), number)
  }

  // The unpublished ones are those that the title says are.
  claim every number in result.numbers {
    result.unpublished.has(number) == title.is_unpublished(number, result.is_extra(number))
  }

  var known = received_numbers(title)
  if known.is_empty() {
    return Known { numbers: [], predicted: Set(), unpublished: Set() }
  }

  calendar = long_calendar(title, today)
  predicted = patterns.printed_numbers(calendar)
  known.add_all(predicted)

  // This step spares the prover a long search.
  prove every number: Number {
    if was_received(title, number) or is_predicted(calendar, number) {
      known.keys().sorted().has(number) and is_between(number, number, number)
    }
  }

  numbered = patterns.printed_numbers(numbered_issues(title, calendar))
  numbers =
    filled_in(known.keys().sorted()).filter(number => known.has(number) or not numbered.has(number))
  unpublished = numbers.filter(number => title.is_unpublished(number, not predicted.has(number)))
  Known { numbers, predicted, unpublished: Set.of(unpublished) }
}

// Returns the calendar as it would be if no month were omitted.
fn numbered_issues(title: ResolvedTitle, calendar: [Issue]) -> List<Issue> {
  title.entered.schedule.without_omits().issues(calendar.last()?.dated else days.earliest)
}

fn received_numbers(title: ResolvedTitle) -> Set<Number> {
  claim every number: Number { result.has(number) == was_received(title, number) }

  var received = Set<Number>()
  for _, subscription in title.subscriptions { add_printed(edit received, subscription) }

  received
}

fn add_printed(edit numbers: Set<Number>, subscription: Subscription) {
  claim every number: Number {
    numbers.has(number) == ((old numbers).has(number) or subscription.has_printed(number))
  }

  for arrival in subscription.arrivals { numbers.extend(arrival.label.printed_numbers()) }
}

// After a change to a slower pattern, an extra issue can be past the end of the calendar.
fn long_calendar(title: ResolvedTitle, today: Day) -> List<Issue> {
  // It reaches the last number that came, or else runs for as long as dates do.
  claim (result == title.calendar(today) and reaches_arrivals(result, title))
    or result == title.calendar(days.latest)

  calendar = title.calendar(today)
  last = calendar.last() else return title.calendar(days.latest)
  is_outrun = title.subscriptions.any((_, subscription) => {
    subscription.arrivals.any(arrival => arrival.label.last > last.label.last)
  })

  if is_outrun { title.calendar(days.latest) } else { calendar }
}

fn filled_in(known: [Number]) -> List<Number> {
  proved require is_ascending(known)
  claim is_ascending(result)
  claim every number: Number {
    result.has(number) == any low in known {
      any high in known { is_between(low, number, high) }
    }
  }

  var numbers = List<Number>()
  for at, next in known {
    invariant if at == 0 { numbers.is_empty() } else { numbers.last() == known[at - 1] }

    // Each volume is filled in as far as the known numbers that are done.
    invariant every number: Number {
      numbers.has(number) == any low in known[..at] {
        any high in known[..at] { is_between(low, number, high) }
      }
    }

    if numbers.last() is some(previous) and previous.volume == next.volume {
      numbers.extend(
        Label {
          first: Number { ..next, number: previous.number + 1 },
          last: next,
        }.printed_numbers()
      )
    } else {
      numbers.push(next)
    }
  }

  numbers
}

pub fn Holdings.of(subscription: Subscription, known: Known) -> Holdings {
  // It holds the known numbers that are in its issues, and no others.
  claim every number: Number {
    result.held.has(number)
      == (known.numbers.has(number) and subscription.has(number, known.is_extra(number)))
  }

  // A gap is any other known number that's published, and is between two that it holds.
  claim every number: Number {
    result.gaps.has(number)
      == (known.numbers.has(number)
        and not subscription.has(number, known.is_extra(number))
        and not known.unpublished.has(number)
        and result.held.any(earlier => earlier < number)
        and result.held.any(later => later > number))
  }

  claim if is_ascending(known.numbers) { is_ascending(result.held) and is_ascending(result.gaps) }

  held = known.numbers.filter(number => subscription.has(number, known.is_extra(number)))
  (some(first), some(last)) = (held.min(), held.max()) else return Holdings { held, gaps: [] }
  gaps = known.numbers.filter(
    number => first < number
      and number < last
      and not known.unpublished.has(number)
      and not subscription.has(number, known.is_extra(number))
  )
  Holdings { held, gaps }
}

const lacks = " (lacks "

pub fn Holdings.text(self) -> Text {
  // It expands to exactly what's held.
  claim every max_size: Size {
    if max_size >= @held.size { expand(result, max_size) == @held }
  }

  // If there are gaps, their own statement follows.
  claim if @gaps.is_empty() {
    result == statement(@held)
  } else {
    result == statement(@held) + " (lacks " + statement(@gaps) + ")"
  }

  held = statement(@held)
  if @gaps.is_empty() { return held }
  text = "{held}{lacks}{statement(@gaps)})"
  proof cuts_after(held, text)
  text
}

// Takes a statement as `Holdings.text` writes it, with or without its list of what's lacking.
pub fn expand(text: Str, max_size: Size) -> List<Number>? {
  statements.expand(text.cut_text(lacks).0, max_size)
}

// A statement has no bracket, so the cut comes exactly at its end.
proof fn cuts_after(held: Str, text: Str) {
  require not held.bytes.has('('), appears_at(text, held + lacks, 0)
  claim text.cut_text(lacks).0 == held
}

// Whether these are, in order, every number on the covers of a branch's issues, and nothing that
// they don't cover.
spec fn states(stated: [Number], subscription: Subscription, aliases: Aliases) -> Bool {
  is_ascending(stated)
    and (every number: Number {
      if subscription.has_printed(number) { stated.has(number) }
    })
    and every number in stated {
      any arrival in subscription.arrivals {
        arrival.label.covers(number) or aliases.resolve_ends(arrival.label).covers(number)
      }
    }
}

// Returns the statement of each of these branches, which have to subscribe.
pub fn statements_at(title: Title, branches: [Code], today: Day) -> List<Text> {
  spec resolved_title = ResolvedTitle.of(title, today)
  claim result.size == branches.size
  claim every at, branch in branches {
    if expand(result[at], Size.max_items()) returns expanded {
      title.subscriptions.get(branch) is some(subscription)
        and expanded is some(stated)
        and states(stated, subscription, resolved_title.aliases)
    }
  }

  // It's the whole text of the branch's holdings, which says exactly what's held and lacking.
  claim every at, branch in branches {
    result[at] == statement_at(resolved_title, branch, known_numbers(resolved_title, today))
  }

  resolved = ResolvedTitle.of(title, today)
  known = known_numbers(resolved, today)
  var texts = List<Text>()
  for at, branch in branches {
    invariant texts.size == at
    invariant every done, its in branches[..at] {
      title.subscriptions.has(its) and texts[done] == statement_at(resolved, its, known)
    }

    texts.push(statement_at(resolved, branch, known))
  }

  texts
}

fn statement_at(title: ResolvedTitle, branch: Code, known: Known) -> Text {
  require title.subscriptions.has(branch)
  proved require is_ascending(known.numbers)
  proved require every number: Number {
    if was_received(title, number) { known.numbers.has(number) }
  }

  spec original = title.entered.subscriptions[branch]
  spec holdings =
    Holdings.of(title.subscriptions[branch], known).as_entered(original, title.aliases)
  claim expand(result, Size.max_items()) is some(stated) and states(stated, original, title.aliases)
  claim result == holdings.text()

  // No branch lacks a number that it has, whichever volume it entered it in.
  claim every gap in holdings.gaps { title.aliases.is_none_of(original, gap) }

  Holdings.of(title.subscriptions[branch], known)
    .as_entered(title.entered.subscriptions[branch], title.aliases)
    .text()
}

// Puts each resolved number that's held back in the volume, or volumes, that the branch entered.
fn Holdings.as_entered(self, entered: Subscription, aliases: Aliases) -> Holdings {
  proved require is_ascending(@held)
  proved require every number: Number {
    if entered.has_printed(number) { @held.has(aliases.resolve(number)) }
  }

  claim every number: Number {
    result.held.has(number)
      == (entered.has_printed(number)
        or (@held.has(number)
          and aliases.is_resolved(number)
          and aliases.is_none_of(entered, number)))
  }

  claim every number: Number {
    result.gaps.has(number) == (@gaps.has(number) and aliases.is_resolved(number))
  }

  claim is_ascending(result.held)
  claim if is_ascending(@gaps) { is_ascending(result.gaps) }

  if aliases.is_empty() { return self }
  var printed = Set<Number>()
  add_printed(edit printed, entered)
  on_covers = aliases.resolve_all(printed.keys())
  prove every number: Number {
    on_covers.has(aliases.resolve(number)) == not aliases.is_none_of(entered, number)
  }

  inside = @held.filter(number => aliases.is_resolved(number) and not on_covers.has(number))
  Holdings {
    held: in_order(printed, inside),
    gaps: @gaps.filter(number => aliases.is_resolved(number)),
  }
}

fn in_order(numbers: Set<Number>, more: [Number]) -> List<Number> {
  claim every number: Number {
    result.has(number) == (numbers.has(number) or more.has(number))
  }

  claim is_ascending(result)

  numbers.union(Set.of(more)).keys().sorted()
}
