// Compares the branches, to say why one of them might not have a number.
import ./days { Day }
import ./history { History }
import ./numbering { Number }
import ./titles { Title }

pub table Cause | text: Str {
  lost_copy     | "lost copy"      // Another branch has it.
  skipped       | "skipped"        // No branch has it, but a later issue has come.
  late_printing | "late printing"  // Several branches have paid for it, and none has it.
  overdue       | "overdue"        // There's no other branch to compare with.
}

// A number that subscribers should get.
pub data Awaited {
  number: Number,
  dated: Day,
  dated_by: Day,  // the latest that its real date could be, which is later only for an extra issue
  expected: Day,  // its date plus the usual delay, or the day its first copy came if that's later
  cause: Cause,   // the reason, for any branch that doesn't have it
} where dated <= dated_by

// Returns the numbers that were predicted, or that some branch has, dated from `since` to `until`.
pub fn awaited(title: Title, history: History, since: Day, until: Day) -> List<Awaited> {
  latest = history.latest()
  wanted = dated_numbers(history).filter(((_, dated, _)) => since <= dated <= until)
  wanted.map(((number, dated, dated_by)) => {
    copies = history.sightings.filter(sighting => sighting.label.covers(number))
    cause: Cause = if not copies.is_empty() {
      :lost_copy
    } else if latest is some(later) and later > number {
      :skipped
    } else if title.copies_paid_for(dated) > 1 {
      :late_printing
    } else {
      :overdue
    }

    usually = dated + history.usual_delay
    first_copy = copies.filter_map(sighting => sighting.on).min()
    Awaited { number, dated, dated_by, expected: max(usually, first_copy else usually), cause }
  })
}

// Returns each number with the earliest and the latest date that it could have.
fn dated_numbers(history: History) -> List<(Number, Day, Day)> {
  var dates = Map<Number, (Day, Day)>()
  for issue in history.calendar {
    for number in issue.label.printed_numbers() { dates[number] = (issue.dated, issue.dated) }
  }

  // An extra issue's date is either about when it came, or among the issues numbered around it.
  for sighting in history.sightings {
    arrived = sighting.on else continue
    for number in sighting.label.printed_numbers() {
      if dates.has(number) { continue }
      before = history.calendar.last_where(issue => issue.label.last < number)
      after = history.calendar.first_where(issue => issue.label.first > number)
      dates[number] = (
        if after is some(issue) { min(arrived, issue.dated - 1) } else { arrived },
        if before is some(issue) { max(arrived, issue.dated) } else { arrived },
      )
    }
  }

  dates.map((number, span) => (number, span.0, span.1)).sorted()
}
