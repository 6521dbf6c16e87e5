// Compares the branches, to say why one of them might not have a number.
import ./days { Day }
import ./history { History }
import ./numbering { Label, Number }
import ./patterns { Issue, is_in_order, is_predicted }
import ./sightings

pub table Cause | text: Str {
  lost_copy     | "lost copy"      // Another branch has it.
  skipped       | "skipped"        // No branch has it, but a later issue has come.
  late_printing | "late printing"  // Several branches have paid for it, and none has it.
  overdue       | "overdue"        // There's no other branch to compare with.
}

// A number, with the earliest and the latest date that it could have.
pub data Dating {
  number: Number,
  is_extra: Bool,  // It wasn't predicted.
  dated: Day,
  dated_by: Day,  // the latest that its real date could be, which is later only for an extra issue
  came: Day?,     // when its first copy came, if it's an extra
} where dated <= dated_by

// A number that subscribers should get.
pub data Awaited {
  dating: Dating,
  issue: Label,   // the predicted issue that it's in, or just the number if it's an extra
  expected: Day,  // its date plus the usual delay, or the day its first copy came if that's later
  cause: Cause,   // the reason, for any branch that doesn't have it
} where issue.prints(dating.number)

// A predicted number has its issue's date.
pub spec fn Dating.is_of_issue(self, issue: Issue) -> Bool {
  not @is_extra
    and issue.label.prints(@number)
    and @dated == issue.dated
    and @dated_by == issue.dated
    and @came is none
}

// An extra one's dates run from the day that it came, just far enough to reach the place where its
// number falls among the predicted issues.
pub spec fn Dating.is_of_extra(self, calendar: [Issue], came: Day) -> Bool {
  @is_extra
    and not is_predicted(calendar, @number)
    and @came == came
    and @dated <= came <= @dated_by
    and (every issue in calendar {
      if issue.label.first < @number { issue.dated <= @dated_by }
    })
    and (every issue in calendar {
      if issue.label.first > @number { @dated < issue.dated }
    })
    and (@dated_by == came
      or any issue in calendar { issue.label.first < @number and @dated_by == issue.dated })
    and (@dated == came
      or any issue in calendar { issue.label.first > @number and @dated == issue.dated - 1 })
}

pub spec fn Dating.is_right(self, history: History) -> Bool {
  (any issue in history.calendar { @is_of_issue(issue) }) or any came: Day {
    history.first_came(@number, came) and @is_of_extra(history.calendar, came)
  }
}

// Whether the number has these dates, is in its resolved form, and exists as far as anyone knows.
pub spec fn Dating.is_awaited(self, history: History) -> Bool {
  @is_right(history)
    and history.title.aliases.is_resolved(@number)
    and not history.title.is_unpublished(@number, @is_extra)
}

// Returns the published numbers that were predicted, or that some branch has, which could be dated
// from `since` to `until`.
pub fn awaited(history: History, since: Day, until: Day) -> List<Awaited> {
  // Each is published, and has the right dates.
  claim every item in result {
    item.dating.is_awaited(history) and since <= item.dating.dated_by and item.dating.dated <= until
  }

  // No other number is left out, whether it's predicted or extra.
  claim every dating: Dating {
    if dating.is_awaited(history) and since <= dating.dated_by and dating.dated <= until {
      any item in result { item.dating == dating }
    }
  }

  latest = history.latest()
  datings = predicted_numbers(history.calendar, since, until)
    + extra_numbers(history).filter(extra => since <= extra.dated_by and extra.dated <= until)
  datings
    .filter(
      dating => history.title.aliases.is_resolved(dating.number)
        and not history.title.is_unpublished(dating.number, dating.is_extra)
    )
    .sorted_by(dating => dating.number)
    .map(dating => explained(dating, history, latest))
}

fn explained(dating: Dating, history: History, latest: Number?) -> Awaited {
  claim result.dating == dating

  // A copy is called lost exactly if some branch has it.
  claim (result.cause is :lost_copy)
    == any sighting in history.sightings { sighting.label.includes(dating.number, dating.is_extra) }

  // It's in the predicted issue that has its number, or else it stands alone.
  claim if is_in_order(history.calendar) {
    every issue in history.calendar {
      if issue.label.prints(dating.number) { result.issue == issue.label }
    }
  }

  claim if not is_predicted(history.calendar, dating.number) {
    result.issue == Label.single(dating.number)
  }

  Dating { number, is_extra, dated, .. } = dating
  copies = history.sightings.filter(sighting => sighting.label.includes(number, is_extra))
  cause: Cause = if not copies.is_empty() {
    :lost_copy
  } else if latest is some(later) and later > number {
    :skipped
  } else if history.title.entered.copies_paid_for(dated) > 1 {
    :late_printing
  } else {
    :overdue
  }

  usually = dated + history.usual_delay
  first_copy = copies.filter_map(sighting => sighting.on).min()
  expected = max(usually, first_copy else usually)
  issue = patterns.issue_with(history.calendar, number)?.label else Label.single(number)
  prove issue.prints(number)  // So the letters don't rest on Awaited's check at run time.
  Awaited { dating, issue, expected, cause }
}

fn predicted_numbers(calendar: [Issue], since: Day, until: Day) -> List<Dating> {
  claim every dating: Dating {
    result.has(dating)
      == (since <= dating.dated <= until and any issue in calendar { dating.is_of_issue(issue) })
  }

  calendar.filter(issue => since <= issue.dated <= until).flat_map(issue => datings_of(issue))
}

fn datings_of(issue: Issue) -> List<Dating> {
  claim every dating: Dating { result.has(dating) == dating.is_of_issue(issue) }

  issue.label.printed_numbers().map(number => Dating {
    number,
    is_extra: false,
    dated: issue.dated,
    dated_by: issue.dated,
    came: none,
  })
}

fn extra_numbers(history: History) -> List<Dating> {
  claim every dating: Dating {
    result.has(dating) == any came: Day {
      history.first_came(dating.number, came) and dating.is_of_extra(history.calendar, came)
    }
  }

  predicted = patterns.printed_numbers(history.calendar)
  sightings.days_by_number(history.sightings)
    .entry_list()
    .filter(entry => not predicted.has(entry.key))
    .map(entry => extra_dating(history.calendar, entry.key, entry.value))
}

// An extra issue's date is either about when it came, or among the issues numbered around it.
fn extra_dating(calendar: [Issue], number: Number, came: Day) -> Dating {
  claim result.number == number
  claim every dating: Dating {
    if dating.number == number and not is_predicted(calendar, number) {
      dating.is_of_extra(calendar, came) == (dating == result)
    }
  }

  before = calendar.filter(issue => issue.label.first < number).map(issue => issue.dated).max()
  after = calendar.filter(issue => issue.label.first > number).map(issue => issue.dated).min()
  Dating {
    number,
    is_extra: true,
    dated: if after is some(day) { min(came, day - 1) } else { came },
    dated_by: max(came, before else came),
    came,
  }
}
