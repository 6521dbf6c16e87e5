// The commands that record what arrived. Each returns what to print.
import csv
import ./aliases { may_cover, may_follow }
import ./days { Day, TypedDate }
import ./findings { pattern_warning }
import ./library { Library, Refusal }
import ./names { Code }
import ./numbering { Label, Number }
import ./patterns { Issue, is_extra }
import ./resolved { ResolvedTitle }
import ./subscriptions { Arrival }
import ./titles { Title }

const max_extra_numbers = 12

pub fn receive(
  edit library: Library,
  code: Code,
  branches: [Code],
  arrival: Arrival,
  today: Day,
) -> Text {
  edit title = library.title(code)
  calendar = title.calendar(today)
  check_plausible(title, calendar, arrival, today)
  revivals = revival_notes(title, calendar, arrival.label, today).join("")
  var output = ""
  for branch in branches {
    is_new = title.subscription(branch).receive(arrival)
    output.add(
      "{branch} {if is_new { "received" } else { "already has" }} {title.name} {arrival.label}.\n"
    )
  }

  notes = surprise(title, calendar, arrival.label) + revivals + early_note(title, calendar, arrival)
  output + notes + pattern_warning(code, title, today)
}

// A row with no date is for an issue that was already on the shelf.
data Row { title: Code, issue: Label, branch: Code, date: TypedDate? }

Row is csv.Csv

// Checks in each row of a CSV file.
pub fn receive_rows(edit library: Library, text: Str, today: Day) -> Text {
  var calendars = Map<Code, List<Issue>>(), notes = Set<Text>(), received = 0, repeated = 0
  each_row(text, row => {
    edit title = library.title(row.title)
    edit calendar = calendars.get_or_insert_by(row.title, () => title.calendar(today))

    // The rows so far may have taken the calendar further.
    if calendar.last() is some(newest) and newest.label.last < row.issue.last {
      calendar = title.calendar(today)
    }

    arrival = Arrival { label: row.issue, on: row.date?.day_number() }
    check_plausible(title, calendar, arrival, today)
    revivals = revival_notes(title, calendar, row.issue, today)
    if title.subscription(row.branch).receive(arrival) { received += 1 } else { repeated += 1 }
    _ = notes.add(surprise(title, calendar, row.issue))
    notes.extend(revivals)
    _ = notes.add(early_note(title, calendar, arrival))
  })

  for code, _ in calendars {
    _ = notes.add(pattern_warning(code, library.title(code), today))
  }

  "Checked in: {received}. Already there: {repeated}.\n{notes.keys().join("")}"
}

// Adds the line's number to a refusal, whether it comes from `handle` or from the file's form.
fn each_row(text: Str, handle: fn(Row) fails Refusal) {
  options = csv.RecordOptions { trim_cells: true }
  var reader = csv.named_reader(text, ',') catch e { fail Refusal { message: "{e}" } }
  var has_rows = false
  while reader.next() catch e { fail Refusal { message: "{e}" } } {
    has_rows = true
    row = reader.decode<Row>(options) catch e { fail Refusal { message: "{e}" } }
    handle(row) catch e { fail Refusal { message: "line {reader.line}: {e.message}" } }
  }

  // The header is checked along with each row. With no rows, it may really be a check-in.
  if not has_rows {
    _ = csv.decode<Row>(text, ',', options) catch e { fail Refusal { message: "{e}" } }
  }
}

pub fn unreceive(edit library: Library, code: Code, branches: [Code], label: Label) -> Text {
  edit title = library.title(code)
  var output = ""
  for branch in branches {
    if not title.subscription(branch).take_back(label) {
      fail Refusal { message: "{branch} has no check-in of exactly {label}" }
    }

    output.add("Took back the check-in of {title.name} {label} at {branch}.\n")
  }

  output
}

fn check_plausible(title: Title, calendar: [Issue], arrival: Arrival, today: Day) {
  if arrival.on is some(day) and day > today {
    fail Refusal { message: "{days.date(day)} hasn't come yet" }
  }

  check_issue(title, calendar, arrival.label, today)
}

// An issue that the pattern didn't predict is accepted, since that's how a change comes to light.
// One that's outside the whole calendar is far more likely to be mistyped.
pub fn check_issue(title: Title, calendar: [Issue], label: Label, today: Day) {
  if calendar.first() is some(oldest) and label.first < oldest.label.first {
    fail Refusal {
      message: "the pattern of {title.name} starts at {oldest.label.first}, after {label}",
    }
  }

  if not is_in_reach(calendar, label.last, today) {
    fail Refusal {
      message: "the pattern of {title.name} doesn't reach {label} in the next two years",
    }
  }

  // The other branches would claim every one of these.
  extras = count_extras(calendar, label)
  if extras > max_extra_numbers {
    fail Refusal {
      message: "{label} covers {extras} numbers that the pattern of {title.name} doesn't have",
    }
  }
}

// Past the next two years, a number has to be one that's in the calendar.
fn is_in_reach(calendar: [Issue], number: Number, today: Day) -> Bool {
  next =
    calendar.get(calendar.partition_point(issue => issue.label.last < number)) else return false
  next.dated <= titles.horizon(today) or next.label.prints(number)
}

// Counts the numbers in an issue that weren't predicted. One that spans two volumes has those of
// the new volume too, from wherever the pattern starts it.
fn count_extras(calendar: [Issue], label: Label) -> Int {
  var numbers = Set.of(label.printed_numbers())
  if label.first.volume < label.last.volume
      and calendar.first_where(issue => issue.label.first.volume == label.last.volume)
        is some(opening) {
    numbers.extend(Label { first: opening.label.first, last: label.last }.printed_numbers())
  }

  numbers.count(number => is_extra(calendar, number))
}

// Returns a line that tells staff to look at the cover again, or nothing if it's as predicted.
fn surprise(title: Title, calendar: [Issue], label: Label) -> Text {
  predicted = patterns.issue_with(calendar, label.first)
    else return "Note: {title.name} {label} wasn't predicted.\n"
  if predicted.label == label {
    ""
  } else {
    "Note: {title.name} {label} was predicted as {predicted.label}.\n"
  }
}

// Returns a line if a predicted issue came so early that its volume or its day may be mistyped.
fn early_note(title: Title, calendar: [Issue], arrival: Arrival) -> Text {
  came = arrival.on else return ""
  issue = patterns.issue_with(calendar, arrival.label.first) else return ""
  if not patterns.is_far_too_early(issue.dated, came) { return "" }
  "Note: {title.name} {arrival.label} is dated {days.date(issue.dated)}, "
    + "but came on {days.date(came)}. Check the entry.\n"
}

// Returns a line for each number in an issue that's not published. Checking it in changes that, so
// this has to be called first.
fn revival_notes(title: Title, calendar: [Issue], label: Label, today: Day) -> List<Text> {
  if not may_revive(title, label) { return [] }
  resolved = ResolvedTitle.of(title, today)
  aliases = resolved.aliases
  var numbers = label.printed_numbers()

  // An issue that spans two volumes has more numbers than its cover shows.
  if label.first.volume < label.last.volume {
    span = aliases.resolve_ends(label)
    inside = calendar.filter(each => span.covers(each.label.first) or span.covers(each.label.last))
    numbers += (
      inside.flat_map(each => each.label.printed_numbers()) + resolved.not_published.keys()
    ).filter(number => span.includes(number, is_extra(calendar, number)))
    numbers.sort_by(number => aliases.resolve(number))
    numbers.dedup_by(number => aliases.resolve(number))
  }

  numbers
    .filter(entered => {
      number = aliases.resolve(entered)
      resolved.is_unpublished(number, is_extra(calendar, number))
    })
    .map(number => "Note: {title.name} {number} was recorded as not published.\n")
}

// Rules out most check-ins, since resolving the title for each row of an import would be slow.
fn may_revive(title: Title, label: Label) -> Bool {
  (title.last_issue is some(final) and may_follow(label.last, final.last, title.schedule))
    or title.not_published.any(number => may_cover(label, number, title.schedule))
}
