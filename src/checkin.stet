// The commands that record what arrived. Each returns what to print.
import ./days { Day }
import ./library { Library, Refusal }
import ./names { Code }
import ./numbering { Label }
import ./patterns { Issue }
import ./reports { pattern_warning }
import ./subscriptions { Arrival }
import ./titles { Title }

pub fn receive(
  edit library: Library,
  code: Code,
  branches: [Code],
  arrival: Arrival,
  today: Day,
) -> Text {
  edit title = library.title(code)
  calendar = title.calendar(today)
  check_plausible(title, calendar, arrival, today)
  var output = ""
  for branch in branches {
    is_new = title.subscription(branch).receive(arrival)
    output.add(
      "{branch} {if is_new { "received" } else { "already has" }} {title.name} {arrival.label}.\n"
    )
  }

  output + surprise(title, calendar, arrival.label) + pattern_warning(code, title, today)
}

pub fn unreceive(edit library: Library, code: Code, branches: [Code], label: Label) -> Text {
  edit title = library.title(code)
  var output = ""
  for branch in branches {
    if not title.subscription(branch).take_back(label) {
      fail Refusal { message: "{branch} has no check-in of exactly {label}" }
    }

    output.add("Took back the check-in of {title.name} {label} at {branch}.\n")
  }

  output
}

// An issue that the pattern didn't predict is accepted, since that's how a change comes to light.
// One that's outside the whole calendar is far more likely to be mistyped.
fn check_plausible(title: Title, calendar: [Issue], arrival: Arrival, today: Day) {
  if arrival.on is some(day) and day > today {
    fail Refusal { message: "{days.date(day)} hasn't come yet" }
  }

  label = arrival.label
  if calendar.first() is some(oldest) and label.first < oldest.label.first {
    fail Refusal {
      message: "the pattern of {title.name} starts at {oldest.label.first}, after {label}",
    }
  }

  if not (calendar.last() is some(newest) and label.last <= newest.label.last) {
    fail Refusal {
      message: "the pattern of {title.name} doesn't reach {label} in the next two years",
    }
  }
}

// Returns a line that tells staff to look at the cover again, or nothing if it's as predicted.
fn surprise(title: Title, calendar: [Issue], label: Label) -> Text {
  predicted = patterns.issue_with(calendar, label.first)
    else return "Note: {title.name} {label} wasn't predicted.\n"
  if predicted.label == label {
    ""
  } else {
    "Note: {title.name} {label} was predicted as {predicted.label}.\n"
  }
}
