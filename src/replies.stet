// The commands that record what a publisher has said. Each returns what to print.
import ./checkin { check_issue }
import ./days { Day }
import ./library { Library, Refusal }
import ./names { Code }
import ./numbering { Label, Number }
import ./options { Answer }
import ./subscriptions { Reply }
import ./titles { Title }

// If no branch is named, the answer is for all that subscribe.
pub fn reply(
  edit library: Library,
  code: Code,
  label: Label,
  named: [Code],
  answer: Answer,
  today: Day,
) -> Text {
  edit title = library.title(code)
  check_issue(title, title.calendar(today), label, today)
  recorded: Text = match answer {
    :about_copies(given) => {
      record(edit title, label, named, given, today)
      "{given}"
    }
    :withdrawn => {
      withdraw(edit title, label, named)
      "withdrawn"
    }
  }

  "Recorded for {title.name} {label}: {recorded}.\n"
}

fn named_or_all(title: Title, named: [Code]) -> List<Code> {
  if named.is_empty() { title.subscriptions.keys() } else { named }
}

fn record(edit title: Title, label: Label, named: [Code], given: Reply, today: Day) {
  if given is :promised(day) and day < today {
    fail Refusal { message: "{days.date(day)} has already passed" }
  }

  for branch in named_or_all(title, named) {
    edit subscription = title.subscription(branch)
    for number in label.printed_numbers() { subscription.replies[number] = given }
  }
}

fn withdraw(edit title: Title, label: Label, named: [Code]) {
  var has_removed = false
  for branch in named_or_all(title, named) {
    edit subscription = title.subscription(branch)
    for number in label.printed_numbers() {
      if subscription.replies.swap_remove(number) is not none { has_removed = true }
    }
  }

  if not has_removed {
    fail Refusal { message: "there's no reply to withdraw for {title.name} {label}" }
  }
}

// Returns a title's lines for `list`. Branches that got the same reply share a line.
pub fn listed(title: Title) -> Text {
  var branches = Map<(Number, Text), List<Code>>()
  for branch, subscription in title.subscriptions {
    for number, given in subscription.replies {
      branches.get_or_insert((number, "{given}"), []).push(branch)
    }
  }

  lines = branches.map(((number, given), at) => (number, "{given} at {at.join(", ")}"))
  lines.sorted().map(((number, text)) => "  {number}: {text}\n").join("")
}
