// The commands that record what a publisher has said. Each returns what to print.
import ./aliases { Aliases }
import ./checkin { check_issue }
import ./days { Day }
import ./library { Library, Refusal }
import ./names { Code }
import ./numbering { Label, Number }
import ./options { Answer }
import ./patterns { Issue, is_extra }
import ./resolved { ResolvedTitle }
import ./subscriptions { Reply, Subscription }
import ./titles { Title }

// If no branch is named, the answer is for all that subscribe.
pub fn reply(
  edit library: Library,
  code: Code,
  label: Label,
  named: [Code],
  answer: Answer,
  today: Day,
) -> Text {
  edit title = library.title(code)
  calendar = title.calendar(today)
  check_issue(title, calendar, label, today)
  recorded: Text = match answer {
    :about_copies(given) => {
      resolved = ResolvedTitle.of(title, today)
      check_published(resolved, calendar, label)
      record(edit title, resolved.aliases, label, named, given, today)
      "{given}"
    }
    :not_published => {
      resolved = ResolvedTitle.of(title, today)
      check_nobody_has(resolved, calendar, label)
      record_not_published(edit title, resolved.aliases, label)
      "not published"
    }
    :withdrawn => {
      withdraw(edit title, Aliases.of(title, today), label, named)
      "withdrawn"
    }
  }

  "Recorded for {title.name} {label}: {recorded}.\n"
}

fn named_or_all(title: Title, named: [Code]) -> List<Code> {
  if named.is_empty() { title.subscriptions.keys() } else { named }
}

fn check_published(title: ResolvedTitle, calendar: [Issue], label: Label) {
  for entered in label.printed_numbers() {
    number = title.aliases.resolve(entered)
    if title.is_unpublished(number, is_extra(calendar, number)) {
      fail Refusal { message: "{title.entered.name} {entered} is recorded as not published" }
    }
  }
}

fn check_nobody_has(title: ResolvedTitle, calendar: [Issue], label: Label) {
  for entered in label.printed_numbers() {
    number = title.aliases.resolve(entered)
    for branch, subscription in title.subscriptions {
      if subscription.has(number, is_extra(calendar, number)) {
        fail Refusal { message: "{branch} has {title.entered.name} {entered}" }
      }
    }
  }
}

// Removes the replies about these numbers, in any form. Returns false if there were none.
fn forget(edit subscription: Subscription, aliases: Aliases, numbers: Set<Number>) -> Bool {
  before = subscription.replies.size
  subscription.replies.retain((number, _) => not numbers.has(aliases.resolve(number)))
  subscription.replies.size < before
}

fn record(
  edit title: Title,
  aliases: Aliases,
  label: Label,
  named: [Code],
  given: Reply,
  today: Day,
) {
  if given is :promised(day) and day < today {
    fail Refusal { message: "{days.date(day)} has already passed" }
  }

  for branch in named_or_all(title, named) {
    edit subscription = title.subscription(branch)
    _ = forget(edit subscription, aliases, aliases.resolve_all(label.printed_numbers()))
    for number in label.printed_numbers() { subscription.replies[number] = given }
  }
}

fn record_not_published(edit title: Title, aliases: Aliases, label: Label) {
  title.not_published.extend(label.printed_numbers())
  for _, edit subscription in title.subscriptions {
    _ = forget(edit subscription, aliases, aliases.resolve_all(label.printed_numbers()))
  }
}

fn withdraw(edit title: Title, aliases: Aliases, label: Label, named: [Code]) {
  numbers = aliases.resolve_all(label.printed_numbers())
  before = title.not_published.size

  // That a number isn't published can't be withdrawn for only some branches.
  if named.is_empty() {
    title.not_published.retain(number => not numbers.has(aliases.resolve(number)))
  }

  var has_removed = title.not_published.size < before
  for branch in named_or_all(title, named) {
    if forget(edit title.subscription(branch), aliases, numbers) { has_removed = true }
  }

  if not has_removed {
    at: Text = if named.is_empty() { "" } else { " at {named.join(", ")}" }
    fail Refusal { message: "there's no reply to withdraw for {title.name} {label}{at}" }
  }
}

pub fn cease(edit library: Library, code: Code, label: Label, today: Day) -> Text {
  edit title = library.title(code)
  calendar = title.calendar(today)
  check_issue(title, calendar, label, today)
  resolved = ResolvedTitle.of(title, today)
  for number in calendar.flat_map(issue => issue.label.printed_numbers()) {
    if number > resolved.aliases.resolve(label.last) and resolved.has(number, is_extra: false) {
      fail Refusal { message: "a branch has {title.name} {number}, which is after {label}" }
    }
  }

  title.last_issue = label
  "{title.name} ceases with {label}.\n"
}

pub fn resume(edit library: Library, code: Code) -> Text {
  edit title = library.title(code)
  label = title.last_issue.take() else fail Refusal { message: "{title.name} hasn't ceased" }
  "{title.name} no longer ceases with {label}.\n"
}

// Returns a title's lines for `list`. Branches that got the same reply share a line.
pub fn listed(title: Title) -> Text {
  var branches = Map<(Number, Text), List<Code>>()
  for branch, subscription in title.subscriptions {
    for number, given in subscription.replies {
      branches.get_or_insert((number, "{given}"), []).push(branch)
    }
  }

  lines = branches.map(((number, given), at) => (number, "{given} at {at.join(", ")}"))
    + title.not_published.map(number => (number, copy "not published"))
  var output = lines.sorted().map(((number, text)) => "  {number}: {text}\n").join("")
  if title.last_issue is some(label) { output.add("  ceases with {label}\n") }
  output
}
