// The commands that set up branches, publishers and titles. Each returns what to print.
import ./days
import ./library { Library, Publisher, Refusal }
import ./names { Code, Contact }
import ./numbering { Number }
import ./options { PublisherOptions, TitleOptions, pattern_command }
import ./patterns { Pattern }
import ./replies
import ./subscriptions { Period, Subscription }
import ./titles { Title }

// A pattern that moves an issue later by more than this isn't correcting its date.
const max_correction_days = 182

const new_series_advice = "the numbering can't start over. Add a new series as a new title"

pub fn set_branch(edit library: Library, code: Code, contact: Contact) -> Text {
  previous = library.branches.put(code, contact)
  "{added_or_changed(previous is none)} branch {code}.\n"
}

pub fn set_publisher(edit library: Library, code: Code, given: PublisherOptions) -> Text {
  for _, title in library.titles {
    if title.publisher == code { check_time_to_claim(title, given.claim_days) }
  }

  contact = Contact { name: given.name, address: given.address }
  previous = library.publishers.put(code, Publisher { contact, claim_days: given.claim_days })
  "{added_or_changed(previous is none)} publisher {code}.\n"
}

pub fn set_title(edit library: Library, code: Code, given: TitleOptions) -> Text {
  publisher = library.publishers.get(given.publisher)
    else fail Refusal { message: "there's no publisher {given.publisher}" }
  is_new = not library.titles.has(code)
  edit title =
    library.titles.get_or_insert(code, Title { name: given.name, publisher: given.publisher })
  title.name = given.name
  title.publisher = given.publisher
  if given.grace_days is some(grace_days) { title.grace_days = grace_days }
  check_time_to_claim(title, publisher.claim_days)
  "{added_or_changed(is_new)} title {code}.\n"
}

fn check_time_to_claim(title: Title, claim_days: Int) {
  if title.grace_days < claim_days { return }
  fail Refusal {
    message: "{title.name} could never be claimed: its {title.grace_days} days of grace "
      + "last until the publisher's deadline of {claim_days} days",
  }
}

pub fn set_pattern(edit library: Library, code: Code, pattern: Pattern) -> Text {
  edit title = library.title(code)
  if pattern.flaw() is some(flaw) { fail Refusal { message: flaw.message } }
  if title.schedule.is_new_series(pattern) { fail Refusal { message: new_series_advice } }
  check_numbers_are_unused(title, pattern)
  schedule = title.schedule.changed_to(pattern)
  check_covers_arrivals(title, schedule.patterns[0].first, pattern)
  var output = "Set the pattern of {title.name}, from {pattern.first} on.\n"
  for past in title.schedule.patterns {
    if not schedule.patterns.has(past) {
      output.add("It replaces: {pattern_command(code, past)}\n")
    }
  }

  title.schedule = schedule
  output
}

// Old check-ins would stand for the new issues that took their numbers, and those would never be
// claimed.
fn check_numbers_are_unused(title: Title, pattern: Pattern) {
  long_before = pattern.date.day_number() - max_correction_days - 1
  old_issues = title.schedule.issues(long_before)
  for branch, subscription in title.subscriptions {
    for arrival in subscription.arrivals {
      on = arrival.on else continue
      is_old =
        on <= long_before and patterns.issue_with(old_issues, arrival.label.first) is not none
      if is_old and arrival.label.last >= pattern.first {
        fail Refusal {
          message: "{arrival.label} came to {branch} on {days.date(on)}, and {new_series_advice}",
        }
      }
    }
  }
}

// Without a pattern for them, the gaps among a title's issues couldn't be found. `start` is the
// first number that's predicted, and `newest` is the title's last pattern.
fn check_covers_arrivals(title: Title, start: Number, newest: Pattern) {
  for branch, subscription in title.subscriptions {
    for arrival in subscription.arrivals {
      first = arrival.label.first
      if first < start or (first.volume > 0 and newest.volumes is :without_volumes) {
        fail Refusal { message: "that would leave {arrival.label} at {branch} with no pattern" }
      }
    }
  }
}

pub fn subscribe(edit library: Library, code: Code, branches: [Code], period: Period) -> Text {
  for branch in branches { _ = library.branch(branch) }
  edit title = library.title(code)
  if title.schedule.patterns.is_empty() {
    fail Refusal { message: "set the pattern of {title.name} first" }
  }

  var output = ""
  for branch in branches {
    edit subscription = title.subscriptions.get_or_insert(branch, Subscription {})
    subscription.pay(period)
    output.add("{branch}: {subscription.paid_text()}\n")
  }

  output
}

pub fn unsubscribe(edit library: Library, code: Code, branches: [Code], period: Period) -> Text {
  edit title = library.title(code)
  var output = ""
  for branch in branches {
    edit subscription = title.subscription(branch)
    subscription.cancel(period)
    output.add("{branch}: {subscription.paid_text()}\n")
  }

  output
}

fn added_or_changed(is_new: Bool) -> Str {
  if is_new { "Added" } else { "Changed" }
}

pub fn list(library: Library) -> Text {
  var output = "{library.contact.one_line()}\n"
  for code, branch in library.branches { output.add("branch {code}: {branch.one_line()}\n") }
  for code, publisher in library.publishers {
    output.add("publisher {code}: {publisher.contact.one_line()}")
    output.add("; takes claims for {publisher.claim_days} days\n")
  }

  for code, title in library.titles {
    output.add("title {code}: {title.name}, from {title.publisher}")
    output.add("; {title.grace_days} days of grace\n")
    for pattern in title.schedule.patterns { output.add("  {pattern_command(code, pattern)}\n") }
    for branch, subscription in title.subscriptions {
      output.add("  {branch}: {subscription.paid_text()}\n")
    }

    output.add(replies.listed(title))
  }

  output
}
