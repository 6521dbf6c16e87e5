// The commands that only read. Each returns what to print.
import unicode
import ./claiming { Missing }
import ./comparison
import ./credit
import ./days { Day }
import ./findings { Finding }
import ./history { History }
import ./holdings { statements_at }
import ./library { Library, Refusal }
import ./names { Code }
import ./patterns { Issue }
import ./resolved { ResolvedTitle }
import ./statements
import ./titles { Title }

// Returns the one title that was named, or else all of them.
fn chosen_titles(library: Library, only: Code?) -> List<Code> {
  code = only else return library.titles.keys().sorted()
  _ = library.title(code)
  [code]
}

fn chosen_branches(library: Library, title: Title, only: Code?) -> List<Code> {
  code = only else return title.subscriptions.keys().sorted()
  _ = library.branch(code)
  if title.subscriptions.has(code) { [code] } else { [] }
}

fn tabulated(headings: List<Text>, rows: List<List<Text>>, if_empty: Str) -> Text {
  if rows.is_empty() { "{if_empty}\n" } else { unicode.format_table([headings] + rows, []) }
}

pub fn next(library: Library, only: Code?, count: Size, today: Day) -> Text {
  var rows = List<List<Text>>()
  for code in chosen_titles(library, only) {
    title = library.title(code)
    history = History.of(title, today)
    claim_days = library.publisher_of(title).claim_days
    upcoming = history.upcoming()
      .filter(issue => today <= issue.dated + claim_days and is_published(history.title, issue))
    for issue in upcoming.first_items(count) {
      rows.push([
        code,
        "{issue.label}",
        "{days.date(issue.dated)}",
        "{days.date(issue.dated + history.usual_delay)}",
        history.usual_delay.with_noun("day", "days"),
        "{title.copies_paid_for(issue.dated)}",
      ])
    }
  }

  headings: List<Text> = ["Title", "Issue", "Dated", "Expected", "Usual delay", "Paid copies"]
  tabulated(headings, rows, "Nothing is predicted.")
}

fn is_published(title: ResolvedTitle, issue: Issue) -> Bool {
  issue.label.printed_numbers().any(number => not title.is_unpublished(number, is_extra: false))
}

pub fn missing(
  library: Library,
  only: Code?,
  only_branch: Code?,
  lists_expired: Bool,
  today: Day,
) -> Text {
  var rows = List<List<Text>>()
  for code in chosen_titles(library, only) {
    title = library.title(code)
    terms = library.terms(title)
    since = if lists_expired { days.earliest } else { terms.oldest_date(today) }
    history = History.of(title, today)
    awaited = comparison.awaited(history, since, today)
    for branch in chosen_branches(library, title, only_branch) {
      for item in claiming.missing(history.title.subscriptions[branch], awaited, terms) {
        if not is_noticed(item, today) or (not lists_expired and item.is_expired(today)) {
          continue
        }

        rows.push([
          code,
          "{item.awaited.dating.number}",
          branch,
          "{days.date(item.awaited.dating.dated)}",
          item.awaited.cause.text,
          "{days.date(item.deadline)}",
          status(item, today),
        ])
      }
    }
  }

  headings: List<Text> = ["Title", "Issue", "Branch", "Dated", "Cause", "Deadline", "Status"]
  tabulated(headings, rows, "Nothing is missing.")
}

// An issue that nobody has, and that isn't expected yet, isn't missing unless its deadline is near.
fn is_noticed(item: Missing, today: Day) -> Bool {
  today > item.awaited.expected or today >= item.claim_from or item.awaited.cause is :lost_copy
}

fn status(item: Missing, today: Day) -> Text {
  match item.standing(today) {
    :answered(reply) => "{reply}"
    :claimed(day) => "claimed {days.date(day)}"
    :reminder_due(day) => "claimed {days.date(day)}, remind now"
    :due => "claim now"
    :waiting => "claim from {days.date(item.claim_from)}"
    :unclear | :late_extra => "date unclear, ask the publisher"
    :too_late => "too late"
  }
}

pub fn holdings(library: Library, only: Code?, only_branch: Code?, today: Day) -> Text {
  var output = ""
  for code in chosen_titles(library, only) {
    title = library.title(code)
    branches = chosen_branches(library, title, only_branch)
    if branches.is_empty() { continue }
    output.add("{title.name}\n")
    for at, text in statements_at(title, branches, today) {
      output.add("  {branches[at]}: {text}\n")
    }
  }

  if output.is_empty() { "There are no subscriptions.\n" } else { output }
}

pub fn owed(library: Library, only: Code?, only_branch: Code?, today: Day) -> Text {
  var output = ""
  for code in chosen_titles(library, only) {
    title = library.title(code)
    branches = chosen_branches(library, title, only_branch)
    var lines = ""
    for at, numbers in credit.owed_at(title, branches, today) {
      if not numbers.is_empty() {
        lines.add("  {branches[at]}: {statements.statement(numbers)}\n")
      }
    }

    if not lines.is_empty() { output.add("{title.name}\n{lines}") }
  }

  if output.is_empty() { "Nothing is owed.\n" } else { output }
}

pub fn expand(statement: Str) -> Text {
  numbers = holdings.expand(statement, 1_000_000)
    else fail Refusal { message: "that isn't a holdings statement of up to a million numbers" }
  numbers.map(number => "{number}\n").join("")
}

pub fn review(library: Library, only: Code?, today: Day) -> Text {
  var texts = List<Text>()
  for code in chosen_titles(library, only) {
    title = library.title(code)
    if Finding.of(title, today) is some(finding) { texts.push(finding.text(code, title.name)) }
  }

  if texts.is_empty() { "No pattern keeps failing.\n" } else { texts.join("\n") }
}
