// The commands that only read. Each returns what to print.
import unicode
import ./days { Day }
import ./history { History }
import ./library { Library }
import ./names { Code }

// Returns the one title that was named, or else all of them.
fn chosen_titles(library: Library, only: Code?) -> List<Code> {
  code = only else return library.titles.keys().sorted()
  _ = library.title(code)
  [code]
}

fn tabulated(headings: List<Text>, rows: List<List<Text>>, if_empty: Str) -> Text {
  if rows.is_empty() { "{if_empty}\n" } else { unicode.format_table([headings] + rows, []) }
}

pub fn next(library: Library, only: Code?, count: Size, today: Day) -> Text {
  var rows = List<List<Text>>()
  for code in chosen_titles(library, only) {
    title = library.title(code)
    history = History.of(title, today)
    claim_days = library.publisher_of(title).claim_days
    upcoming = history.upcoming().filter(issue => today <= issue.dated + claim_days)
    for issue in upcoming.first_items(count) {
      rows.push([
        code,
        "{issue.label}",
        "{days.date(issue.dated)}",
        "{days.date(issue.dated + history.usual_delay)}",
        history.usual_delay.with_noun("day", "days"),
        "{title.copies_paid_for(issue.dated)}",
      ])
    }
  }

  headings: List<Text> = ["Title", "Issue", "Dated", "Expected", "Usual delay", "Paid copies"]
  tabulated(headings, rows, "Nothing is predicted.")
}
