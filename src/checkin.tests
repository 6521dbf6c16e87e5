import ./days { Months }
import ./history { History }
import ./options { pattern_command }
import ./patterns { Frequency, Pattern, Schedule }
import ./reports
import ./samples { date, day, label, library_of, monthly, months, number, title_at }

type Branch = east | west

// How many issues past the latest one a check-in is.
type Stride = Int where -2 <= it <= 5
type Steps = List<(Branch, Stride)> where it.size <= 20

// Years from today to the pattern's first issue.
type Lead = Int where -1 <= it <= 4

fn library_with(pattern: Pattern) -> Library {
  library_of(Title { ..title_at(["east", "west"]), schedule: Schedule { patterns: [pattern] } })
}

fn is_accepted(edit library: Library, branch: Branch, label: Label, today: Day) -> Bool {
  _ = receive(edit library, "birds", [branch.name], Arrival { label, on: today }, today) catch _ {
    return false
  }

  true
}

// Returns the library after an import of these rows, or none if it's refused.
fn imported(take library: Library, rows: Str, today: Day) -> Library? {
  var changed = library
  _ = receive_rows(edit changed, "title,issue,branch,date\n{rows}", today) catch _ { return none }
  changed
}

test "a predicted issue is refused only if it's over two years and over three issues ahead" (
  frequency: Frequency,
  has_doubles: Bool,
  lead: Lead,
  steps: Steps,
) {
  set_time_limit(120s)
  pattern = Pattern {
    ..monthly(),
    date: date("{2025 + lead}-01-01"),
    frequency,
    doubles: if has_doubles { months("jan") } else { Months {} },
  }

  today = day("2025-01-01")
  issues = pattern.issues(day("2240-01-01"))
  var library = library_with(pattern), latest = -1, rows = ""
  for (branch, stride) in steps {
    at = latest + stride
    issue = issues.get(at) else continue
    row = "birds,{issue.label},{branch.name},2025-01-01\n"
    is_in_reach = at <= latest + 3 or issue.dated <= day("2027-01-02")
    expect is_accepted(edit library, branch, issue.label, today) == is_in_reach

    // An import of all the rows so far does just the same.
    expect imported(library_with(pattern), rows + row, today)
      == if is_in_reach { library } else { none }
    if not is_in_reach { continue }

    // It counts as that issue, and not as an extra one.
    expect History.of(library.titles["birds"], today).calendar.has(issue)
    rows.add(row)
    latest = max(latest, at)
  }
}

test "however a title speeds up, each issue is checked in, and its new pace is proposed" {
  (before, after) = (each(Frequency.all), each(Frequency.all))
  if 2 * after.spacing > before.spacing { return }
  pattern = Pattern { first: number("10"), date: date("2025-01-01"), frequency: before }
  faster = Pattern { ..pattern, frequency: after }

  // It's reviewed after a dozen issues, or after four years.
  issues = faster.issues(day("2035-01-01")).first_items(each(12, 4 * 365 / after.spacing))
  var library = library_with(pattern), today = day("2025-01-01")
  for issue in issues {
    today = issue.dated + 5
    expect is_accepted(edit library, :east, issue.label, today)
  }

  expect reports.review(library, none, today).ends_with(" {pattern_command("birds", faster)}\n")
}

fn annual() -> Pattern { Pattern { ..monthly(), frequency: :annual } }

test "past two years, a number that isn't predicted is still refused" {
  var library = library_with(annual())
  today = day("2025-01-01")
  for (issue, is_taken) in [("3:1", true), ("4:2", false), ("4:1/2", false), ("5:1/6:1", true)] {
    expect is_accepted(edit library, :east, label(issue), today) == is_taken
  }
}

test "an extra issue brings no more into reach, unless a predicted one is combined with it" {
  var library = library_with(annual())
  today = day("2025-01-01")
  for (issue, is_taken) in [("2:9", true), ("4:1", false), ("1:2/2:1", true), ("5:1", true)] {
    expect is_accepted(edit library, :east, label(issue), today) == is_taken
  }
}

test "a title can outrun its pattern for as long as there are dates" {
  rows = List.filled_by(326, at => "birds,{3 * at + 2}:1,east,2025-01-01\n").join("")
  today = day("2025-01-01")
  var library = imported(library_with(annual()), rows, today) else panic("each is in reach")

  // Predictions end on 3002-01-01, which is the date of 978:1.
  expect is_accepted(edit library, :east, label("978:1"), today)
  expect not is_accepted(edit library, :east, label("979:1"), today)
  expect reports.holdings(library, none, none, today).contains(" v.977-978:no.1 (lacks ")
  expect not reports.missing(library, none, none, true, today).contains("v.2:")
  expect reports.review(library, none, today).contains("predictions failed")
}

type MonthNumber = Int where 1 <= it <= 13
type Earliness = far_late | on_time | just_allowed | just_too_early | years_early | undated

table days_early(earliness: Earliness) -> Int? {
  :far_late       => -300
  :on_time        => 0
  :just_allowed   => 182
  :just_too_early => 183
  :years_early    => 3650
  :undated        => none
}

fn entries_to_check(printed: Str) -> List<Text> {
  printed.lines().filter(line => line.ends_with(" Check the entry.")).map(line => copy line)
}

test "no predicted issue comes over 182 days early without a note, and nothing else gets one" (
  post: List<(Branch, MonthNumber, Earliness)>,
) {
  today = day("2027-01-01")
  var library = library_with(monthly()), rows = "title,issue,branch,date\n", notes = Set<Text>()
  for (branch, month, earliness) in post {
    dated = day("2025-{min(month, 12).zero_pad(2)}-01")
    arrival = Arrival {
      label: label("1:{month}"),
      on: days_early(earliness).map(early => dated - early),
    }

    came = arrival.on.map(on => "{days.date(on)}") else ""
    var expected = List<Text>()
    if month <= 12 and earliness is :just_too_early | :years_early {
      expected.push(
        "Note: Bird Life v.1:no.{month} is dated {days.date(dated)}, but came on {came}. Check the entry."
      )
    }

    expect entries_to_check(receive(edit library, "birds", [branch.name], arrival, today))
      == expected
    rows.add("birds,1:{month},{branch.name},{came}\n")
    notes.extend(expected)
  }

  // An import records the same, and gives each note once, in order.
  var at_once = library_with(monthly())
  printed = receive_rows(edit at_once, rows, today)
  expect at_once == library
  expect entries_to_check(printed) == notes.keys()
  expect not (printed.cut_text("keep failing").1 else "").contains("Note:")
}
