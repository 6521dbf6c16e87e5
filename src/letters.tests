// Plays out a year of post, and holds what's printed to the rules. The model knows only that number
// N is dated the first of month N, and calls nothing that decides a claim or a statement.
import ./checkin
import ./reports
import ./samples { day, held_and_lacking, label, library_of, statement_in, title_at }
import ./subscriptions { Arrival, Period }

type MonthNumber = Int where 1 <= it <= 12
type Delay = Int where -20 <= it <= 120
type Grace = Int where 0 <= it <= 30
type Slack = Int where 7 <= it <= 70
type Width = Int where 0 <= it <= 2
type Branch = east | north | west

data Parcel { branch: Branch, first: MonthNumber, more: Width, delay: Delay }

fn dated(number: Int) -> Day { day("2025-{number.zero_pad(2)}-01") }
fn Parcel.last(self) -> Int { min(@first + @more, 12) }
fn Parcel.arrives(self) -> Day { dated(@first) + @delay }

fn has_by(post: [Parcel], branch: Branch, number: Int, today: Day) -> Bool {
  post.any(
    each => each.branch == branch
      and each.first <= number <= each.last()
      and each.arrives() <= today
  )
}

// Reads the claims out of printed letters.
fn claims_in(printed: Str) -> List<(Branch, Int)> {
  var claims = List<(Branch, Int)>(), branch: Branch? = none
  for line in printed.lines() {
    if line.strip_prefix("Send to ") is some(rest) { branch = Branch.from_name(rest.cut(',').0) }
    rest = line.strip_prefix("  Bird Life v.1:no.") else continue
    claims.push((branch else panic("no address"), rest.cut(',').0.to_int() else panic("no number")))
  }

  claims
}

fn library_with(
  paid: [(Branch, MonthNumber, Width)],
  grace_days: Grace,
  claim_days: Int,
) -> Library {
  var title = title_at(Branch.all.map(branch => branch.name))
  title.grace_days = grace_days
  for branch in Branch.all { title.subscription(branch.name).paid = [] }
  for (branch, first, width) in paid {
    title.subscription(branch.name)
      .pay(Period { from: dated(first), to: dated(min(first + 5 * width, 12)) })
  }

  library_of(title, claim_days)
}

test "over a year of weekly runs, all that's owed is claimed in time, and nothing else" (
  post: List<Parcel>,
  paid: List<(Branch, MonthNumber, Width)>,
  grace: Grace,
  slack: Slack,
) {
  claim_days = grace + slack
  var library = library_with(paid, grace, claim_days), claimed = Set<(Branch, Int)>()
  var owed = Set<(Branch, Int)>()
  for (branch, first, width) in paid {
    for number in first..=min(first + 5 * width, 12) { _ = owed.add((branch, number)) }
  }

  end = day("2026-05-01")
  for today in day("2024-12-01")..end + 7 by 7 {
    for each in post.filter(each => today - 7 < each.arrives() <= today) {
      arrival = Arrival { label: label("1:{each.first}/{each.last()}"), on: each.arrives() }
      _ = checkin.receive(edit library, "birds", [each.branch.name], arrival, today)
    }

    for (branch, number) in claims_in(issue(edit library, today)) {
      expect owed.has((branch, number)) and not has_by(post, branch, number, today)
      expect dated(number) + grace < today <= dated(number) + claim_days
      _ = claimed.add((branch, number))
    }
  }

  for (branch, number) in owed {
    expect claimed.has((branch, number)) or has_by(post, branch, number, dated(number) + claim_days)
  }

  for branch in Branch.all {
    statement = statement_in(reports.holdings(library, "birds", branch.name, end), branch.name)
    (held, lacking) = held_and_lacking(statement)
    var expected = "", gaps = "", pending = ""
    for number in 1..=12 {
      if has_by(post, branch, number, end) {
        expected.add("v.1:no.{number}\n")
        gaps.add(replace(edit pending, ""))
      } else if not expected.is_empty() {
        pending.add("v.1:no.{number}\n")
      }
    }

    expect reports.expand(held) == expected
    expect reports.expand(lacking) == gaps
  }
}
