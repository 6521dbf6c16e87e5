// Plays out two years of a title that changes its pattern, and holds what's printed to the rules.
// The model takes its issues from `publishers`, and calls nothing that decides a claim or a
// statement.
import random
import ./catalog
import ./checkin
import ./days { Day }
import ./letters
import ./library { Library, Publisher }
import ./names { Contact }
import ./numbering { Label, Number }
import ./patterns { Issue }
import ./publishers { Plan, first_day, is_summer }
import ./reports
import ./samples { day, label }
import ./subscriptions { Arrival, Period }
import ./titles { Title }

type Branch = east | north | west
type Grace = Int where 0 <= it <= 30
type Slack = Int where 1 <= it <= 70

// `numbers` are those that the publisher put in it, whatever its label sorts around.
data Parcel { branch: Branch, label: Label, numbers: List<Number>, arrives: Day, is_dated: Bool }

// A number, and the earliest and latest dates that it could have.
type Dated = (Number, Day, Day)

data World {
  grace: Grace,
  claim_days: Int,
  announced: List<Issue>,  // the issues, as far as staff have been told
  unpaid: List<(Branch, Period)> = [],
  shelves: List<Parcel> = [],
  claimed: Map<(Branch, Number), Day> = Map(),
}

// No label here has more than its two ends on it, unless they're in one volume.
fn on_cover(label: Label) -> List<Number> {
  if label.first.volume < label.last.volume { return [label.first, label.last] }
  List.filled_by(label.last.number - label.first.number + 1, more => Number {
    ..label.first,
    number: label.first.number + more,
  })
}

fn World.has(self, branch: Branch, number: Number) -> Bool {
  @shelves.any(each => each.branch == branch and each.numbers.has(number))
}

fn World.is_all_paid(self, branch: Branch, from: Day, to: Day) -> Bool {
  not @unpaid.any(((at, period)) => at == branch and period.from <= to and from <= period.to)
}

fn World.is_all_unpaid(self, branch: Branch, from: Day, to: Day) -> Bool {
  @unpaid.any(((at, period)) => at == branch and period.from <= from and to <= period.to)
}

fn World.dated_numbers(self) -> List<Dated> {
  var all = List<Dated>()
  for issue in @announced {
    for number in on_cover(issue.label) { all.push((number, issue.dated, issue.dated)) }
  }

  // The shelves are in order of arrival, so an extra number's first copy is met first.
  var seen = Set.of(all.map(each => each.0))
  for parcel in @shelves.filter(each => each.is_dated) {
    for number in on_cover(parcel.label) {
      if not seen.add(number) { continue }
      next = @announced.find_where(issue => issue.label.first > number) else panic("one follows")
      all.push(
        (
          number,
          min(parcel.arrives, @announced[next].dated - 1),
          max(parcel.arrives, @announced[next - 1].dated),
        )
      )
    }
  }

  all
}

// Returns the claims in printed letters, and the numbers that notes say are held back.
fn read_out(printed: Str) -> (List<(Branch, Number)>, List<(Branch, Number)>) {
  var claims = List<(Branch, Number)>(), noted = List<(Branch, Number)>(), to = Branch.east
  for line in printed.lines() {
    match line.replace(",", "").words().list()[..] {
      ["Send", "to", name, ..] => to = Branch.from_name(name) else panic("no branch")
      ["Birds", number, "dated", ..] => claims.push((to, label(number).first))
      ["Note:", "Birds", number, "for", name, ..] => {
        noted.push((Branch.from_name(name) else panic("no branch"), label(number).first))
      }
      else => {}
    }
  }

  (claims, noted)
}

fn World.check_claims(edit self, printed: Str, today: Day) {
  (claims, noted) = read_out(printed)
  var allowed_claims = 0, expected_notes = 0
  for (number, earliest, latest) in @dated_numbers() {
    days_left = earliest + @claim_days - today
    if days_left < 0 or earliest > today + 7 { continue }
    for branch in Branch.all {
      if @has(branch, number) or @is_all_unpaid(branch, earliest, latest) { continue }

      last: Day? = @claimed.get((branch, number))
      is_allowed = @is_all_paid(branch, earliest, latest)
        and today > latest + @grace
        and today >= (last else days.earliest) + 28
      if claims.has((branch, number)) {
        expect is_allowed
        allowed_claims += 1
        @claimed[(branch, number)] = today
      } else if days_left < 7 {
        expect not is_allowed
        expect noted.has((branch, number)) == (last is none)
        if last is none { expected_notes += 1 }
      }
    }
  }

  // So nothing else is claimed or noted, and nothing twice.
  expect (claims.size, noted.size) == (allowed_claims, expected_notes)
}

fn World.check_holdings(self, library: Library, today: Day) {
  labels = @announced.map(issue => issue.label) + @shelves.map(parcel => parcel.label)
  all = Set.of(labels.flat_map(each => on_cover(each))).keys().sorted()
  for branch in Branch.all {
    var held = "", gaps = "", pending = ""
    for number in all {
      if @has(branch, number) {
        held.add("{number}\n")
        gaps.add(replace(edit pending, ""))
      } else if not held.is_empty() {
        pending.add("{number}\n")
      }
    }

    printed = reports.holdings(library, "birds", branch.name, today)
    statement = printed.lines()[1].trim_prefix("  {branch.name}: ")
    expect reports.expand(statement) == held
    expect reports.expand((statement.cut_text(" (lacks ").1 else "none").trim_suffix(")")) == gaps
  }
}

// Sends each issue to most branches. Some are late, some are combined with the next without
// warning, and some volumes end with one or two extra numbers.
fn posted(issues: [Issue], until: Day, edit rng: random.Rng) -> List<Parcel> {
  var post = List<Parcel>()
  for at in 0..issues.size - 1 {
    (issue, next) = (issues[at], issues[at + 1].label)
    if issue.dated >= until { break }
    var contents: List<List<Number>> = [on_cover(issue.label)]
    if rng.below(8) == 0 and next.last.volume <= issue.label.first.volume + 1 {
      contents[0] += on_cover(next)
    }

    end = if issue.label.first.volume < issue.label.last.volume {
      issue.label.first
    } else {
      issue.label.last
    }

    if next.first.volume > end.volume {
      contents.push(List.filled_by(1 + rng.below(2), more => Number {
        ..end,
        number: end.number + 1 + more,
      }))
    }

    for index, planned in contents {
      sent = Label { first: planned[0], last: planned[planned.size - 1] }

      // Two issues that are combined across an omitted number bring that one too.
      numbers = planned + on_cover(sent)
      delay = if index > 0 or rng.below(5) == 0 { rng.below(180) - 60 } else { rng.below(10) }
      for branch in Branch.all {
        if rng.below(3) == 0 { continue }
        arrives = issue.dated + delay + rng.below(10)
        post.push(Parcel { branch, label: sent, numbers, arrives, is_dated: rng.below(10) > 0 })
      }
    }
  }

  post
}

// Each branch pays for all but one stretch, which begins on or beside the date of an issue.
fn World.new_library(edit self, edit rng: random.Rng, plan: Plan) -> Library {
  contact = Contact { name: "Someone", address: ["Somewhere"] }
  var library = Library { contact }
  library.publishers["acme"] = Publisher { contact, claim_days: @claim_days }
  library.titles["birds"] = Title { name: "Birds", publisher: "acme", grace_days: @grace }
  _ = catalog.set_pattern(edit library, "birds", plan.pattern(plan.first_number(), 0))
  for branch in Branch.all {
    _ = catalog.set_branch(edit library, branch.name, Contact { ..contact, name: branch.name })
    always = Period { from: day("2024-01-01"), to: day("2030-01-01") }
    _ = catalog.subscribe(edit library, "birds", [branch.name], always)
    from = first_day(rng.below(24)) + rng.below(3) - 1
    lapse = Period { from, to: from + rng.below(120) }
    _ = catalog.unsubscribe(edit library, "birds", [branch.name], lapse)
    @unpaid.push((branch, lapse))
  }

  library
}

test "through any two patterns, all that's owed is claimed in time, and what came is stated" (
  before: Plan,
  after: Plan,
  grace: Grace,
  slack: Slack,
  seed: u32,
) {
  set_time_limit(120s)
  var rng = random.new(seed), later = after
  if (before.turn is :no_volumes) != (after.turn is :no_volumes) { later.turn = before.turn }

  // The new pattern begins a volume, unless the old count can go on.
  var change = 8 + rng.below(10)
  if is_summer(change) { change += 2 }
  old_issues = before.issues(before.first_number(), 0)
  kept = old_issues.filter(issue => issue.dated < first_day(change))
  turns = later.turn is :after_four or (later.turn is :yearly and rng.below(2) == 0)
  first = later.following(kept[kept.size - 1].label.last, turns)
  new_issues = later.issues(first, change)

  var world = World { grace, claim_days: grace + slack, announced: old_issues }
  var library = world.new_library(edit rng, before)
  post = (
    posted(kept, first_day(24), edit rng) + posted(new_issues, first_day(24), edit rng)
  ).sorted_by(parcel => parcel.arrives)

  // Staff are told of the change before any issue under it can come.
  told = first_day(change) - 70
  for today in day("2024-10-01")..day("2027-05-01") by 7 {
    if today - 7 < told <= today {
      _ = catalog.set_pattern(edit library, "birds", later.pattern(first, change))
      world.announced = kept + new_issues
    }

    schedule = copy library.titles["birds"].schedule
    for parcel in post.filter(each => today - 7 < each.arrives <= today) {
      arrival = Arrival {
        label: parcel.label,
        on: if parcel.is_dated { parcel.arrives } else { none },
      }

      _ = checkin.receive(edit library, "birds", [parcel.branch.name], arrival, today)
      world.shelves.push(parcel)
    }

    world.check_claims(letters.issue(edit library, today), today)
    if rng.below(20) == 0 { world.check_holdings(library, today) }
    expect library.titles["birds"].schedule == schedule
  }

  world.check_holdings(library, day("2027-05-01"))
}
