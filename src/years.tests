// Plays out two years of a title that changes its pattern and whose publisher replies, and holds
// what's printed to the rules. The model takes its issues from `publishers`, and calls nothing that
// decides a claim or a statement.
import random
import ./catalog
import ./checkin
import ./days { Day }
import ./letters
import ./library { Library, Refusal }
import ./names { Code, Contact }
import ./numbering { Label, Number }
import ./options { Answer }
import ./patterns { Issue }
import ./publishers { Plan, first_day, is_summer }
import ./replies
import ./reports
import ./samples { day, held_and_lacking, label, library_of, statement_in }
import ./subscriptions { Arrival, Period, Reply }
import ./titles { Title }

type Branch = east | north | west
type Grace = Int where 0 <= it <= 30
type Slack = Int where 1 <= it <= 70

// In how many weeks out of four the publisher says something.
type Talk = Int where 0 <= it <= 3

// `numbers` are those that the publisher put in it, whatever its label sorts around.
data Parcel { branch: Branch, label: Label, numbers: List<Number>, arrives: Day, is_dated: Bool }

// A number, and the earliest and latest dates that it could have. An extra also has its first
// copy's day.
type Dated = (Number, Day, Day, Day?)

data World {
  grace: Grace,
  claim_days: Int,
  announced: List<Issue>,  // the issues, as far as staff have been told
  numbered: List<Number>,  // their numbers, and those of omitted months
  unpaid: List<(Branch, Period)> = [],
  shelves: List<Parcel> = [],
  claimed: Map<(Branch, Number), Day> = Map(),
  replies: Map<(Branch, Number), Reply> = Map(),
  denied: Set<Number> = Set(),  // The publisher says that these don't exist.
  final: Number? = none,
}

// No label here has more than its two ends on it, unless they're in one volume.
fn on_cover(label: Label) -> List<Number> {
  if label.first.volume < label.last.volume { return [label.first, label.last] }
  List.filled_by(label.last.number - label.first.number + 1, more => Number {
    ..label.first,
    number: label.first.number + more,
  })
}

// While numbers run on, one that's past the end of its volume is the number of a later volume.
fn World.real(self, number: Number) -> Number {
  if @announced.any(issue => issue.label.first == number) { return number }
  later = @numbered.first_where(each => {
    each.volume > number.volume and (each.number == 1 or each.number == number.number)
  })

  if later is some(same) and same.number > 1 { same } else { number }
}

fn numbers_of(plan: Plan, first: Number, start: Int) -> List<Number> {
  summer = if plan.summer is :omitted { :published } else { plan.summer }
  Plan { ..plan, summer }.issues(first, start).flat_map(issue => on_cover(issue.label))
}

// A double across volumes has the new one from its start, even a number that's omitted.
fn World.has(self, branch: Branch, number: Number) -> Bool {
  @shelves.any(parcel => {
    Label { first, last } = parcel.label
    is_in_new_volume = first.volume < number.volume == last.volume and number <= last
    parcel.branch == branch
      and (is_in_new_volume
        or parcel.numbers.any(each => each.number == number.number and @real(each) == number))
  })
}

fn World.is_anywhere(self, number: Number) -> Bool {
  Branch.all.any(branch => @has(branch, number))
}

fn World.exists(self, number: Number) -> Bool {
  (not @denied.has(number) and number <= (@final else number)) or @is_anywhere(number)
}

fn World.is_unavailable(self, branch: Branch, number: Number) -> Bool {
  @replies.get((branch, number)) is some(:unavailable)
}

fn World.is_all_paid(self, branch: Branch, from: Day, to: Day) -> Bool {
  not @unpaid.any(((at, period)) => at == branch and period.from <= to and from <= period.to)
}

fn World.is_all_unpaid(self, branch: Branch, from: Day, to: Day) -> Bool {
  @unpaid.any(((at, period)) => at == branch and period.from <= from and to <= period.to)
}

fn World.dated_numbers(self) -> List<Dated> {
  var all = List<Dated>()
  for issue in @announced {
    for number in on_cover(issue.label) { all.push((number, issue.dated, issue.dated, none)) }
  }

  // The shelves are in order of arrival, so an extra number's first copy is met first.
  var seen = Set.of(all.map(each => each.0))
  for parcel in @shelves.filter(each => each.is_dated) {
    for number in on_cover(parcel.label).map(each => @real(each)) {
      if not seen.add(number) { continue }
      next = @announced.find_where(issue => issue.label.first > number) else panic("one follows")
      all.push(
        (
          number,
          min(parcel.arrives, @announced[next].dated - 1),
          max(parcel.arrives, @announced[next - 1].dated),
          parcel.arrives,
        )
      )
    }
  }

  all
}

// Returns the lines of printed letters, and the numbers that notes say are held back.
fn read_out(printed: Str) -> (List<(Branch, Label)>, List<(Branch, Number)>) {
  var lines = List<(Branch, Label)>(), noted = List<(Branch, Number)>(), to = Branch.east
  for line in printed.lines() {
    match line.replace(",", "").words().list()[..] {
      ["Send", "to", name, ..] => to = Branch.from_name(name) else panic("no branch")
      ["Birds", issue, "dated", ..] => lines.push((to, label(issue)))
      ["Note:", "Birds", number, "for", name, ..] => {
        noted.push((Branch.from_name(name) else panic("no branch"), label(number).first))
      }
      else => {}
    }
  }

  (lines, noted)
}

// What a line says after the date: whether another branch has it, its last claim and its promise.
fn World.ending(self, branch: Branch, number: Number) -> (Bool, Day?, Reply?) {
  (@is_anywhere(number), @claimed.get((branch, number)), @replies.get((branch, number)))
}

// Returns the lines that these claims should be written on, in order.
fn World.lines_for(self, claims: [(Branch, Number)]) -> List<(Branch, Label)> {
  var lines = List<(Branch, Label)>()
  for branch in Branch.all {
    for number in claims.filter(each => each.0 == branch).map(each => each.1).sorted() {
      double = @announced.first_where(issue => {
        Label { first, last } = issue.label
        (number == first or number == last)
          and claims.has((branch, first))
          and claims.has((branch, last))
          and @ending(branch, first) == @ending(branch, last)
      })

      cover = double?.label else Label { first: number, last: number }
      if number == cover.first { lines.push((branch, cover)) }
    }
  }

  lines
}

fn World.check_claims(edit self, printed: Str, today: Day) {
  (lines, noted) = read_out(printed)
  claims = lines.flat_map(((branch, cover)) => on_cover(cover).map(number => (branch, number)))
  expect lines == @lines_for(claims)

  var allowed_claims = 0, expected_notes = 0
  for (number, earliest, latest, came) in @dated_numbers() {
    days_left = earliest + @claim_days - today
    is_late_extra = came is some(on) and on > earliest + @claim_days - 7 and today <= on + 28
    if (days_left < 0 and not is_late_extra) or earliest > today + 7 or not @exists(number) {
      continue
    }

    for branch in Branch.all {
      if @has(branch, number) or @is_all_unpaid(branch, earliest, latest) { continue }
      if @is_unavailable(branch, number) { continue }

      last: Day? = @claimed.get((branch, number))
      is_promised = @replies.get((branch, number)) is some(:promised(by)) and today <= by
      is_allowed = @is_all_paid(branch, earliest, latest)
        and today > latest + @grace
        and days_left >= 0
        and today >= (last else days.earliest) + 28
        and (days_left < 7 or not is_promised)
      if claims.has((branch, number)) {
        expect is_allowed
        allowed_claims += 1
        @claimed[(branch, number)] = today
      } else if days_left < 7 {
        expect not is_allowed
        expect noted.has((branch, number)) == (last is none)
        if last is none { expected_notes += 1 }
      }
    }
  }

  // So nothing else is claimed or noted, and nothing twice.
  expect (claims.size, noted.size) == (allowed_claims, expected_notes)
}

fn World.check_holdings(self, library: Library, today: Day) {
  labels = @announced.map(issue => issue.label) + @shelves.map(parcel => parcel.label)
  all = Set.of(labels.flat_map(each => on_cover(each)).map(each => @real(each))).keys().sorted()
  for branch in Branch.all {
    entered = @shelves.filter(each => each.branch == branch).flat_map(each => on_cover(each.label))
    var held = Set.of(entered), has_begun = false, gaps = "", pending = ""
    on_covers = entered.map(number => @real(number))
    for number in all {
      if @has(branch, number) {
        if not on_covers.has(number) { _ = held.add(number) }
        has_begun = true
        gaps.add(replace(edit pending, ""))
      } else if has_begun and @exists(number) {
        pending.add("{number}\n")
      }
    }

    printed = reports.holdings(library, "birds", branch.name, today)
    statement = statement_in(printed, branch.name)
    expect reports.expand(statement) == held.keys().sorted().map(each => "{each}\n").join("")
    expect reports.expand(held_and_lacking(statement).1) == gaps
  }
}

fn World.check_credit(self, library: Library, today: Day) {
  for branch in Branch.all {
    var owed = ""
    for issue in @announced {
      if issue.dated > today + 731 or not @is_all_paid(branch, issue.dated, issue.dated) {
        continue
      }

      for number in on_cover(issue.label) {
        if not @has(branch, number) and (@is_unavailable(branch, number) or not @exists(number)) {
          owed.add("{number}\n")
        }
      }
    }

    printed = reports.owed(library, none, branch.name, today)
    if owed.is_empty() {
      expect printed == "Nothing is owed.\n"
    } else {
      expect reports.expand(statement_in(printed, branch.name)) == owed
    }
  }
}

// Returns false, and changes nothing, if the answer has to be refused.
fn World.hear(edit self, numbers: [Number], named: [Branch], answer: Answer, today: Day) -> Bool {
  branches = Branch.all.filter(branch => named.is_empty() or named.has(branch))
  copies = branches.flat_map(branch => numbers.map(number => (branch, number)))
  before = @replies.size + @denied.size
  match answer {
    :about_copies(reply) => {
      if reply is :promised(by) and by < today { return false }
      if not numbers.all(number => @exists(number)) { return false }
      for each in copies { @replies[each] = reply }
    }
    :not_published => {
      if numbers.any(number => @is_anywhere(number)) { return false }
      @replies.retain((each, _) => not copies.has(each))
      @denied.extend(numbers)
    }
    :withdrawn => {
      @replies.retain((each, _) => not copies.has(each))
      if named.is_empty() { @denied.retain(number => not numbers.has(number)) }
      return @replies.size + @denied.size < before
    }
  }

  true
}

// Returns false, and keeps the library as it was, if the command is refused.
fn is_done(edit library: Library, command: fn(edit Library) -> Text fails Refusal) -> Bool {
  var changed = copy library
  _ = command(edit changed) catch _ { return false }
  library = changed
  true
}

// The publisher says something about an issue that's recent, or soon to come.
fn World.take_reply(edit self, edit library: Library, edit rng: random.Rng, today: Day) {
  near = @announced.filter(issue => today - @claim_days <= issue.dated <= today + 40)
  issue = rng.choice(near)?.label else return
  match rng.below(20) {
    0 => {
      is_allowed = not @announced.any(later => {
        on_cover(later.label).any(number => number > issue.last and @is_anywhere(number))
      })

      expect is_done(edit library, (edit saved) => replies.cease(edit saved, "birds", issue, today))
        == is_allowed
      if is_allowed { @final = issue.last }
    }
    1 => {
      expect is_done(edit library, (edit saved) => replies.resume(edit saved, "birds"))
        == (@final is not none)
      @final = none
    }
    else => {
      answer: Answer = match rng.below(6) {
        0 => :not_published
        1 => :withdrawn
        2 => :about_copies(:unavailable)
        else => :about_copies(:promised(today + rng.below(90) - 3))
      }

      named = Branch.all.filter(_ => answer is not :not_published and rng.below(3) == 0)
      codes: List<Code> = named.map(branch => branch.name)
      is_allowed = @hear(on_cover(issue), named, answer, today)
      expect is_allowed == is_done(
        edit library,
        (edit saved) => replies.reply(edit saved, "birds", issue, codes, answer, today),
      )
    }
  }
}

// Sends each issue to most branches. Some are late, some are combined with the next without
// warning, and some volumes end with one or two extra numbers.
fn posted(issues: [Issue], until: Day, edit rng: random.Rng) -> List<Parcel> {
  var post = List<Parcel>()
  for at in 0..issues.size - 1 {
    (issue, next) = (issues[at], issues[at + 1].label)
    if issue.dated >= until { break }
    var contents: List<List<Number>> = [on_cover(issue.label)]
    if rng.below(8) == 0 and next.last.volume <= issue.label.first.volume + 1 {
      contents[0] += on_cover(next)
    }

    end = if issue.label.first.volume < issue.label.last.volume {
      issue.label.first
    } else {
      issue.label.last
    }

    if next.first.volume > end.volume {
      contents.push(List.filled_by(1 + rng.below(2), more => Number {
        ..end,
        number: end.number + 1 + more,
      }))
    }

    for index, planned in contents {
      sent = Label { first: planned[0], last: planned[planned.size - 1] }

      // Two issues that are combined across an omitted number bring that one too.
      numbers = planned + on_cover(sent)
      delay = if index > 0 or rng.below(5) == 0 { rng.below(180) - 60 } else { rng.below(10) }
      for branch in Branch.all {
        if rng.below(3) == 0 { continue }
        arrives = issue.dated + delay + rng.below(10)
        post.push(Parcel { branch, label: sent, numbers, arrives, is_dated: rng.below(10) > 0 })
      }
    }
  }

  post
}

// Each branch pays for all but one stretch, which begins on or beside the date of an issue.
fn World.new_library(edit self, edit rng: random.Rng, plan: Plan) -> Library {
  title = Title { name: "Birds", publisher: "acme", grace_days: @grace }
  var library = library_of(title, @claim_days)
  _ = catalog.set_pattern(edit library, "birds", plan.pattern(plan.first_number(), 0))
  for branch in Branch.all {
    contact = Contact { ..library.contact, name: branch.name }
    _ = catalog.set_branch(edit library, branch.name, contact)
    always = Period { from: day("2024-01-01"), to: day("2030-01-01") }
    _ = catalog.subscribe(edit library, "birds", [branch.name], always)
    from = first_day(rng.below(24)) + rng.below(3) - 1
    lapse = Period { from, to: from + rng.below(120) }
    _ = catalog.unsubscribe(edit library, "birds", [branch.name], lapse)
    @unpaid.push((branch, lapse))
  }

  library
}

test "through any two patterns, all that's owed is claimed in time, and what came is stated" (
  before: Plan,
  after: Plan,
  grace: Grace,
  slack: Slack,
  talk: Talk,
  seed: u32,
) {
  set_time_limit(120s)
  var rng = random.new(seed), later = after
  if (before.turn is :no_volumes) != (after.turn is :no_volumes) { later.turn = before.turn }

  // The new pattern begins a volume, unless the old count can go on.
  var change = 8 + rng.below(10)
  if is_summer(change) { change += 2 }
  old_issues = before.issues(before.first_number(), 0)
  kept = old_issues.filter(issue => issue.dated < first_day(change))
  turns = later.turn is :after_four or (later.turn is :yearly and rng.below(2) == 0)
  first = later.following(kept[kept.size - 1].label.last, turns)
  new_issues = later.issues(first, change)

  old_numbers = numbers_of(before, before.first_number(), 0)
  var world = World {
    grace,
    claim_days: grace + slack,
    announced: old_issues,
    numbered: old_numbers,
  }

  var library = world.new_library(edit rng, before)
  post = (
    posted(kept, first_day(24), edit rng) + posted(new_issues, first_day(24), edit rng)
  ).sorted_by(parcel => parcel.arrives)

  // Staff are told of the change before any issue under it can come.
  told = first_day(change) - 70
  for today in day("2024-10-01")..day("2027-05-01") by 7 {
    if today - 7 < told <= today {
      _ = catalog.set_pattern(edit library, "birds", later.pattern(first, change))
      world.announced = kept + new_issues
      world.numbered = old_numbers.filter(number => number <= kept[kept.size - 1].label.last)
        + numbers_of(later, first, change)
    }

    schedule = copy library.titles["birds"].schedule
    for parcel in post.filter(each => today - 7 < each.arrives <= today) {
      arrival = Arrival {
        label: parcel.label,
        on: if parcel.is_dated { parcel.arrives } else { none },
      }

      printed = checkin.receive(edit library, "birds", [parcel.branch.name], arrival, today)
      revived = Set.of(parcel.numbers)
        .filter(number => not world.exists(world.real(number)))
        .keys()
        .sorted()
      expect printed.lines()
          .filter(line => line.ends_with(" not published."))
          .map(line => copy line)
        == revived.map(number => "Note: Birds {number} was recorded as not published.")
      world.shelves.push(parcel)
    }

    if rng.below(4) < talk { world.take_reply(edit library, edit rng, today) }

    world.check_claims(letters.issue(edit library, today), today)
    if rng.below(20) == 0 { world.check_holdings(library, today) }
    expect library.titles["birds"].schedule == schedule
  }

  world.check_holdings(library, day("2027-05-01"))

  // The model's issues end with 2028, halfway through any December double.
  world.check_credit(library, day("2026-11-01"))
}
