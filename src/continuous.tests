// With continuous numbering, a volume adds nothing to a number. So a title has to be treated just
// like its twin that has no volumes, whichever volumes staff enter.
import random
import ./checkin
import ./days { Day }
import ./letters
import ./library { Library, Refusal }
import ./numbering { Label, Number }
import ./options { Answer }
import ./patterns { Issue, Schedule }
import ./publishers { Plan, first_day }
import ./replies
import ./reports
import ./samples { held_and_lacking, label, library_of, number, statement_in, title_at }
import ./subscriptions { Arrival }
import ./titles { Title }

type Branch = east | north | west

data Twins { bound: Library, loose: Library }  // with volumes, and without

fn library_for(plan: Plan, first: Str) -> Library {
  library_of(Title {
    ..title_at(Branch.all.map(branch => branch.name)),
    schedule: Schedule { patterns: [plan.pattern(number(first), 0)] },
  })
}

fn loose(cover: Label) -> Label { label("{cover.first.number}/{cover.last.number}") }

// Returns the words of a report, with the volumes taken off its numbers.
fn loose_words(printed: Str) -> List<Text> {
  printed.words().map(word => {
    copy if Label.read(word.trim_suffix(",")) is some(cover) { "{loose(cover)}" } else { word }
  })
}

// Returns the issue as staff might enter it, with either end up to one volume out.
fn as_entered(cover: Label, edit rng: random.Rng) -> Label {
  volume = max(12, cover.first.volume + rng.below(3) - 1)
  turns = cover.is_combined() and volume <= cover.last.volume and rng.below(2) == 0
  Label {
    first: Number { ..cover.first, volume },
    last: Number { ..cover.last, volume: if turns { volume + 1 } else { volume } },
  }
}

// Gives both the same command, which has to be done for both or refused for both.
fn Twins.enter(edit self, cover: Label, command: fn(edit Library, Label) -> Text fails Refusal) {
  var changed = copy self
  bound = command(edit changed.bound, cover) catch _ { "refused" }
  other = command(edit changed.loose, loose(cover)) catch _ { "refused" }
  expect (bound == "refused") == (other == "refused")
  expect bound.count("as not published") == other.count("as not published")
  if bound != "refused" { self = changed }
}

fn Twins.hear_from_publisher(edit self, cover: Label, edit rng: random.Rng, today: Day) {
  answer: Answer = match rng.below(5) {
    0 => return @enter(cover, (edit saved, its) => replies.cease(edit saved, "birds", its, today))
    1 => :not_published
    2 => :withdrawn
    3 => :about_copies(:unavailable)
    else => :about_copies(:promised(today + rng.below(60)))
  }

  @enter(cover, (edit saved, its) => replies.reply(edit saved, "birds", its, [], answer, today))
}

// The claims without the notes on failing predictions, since a wrong volume is a wrong label.
fn claims(edit library: Library, today: Day) -> Text {
  letters.issue(edit library, today).lines().filter(line => not line.contains("failing")).join("\n")
}

fn expanded(statement: Str) -> List<Number> {
  reports.expand(statement).lines().map(line => number(line))
}

// Returns what a branch is stated to hold, to lack and to be owed.
fn stated(library: Library, branch: Branch, today: Day) -> List<List<Number>> {
  holdings = reports.holdings(library, "birds", branch.name, today)
  statement = statement_in(holdings, branch.name)
  (held, gaps) = held_and_lacking(statement)
  owed = reports.owed(library, "birds", branch.name, today)
  [
    expanded(held),
    expanded(gaps),
    expanded((owed.lines().get(1) else "none").trim_prefix("  {branch.name}: ")),
  ]
}

fn Twins.check_statements(self, issues: [Issue], today: Day) {
  for branch in Branch.all {
    (bound, other) = (stated(@bound, branch, today), stated(@loose, branch, today))

    // What's held is stated as it was entered.
    entered = @bound.titles["birds"].subscriptions[branch.name].arrivals
    expect bound[0]
      == Set.of(entered.flat_map(each => each.label.printed_numbers())).keys().sorted()

    // What's lacking or owed is stated once, as predicted.
    for at in 1..3 {
      expect bound[at].map(each => each.number) == other[at].map(each => each.number)
      expect bound[at].all(each => issues.any(issue => issue.label.prints(each)))
    }
  }
}

test "the volume that a continuous number is entered in changes nothing that's claimed or owed" (
  drawn: Plan,
  is_yearly: Bool,
  seed: u32,
) {
  set_time_limit(120s)
  plan = Plan { ..drawn, turn: if is_yearly { :yearly } else { :after_four }, is_continuous: true }
  var rng = random.new(seed)
  var twins = Twins {
    bound: library_for(plan, "12:133"),
    loose: library_for(Plan { ..plan, turn: :no_volumes }, "133"),
  }

  // Even the issues of omitted months come to some branches. Each comes on its date, so that the
  // usual delay is 0 whichever of them count.
  summer = if plan.summer is :omitted { :published } else { plan.summer }
  issues = Plan { ..plan, summer }.issues(number("12:133"), 0)
  for at, issue in issues.filter(each => each.dated < first_day(18)) {
    today = issue.dated
    next = issues[at + 1].label
    for branch in Branch.all {
      if rng.below(3) == 0 { continue }
      is_combined = not issue.label.is_combined() and not next.is_combined() and rng.below(4) == 0
      cover = if is_combined { Label { ..issue.label, last: next.last } } else { issue.label }
      twins.enter(as_entered(cover, edit rng), (edit saved, its) => {
        checkin.receive(
          edit saved,
          "birds",
          [branch.name],
          Arrival { label: its, on: today },
          today,
        )
      })
    }

    if rng.below(3) == 0 {
      about = issues[max(0, at + 1 - rng.below(4))].label
      twins.hear_from_publisher(as_entered(about, edit rng), edit rng, today)
    }

    later = today + 20
    expect loose_words(reports.missing(twins.bound, none, none, true, later))
      == loose_words(reports.missing(twins.loose, none, none, true, later))
    expect loose_words(reports.next(twins.bound, none, 3, later))
      == loose_words(reports.next(twins.loose, none, 3, later))
    expect loose_words(claims(edit twins.bound, later))
      == loose_words(claims(edit twins.loose, later))
  }

  twins.check_statements(issues, first_day(18))
}
