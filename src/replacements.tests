// A replacement comes when the publisher gets round to it, which says nothing about the title.
import random
import ./days { Day }
import ./numbering { Label }
import ./patterns { Schedule }
import ./publishers { Pace, Plan, first_day }
import ./reports
import ./samples { library_of, title_at }
import ./subscriptions { Arrival }
import ./titles { Title }

data Delivery { label: Label, on: Day, is_replacement: Bool }

// Up to five issues at a time are lost, and are replaced the day after the next one comes.
fn deliveries(real: Plan, edit rng: random.Rng) -> List<Delivery> {
  var all = List<Delivery>(), lost = List<Label>()
  for issue in real.issues(real.first_number(), 0).filter(each => each.dated < first_day(26)) {
    if lost.size < 5 and rng.below(2) == 0 {
      lost.push(issue.label)
      continue
    }

    on = issue.dated + 3 + rng.below(4)
    all.push(Delivery { label: issue.label, on, is_replacement: false })
    all += lost.map(label => Delivery { label, on: on + 1, is_replacement: true })
    lost.clear()
  }

  all
}

// What staff are told of a title that's set up as `set`, if replacements take up to `wait` more
// days.
fn findings(set: Plan, post: [Delivery], wait: Int, edit rng: random.Rng) -> (Text, Text) {
  schedule = Schedule { patterns: [set.pattern(set.first_number(), 0)] }
  var title = Title { ..title_at(["east"]), schedule }
  title.subscription("east").paid = []
  for each in post {
    on = each.on + if each.is_replacement { rng.below(wait + 1) } else { 0 }
    _ = title.subscription("east").receive(Arrival { label: each.label, on })
  }

  library = library_of(title)
  (reports.review(library, none, first_day(60)), reports.next(library, none, 1, first_day(0)))
}

test "a title that keeps to its pattern never fails, however many issues are replaced" (
  plan: Plan,
  seed: u32,
) {
  var rng = random.new(seed)
  post = deliveries(plan, edit rng)
  (review, _) = findings(plan, post, 100, edit rng)
  expect review == "No pattern keeps failing.\n"
}

test "when replacements come changes no failure, proposal or usual delay" (
  real: Plan,
  double: publishers.Double,
  is_faster: Bool,
  seed: u32,
) {
  set_time_limit(120s)
  var rng = random.new(seed)

  // The pattern may be wrong, though not so that an issue seems to come half a year early.
  set = Plan {
    ..real,
    double,
    pace: if is_faster and real.turn is :no_volumes { Pace.monthly } else { real.pace },
  }

  post = deliveries(real, edit rng)
  expect findings(set, post, 900, edit rng) == findings(set, post, 0, edit rng)
}
