// A magazine, and what each branch has of it, as staff entered them.
import ./days { Day, Days }
import ./library { Refusal }
import ./names { Code, Line }
import ./numbering { Label, Number }
import ./patterns { Issue, Schedule, is_in_order }
import ./subscriptions { Subscription }

pub const default_grace_days = 14

// A title that speeds up outruns its dates, so this many issues are predicted whatever theirs are.
const issues_ahead = 3

// Returns the day that's two years on.
pub fn horizon(today: Day) -> Day { today + 731 }

pub data Title {
  name: Line,
  publisher: Code,
  grace_days: Days = default_grace_days,
  schedule: Schedule = Schedule {},
  subscriptions: Map<Code, Subscription> = Map(),  // by branch
  not_published: Set<Number> = Set(),              // as the publisher has replied
  last_issue: Label? = none,                       // if it has ceased, or is going to
}

pub fn Title.subscription(self, branch: Str) -> edit Subscription fails Refusal {
  @subscriptions.get(branch) else fail Refusal { message: "{branch} doesn't subscribe to {@name}" }
}

pub fn Title.calendar(self, today: Day) -> List<Issue> {
  claim is_in_order(result)

  calendar_of(@schedule, @subscriptions, today)
}

// Returns every predicted issue, from the first until two years from today, or until the third
// after the latest one that any branch has, if that's further.
pub fn calendar_of(
  schedule: Schedule,
  subscriptions: Map<Code, Subscription>,
  today: Day,
) -> List<Issue> {
  claim is_in_order(result)

  near = schedule.issues(horizon(today))
  if near.get(near.size - issues_ahead) is some(issue)
      and not has_reached(subscriptions, issue.label.first) {
    return near
  }

  all = schedule.issues(horizon(days.latest))
  latest = patterns.latest_among(all, labels_in(subscriptions))
  reached = all.count(issue => latest is some(number) and issue.label.first <= number)
  all.first_items(max(near.size, reached + issues_ahead))
}

// Whether any branch has this number or a higher one.
fn has_reached(subscriptions: Map<Code, Subscription>, number: Number) -> Bool {
  subscriptions.any((_, subscription) => {
    subscription.arrivals.any(arrival => arrival.label.last >= number)
  })
}

pub fn labels_in(subscriptions: Map<Code, Subscription>) -> List<Label> {
  subscriptions.map((_, subscription) => subscription.arrivals.map(each => each.label)).flatten()
}

pub fn Title.copies_paid_for(self, dated: Day) -> Int {
  @subscriptions.count((_, subscription) => subscription.is_paid_for(dated))
}
