// A magazine, and what each branch has of it.
import ./days { Day, Days }
import ./library { Refusal }
import ./names { Code, Line }
import ./numbering { Label, Number }
import ./patterns { Issue, Schedule, is_in_order }
import ./subscriptions { Subscription }

pub const default_grace_days = 14

// A title that speeds up outruns its dates, so this many issues are predicted whatever theirs are.
const issues_ahead = 3

// Returns the day that's two years on.
pub fn horizon(today: Day) -> Day { today + 731 }

pub data Title {
  name: Line,
  publisher: Code,
  grace_days: Days = default_grace_days,
  schedule: Schedule = Schedule {},
  subscriptions: Map<Code, Subscription> = Map(),  // by branch
  not_published: Set<Number> = Set(),              // as the publisher has replied
  last_issue: Label? = none,                       // if it has ceased, or is going to
}

pub fn Title.subscription(self, branch: Str) -> edit Subscription fails Refusal {
  @subscriptions.get(branch) else fail Refusal { message: "{branch} doesn't subscribe to {@name}" }
}

// Returns every predicted issue, from the first until two years from today, or until the third
// after the latest one that any branch has, if that's further.
pub fn Title.calendar(self, today: Day) -> List<Issue> {
  claim is_in_order(result)

  near = @schedule.issues(horizon(today))
  if near.get(near.size - issues_ahead) is some(issue) and not @has_reached(issue.label.first) {
    return near
  }

  all = @schedule.issues(horizon(days.latest))
  latest = patterns.latest_among(all, @labels())
  reached = all.count(issue => latest is some(number) and issue.label.first <= number)
  all.first_items(max(near.size, reached + issues_ahead))
}

// Whether any branch has this number or a higher one.
fn Title.has_reached(self, number: Number) -> Bool {
  @subscriptions.any((_, subscription) => {
    subscription.arrivals.any(arrival => arrival.label.last >= number)
  })
}

pub fn Title.labels(self) -> List<Label> {
  @subscriptions.map((_, subscription) => subscription.arrivals.map(each => each.label)).flatten()
}

pub fn Title.copies_paid_for(self, dated: Day) -> Int {
  @subscriptions.count((_, subscription) => subscription.is_paid_for(dated))
}

// Whether any branch has this number, by itself or in a combined issue.
pub fn Title.has(self, number: Number, is_extra: Bool) -> Bool {
  @subscriptions.any((_, subscription) => subscription.has(number, is_extra))
}

// Whether a number doesn't exist. A copy at any branch outweighs what the publisher has said.
pub fn Title.is_unpublished(self, number: Number, is_extra: Bool) -> Bool {
  claim result
    == ((@not_published.has(number) or (@last_issue is some(issue) and issue.last < number))
      and every _, subscription in @subscriptions {
        every arrival in subscription.arrivals { not arrival.label.includes(number, is_extra) }
      })

  is_past_end = @last_issue is some(final) and number > final.last
  (is_past_end or @not_published.has(number)) and not @has(number, is_extra)
}
