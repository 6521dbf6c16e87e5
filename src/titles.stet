// A magazine, and what each branch has of it.
import ./days { Day, Days }
import ./library { Refusal }
import ./names { Code, Line }
import ./patterns { Issue, Schedule }
import ./subscriptions { Subscription }

pub const default_grace_days = 14

pub data Title {
  name: Line,
  publisher: Code,
  grace_days: Days = default_grace_days,
  schedule: Schedule = Schedule {},
  subscriptions: Map<Code, Subscription> = Map(),  // by branch
}

pub fn Title.subscription(self, branch: Str) -> edit Subscription fails Refusal {
  @subscriptions.get(branch) else fail Refusal { message: "{branch} doesn't subscribe to {@name}" }
}

// Returns every predicted issue, from the first until two years from today.
pub fn Title.calendar(self, today: Day) -> List<Issue> { @schedule.issues(today + 731) }

pub fn Title.copies_paid_for(self, dated: Day) -> Int {
  @subscriptions.count((_, subscription) => subscription.is_paid_for(dated))
}
