// Decides when a missing number is claimed. Each subscription here is one of a `ResolvedTitle`.
import ./comparison { Awaited, Dating }
import ./days { Day, Days }
import ./history { History }
import ./names { Code }
import ./subscriptions { Reply, Subscription }
import ./titles { Title }

// No wait for a late issue runs into this many days before the deadline, so that a weekly run of
// the command never misses one.
const last_call_days = 7

const reminder_days = 28

// Staff are told of an extra that came too late for a claim for this long after it did.
const notice_days = 28

pub data Terms { grace_days: Days, claim_days: Days }

// Nothing that's dated before this can be claimed today, or pointed out to staff.
pub fn Terms.oldest_date(self, today: Day) -> Day { today - max(@claim_days, notice_days) }

// A number that a branch doesn't have, and has paid for or may have.
pub data Missing {
  awaited: Awaited,
  claimed: Day?,     // when it was last claimed
  reply: Reply?,     // the publisher's latest, for this branch
  claim_from: Int,   // the first day on which it may be claimed, or again, if no reply stops it
  deadline: Int,     // the last
  is_unclear: Bool,  // It's never claimed, since it may be unpaid, or in its grace until too late.
}

fn Missing.is_due(self, today: Day) -> Bool {
  not @is_unclear and not @is_stopped_by_reply(today) and @claim_from <= today <= @deadline
}

// A promise gives way in the last week, so that it can't cost the claim.
fn Missing.is_stopped_by_reply(self, today: Day) -> Bool {
  match @reply {
    some(:promised(day)) => today <= day and today + last_call_days <= @deadline
    some(:unavailable) => true
    none => false
  }
}

// Where a missing number stands on a given day.
pub type Standing =
  | answered(Reply)    // A reply stops its claim.
  | claimed(Day)       // It was claimed on this day, and no reminder is due.
  | reminder_due(Day)  // It was claimed on this day, and can be again.
  | due                // It can be claimed for the first time.
  | waiting            // It can be from `claim_from`.
  | unclear            // It never can be, so staff have until the deadline to ask the publisher.
  | late_extra         // Its deadline has passed, but staff may only now be hearing of it.
  | too_late

pub fn Missing.standing(self, today: Day) -> Standing {
  if @reply is some(reply) and @is_stopped_by_reply(today) { return :answered(reply) }
  if @claimed is some(day) {
    return if @is_due(today) { :reminder_due(day) } else { :claimed(day) }
  }

  if today > @deadline {
    return if @is_late_news(today) { :late_extra } else { :too_late }
  }

  if @is_due(today) { :due } else if @is_unclear { :unclear } else { :waiting }
}

// Whether it's an extra that came lately, and in its last week or after. A weekly run may not have
// heard of it by the deadline.
fn Missing.is_late_news(self, today: Day) -> Bool {
  came = @awaited.dating.came else return false
  came + last_call_days > @deadline and today <= came + notice_days
}

// Whether there's nothing more for staff to do about it.
pub fn Missing.is_expired(self, today: Day) -> Bool {
  today > @deadline and @standing(today) is not :late_extra
}

// Returns the first day on which a number may be claimed.
fn first_claim_day(awaited: Awaited, terms: Terms) -> Int {
  last_call = awaited.dating.dated + terms.claim_days - last_call_days + 1

  // A publisher can't replace what it hasn't printed, so that claim waits as long as it safely can.
  wanted = if awaited.cause is :late_printing {
    last_call
  } else {
    min(awaited.expected + terms.grace_days + 1, last_call)
  }

  max(wanted, awaited.dating.dated_by + terms.grace_days + 1)
}

// A change of pattern can give a number a later date. A claim from before that was for an issue
// that didn't exist yet, so it doesn't count.
fn last_claim(subscription: Subscription, dating: Dating) -> Day? {
  day = try subscription.claimed.get(dating.number)
  if day > dating.dated { day } else { none }
}

fn assess(subscription: Subscription, awaited: Awaited, terms: Terms) -> Missing? {
  Dating { number, is_extra, dated, dated_by, .. } = awaited.dating
  if subscription.has(number, is_extra) { return none }
  if not subscription.is_paid_at_all(dated, dated_by) { return none }
  claimed = last_claim(subscription, awaited.dating)
  first_day = first_claim_day(awaited, terms)
  claim_from = if claimed is some(day) { max(first_day, day + reminder_days) } else { first_day }
  deadline = dated + terms.claim_days
  is_paid = subscription.is_paid_throughout(dated, dated_by)
  Missing {
    awaited,
    claimed,
    reply: subscription.replies.get(number),
    claim_from,
    deadline,
    is_unclear: not is_paid or first_day > deadline,
  }
}

pub fn missing(subscription: Subscription, awaited: [Awaited], terms: Terms) -> List<Missing> {
  awaited.filter_map(each => assess(subscription, each, terms))
}

// Returns what a branch should claim today.
pub fn due(
  subscription: Subscription,
  awaited: [Awaited],
  terms: Terms,
  today: Day,
) -> List<Missing> {
  claim every item in result {
    awaited.has(item.awaited) and may_claim(subscription, item.awaited.dating, terms, today)
  }

  // Nothing is claimed that came, by itself or in a combined issue.
  claim every item in result {
    every arrival in subscription.arrivals {
      not arrival.label.includes(item.awaited.dating.number, item.awaited.dating.is_extra)
    }
  }

  // Nothing is claimed outside the paid subscription, on any date that it could have.
  claim every item in result {
    every dated in item.awaited.dating.dated..=item.awaited.dating.dated_by {
      any period in subscription.paid { period.from <= dated <= period.to }
    }
  }

  // Nothing is claimed in its grace period, or after the deadline, on any date that it could have.
  claim every item in result {
    every dated in item.awaited.dating.dated..=item.awaited.dating.dated_by {
      dated + terms.grace_days < today <= dated + terms.claim_days
    }
  }

  // Until the last week, the grace runs from the expected day, and a late printing isn't claimed.
  claim every item in result {
    if today + 7 <= item.awaited.dating.dated + terms.claim_days {
      today > item.awaited.expected + terms.grace_days and item.awaited.cause is not :late_printing
    }
  }

  // From its date on, a publisher isn't asked for the same copy twice in four weeks.
  claim every item in result {
    if subscription.claimed.get(item.awaited.dating.number) is some(day)
        and day > item.awaited.dating.dated {
      today >= day + 28
    }
  }

  // Whatever the cause, the delay or the promise, no paid copy gets through its last week
  // unclaimed.
  claim every wanted in awaited {
    if is_last_chance(subscription, wanted.dating, terms, today) {
      any item in result { item.awaited == wanted }
    }
  }

  // No promise costs a claim or a reminder: in the last 7 days, a promised copy is asked for if
  // it's paid for, missing, out of its grace and not claimed in the last four weeks.
  claim every wanted in awaited {
    if subscription.replies.get(wanted.dating.number) is some(:promised(_))
        and 0 <= wanted.dating.dated + terms.claim_days - today < 7
        and today > wanted.dating.dated_by + terms.grace_days
        and subscription.is_paid_throughout(wanted.dating.dated, wanted.dating.dated_by)
        and not subscription.has(wanted.dating.number, wanted.dating.is_extra)
        and not (subscription.claimed.get(wanted.dating.number) is some(day) and today < day + 28) {
      any item in result { item.awaited == wanted }
    }
  }

  missing(subscription, awaited, terms).filter(item => item.is_due(today))
}

// Whether a number that may have been paid for is missing, and has been neither claimed since its
// date nor called unavailable. A promise is no excuse.
spec fn is_outstanding(subscription: Subscription, wanted: Dating) -> Bool {
  subscription.is_paid_at_all(wanted.dated, wanted.dated_by)
    and not subscription.has(wanted.number, wanted.is_extra)
    and not (subscription.claimed.get(wanted.number) is some(day) and day > wanted.dated)
    and subscription.replies.get(wanted.number) is not some(:unavailable)
}

spec fn is_last_week(subscription: Subscription, wanted: Dating, terms: Terms, today: Day) -> Bool {
  0 <= wanted.dated + terms.claim_days - today < 7 and is_outstanding(subscription, wanted)
}

// Whether it's an extra whose first copy came in its last week or later, at most 28 days ago, and
// whose deadline has passed.
spec fn is_late_extra(
  subscription: Subscription,
  wanted: Dating,
  terms: Terms,
  today: Day,
) -> Bool {
  deadline = wanted.dated + terms.claim_days
  wanted.came is some(came)
    and deadline - came < 7
    and deadline < today <= came + 28
    and is_outstanding(subscription, wanted)
}

spec fn is_last_chance(
  subscription: Subscription,
  wanted: Dating,
  terms: Terms,
  today: Day,
) -> Bool {
  is_last_week(subscription, wanted, terms, today) and may_claim(subscription, wanted, terms, today)
}

// Returns the numbers that can't be claimed today, though next week would be too late for them or
// it already is. Staff have to be told.
fn held_back(
  subscription: Subscription,
  awaited: [Awaited],
  terms: Terms,
  today: Day,
) -> List<Missing> {
  claim every wanted in awaited {
    if today <= wanted.dating.dated + terms.claim_days {
      (any item in result { item.awaited == wanted })
        == (is_last_week(subscription, wanted.dating, terms, today)
          and not may_claim(subscription, wanted.dating, terms, today))
    }
  }

  claim every wanted in awaited {
    if today > wanted.dating.dated + terms.claim_days {
      (any item in result { item.awaited == wanted })
        == is_late_extra(subscription, wanted.dating, terms, today)
    }
  }

  closing = awaited.filter(each => each.dating.dated + terms.claim_days - today < last_call_days)
  missing(subscription, closing, terms)
    .filter(item => item.standing(today) is :waiting | :unclear | :late_extra)
}

// The spec's rules, on every date that a number could have.
spec fn may_claim(subscription: Subscription, wanted: Dating, terms: Terms, today: Day) -> Bool {
  not subscription.has(wanted.number, wanted.is_extra)
    and subscription.is_paid_throughout(wanted.dated, wanted.dated_by)
    and wanted.dated_by + terms.grace_days < today <= wanted.dated + terms.claim_days
    and subscription.replies.get(wanted.number) is not some(:unavailable)
    and if subscription.replies.get(wanted.number) is some(:promised(day)) {
      today > day or wanted.dated + terms.claim_days - today < 7
    }
}

pub data Request { title: Code, branch: Code, item: Missing }

pub data Agenda {
  due: List<Request> = [],        // to be claimed today
  held_back: List<Request> = [],  // to be pointed out to staff
}

spec fn lists(requests: [Request], branch: Str, wanted: Dating) -> Bool {
  any request in requests {
    request.branch == branch and request.item.awaited.dating == wanted
  }
}

// Returns what has to be done today, for all of a title's branches.
pub fn Agenda.of(code: Code, title: Title, terms: Terms, today: Day) -> Agenda {
  spec past = History.of(title, today)

  // Each claim is allowed for the branch that it names, going by the title's pattern, check-ins
  // and replies.
  claim every request in result.due {
    request.title == code
      and request.item.awaited.dating.is_awaited(past)
      and past.title.subscriptions.get(request.branch) is some(subscription)
      and may_claim(subscription, request.item.awaited.dating, terms, today)
  }

  // No branch claims a number that it has, whichever volume it entered it in.
  claim every request in result.due {
    title.subscriptions.get(request.branch) is some(entered)
      and past.title.aliases.is_none_of(entered, request.item.awaited.dating.number)
  }

  // No branch's paid copy gets through its last week unclaimed, if its grace has ended.
  claim every branch, subscription in past.title.subscriptions {
    every wanted: Dating {
      if wanted.is_awaited(past) and is_last_chance(subscription, wanted, terms, today) {
        lists(result.due, branch, wanted)
      }
    }
  }

  // And none does so unnoticed, whatever its grace, even if it only may have been paid for.
  claim every branch, subscription in past.title.subscriptions {
    every wanted: Dating {
      if wanted.is_awaited(past) and is_last_week(subscription, wanted, terms, today) {
        lists(result.due, branch, wanted) or lists(result.held_back, branch, wanted)
      }
    }
  }

  // An extra that came in its last week or later is still pointed out, for 28 days after it came.
  claim every branch, subscription in past.title.subscriptions {
    every wanted: Dating {
      if wanted.is_awaited(past) and is_late_extra(subscription, wanted, terms, today) {
        lists(result.held_back, branch, wanted)
      }
    }
  }

  // However late an extra's first copy is, there are seven days running after it on which each
  // branch's lost copy is claimed or pointed out. So weekly runs can't miss it.
  claim every branch, subscription in past.title.subscriptions {
    every wanted: Dating {
      every came: Day {
        if wanted.is_awaited(past)
            and wanted.is_extra
            and past.first_came(wanted.number, came)
            and 0 <= max(wanted.dated + terms.claim_days, came + 7) - today < 7
            and is_outstanding(subscription, wanted) {
          lists(result.due, branch, wanted) or lists(result.held_back, branch, wanted)
        }
      }
    }
  }

  // If a publisher allows under a week, an issue's last week begins before its date.
  (since, until) = (terms.oldest_date(today), today + last_call_days)
  history = History.of(title, today)
  awaited = comparison.awaited(history, since, until)
  var agenda = Agenda {}
  for branch, subscription in history.title.subscriptions {
    // The claims hold of the branches that are done.
    invariant every request in agenda.due {
      request.title == code
        and awaited.has(request.item.awaited)
        and history.title.subscriptions.get(request.branch) is some(its)
        and may_claim(its, request.item.awaited.dating, terms, today)
    }

    invariant every done, its in history.title.subscriptions {
      _rest.has(done) or every wanted in awaited {
        if is_last_chance(its, wanted.dating, terms, today) {
          lists(agenda.due, done, wanted.dating)
        }
      }
    }

    invariant every done, its in history.title.subscriptions {
      _rest.has(done) or every wanted in awaited {
        if is_last_week(its, wanted.dating, terms, today) {
          lists(agenda.due, done, wanted.dating) or lists(agenda.held_back, done, wanted.dating)
        }
      }
    }

    invariant every done, its in history.title.subscriptions {
      _rest.has(done) or every wanted in awaited {
        if is_late_extra(its, wanted.dating, terms, today) {
          lists(agenda.held_back, done, wanted.dating)
        }
      }
    }

    agenda.due += for_branch(code, branch, due(subscription, awaited, terms, today))
    agenda.held_back += for_branch(code, branch, held_back(subscription, awaited, terms, today))
  }

  agenda
}

fn for_branch(title: Code, branch: Code, items: [Missing]) -> List<Request> {
  items.map(item => Request { title, branch, item })
}
