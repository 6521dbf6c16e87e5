// What a publisher owes for copies that were paid for, and will never come.
import ./days { Day }
import ./names { Code }
import ./numbering { Number }
import ./patterns { Issue, is_predicted }
import ./resolved { ResolvedTitle }
import ./subscriptions { Subscription }
import ./titles { Title }

// Returns, in order, the numbers that each of these branches is owed for. They have to subscribe.
pub fn owed_at(title: Title, branches: [Code], today: Day) -> List<List<Number>> {
  spec resolved_title = ResolvedTitle.of(title, today)
  claim result.size == branches.size

  // They're the predicted ones, up to two years ahead, that it has paid for and doesn't have, and
  // that are unavailable or not published.
  claim every at, branch in branches {
    resolved_title.subscriptions.get(branch) is some(subscription) and every number: Number {
      result[at].has(number)
        == (was_paid_for(subscription, title.schedule.issues(today + 731), number)
          and resolved_title.aliases.is_resolved(number)
          and not subscription.has(number, is_extra: false)
          and (subscription.replies.get(number) is some(:unavailable)
            or resolved_title.is_unpublished(number, is_extra: false)))
    }
  }

  // None is owed a number that it has, whichever volume it entered it in.
  claim every at, branch in branches {
    title.subscriptions.get(branch) is some(entered)
      and every number in result[at] { resolved_title.aliases.is_none_of(entered, number) }
  }

  calendar = title.schedule.issues(titles.horizon(today))
  resolved = ResolvedTitle.of(title, today)
  unpublished = unpublished_among(resolved, calendar)
  branches.map(branch => {
    owed(resolved.subscriptions[branch], calendar, unpublished)
      .filter(number => resolved.aliases.is_resolved(number))
  })
}

fn unpublished_among(title: ResolvedTitle, calendar: [Issue]) -> Set<Number> {
  claim every number: Number {
    result.has(number)
      == (is_predicted(calendar, number) and title.is_unpublished(number, is_extra: false))
  }

  patterns.printed_numbers(calendar).filter(number => title.is_unpublished(number, is_extra: false))
}

spec fn was_paid_for(subscription: Subscription, calendar: [Issue], number: Number) -> Bool {
  any issue in calendar {
    issue.label.prints(number) and subscription.is_paid_for(issue.dated)
  }
}

fn owed(subscription: Subscription, calendar: [Issue], unpublished: Set<Number>) -> List<Number> {
  claim every number: Number {
    result.has(number)
      == (was_paid_for(subscription, calendar, number)
        and not subscription.has(number, is_extra: false)
        and (subscription.replies.get(number) is some(:unavailable) or unpublished.has(number)))
  }

  paid = calendar.filter(issue => subscription.is_paid_for(issue.dated))
  patterns.printed_numbers(paid)
    .keys()
    .filter(
      number => unpublished.has(number) or subscription.replies.get(number) is some(:unavailable)
    )
    .filter(number => not subscription.has(number, is_extra: false))
}
