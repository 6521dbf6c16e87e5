// A `Title` is what staff entered, and is what's saved and edited. To find out which numbers a
// branch has, or what's been said of one, resolve it first.
import ./aliases { Aliases }
import ./days { Day }
import ./names { Code }
import ./numbering { Label, Number }
import ./patterns { Issue, is_in_order }
import ./subscriptions { Subscription }
import ./titles { Title }

// A title as if all of its numbers had been entered in their resolved forms.
pub type ResolvedTitle {
  pub readonly entered: read Title,
  pub readonly aliases: Aliases,
  pub readonly subscriptions: Map<Code, Subscription>,
  pub readonly not_published: Set<Number>,
  pub readonly last_issue: Label?,
}
  // It has the same branches, and each keeps its paid periods and its issues.
  claim every branch: Code {
    @subscriptions.has(branch) == @entered.subscriptions.has(branch)
  }
  claim every branch, original in @entered.subscriptions {
    @subscriptions.get(branch) is some(resolved)
      and @aliases.is_same_subscription(resolved, original)
  }

pub fn ResolvedTitle.of(title: Title, today: Day) -> ResolvedTitle {
  claim identical(result.entered, title)
  claim identical(result.aliases, Aliases.of(title, today))

  // Without continuous numbering, everything stays as it was entered.
  claim if result.aliases.is_empty() or not title.schedule.is_ever_continuous() {
    identical(result.subscriptions, title.subscriptions)
      and identical(result.not_published, title.not_published)
      and result.last_issue == title.last_issue
  }

  aliases = Aliases.of(title, today)
  if aliases.is_empty() {
    Title { subscriptions, not_published, last_issue, .. } = title
    return ResolvedTitle { entered: title, aliases, subscriptions, not_published, last_issue }
  }

  var subscriptions = Map<Code, Subscription>()
  for branch, subscription in title.subscriptions {
    subscriptions[branch] = aliases.resolve_subscription(subscription)
  }

  not_published = aliases.resolve_all(title.not_published.keys())
  last_issue = title.last_issue.map(label => aliases.resolve_ends(label))
  ResolvedTitle { entered: title, aliases, subscriptions, not_published, last_issue }
}

// Like `Title.calendar`, but it stays ahead of the resolved check-ins.
pub fn ResolvedTitle.calendar(self, today: Day) -> List<Issue> {
  claim is_in_order(result)

  titles.calendar_of(@entered.schedule, @subscriptions, today)
}

// Whether any branch has this resolved number, by itself or in a combined issue.
pub fn ResolvedTitle.has(self, number: Number, is_extra: Bool) -> Bool {
  @subscriptions.any((_, subscription) => subscription.has(number, is_extra))
}

// Whether a resolved number doesn't exist. A copy at any branch outweighs the publisher's word.
pub fn ResolvedTitle.is_unpublished(self, number: Number, is_extra: Bool) -> Bool {
  claim result
    == ((@not_published.has(number) or (@last_issue is some(issue) and issue.last < number))
      and every _, subscription in @subscriptions {
        every arrival in subscription.arrivals { not arrival.label.includes(number, is_extra) }
      })

  is_past_end = @last_issue is some(final) and number > final.last
  (is_past_end or @not_published.has(number)) and not @has(number, is_extra)
}
