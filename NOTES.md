# Notes

## Open questions about the spec
- **When does a grace period end, if a title is usually late?** Here it's the title's grace days after
  the issue's date. The usual delay, or a late first copy, stretches it, but never into the last
  7 days before the publisher's deadline, since the claim could then be lost. It's never shortened.
- **What does the publisher's deadline count from?** Here it's the issue's date, and not the day that
  it was really sent, which the library can't know. A claim may be dated on the deadline itself.
- **What is "outside the paid subscription"?** Here it goes by the issue's date, at each branch. So a
  December issue can still be claimed in January, after the subscription has run out.

## What must always hold
1. A combined issue satisfies every number it covers: nothing that a branch has is claimed for it.
2. No issue is claimed before its grace period ends.
3. No issue is claimed outside the branch's paid subscription.
4. A missing issue that was paid for is claimed by the publisher's deadline, and never after it.
5. Each holdings statement expands to exactly the issues received, with every gap shown.
6. A check-in or a claim is saved whole or not at all, even if two people work at once.
7. A title's pattern changes only when staff change it.
