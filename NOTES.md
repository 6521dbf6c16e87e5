# Notes

No question about the spec is open. README.md explains the words that are used here, and lists the
known limits.

## What must always hold
These go by the patterns, check-ins and replies as staff entered them, right or wrong.

1. A combined issue satisfies every number it covers. No branch claims or lacks a number that it has,
   whichever volume a continuous number was entered in.
2. No issue is claimed before its grace period ends, after its deadline, or outside the branch's paid
   subscription.
3. Weekly runs of `claim` miss no paid copy that's missing, whatever was promised, unless it's
   unavailable or not published. A predicted one is claimed by its deadline, or staff are told before
   then if its grace could prevent that. An extra that another branch checked in on arrival is claimed
   or mentioned. Nothing that's due is left out of the letters.
4. Each holdings statement expands to exactly the numbers that the branch's check-ins cover, with every
   gap shown.
5. A number that's omitted or not published is never claimed or stated as lacking, and an omitted one is
   never stated as held, unless some branch has received it.
6. A predicted double that's due is asked for as one copy, unless its numbers' lines would end differently.
7. A check-in, a claim or a reply is saved whole or not at all, even if two people work at once.
8. A letter that's recorded keeps its text and its count of copies.
9. A title's pattern changes only when staff change it.
10. The issue that the pattern puts next can always be checked in, within the limits on dates and numbers.
11. A replacement's lateness never makes a pattern fail.

## Other rules
**Subscriptions and check-in**
- A branch takes one copy of a title. It may check in an issue that it hasn't paid for.
- A combined issue covers every number from its first to its last, across at most two volumes. But
  an extra at the end of the old volume, or a no.0, is an issue of its own: 1:12/2:1 doesn't cover 1:13.
- A check-in is a repeat only if the branch has one with the same label. So 12:8 is recorded beside
  12:7/8, and stays if the double is taken back.
- An issue that wasn't predicted is accepted with a note. It's refused as a slip if it's before the
  title's first pattern, over two years ahead of the pattern, or covers over 12 unpredicted numbers.
- The "next three" issues, which are never too far ahead, follow the latest predicted one that any branch
  has. Each counts as that issue, come early. `import` follows this row by row.
- The note on an issue that came too early follows that check-in's other notes. Like those, it's given
  for a repeat too. `import` gives it once for each label and date, in row order, before any note that
  predictions keep failing.
- Dates are in the years 1600 to 2999, typed numbers have up to six digits, and grace and claim days
  go up to 3,650. No check-in or claim is recorded with a date in the future. Predictions end two
  years after 2999.

**Continuous numbering**
- A number is the same in every volume that the numbering runs on through, even across a change of
  pattern. That goes for claims, replies, ceasing, `next`, and telling a first copy from a later one.
- A volume is taken to start over if it has a no.1, or a number that's at most half of the highest that
  came before it. So 2:1 or 2:6 after 1:12 is a restart, and so is the rest of that volume. But a 2:7 by
  itself is 1:7, entered in the wrong volume.
- If two patterns predict a number, it's claimed, lacking or owed in the later one's volume. If it's not
  predicted within two years, that's the first volume that any branch entered it in.
- A wrong volume is a wrong label. It gets its note, fails its prediction and teaches no delay.

**Patterns**
- A new pattern replaces what was predicted from its first issue, or its date, on. Earlier ones stay.
- A pattern is refused as a new series if it has a lower first number and a later date than the title's
  oldest pattern. So it is if its first number, or a later one, both was due and has a dated check-in
  over 182 days before the pattern's date. Any other is taken for a correction of the dates.
- A pattern is also refused if it would leave a check-in with no pattern, as by going from volumes to none.
- With `--continuous`, `--per-volume 12` begins a volume after each multiple of 12.
- A double issue takes the next issue's date as well. In a weekly, fortnightly or semimonthly, it joins
  the month's last two. A "July/August" issue that has one number is `--skip aug`.
- `--omit` predicts what the pattern would without it, less the issues dated in those months. So a June
  double still covers July's number. An omitted month can't be skipped or double, or hold the first
  issue's date.
- `next` shows what follows the latest predicted issue that any branch has, unless its deadline is past,
  it's over two years ahead, or none of its numbers is published.

**The usual delay, and replacements**
- The usual delay is the median of the last 7 predicted issues that have a dated check-in, each by its
  first copy at any branch. A check-in whose first number had already come, under any label, is a later
  copy.
- To make a replacement of an issue, a later one has to come on an earlier day, and no more than 182 days
  before its own date.
- For that, an extra goes by the date of the predicted issue before it. It makes replacements only of
  issues that were due when it came, and of other extras. So a no.13 that comes in October makes a
  replacement of a late no.9, but not of no.11.
- A replacement is one of the predictions that `review` counts, and a wrong label on it fails, as of the
  day that it should have come.

**Review**
- The issues that are judged are those under the title's newest pattern, even if that hasn't started,
  from 800 days before the latest arrival on. If the latest issue came over two years early, all that
  came under that pattern is judged.
- A prediction fails if the label is wrong, or the issue is further from its expected day than half the
  time between issues (or 5 days, if that's more). They keep failing if 3 of the last 8 that are judged
  did, or if one of those had a wrong label and so did an issue about a year earlier.
- A volume's first issue fails too if no branch got the last one of the volume before, and the same
  happened about a year earlier. That alone counts as failing, since it's how a new gap can show.
- They're also failing if a month is empty two years running: all of its predicted issues were paid for
  by some branch and came to none, though a later one came. An undated check-in counts as having come.
  The second year has to be under the newest pattern, and at most twelve months before the month of
  the latest issue that came.
- A proposal is tried on the issues that were just judged, with the same allowance of days, and mustn't
  keep failing on those. Unless it only drops empty months, it also has to at least halve their failures.
  Once it's adopted it's judged afresh, from its own first issue and at its own pace, and may then fail.
- Empty months are omitted from just after the last issue that came in one of them. A month is skipped
  instead where that fits equally, as at the end of a volume.
- A continuous title keeps its `--per-volume` in a proposal if that fits what has come just as well.
  Another size is proposed only if a volume had that many numbers, counting any that were lost at its ends.
  A monthly that restarts with `--per-volume 12` is proposed `--new-volume jan` where both fit.

**Claims**
- The usual delay, or a late first copy, stretches a grace period, but never into the last week. It's
  never shortened. A title's grace has to be shorter than its publisher's time for claims.
- The paid subscription goes by the issue's date, at each branch. So a December issue can still be
  claimed in January, after the subscription has run out.
- `claim` may be backdated with `--today`. It's recorded as on that day, even if the deadline has
  really passed.
- A number that's still missing is claimed again every 28 days, until the deadline, unless a reply
  stops that. If a new pattern dates it on or after its last claim, that claim no longer counts.
- A title whose predictions keep failing is still claimed, with a note to staff after the letters.

**Extras**
- An extra is claimed for the other branches once one has it with a date. It could be dated on any day
  from when its first copy came to the nearest day where its number falls. Its grace runs from the later
  of those, and its deadline from the earlier.
- Its date is unclear if a branch paid for only some of those days, or if its grace can't end by its
  deadline, as for a no.13 that comes in June. It's then not claimed, and staff are told to ask the
  publisher.
- The 28 days' notice of a late extra is for each branch that lacks it, paid for any date it could have
  and hasn't claimed it, whatever was promised, unless it's unavailable.
- An omitted number that's on a cover is an extra. 1:6/9 has 1:7 and 1:8 on its cover, but a double across
  volumes has only its two ends.
- A number that no branch has seen, and no pattern predicts, has no date and isn't claimed. If 1:15
  follows 1:12, statements still lack 1:13 and 1:14.

**Letters**
- A double's line stands where its first number's would, so an extra 1:13 comes after 1:12/2:1. Each line
  counts as one copy in `letters`, so a double on two lines is two.
- Only a predicted double shares a line. Other numbers have one each, even if another branch got them
  under one cover. `missing` and the notes after the letters name a double's numbers one by one.

**Replies and ceasing**
- A reply to a double across volumes is for just its two ends. A reply stays with its number when a
  pattern changes, and so does a title's last issue.
- A reply is refused for an issue that `receive` would refuse or a branch that doesn't subscribe. So is
  a promise for a day before today, `--not-published` for a number that any branch has, and a promise
  or `--unavailable` for one that's not published.
- A branch whose paid period has run out still subscribes, so a reply that names no branch reaches it.
  One that subscribes later gets no earlier promise or `--unavailable`. One that has the number keeps
  the reply, which takes effect if the check-in is taken back.
- A promise never brings a claim forward or moves the deadline. Every later letter mentions it, even
  one that goes out in the last week, before the promised day.
- Once a number is in `missing`, it says `promised by DATE` on every day through DATE, even if no claim
  was due yet, except in the last week.
- A new reply replaces the earlier one for that number and branch, and `--not-published` replaces every
  branch's. But `--not-published` itself is only removed by a `--withdraw` that names no branch.
- `--withdraw` removes whichever of the numbers' replies there are, and is refused if there are none.
- `cease` is refused if any branch has a later predicted number, but not for a later extra. It keeps the
  replies about later numbers. `cease --withdraw` is refused if no last issue is recorded.
- If a number that's not published comes after all, only its first check-in gets a note, and taking back
  the last one makes it not published again.

**Holdings**
- "Lacks" lists the gaps between the first and last numbers that a branch holds, paid for or not.
  What's overdue after the last is in `missing`.
- `expand` lists up to a million numbers.
