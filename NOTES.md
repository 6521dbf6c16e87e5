# Notes

## Open questions
- How is a restart told from a slip in the volume, if the pattern is continuous? A volume is taken to
  start over if it has a no.1, or a number that's at most half of the highest that came before it. So
  2:1 or 2:6 after 1:12 is a restart, and so is the rest of that volume. But a 2:7 by itself is 1:7.
- Is an extra a "later issue", when telling what's a replacement? It has no date of its own, so it goes by
  that of the predicted issue before it. And it only counts against issues that were due when it came, or
  other extras. So a no.13 that comes in October makes a replacement of a late no.9, but not of no.11.
- Does "keep the title's volume size where it still fits" also go for numbers that restart? It's taken not
  to. As before, such a monthly with `--per-volume 12` is proposed `--new-volume jan` where both fit.

## What must always hold
1. A combined issue satisfies every number it covers: nothing that a branch has is claimed for it.
2. No issue is claimed before its grace period ends.
3. No issue is claimed outside the branch's paid subscription.
4. A missing issue that was paid for is claimed by the publisher's deadline, and never after it, unless
   it's unavailable or not published. Where rule 2 could stop a weekly run from doing that, staff are
   told before the deadline.
5. Each holdings statement expands to exactly the issues received, with every gap shown.
6. A check-in, a claim or a reply is saved whole or not at all, even if two people work at once.
7. A title's pattern changes only when staff change it.
8. The issue that the pattern puts next can always be checked in.
9. An omitted number that no branch received is never claimed, and never stated as held or lacking.
10. A number that's not published is never claimed or stated as lacking, unless some branch has it.
11. No promise makes us miss a deadline.
12. A predicted double issue is asked for as one copy, unless its numbers' lines would end differently.
13. Nothing that's due to be claimed is left out of the letters.
14. Letters that are already recorded keep their text and their count of copies.
15. No branch claims or lacks a number that it has, whichever volume a continuous number was entered in.
16. A replacement's lateness never makes a pattern fail.
17. Weekly runs of `claim` claim or mention every lost, paid extra that another branch checked in on
    arrival, unless it's unavailable.

## Other rules
**Subscriptions and check-in**
- A branch takes one copy of a title. It may check in an issue that it hasn't paid for.
- A branch whose paid period has run out still subscribes, so a reply that names no branch reaches it.
- A combined issue covers every number from its first to its last, across at most two volumes. But
  an unpredicted number at the end of the old volume, or a no.0, is an issue of its own: 1:12/2:1
  doesn't cover an extra 1:13.
- A check-in is a repeat only if the branch has one with the same label. So 12:8 is recorded beside
  12:7/8, and stays if the double is taken back.
- An issue that wasn't predicted is accepted with a note. It's refused as a slip if it's before the
  title's first pattern, over two years ahead of the pattern, or covers over 12 unpredicted numbers.
- A predicted issue is never too far ahead if it's at most three past the latest one that any branch
  has. It counts as that issue, come early. `import` follows this row by row.
- A predicted issue that comes over 182 days before its date is recorded with a note, which follows that
  check-in's other notes. Like those, it's given for a repeat too. `import` gives it once for each label
  and date, in row order, before any note that predictions keep failing.
- Dates are in the years 1600 to 2999, typed numbers have up to six digits, and grace and claim days
  go up to 3,650. No check-in or claim is recorded with a date in the future. Predictions end two
  years after 2999. These limits hold even for the issue that's next.

**Continuous numbering**
- A number is the same in every volume that the numbering runs on through, even across a change of
  pattern. That goes for claims, replies, ceasing, `next`, and telling a first copy from a later one.
- It's claimed, lacking or owed in the volume that's predicted for it, by the later pattern if two predict
  it. If it's not predicted within two years, that's the first volume that any branch entered it in.
- A wrong volume is still a wrong label. It gets its note, fails its prediction and teaches no delay.

**Patterns**
- A new pattern replaces what was predicted from its first issue, or its date, on. Earlier ones stay.
- Numbering can't start over, or go from volumes to none. A new series is added as a new title.
  A pattern is taken for one if its first number, or a later one, both was due and came over 182 days
  before the pattern's date. Otherwise it's taken for a correction of the dates.
- With `--continuous`, `--per-volume 12` begins a volume after each multiple of 12.
- A double issue takes the next issue's date as well. In a weekly, fortnightly or semimonthly, it joins
  the month's last two. A "July/August" issue that has one number is `--skip aug`.
- `--omit` predicts what the pattern would without it, less the issues dated in those months. So a June
  double still covers July's number. An omitted month can't be skipped or double, or hold the first
  issue's date.
- An omitted number that's on a cover is an unpredicted issue like any other. 1:6/9 has 1:7 and 1:8 on
  its cover, but a double across volumes has only its two ends.
- `next` shows what follows the latest predicted issue that any branch has, unless its deadline is past,
  it's over two years ahead, or none of its numbers is published.
- The usual delay is the median of the last 7 dated issues, each by its first copy at any branch.
  A check-in whose first number had already come, under any label, is a later copy.
- An issue is a replacement if its first copy came on a later day than a later issue's, unless that one
  came over 182 days before its date. Its timing never fails a prediction, supports a proposal or counts
  in the usual delay. It's still one of the predictions that are counted, and a wrong label still fails,
  as of the day that it should have come.
- A prediction fails if the label is wrong, or the issue is further from its expected day than half the
  time between issues (or 5 days, if that's more). They keep failing if 3 of the last 8 did, or if one of
  those had a wrong label and so did an issue about a year earlier.
- A volume's first issue fails too if no branch got the last one of the volume before, and the same
  happened about a year earlier. That alone counts as failing, since it's how a new gap can show.
- Predictions are also failing when, in the same month two years running, all the predicted issues were paid for
  by some branch and came to none, though a later one came. An undated check-in counts as having come.
  The second year has to be under the current pattern, and at most twelve months before the month of
  the latest issue that came.
- A pattern is proposed only if it would end the failing. Unless it only drops such empty months, it
  also has to at least halve the last two years' failures.
- A continuous title keeps its `--per-volume` in a proposal if that fits what has come just as well.
  Another size is proposed only if a volume had that many numbers, counting any that were lost at its ends.
- If the latest issue came over two years early, all that came under the current pattern is judged.
- Empty months are omitted from just after the last issue that came in one of them. A month is skipped
  instead where that fits equally, as at the end of a volume.

**Claims**
- A grace period ends the title's grace days after the issue's date. The usual delay, or a late first
  copy, stretches it, but never into the last 7 days before the deadline. It's never shortened.
- The publisher's deadline counts from the issue's date. A claim may be dated on the deadline itself.
- The paid subscription goes by the issue's date, at each branch. So a December issue can still be
  claimed in January, after the subscription has run out.
- `claim` may be backdated with `--today`. It's recorded as on that day, even if the deadline has
  really passed.
- A title's grace has to be shorter than its publisher's time for claims.
- If a missing number is still in its grace in its last week, `claim` prints a note with the days on
  which it can be claimed, or says that there are none.
- A number that's still missing is claimed again every 28 days, until the deadline, unless a reply
  stops that. If a new pattern dates it on or after its last claim, that claim no longer counts.
- A title whose predictions keep failing is still claimed, with a note to staff after the letters.
- An unpredicted issue that one branch has, with a date, is claimed for the others. Its own date is
  unknown, so a branch has to have paid for every day from when its first copy came to the nearest day
  where its number falls. Its grace runs from the later of those, and its deadline from the earlier.
  If only some of those days are paid for, staff are told to ask the publisher.
- If its grace can't end by its deadline, as for a no.13 that comes in June, it isn't claimed, and
  staff are told to ask the publisher.
- If its first copy comes in its last week or later, `missing` and `claim` go on telling staff after its
  deadline, through the 28th day after that copy came. That's for each branch that lacks it, paid for any
  date it could have and hasn't claimed it, whatever was promised, unless it's unavailable.
- A number that no branch has seen, and no pattern predicts, has no date and isn't claimed. If 1:15
  follows 1:12, statements still lack 1:13 and 1:14. Nor is an extra claimed that only came undated.

**Letters**
- A predicted double has one line for a branch, labelled as in `next`, if both of its numbers are due
  that day with the same endings. The line stands where its first number's would, so an extra 1:13
  comes after 1:12/2:1. Each line counts as one copy in `letters`, so a double on two lines is two.
- If only one of its numbers is due, the line names just that one. The branch may have the other, or a
  reply or a recent claim may stop it.
- Numbers that are predicted as separate issues, or not predicted, have a line each, even if another
  branch got them under one cover.
- Claims are recorded number by number, as `missing` and the notes after the letters show them.

**Replies and ceasing**
- A reply is for each number on the cover, so for just the two ends of a double across volumes. It stays
  with its number when a pattern changes, and so does a title's last issue.
- A reply is refused for an issue that `receive` would refuse or a branch that doesn't subscribe. So is
  a promise for a day before today, `--not-published` for a number that any branch has, and a promise
  or `--unavailable` for one that's not published.
- A branch that subscribes later gets no earlier promise or `--unavailable`. One that has the number
  keeps the reply, which takes effect if the check-in is taken back.
- A promise never brings a claim forward or moves the deadline. Every later letter mentions it, even
  one that goes out in the last 7 days, before the promised day.
- `missing` says `promised by DATE` on every day through DATE, even if no claim was due yet, except in
  the deadline's last 7 days.
- A new reply replaces the earlier one for that number and branch, and `--not-published` replaces every
  branch's. But `--not-published` itself is only removed by a `--withdraw` that names no branch.
- `--withdraw` removes whichever of the numbers' replies there are, and is refused if there are none.
- `cease` is refused if any branch has a later predicted number, but not for a later extra. It keeps the
  replies about later numbers. `cease --withdraw` is refused if no last issue is recorded.
- A number is published only while some branch has it, if a reply or ceasing says otherwise. So only its
  first check-in gets the note, and taking back the last one makes it not published again.
- A reply doesn't put a number in `missing` before it's expected, or keep it there any longer.
- `owed` has no extra issues, since only predicted numbers count. Replies and ceasing don't affect the
  usual delay or `review`.

**Holdings**
- "Lacks" lists the gaps between the first and last numbers that a branch holds, paid for or not,
  except those that are not published. What's overdue after the last is in `missing`.
- `expand` lists up to a million numbers.
