# Reviews

## 2027-01-09, at cde4427
Three bugs were found, and no panic or lost data.

**Tried:** odd CSVs (misnamed, extra and missing columns, a BOM, cut short, repeated, piped); a data file
that's cut short, empty or linked; a full disk for the output; twelve `claim`s at once; time zones and
non-Latin names; doubles with promises, at the edges of the last week; extras, ceasing and credit; the
large city, and a century of a weekly at 40 branches (`holdings` takes 3 s). Also 700 generated titles
that change their pattern, adopting each proposal and comparing each statement with what came.

Each case below starts from this:

    serials init --name L --address A
    serials branch central --name Central --address A
    serials branch east --name East --address A
    serials publisher acme --name Acme --address A --claim-days 90
    serials title birds --name Birds --publisher acme

### Bug 1. A continuous title is proposed a wrong volume size, and its real issues are then refused
A monthly with 12 numbers to a volume goes weekly, and keeps 12 to a volume. All come on their dates.

    serials pattern birds --first 11:121 --dated 2023-01-01 --frequency monthly --per-volume 12 --continuous
    serials subscribe birds central --from 2023-01-01 --to 2024-12-31
    # Receive 11:121 to 11:132 at central, on the 1st of each month of 2023.
    # Receive 12:133 to 12:144, and 13:145 to 13:147, every 7 days from 2024-01-01.
    serials --today 2024-04-08 review

**Right:** `--frequency weekly --per-volume 12 --continuous`. Every volume so far has had 12 numbers, the
title's own pattern says so, and `review` finds no fault if that's set by hand.

**Seen:** it proposes `--frequency weekly --per-volume 144 --continuous`. Adopt that, and receive 13:148
to 13:156 weekly. Then 14:157 on 2024-06-17 is refused, as is 14:158: "the pattern of Birds doesn't reach
v.14:no.157 in the next two years". On 2024-07-10, `claim` asks for v.13:no.157 and 158, which don't
exist, and `review` says "No pattern keeps failing."

If the title stays monthly and goes to 4 numbers a volume instead, `--per-volume 4` is never proposed.
Each volume brings another wrong `--new-volume` month, eight volumes running.

### Bug 2. Staff aren't told of a lost extra issue whose first copy comes late
    serials pattern birds --first 12:1 --dated 2025-01-01 --frequency monthly --new-volume jan
    serials subscribe birds central east --from 2025-01-01 --to 2027-12-31
    # Receive each issue at both branches on the 5th of its month, through 13:8.
    serials receive birds 12:13 central --on 2026-04-10

**Right:** staff are told to ask the publisher for east's copy. NOTES.md says so of an extra whose "grace
can't end by its deadline". East paid for every date that it could have, and the latest is 2026-04-10, so
the real deadline may be three months off. A volume's index or supplement often comes this late.

**Seen:** neither `missing` nor `claim --dry-run` mentions no.13 on that day or any of the next 200. On
the day, `missing` says "Nothing is missing." Only `missing --all` ("too late", with a deadline of
2026-03-31, before any branch had it) and the "lacks" in `holdings` show it.

### Bug 3. `review` proposes a pattern that's failing as soon as it's adopted
A bimonthly is really monthly, and the post takes up to 19 days.

    serials pattern birds --first 1 --dated 2025-01-01 --frequency bimonthly
    serials subscribe birds central --from 2025-01-01 --to 2025-12-31
    # Receive 1 to 5 at central, on 2025-01-02, 02-20, 03-15, 04-02 and 05-02.
    serials --today 2025-05-02 review

**Right:** a pattern that holds, or none. NOTES.md: "A pattern is proposed only if it would end the failing."

**Seen:** "This pattern gets 5 of them right", for `--first no.2 --dated 2025-03-01 --frequency
semimonthly`. Adopt it, and `review` on the same day says "3 of the last 4 predictions failed". On
2025-05-31, `claim` asks for no.6 and no.7, which aren't due until June and July. The same contradiction
came up in 5 of the 700 generated titles.

### For the owner to decide
These follow the notes, but could hurt. Each was tried.
- **Undated check-ins don't stop the numbering from starting over.** With 12:1 to 12:12 checked in
  `--undated` under a pattern from 2025-01-01, `pattern --first 12:1 --dated 2026-07-01` is taken for a
  correction. The new 12:1 then gets "already has", and none of the new twelve can be missing.
- **A double can still be asked for twice.** If central enters the predicted 12:7/8 as 12:7, east's letter
  has a line for each number, and counts two copies. This is the open question in NOTES.md.
- **A double across volumes can overstate holdings.** If a volume ends early with 12:10/13:1, the branch
  is said to hold no.11 and no.12, which never existed. The check-in does get a note.
- **A slip in the volume gets no note.** 13:1 typed for 12:1 on 2025-01-05 is accepted a year early, and
  `next` jumps to 13:2, with a usual delay of -361 days.
- **`owed` stops two years ahead without saying so.** A branch that paid through 2029 for a title that
  ceased in 2026 is credited only through January 2029.
- **An extra that was only checked in `--undated`** isn't in the other branches' `missing --all`.

## 2027-01-09, second review, at 3d3e3f9
Five more bugs were found, and no panic or lost data. The code hasn't changed, so bugs 1 to 3 still stand.

**Tried:** data written by three older builds (its letters, counts and reports are unchanged, before and
after a save); file modes, hard links and odd `--file`s; patterns set in advance, corrected, or set after
ceasing; annuals; a change of publisher; doubles in continuous numbering. Also 600 generated titles with
lost and late post, a backlog or a suspension: no check-in or proposed pattern was refused. The slowest
were `review` of 20 years of a weekly that had outrun a wrong pattern (32 s), and `holdings` at 40 branches
after 9:202612 was typed for an issue (15 s).

Each case starts from the same five commands as above.

### Bug 4. With continuous numbering, a number is claimed that's on a double which the branch has
Volume 12 ends with a December/January double, whose cover says "Vol. 12, No. 144/145".

    serials pattern birds --first 12:144 --dated 2025-12-01 --frequency monthly --per-volume 12 --continuous
    serials subscribe birds central --from 2025-12-01 --to 2026-11-30
    serials receive birds 12:144/145 central --on 2025-12-05
    serials receive birds 13:146 central --on 2026-02-05
    serials --today 2026-02-06 claim

**Right:** no claim, and nothing lacking. The title has only one no.145, and SPEC.md says "A combined issue
satisfies every number it covers."

**Seen:** the letter asks for v.13:no.145, and `holdings` says `v.12:no.144-145; v.13:no.146 (lacks
v.13:no.145)`. The check-in's note says only that it "was predicted as v.12:no.144". If another branch
enters the same magazine as 12:144/13:145, each branch claims the other's no.145.

### Bug 5. Three replacement copies in one parcel make `review` propose that a monthly is a weekly
    serials pattern birds --first 1 --dated 2025-01-01 --frequency monthly
    serials subscribe birds central --from 2025-01-01 --to 2026-12-31
    # Receive 1 to 9, 13 and 14 at central, on the 5th of their months.
    # Receive 10, 11 and 12, which were lost, on 2026-01-15.
    serials --today 2026-02-10 review

**Right:** no new pattern. No.13 and no.14 came on time, a month apart, and no.13 came before no.10.
A parcel of replacements is the ordinary result of a claim.

**Seen:** "This pattern gets 13 of them right", for `--first no.10 --dated 2026-01-01 --frequency weekly`.
Adopt it, and `review` says "No pattern keeps failing", so this isn't bug 3. On 2026-03-01, no.15's real
date, `claim` asks for it as "dated 2026-02-05", with no note. A new pattern was proposed in 67 of 81 such
cases (monthly to quarterly, with 3 to 5 replacements). 62 of those were failing once adopted, as in bug 3.

### Bug 6. A pattern that's set in advance turns off `review` until it starts
The publisher announces that it will go quarterly next year. Meanwhile the monthly comes every two months.

    serials pattern birds --first 12:1 --dated 2025-01-01 --frequency monthly --new-volume jan
    serials pattern birds --first 13:1 --dated 2026-01-01 --frequency quarterly --new-volume jan
    serials subscribe birds central --from 2025-01-01 --to 2027-12-31
    # Receive 12:1 to 12:4 at central, on the 5th of January, March, May and July 2025.
    serials --today 2025-07-20 review

**Right:** "3 of the last 4 predictions failed", as it says without the second `pattern`. The monthly
pattern is still the one in force, and NOTES.md says that a failing title's letters get a note.

**Seen:** "No pattern keeps failing." `claim` asks for 12:5 and 12:6, which aren't out yet, with no note.

### Bug 7. An annual that slows down is never found to be failing
    serials pattern birds --first 1 --dated 2018-01-01 --frequency annual
    serials subscribe birds central --from 2018-01-01 --to 2027-12-31
    # Receive 1 to 5 at central, on January 5 of 2018, 2020, 2022, 2024 and 2026.
    serials --today 2026-01-10 review

**Right:** it's failing, even if no pattern fits. Four of the five came a year or more after their expected
day, and NOTES.md says "They keep failing if 3 of the last 8 did".

**Seen:** "No pattern keeps failing", and no note at any check-in. On 2026-03-30, `claim` asks for no.9,
which won't exist until 2034, with no note. It's the same after nine issues.

### Bug 8. Correcting a mistyped pattern can be refused as a new series, though nothing has come
    serials pattern birds --first 21:1 --dated 2025-01-01 --frequency monthly --new-volume jan
    serials pattern birds --first 12:2 --dated 2025-02-01 --frequency monthly --new-volume jan

**Right:** it's accepted. NOTES.md takes a pattern for a new series if one of its numbers "both was due and
came over 182 days before", and otherwise for a correction.

**Seen:** "the numbering can't start over. Add a new series as a new title". Staff who do that can't remove
the mistyped title. A correction that's dated 2025-01-01 or earlier is accepted, but nothing says so.

### For the owner to decide
These follow the notes, but could hurt. Each was tried.
- **Adopting `--omit` can erase credit and real gaps.** If two Julys are lost and recorded `--unavailable`,
  so they're known to exist, `review` proposes `--omit jul` from the very first issue. Once that's adopted,
  `owed` says "Nothing is owed" and `holdings` lacks nothing, without a warning.
- **A title that's relaunched stays ceased.** After `cease`, a new `pattern` is accepted without a note. None
  of its issues is missing or claimed unless some branch has it, and `owed` asks for credit for the rest.
- **A claim to a title's old publisher counts for the new one.** Claim no.1 on 2025-01-16, and move the title
  to a publisher with 40 claim days. The deadline passes with no letter to it, and `missing` says "claimed".
- **A slip in a check-in's date gets no note.** `--on 2015-01-05` for an issue of January 2025 gives a usual
  delay of -3,649 days. Receiving an issue again with the right date says "already has", and keeps the first.
