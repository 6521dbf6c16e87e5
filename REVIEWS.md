# Reviews

## 2027-01-09, at cde4427
Three bugs were found, and no panic or lost data.

**Tried:** odd CSVs (misnamed, extra and missing columns, a BOM, cut short, repeated, piped); a data file
that's cut short, empty or linked; a full disk for the output; twelve `claim`s at once; time zones and
non-Latin names; doubles with promises, at the edges of the last week; extras, ceasing and credit; the
large city, and a century of a weekly at 40 branches (`holdings` takes 3 s). Also 700 generated titles
that change their pattern, adopting each proposal and comparing each statement with what came.

Each case below starts from this:

    serials init --name L --address A
    serials branch central --name Central --address A
    serials branch east --name East --address A
    serials publisher acme --name Acme --address A --claim-days 90
    serials title birds --name Birds --publisher acme

### Bug 1. A continuous title is proposed a wrong volume size, and its real issues are then refused
A monthly with 12 numbers to a volume goes weekly, and keeps 12 to a volume. All come on their dates.

    serials pattern birds --first 11:121 --dated 2023-01-01 --frequency monthly --per-volume 12 --continuous
    serials subscribe birds central --from 2023-01-01 --to 2024-12-31
    # Receive 11:121 to 11:132 at central, on the 1st of each month of 2023.
    # Receive 12:133 to 12:144, and 13:145 to 13:147, every 7 days from 2024-01-01.
    serials --today 2024-04-08 review

**Right:** `--frequency weekly --per-volume 12 --continuous`. Every volume so far has had 12 numbers, the
title's own pattern says so, and `review` finds no fault if that's set by hand.

**Seen:** it proposes `--frequency weekly --per-volume 144 --continuous`. Adopt that, and receive 13:148
to 13:156 weekly. Then 14:157 on 2024-06-17 is refused, as is 14:158: "the pattern of Birds doesn't reach
v.14:no.157 in the next two years". On 2024-07-10, `claim` asks for v.13:no.157 and 158, which don't
exist, and `review` says "No pattern keeps failing."

If the title stays monthly and goes to 4 numbers a volume instead, `--per-volume 4` is never proposed.
Each volume brings another wrong `--new-volume` month, eight volumes running.

### Bug 2. Staff aren't told of a lost extra issue whose first copy comes late
    serials pattern birds --first 12:1 --dated 2025-01-01 --frequency monthly --new-volume jan
    serials subscribe birds central east --from 2025-01-01 --to 2027-12-31
    # Receive each issue at both branches on the 5th of its month, through 13:8.
    serials receive birds 12:13 central --on 2026-04-10

**Right:** staff are told to ask the publisher for east's copy. NOTES.md says so of an extra whose "grace
can't end by its deadline". East paid for every date that it could have, and the latest is 2026-04-10, so
the real deadline may be three months off. A volume's index or supplement often comes this late.

**Seen:** neither `missing` nor `claim --dry-run` mentions no.13 on that day or any of the next 200. On
the day, `missing` says "Nothing is missing." Only `missing --all` ("too late", with a deadline of
2026-03-31, before any branch had it) and the "lacks" in `holdings` show it.

### Bug 3. `review` proposes a pattern that's failing as soon as it's adopted
A bimonthly is really monthly, and the post takes up to 19 days.

    serials pattern birds --first 1 --dated 2025-01-01 --frequency bimonthly
    serials subscribe birds central --from 2025-01-01 --to 2025-12-31
    # Receive 1 to 5 at central, on 2025-01-02, 02-20, 03-15, 04-02 and 05-02.
    serials --today 2025-05-02 review

**Right:** a pattern that holds, or none. NOTES.md: "A pattern is proposed only if it would end the failing."

**Seen:** "This pattern gets 5 of them right", for `--first no.2 --dated 2025-03-01 --frequency
semimonthly`. Adopt it, and `review` on the same day says "3 of the last 4 predictions failed". On
2025-05-31, `claim` asks for no.6 and no.7, which aren't due until June and July. The same contradiction
came up in 5 of the 700 generated titles.

### For the owner to decide
These follow the notes, but could hurt. Each was tried.
- **Undated check-ins don't stop the numbering from starting over.** With 12:1 to 12:12 checked in
  `--undated` under a pattern from 2025-01-01, `pattern --first 12:1 --dated 2026-07-01` is taken for a
  correction. The new 12:1 then gets "already has", and none of the new twelve can be missing.
- **A double can still be asked for twice.** If central enters the predicted 12:7/8 as 12:7, east's letter
  has a line for each number, and counts two copies. This is the open question in NOTES.md.
- **A double across volumes can overstate holdings.** If a volume ends early with 12:10/13:1, the branch
  is said to hold no.11 and no.12, which never existed. The check-in does get a note.
- **A slip in the volume gets no note.** 13:1 typed for 12:1 on 2025-01-05 is accepted a year early, and
  `next` jumps to 13:2, with a usual delay of -361 days.
- **`owed` stops two years ahead without saying so.** A branch that paid through 2029 for a title that
  ceased in 2026 is credited only through January 2029.
- **An extra that was only checked in `--undated`** isn't in the other branches' `missing --all`.
