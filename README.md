# serials

`serials` is a command for library staff who look after magazines at several branches. It notices the
issues that never came, and writes the letters that claim them from their publishers while there's still
time. To do that, it predicts each title's issues from its numbering pattern and compares them with what
staff check in. It also states which issues each branch holds and what credit it's owed, and it proposes
a new pattern when predictions keep failing.

Build it with `stet build -o serials`, and put it on your PATH. It keeps its data in one file, which is
serials.dat in the current folder unless `--file` names another. `serials COMMAND --help` lists a
command's options.

## Words used here

- An issue's **grace** is the time that it's given to arrive before it may be claimed. It lasts for at least
  the title's `--grace-days` after the issue's date.
- Its **deadline** is the last day on which it may be claimed, which is the publisher's `--claim-days` after
  its date. Its **last week** is the 7 days that end on the deadline.
- An **extra** is a number that the pattern didn't predict, such as a monthly's no.13. Its date is unknown.
- An issue's **first copy** is the earliest to reach any branch. A title's **usual delay** is how long after
  their dates its first copies have lately come.
- A **replacement** is an issue whose first copy comes after a later issue's. How late it is doesn't count
  in `review` or in the usual delay. One that's sent before any later issue comes can't be told from a late
  printing, so that does count.

## From check-in to claim letter

Run these commands in an empty folder. First, set up a library with two branches, and a monthly that has
a July/August double issue. Its first issue, `12:6`, is volume 12, number 6.

```console
$ serials init --name 'City Library' --address '1 Main St' --address Rivertown
Started the data for City Library.
$ serials branch central --name Central --address '1 Main St'
Added branch central.
$ serials branch east --name 'East Branch' --address '9 Dock Rd'
Added branch east.
$ serials publisher acme --name 'Acme Press' --address 'PO Box 4' --claim-days 90
Added publisher acme.
$ serials title birds --name 'Bird Life' --publisher acme --grace-days 14
Added title birds.
$ serials pattern birds --first 12:6 --dated 2025-06-01 --frequency monthly --new-volume jan --double jul
Set the pattern of Bird Life, from v.12:no.6 on.
$ serials subscribe birds central east --from 2025-06-01 --to 2026-05-31
central: paid 2025-06-01 to 2026-05-31
east: paid 2025-06-01 to 2026-05-31
```

Check in the post as it arrives. Without `--on`, an issue is taken to have come today. Here the double
issue never reaches East Branch.

```console
$ serials receive birds 12:6 central east --on 2025-06-09
central received Bird Life v.12:no.6.
east received Bird Life v.12:no.6.
$ serials receive birds 12:7/8 central --on 2025-07-10
central received Bird Life v.12:no.7/8.
$ serials receive birds 12:9 central east --on 2025-09-08
central received Bird Life v.12:no.9.
east received Bird Life v.12:no.9.
```

**Run `claim` at least once a week.** It prints a letter to each publisher for you to send, and records
it. `missing` shows what's outstanding beforehand. `--today` is only here to fix the example's date.

```console
$ serials --today 2025-09-10 missing
Title  Issue      Branch  Dated       Cause      Deadline    Status
birds  v.12:no.7  east    2025-07-01  lost copy  2025-09-29  claim now
birds  v.12:no.8  east    2025-07-01  lost copy  2025-09-29  claim now
$ serials --today 2025-09-10 claim
City Library
1 Main St
Rivertown

Acme Press
PO Box 4

2025-09-10

Claim 1: issues not received

Our paid subscriptions cover the issues below, which have not reached us.
Please send a copy of each to the branch shown. If one is delayed, or will
not be published, please tell us.

Send to East Branch, 9 Dock Rd:
  Bird Life v.12:no.7/8, dated 2025-07-01; another branch has it

Yours faithfully,
City Library
========================================================================
Letters recorded today: 1.
```

`letters 1` prints that letter again. You can also see what's coming and what each branch holds.

```console
$ serials --today 2025-09-10 next
Title  Issue       Dated       Expected    Usual delay  Paid copies
birds  v.12:no.10  2025-10-01  2025-10-09  8 days       2
birds  v.12:no.11  2025-11-01  2025-11-09  8 days       2
birds  v.12:no.12  2025-12-01  2025-12-09  8 days       2
$ serials holdings
Bird Life
  central: v.12:no.6-9
  east: v.12:no.6,9 (lacks v.12:no.7-8)
$ serials expand 'v.12:no.6,9'
v.12:no.6
v.12:no.9
$ serials review
No pattern keeps failing.
```

When the publisher answers, enter what it says, and see what it owes.

```console
$ serials --today 2025-09-20 reply birds 12:7/8 east --promised 2025-10-15
Recorded for Bird Life v.12:no.7/8: promised by 2025-10-15.
$ serials reply birds 12:11 --not-published
Recorded for Bird Life v.12:no.11: not published.
$ serials cease birds 13:2
Bird Life ceases with v.13:no.2.
$ serials owed
Bird Life
  central: v.12:no.11; v.13:no.3-5
  east: v.12:no.11; v.13:no.3-5
```

## Day to day

**Issues** are written `12:7`, or `12:7/8` for a double, `12:12/13:1` for one across volumes, and `345` if
there are no volumes. `unreceive` takes a check-in back. `import FILE` checks in a CSV with the header
`title,issue,branch,date`, and records all of it or none. An empty date, like `receive --undated`, is for a
back issue that was already on the shelf.

An issue that comes early is accepted if it's dated within two years, or is one of the next three. So a title
that speeds up can still be checked in. If a predicted issue comes over 182 days before its date, a note
asks you to check the entry.

**Patterns** run from weekly to annual. Volumes turn by `--per-volume 12` or `--new-volume jan`, and their
numbers restart at 1 unless they're `--continuous`. A continuous title has only one no.145, whether it's
entered as `12:145` or `13:145`. That number is held in the volume that was entered, and is claimed, lacking
or owed in the one that's predicted. If a title starts its numbering over, add it as a new title.

`--skip jul,aug` is a summer gap after which no.7 follows no.6. With `--omit jul,aug` the gap uses up its
numbers, so no.9 follows no.6, and a statement says `v.1:no.6,9` and lacks nothing.

**`claim`** compares the branches to decide how long to wait. With `--dry-run`, it records nothing.

| Cause | What it means | When it's claimed |
|-|-|-|
| lost copy | Another branch has it. | When its grace ends |
| skipped | No branch has it, but a later issue came. | When its grace ends |
| overdue | There's no other branch to compare with. | When its grace ends |
| late printing | Several branches paid for it, and none has it. | In its last week |

If an issue is still in its grace in its last week, a note after the letters says on which days it can be
claimed, or that its date is unclear and you should ask the publisher. It says that too of an extra that may
or may not have been paid for. If an extra's first copy comes in its last week or later, the note goes on
past the deadline, through the 28th day after that copy came, and `missing` shows it too.

A predicted double is asked for on one line, and `letters` counts it as one copy. Its numbers keep a line
each if those would end differently, as when only one was promised. If only one is due, the letter names
just that one.

**`reply TITLE ISSUE [BRANCHES...]`** records a publisher's answer for each number on the cover, at the
branches named or else at all that subscribe. `list` shows the replies.

| Option | What it means | What it does |
|-|-|-|
| `--promised DATE` | It's delayed, or another copy is coming. | It stops claims and reminders through DATE, except in the last week. |
| `--unavailable` | It exists, but can't be supplied. | It stops claims and notes, but the branch still lacks it. |
| `--not-published` | It doesn't exist, so name no branches. | The number is no longer next, missing, claimed or lacking. |
| `--withdraw` | The reply was a mistake. | It removes the reply. |

**`cease TITLE ISSUE`** names a title's last issue, so every later number is not published, and
`cease TITLE --withdraw` undoes that. If a number that's not published comes after all, check it in as
usual. While any branch has it, the others lack it and claim it.

**`owed`** states the predicted numbers, up to two years ahead, that each branch paid for and doesn't have,
and that are unavailable or not published.

**`review`** lists the titles whose predictions keep failing. If another pattern fits, it prints the
`pattern` command that adopts it. If a month's issues were paid for and came to no branch two years running,
it proposes `--omit`, or `--skip` if that fits as well. Lost post can look the same, above all with one
branch, so ask the publisher first.

The command exits with 1 if it refuses to do something, with 2 for a mistake on the command line, and with 3
if a file can't be read or written. NOTES.md has the finer rules.

## Known limits

**Slips at check-in.** Take a wrong check-in back with `unreceive`, and then enter it again. Receiving it a
second time only says "already has", and keeps the first date.
- A check-in that's noted as too early counts in the usual delay until it's taken back, and a wrong volume
  moves `next` too. A date that's late, or at most 182 days early, gets no such note.
- A mistyped continuous number, such as `12:160` for `12:140`, counts as no.160 and moves `next`. Look at the
  cover again whenever a note says that an issue wasn't predicted.
- If one branch enters the double `12:7/8` as `12:7`, another's letter can ask for it as two copies. Enter
  both of its numbers.
- An extra that was only checked in `--undated` is never claimed for other branches, or shown in `missing`.
  Enter it with a date, or ask the publisher yourself.

**Patterns and `review`**
- A proposed pattern can be failing as soon as it's adopted. Run `review` again afterward, and if it still
  fails, ask the publisher and set the pattern by hand.
- A pattern that's set in advance turns off `review`, and its notes, until it starts. Set it only when its
  first issue is near.
- An annual that slows down is never found to be failing, so issues that don't exist are claimed. Check such
  claims, and set the pattern again from each next issue's real date.
- Correcting a mistyped pattern to a lower number and a later date is refused as a new series, even if nothing
  has come. Set the right number with the old date first, and then set it again with the right date.
- Adopting `--omit` erases the gaps and the credit for those months, even for issues that are recorded as
  unavailable. Run `owed` first. Setting the old pattern again brings them back.
- Undated check-ins don't stop a pattern from reusing their numbers, and the new issues are then never missing.
  Add a new series as a new title.
- If a volume ends early with a double such as `12:10/13:1`, the branch is said to hold no.11 and no.12. Set a
  new pattern from `13:1`.

**Publishers and credit**
- A ceased title stays ceased when it's given a new pattern. If it's relaunched, run `cease TITLE --withdraw`,
  and record the numbers that never came out as `--not-published`.
- A claim to a title's old publisher counts for the new one, whose deadline may pass before a reminder is due.
  After such a change, write to the new one yourself about what `missing` shows as claimed.
- `owed` stops two years ahead without saying so. To see further, give `--today` a later date.

**Speed.** With 500 titles, 40 branches and 940,000 check-ins, no command took more than about a second. These
cases take longer, so name one title, or give `holdings` a `--branch`, when that's all you need.
- `holdings` has taken over five seconds on a century of a continuous weekly at 40 branches, as in test/city.py.
  `missing --all` takes a second or more on that title.
- `holdings` can take 15 seconds at 40 branches after a slip such as `9:202612`, until it's taken back.
- `review` can take a second for each weekly whose dates are erratic. It has taken half a minute on 20 years of
  a weekly that had outrun a wrong pattern, so correct such a pattern early.

## What's proved, and what's only tested

The three promises of SPEC.md are proved:

1. **A combined issue satisfies every number it covers.** No branch claims, lacks or is owed a number that
   it has, by itself or in a combined issue.
2. **No issue is claimed before its grace ends or outside the paid subscription,** nor after its deadline,
   on any date that it could have. Each title goes by its own grace and its own publisher's deadline.
3. **Each holdings statement expands to exactly the issues received, with every gap shown.** It has every
   number on the branch's covers, in order and as entered, and nothing that they don't cover. It lacks each
   other known number between its first and last, unless that's not published and no branch has it. A
   number is *known* if it's predicted, is on any branch's cover, or lies between two such in a volume.

The proofs take each title's predictions, check-ins and replies as they stand. **That the predicted numbers
and dates are right is only tested,** so a wrong pattern can still give wrong claims, statements and credit.
No rule rests on a check at run time, but the proofs are about commands that finish, and don't rule out a
crash. What's proved about claiming is proved of the list that the letters are written from.

Each item below says what else is proved, and then what isn't.

- **What may be claimed.** A number is claimed only if it's predicted or on some cover. It isn't if it's
  unavailable at the branch, or through a promised day before its last week, or if it's not published and no
  branch has it. A predicted number goes by its issue's date, and an extra by every date from its first copy
  to the nearest day where its number fits. It's only tested that what's unavailable or not published gets
  no note.
- **Missing no deadline.** A run in a number's last week claims each title's paid, missing copies that
  haven't been claimed since their date, whatever was promised, unless they're unavailable or not published.
  One that's in its grace, or is paid for on only some of its possible dates, is listed for a note instead.
  If an extra's first copy came in its last week or later, such a copy is listed past its deadline too,
  through the 28th day after that first copy. So it's claimed or listed on seven days running. All this
  covers an extra only if it has a dated check-in by then. It's only tested that a claim goes out before the
  last week, and that notes are printed.
- **Waiting.** The step that picks one branch's claims repeats none within four weeks, counting only claims
  after the number's date. Before the last week it claims no late printing, and lets the grace run from the
  expected day. In the last week no promise stops a reminder. Other reminders are only tested, and so are
  learning the delay and telling replacements and the causes apart.
- **Letters.** The step that makes the lines puts each number on one for its title and branch, names no
  other number and repeats no line. A double shares a line exactly when both numbers are due with the same
  endings. `claim` changes no recorded letter. It's only tested that the step is told which double a number
  is in, and that no other command alters a letter. So are sorting the list into letters, their order,
  wording and count of copies, and recording the claims.
- **Holdings and credit.** A statement holds exactly the known numbers that the branch's issues cover. A
  double across volumes covers each predicted number between its ends, but no extra at the end of the old
  volume. An omitted number is known only if it's on a cover. A branch is owed exactly the numbers that are
  described under `owed` above. Which numbers are omitted, how compact a statement is, the order of what's
  owed, and printing each beside the right branch are only tested.
- **Continuous numbering.** Each number is first *resolved* to one volume, and the rules here are proved of
  the resolved numbers. If two patterns predict a number, they hold only for the prediction that it resolves
  to. Resolving changes only a volume, keeps each branch's paid periods and issues, adds none, and leaves a
  title with no continuous pattern as it is. Which volume a number resolves to is only tested, and so is
  resolving claims, replies and the last issue.
- **Patterns.** No two of a title's predicted issues share a number, though a new pattern can give an old
  number a new date. None is dated in a month that its pattern omits. Only `pattern` calls the step that
  adopts one. It's only tested that no command alters one in another way. So are noticing failures,
  proposing patterns, and refusing one that reuses old numbers, which ignores undated check-ins.
- **What staff enter.** A branch gains exactly the numbers that a check-in covers. Each check-in is kept
  under its own label, and taking one back removes no other. Subscribing and unsubscribing change exactly
  the days given. Passing these on from the command line or a CSV is only tested. So are what `reply` and
  `cease` record and refuse, how that shows in reports and notes, and that the next three issues can always
  be checked in.
- **Saving.** A command saves at most once, and a dry run never does. The data reads back the same from its
  encoding. The checksum around that is only tested, and so is saving through crashes or with several people
  at once.

The tests compare monthly, bimonthly and quarterly predictions with a plain model of a publisher, and the
other frequencies with a walk through the calendar. Another model checks the claims, statements and credit
of two generated years, with doubles, gaps, new volumes, continuous numbering, extras, replies, ceasing and
a change of pattern. A continuous title that's entered in the wrong volumes is compared with one that has
none. The tests of each command are in src/commands, by subject. To run everything, use
`stet prove --thorough` and then `stet test --thorough --scripts`.
