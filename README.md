# serials

A command for a library's magazines. It predicts each title's issues from its numbering pattern,
checks in what arrives at each branch, and writes claim letters for what didn't, before the
publisher's deadline. It also states each branch's holdings, and proposes a new pattern when
predictions keep failing.

Build it with `stet build -o serials`, and put it on your PATH. Its data is one file, serials.dat in
the current folder, or the one that `--file` names. `serials COMMAND --help` lists a command's options.

## An example

Set up the library and a monthly with a July/August double issue:

    serials init --name 'City Library' --address '1 Main St' --address Rivertown
    serials branch central --name Central --address '1 Main St'
    serials branch east --name 'East Branch' --address '9 Dock Rd'
    serials publisher acme --name 'Acme Press' --address 'PO Box 4' --claim-days 90
    serials title birds --name 'Bird Life' --publisher acme --grace-days 14
    serials pattern birds --first 12:6 --dated 2025-06-01 --frequency monthly --new-volume jan --double jul
    serials subscribe birds central east --from 2025-06-01 --to 2026-05-31

Check in the post. Without `--on`, it arrived today:

    serials receive birds 12:6 central east --on 2025-06-09
    serials receive birds 12:7/8 central --on 2025-07-10
    serials receive birds 12:9 central east --on 2025-09-08

See what's coming and what's missing, and claim it. `--today` is only here to fix the example's date:

    serials --today 2025-09-10 next
    serials --today 2025-09-10 missing
    serials --today 2025-09-10 claim
    serials letters 1
    serials holdings
    serials expand 'v.12:no.6,9'
    serials review

`holdings` prints:

```text
Bird Life
  central: v.12:no.6-9
  east: v.12:no.6,9 (lacks v.12:no.7-8)
```

## Day to day

- **Issues** are written `12:7` (volume 12, number 7), `12:7/8` for a double, `12:12/13:1` across
  volumes, or `345` if there are no volumes. `unreceive` takes a check-in back.
- **Patterns** run from weekly to annual. Volumes turn by `--per-volume 12` or `--new-volume jan`, and
  restart at 1 unless they're `--continuous`. `--skip jul,aug` is a summer gap.
- **`import FILE`** checks in a CSV with the columns `title,issue,branch,date`, all of it or none. An
  empty date, like `receive --undated`, is for a back issue that was already on the shelf.
- **Run `claim` at least once a week.** It prints a letter for each publisher and records it.
  `--dry-run` only prints. What it does depends on the other branches:

  | Cause | Meaning | Claimed |
  |-|-|-|
  | lost copy | another branch has it | when its grace ends |
  | skipped | none has it, but a later issue came | when its grace ends |
  | overdue | there's no other branch to compare with | when its grace ends |
  | late printing | several paid for it, and none has it | in the last week before the deadline |

- **`review`** lists the titles whose predictions keep failing. If another pattern fits, it prints the
  `pattern` command that adopts it.

It exits with 1 if it refuses a command, with 2 for a mistake on the command line, and with 3 if a file
can't be read or written. NOTES.md has the finer rules.

## What's proved, and what's only tested

**Proved,** for the step that picks a branch's claims from the awaited numbers and their dates:
- Nothing is picked that the branch has, by itself or in a combined issue.
- Nothing is picked whose date is outside the branch's paid periods.
- Nothing is picked until the grace days have passed since its date, or after the deadline. Before the
  last week, they also have to have passed since its expected day, and a late printing isn't picked.
- Nothing is picked within four weeks of its last recorded claim.
- A paid, missing number that's past its grace and has never been claimed is always picked in its last week.

**Also proved:** a branch gains exactly the numbers that a check-in covers. Subscribing and unsubscribing
change exactly the days given. Of a title's known numbers, a branch's holdings are exactly those that it
received, and its gaps are all the others in between. The saved data reads back the same.

**Checked on every call:** a statement is expanded again before it's printed, and the program stops if
that doesn't give exactly its numbers.

**Only tested:** predicting issues and their dates, finding a title's known numbers, learning the delay,
telling the causes apart, proposing patterns, turning the picked claims into letters and recording them,
noticing a damaged file, and saving through crashes and with several people at once.
With 500 titles, 40 branches and 940,000
check-ins, no command took more than about a second.
