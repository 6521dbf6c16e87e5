// These tests run the real main on a simulated machine, where the date is 2027-03-01.
import server/scenarios { CommandResult, read_file_bytes, run_command, write_file }
import ./commands/printouts { claim_lines, listed_replies, numbers_in, statuses }
import ./commands/setups { with_birds, with_library, with_two_titles }
import ./days
import ./samples { day, held_and_lacking, statement_in }

// The machine has no data yet.
pub fn with_machine(scene: fn()) { scenarios.run(main, autostart: false, scene) }

// Runs a command that has to succeed, and returns what it printed.
pub fn ok(arguments: Str) -> Text {
  result = run_command(arguments)
  expect (result.exit_code, result.stderr) == (0, "")
  result.stdout
}

pub fn refused(message: Str) -> CommandResult {
  CommandResult { exit_code: 1, stderr: "serials: {message}\n" }
}

test "a mistake on the command line exits with 2" with scenarios {
  arguments = each("", "branch West --name W --address Here", "branch west --name W")
  with_library(() => { expect run_command(arguments).exit_code == 2 })
}

// Returns what each branch has paid for of t, and what it holds.
fn state_of_t() -> List<Text> {
  paid = ok("list")
    .lines()
    .filter(line => line.starts_with("  central: ") or line.starts_with("  east: "))
    .map(line => copy line)
  paid.first_items(2) + ok("holdings t").lines()[1..].map(line => copy line)
}

test "a command acts on every branch that it names, and on no other" with scenarios {
  named = each("central east", "east central", "central", "east")
  with_two_titles(90, 30, 14, () => {
    january = "--from 2025-01-01 --to 2025-01-31"
    _ = ok("receive t 1 central east")
    before = state_of_t()
    _ = ok("unreceive t 1 {named}")
    _ = ok("unsubscribe t {named} {january}")
    paid = "paid 2025-01-01 to 2025-01-31"
    expect state_of_t() == [
      if named.contains("central") { "  central: nothing paid" } else { "  central: {paid}" },
      if named.contains("east") { "  east: nothing paid" } else { "  east: {paid}" },
      if named.contains("central") { "  central: none" } else { "  central: no.1" },
      if named.contains("east") { "  east: none" } else { "  east: no.1" },
    ]

    _ = ok("subscribe t {named} {january}")
    _ = ok("receive t 1 {named}")
    expect state_of_t() == before
  })
}

test "a year out of range is refused, and the furthest in range break nothing" with scenarios {
  with_library(() => {
    expect run_command("--today 9999-01-01 holdings").exit_code == 2
    expect run_command("receive birds 12:1 east --on 6025-01-05").exit_code == 2
    write_file("post.csv", "title,issue,branch,date\nbirds,12:1,east,6025-01-05\n")
    expect run_command("import post.csv").exit_code == 1

    dated = each("1600-01-01", "2026-01-01")
    _ = ok("pattern birds --first 12:1 --dated {dated} --frequency annual --per-volume 12")
    for at, on in ["2027-03-01", "1600-01-01", "2027-03-01", "1600-01-01"] {
      _ = ok("receive birds 12:{at + 1} east --on {on}")
    }

    for today in ["1600-01-01", "2999-12-31"] {
      for command in ["holdings", "owed", "next", "missing --all", "claim --dry-run", "review"] {
        _ = ok("--today {today} {command}")
      }
    }
  })
}

test "holdings are stated for each branch, and expand again" with scenarios {
  with_library(() => {
    _ = ok("receive birds 12:2/3 east --undated")
    _ = ok("receive birds 12:5 east")
    expect ok("holdings") == "Bird Life\n  central: none\n  east: v.12:no.2-3,5 (lacks v.12:no.4)\n"
    expect ok("holdings birds --branch central") == "Bird Life\n  central: none\n"
    expect ok("expand 'v.12:no.2-3,5 (lacks v.12:no.4)'") == "v.12:no.2\nv.12:no.3\nv.12:no.5\n"
    expect run_command("expand 12:5").exit_code == 1
    expect run_command(
      "pattern birds --first 12:3 --dated 2026-01-01 --frequency monthly --per-volume 12"
    ) == refused("that would leave v.12:no.2/3 at east with no pattern")
  })
}

test "staff are told when predictions keep failing, and adopt what's proposed" with scenarios {
  proposal =
    "pattern birds --first v.12:no.1 --dated 2026-01-01 --frequency bimonthly --new-volume jan"
  with_library(() => {
    _ = ok("receive birds 12:1 east --on 2026-01-05")
    _ = ok("receive birds 12:2 east --on 2026-03-05")
    _ = ok("receive birds 12:3 east --on 2026-05-05")
    expect ok("review") == "No pattern keeps failing.\n"
    note = "Note: predictions for Bird Life keep failing. See: serials review birds\n"
    expect ok("receive birds 12:4 east --on 2026-07-05").ends_with(note)
    expect ok("--today 2026-07-30 claim --dry-run").contains(note)
    expect ok("review") == """
      Bird Life: 3 of the last 4 predictions failed.
        v.12:no.2 came 28 days later than expected
        v.12:no.3 came 61 days later than expected
        v.12:no.4 came 63 days later than expected
      This pattern gets 4 of them right. To adopt it:
        serials {proposal}

      """
    expect ok("list").contains("--frequency monthly")
    _ = ok(proposal)
    expect ok("review") == "No pattern keeps failing.\n"
    expect ok("--today 2026-07-30 next").contains("v.12:no.5  2026-09-01  2026-09-05")
  })
}

test "an annual that goes quarterly is still checked in, and a quarterly is proposed"
    with scenarios {
  with_library(() => {
    _ = ok("title cats --name Cats --publisher acme")
    _ = ok("pattern cats --first 10 --dated 2023-01-01 --frequency annual")
    _ = ok("subscribe cats central east --from 2023-01-01 --to 2027-12-31")
    for at, on in ["2023-01-06", "2024-01-06", "2024-04-06", "2024-07-06"] {
      _ = ok("--today {on} receive cats {10 + at} east")
    }

    expect ok("--today 2024-10-06 receive cats 14 east") == """
      east received Cats no.14.
      Note: Cats no.14 is dated 2027-01-01, but came on 2024-10-06. Check the entry.
      Note: predictions for Cats keep failing. See: serials review cats

      """
    _ = ok("--today 2024-10-06 receive cats 14 central")
    expect ok("--today 2024-10-06 next cats") == "Nothing is predicted.\n"
    expect ok("--today 2024-10-06 review")
      .ends_with("  serials pattern cats --first no.11 --dated 2024-01-01 --frequency quarterly\n")
  })
}

test "an annual that went quarterly is proposed that, if three years are imported at once"
    with scenarios {
  with_library(() => {
    _ = ok("title cats --name Cats --publisher acme")
    _ = ok("pattern cats --first 10 --dated 2023-01-01 --frequency annual")
    _ = ok("subscribe cats east --from 2023-01-01 --to 2027-12-31")
    rows = List.filled_by(13, at => {
      "cats,{11 + at},east,{2024 + at / 4}-{(1 + at % 4 * 3).zero_pad(2)}-06\n"
    })

    write_file("post.csv", "title,issue,branch,date\ncats,10,east,2023-01-06\n{rows.join("")}")
    expect ok("import post.csv").starts_with("Checked in: 14.")
    expect ok("review")
      .ends_with("  serials pattern cats --first no.11 --dated 2024-01-01 --frequency quarterly\n")
  })
}

test "a gap at the end of each volume is noticed, though all else is on time" with scenarios {
  with_library(() => {
    _ = ok("pattern birds --first 10:1 --dated 2024-09-01 --frequency monthly --new-volume sep")
    for month in 0..25 {
      if month % 12 >= 10 { continue }
      on = "{2024 + (month + 8) / 12}-{((month + 8) % 12 + 1).zero_pad(2)}-05"
      expect ok("review") == "No pattern keeps failing.\n"
      _ = ok("receive birds {10 + month / 12}:{month % 12 + 1} east --on {on}")
    }

    expect ok("review") == """
      Bird Life: 1 of the last 21 predictions failed.
        v.12:no.1 came without v.11:no.12 before it, for a second year
      This pattern gets 21 of them right. To adopt it:
        serials pattern birds --first v.10:no.1 --dated 2024-09-01 --frequency monthly --new-volume sep --skip jul,aug

      """
  })
}

test "a summer gap can use up its numbers" with scenarios {
  with_library(() => {
    _ = ok("title garden --name 'Garden Month' --publisher acme")
    expect ok(
      "pattern garden --first 1:5 --dated 2025-05-01 --frequency monthly --per-volume 12 --omit jul,aug"
    ) == "Set the pattern of Garden Month, from v.1:no.5 on.\n"
    _ = ok("subscribe garden central --from 2025-05-01 --to 2026-04-30")
    write_file(
      "post.csv",
      """
        title,issue,branch,date
        garden,1:5,central,2025-05-06
        garden,1:6,central,2025-06-06
        garden,1:10,central,2025-10-06
        garden,1:11,central,2025-11-06
        garden,1:12,central,2025-12-06
        garden,2:1,central,2026-01-06

        """,
    )
    expect ok("--today 2026-01-10 import post.csv") == "Checked in: 6. Already there: 0.\n"
    expect ok("--today 2026-01-10 holdings garden")
      == "Garden Month\n  central: v.1:no.5-6,10-12; v.2:no.1 (lacks v.1:no.9)\n"
  })
}

test "a summer gap that keeps its numbers is noticed, and --omit is proposed" with scenarios {
  proposal =
    "pattern birds --first v.1:no.1 --dated 2024-01-01 --frequency monthly --new-volume jan"
  with_library(() => {
    _ = ok(proposal)
    _ = ok("subscribe birds east --from 2024-01-01 --to 2026-12-31")
    for index in 0..36 {
      (volume, month) = (1 + index / 12, 1 + index % 12)
      if month is 7 | 8 { continue }
      printed =
        ok("receive birds {volume}:{month} east --on {2023 + volume}-{month.zero_pad(2)}-05")
      expect printed.contains("keep failing") == ((volume, month) >= (2, 9))
    }

    expect ok("holdings --branch east").ends_with(" (lacks v.1-3:no.7-8)\n")
    expect ok("review") == """
      Bird Life: 4 of the last 27 predictions failed.
        v.2:no.7 was paid for, but came to no branch
        v.2:no.8 was paid for, but came to no branch
        v.3:no.7 was paid for, but came to no branch
        v.3:no.8 was paid for, but came to no branch
      This pattern gets 27 of them right. To adopt it:
        serials {proposal} --omit jul,aug

      """
    _ = ok("{proposal} --omit jul,aug")
    expect ok("review") == "No pattern keeps failing.\n"
    expect ok("holdings --branch east") == "Bird Life\n  east: v.1-3:no.1-6,9-12\n"
  })
}

test "an omitted number that comes after all is an extra issue" with scenarios {
  with_library(() => {
    _ = ok(
      "pattern birds --first 12:1 --dated 2026-01-01 --frequency monthly --new-volume jan --omit jul,aug"
    )
    _ = ok("receive birds 12:6 central east --on 2026-06-05")
    _ = ok("receive birds 12:9 central east --on 2026-09-05")
    expect ok("holdings --branch east") == "Bird Life\n  east: v.12:no.6,9\n"
    expect ok("receive birds 12:7 central --on 2026-07-05").ends_with(" wasn't predicted.\n")
    expect ok("holdings")
      == "Bird Life\n  central: v.12:no.6-7,9\n  east: v.12:no.6,9 (lacks v.12:no.7)\n"
    expect numbers_in(ok("--today 2026-09-10 claim")) == ["v.12:no.7"]
  })
}

type MonthNumber = Int where 1 <= it <= 12
type Volume = Int where 1 <= it <= 2
type Omitted = List<MonthNumber> where 1 <= it.size <= 6

// The model knows only that V:N is dated the first of month N, and that volume 1 is 2025.
test "whichever months are omitted, a number is awaited only if it's published" (
  omitted: Omitted,
  post: List<(Volume, MonthNumber, Bool)>,
) with scenarios {
  set_time_limit(120s)
  start = [1, 2, 3, 4, 5, 6, 7].first_where(month => not omitted.has(month)) else panic("6 at most")
  arrived = post.filter(((volume, month, _)) => (volume, month) >= (1, start))
  var rows = "title,issue,branch,date\n", coming = List<Text>(), missing = List<Text>()
  var held = List<Text>(), lacking = List<Text>(), pending = List<Text>()
  for index in start - 1..24 {
    (volume, month) = (1 + index / 12, 1 + index % 12)
    (name, on) = ("v.{volume}:no.{month}", "{2024 + volume}-{month.zero_pad(2)}-01")
    (at_east, at_central) =
      (arrived.has((volume, month, true)), arrived.has((volume, month, false)))
    if not omitted.has(month) { coming.push(name) }
    if at_central { rows.add("cats,{name},central,{on}\n") }
    if at_east {
      rows.add("cats,{name},east,{on}\n")
      held.push(name)
      lacking += replace(edit pending, [])
    } else if at_central or not omitted.has(month) {
      missing.push(name)
      if not held.is_empty() { pending.push(name) }
    }
  }

  with_library(() => {
    _ = ok("publisher slow --name Slow --address There --claim-days 1000")
    _ = ok("title cats --name Cats --publisher slow --grace-days 0")
    _ = ok("unsubscribe birds central east --from 2026-01-01 --to 2026-12-31")
    _ = ok(
      "pattern cats --first 1:{start} --dated 2025-0{start}-01 --frequency monthly --new-volume jan"
        + " --omit {omitted.map(month => days.Month.all[month - 1].name).join(",")}"
    )
    _ = ok("subscribe cats east --from 2025-01-01 --to 2026-12-31")
    _ = ok("subscribe cats central --from 2020-01-01 --to 2020-12-31")
    expect numbers_in(ok("--today 2025-01-01 next cats --count {coming.size}")) == coming

    write_file("post.csv", rows)
    _ = ok("import post.csv")
    expect numbers_in(ok("missing cats")) == missing
    expect numbers_in(ok("claim")) == missing
    statement = statement_in(ok("holdings cats --branch east"), "east")
    (_, gaps) = held_and_lacking(statement)
    expect numbers_in(ok("expand '{statement}'")) == held
    expect numbers_in(ok("expand '{gaps}'")) == lacking
  })
}

// Central has 12:1, and east may claim it from January 21 until April 1. Nothing later is paid for.
fn with_lost_copy(scene: fn()) {
  with_library(() => {
    _ = ok("unsubscribe birds central east --from 2026-02-01 --to 2026-12-31")
    _ = ok("receive birds 12:1 central --on 2026-01-06")
    scene()
  })
}

const lost = "v.12:no.1, dated 2026-01-01; another branch has it"

test "a promise holds a claim back through its day, and the letter then cites it" with scenarios {
  with_lost_copy(() => {
    expect ok("--today 2026-01-25 reply birds 12:1 --promised 2026-02-10")
      == "Recorded for Bird Life v.12:no.1: promised by 2026-02-10.\n"
    expect statuses("2026-02-10") == ["promised by 2026-02-10"]
    expect ok("--today 2026-02-10 claim") == "No claims are due.\n"
    expect statuses("2026-02-11") == ["claim now"]
    expect claim_lines("2026-02-11") == ["{lost}; promised by 2026-02-10"]
  })
}

test "a promise holds a reminder back, but not in the last 7 days" with scenarios {
  promised = each("2026-03-25", "2026-03-26", "2026-04-01", "2999-12-31")
  with_lost_copy(() => {
    _ = ok("--today 2026-01-21 claim")
    _ = ok("--today 2026-01-25 reply birds 12:1 east --promised {promised}")
    for today in ["2026-01-25", "2026-03-25"] {
      expect statuses(today) == ["promised by {promised}"] and claim_lines(today).is_empty()
    }

    for today in ["2026-03-26", "2026-04-01"] {
      expect statuses(today) == ["claimed 2026-01-21, remind now"]
      expect claim_lines(today) == ["{lost}; already claimed on 2026-01-21; promised by {promised}"]
    }

    expect statuses("2026-04-02") == ["claimed 2026-01-21"] and claim_lines("2026-04-02").is_empty()
  })
}

test "a promise brings neither a claim nor a reminder forward" with scenarios {
  with_lost_copy(() => {
    _ = ok("--today 2026-01-10 reply birds 12:1 --promised 2026-01-10")
    expect statuses("2026-01-20") == ["claim from 2026-01-21"]
    expect claim_lines("2026-01-20").is_empty()
    _ = ok("--today 2026-01-21 claim")
    _ = ok("--today 2026-01-22 reply birds 12:1 --promised 2026-01-30")
    expect (claim_lines("2026-02-17").size, claim_lines("2026-02-18").size) == (0, 1)
  })
}

test "an unavailable number is still lacking, but is never claimed" with scenarios {
  with_library(() => {
    for issue in ["12:1", "12:3/12"] { _ = ok("receive birds {issue} central east --undated") }
    expect ok("reply birds 12:2 east --unavailable")
      == "Recorded for Bird Life v.12:no.2: unavailable.\n"
    expect statuses("2026-05-02") == ["claim now", "unavailable"]
    expect statuses("2026-05-03") == ["too late", "unavailable"]
    expect not ok("--today 2026-05-02 claim").contains("East")
    expect ok("holdings --branch east").ends_with(" (lacks v.12:no.2)\n")
  })
}

test "a last-week note is stopped by unavailable, and not by a promise" with scenarios {
  with_lost_copy(() => {
    _ = ok("title birds --name Birds --publisher acme --grace-days 87")
    _ = ok("--today 2026-03-01 reply birds 12:1 --promised 2026-05-01")
    expect ok("--today 2026-03-26 claim").contains("can only be claimed from 2026-03-30")
    _ = ok("reply birds 12:1 --unavailable")
    expect ok("--today 2026-03-26 claim") == "No claims are due.\n"
  })
}

test "a reply replaces the earlier one for its numbers and branches, until it's withdrawn"
    with scenarios {
  with_library(() => {
    expect ok("reply birds 12:2/4 --unavailable")
      == "Recorded for Bird Life v.12:no.2/4: unavailable.\n"
    _ = ok("reply birds 12:3 east --promised 2027-03-01")
    expect ok("reply birds 12:4/5 central --withdraw")
      == "Recorded for Bird Life v.12:no.4/5: withdrawn.\n"
    expect listed_replies() == [
      "v.12:no.2: unavailable at central, east",
      "v.12:no.3: promised by 2027-03-01 at east",
      "v.12:no.3: unavailable at central",
      "v.12:no.4: unavailable at east",
    ]

    _ = ok("reply birds 12:1/4 --withdraw")
    expect listed_replies().is_empty()
  })
}

test "a reply reaches a subscription that has run out, but not a later one" with scenarios {
  with_lost_copy(() => {
    _ = ok("--today 2026-02-10 reply birds 12:1 --unavailable")
    _ = ok("branch west --name West --address Here")
    _ = ok("subscribe birds west --from 2026-01-01 --to 2026-01-31")
    expect statuses("2026-02-10") == ["unavailable", "claim now"]
  })
}

test "a reply stays with its number when the pattern changes" with scenarios {
  with_library(() => {
    _ = ok("reply birds 12:2 --unavailable")
    _ = ok("pattern birds --first 12:1 --dated 2026-01-01 --frequency quarterly --new-volume jan")
    expect statuses("2026-04-20") == ["too late", "unavailable", "too late", "unavailable"]
  })
}

test "a reply that can't be right is refused whole" with scenarios {
  with_library(() => {
    _ = ok("reply birds 12:1 east --unavailable")
    before = read_file_bytes("serials.dat")
    for (arguments, message) in [
      ("cats 1 --unavailable", "there's no title cats"),
      ("birds 7 --unavailable", "the pattern of Bird Life starts at v.12:no.1, after no.7"),
      ("birds 12:2 east west --unavailable", "west doesn't subscribe to Bird Life"),
      ("birds 12:1 east west --withdraw", "west doesn't subscribe to Bird Life"),
      ("birds 12:1 --promised 2027-02-28", "2027-02-28 has already passed"),
      ("birds 12:2 --withdraw", "there's no reply to withdraw for Bird Life v.12:no.2"),
      (
        "birds 12:1 central --withdraw",
        "there's no reply to withdraw for Bird Life v.12:no.1 at central",
      ),
    ] {
      expect run_command("reply {arguments}") == refused(message)
    }

    for issue in ["120:7", "12:7/88"] {
      expect run_command("reply birds {issue} --unavailable")
        == run_command("receive birds {issue} east")
    }

    expect read_file_bytes("serials.dat") == before
  })
}

test "a reply takes exactly one option, and --not-published takes no branch" with scenarios {
  with_library(() => {
    for given in [
      "",
      "east",
      "--unavailable --withdraw",
      "--promised 2027-04-01 --unavailable",
      "--promised 2027-04-01 --withdraw",
      "--not-published --unavailable",
      "--not-published --withdraw",
      "east --not-published",
    ] {
      expect run_command("reply birds 12:1 {given}").exit_code == 2
    }
  })
}

test "a number that's not published is neither missing, claimed nor lacking" with scenarios {
  with_library(() => {
    for issue in ["12:1", "12:3/12"] { _ = ok("receive birds {issue} central east --undated") }
    _ = ok("title birds --name Birds --publisher acme --grace-days 87")
    expect ok("reply birds 12:2 --not-published")
      == "Recorded for Birds v.12:no.2: not published.\n"
    expect ok("missing --all") == "Nothing is missing.\n"
    expect ok("--today {each("2026-04-27", "2026-05-02")} claim") == "No claims are due.\n"
    expect ok("holdings --branch east") == "Birds\n  east: v.12:no.1,3-12\n"
    _ = ok("reply birds 12:2 --withdraw")
    expect ok("holdings --branch east").ends_with(" (lacks v.12:no.2)\n")
  })
}

test "an unpredicted number that's not published isn't lacking" with scenarios {
  with_library(() => {
    for issue in ["12:12", "12:15"] { _ = ok("receive birds {issue} east") }
    _ = ok("reply birds 12:13 --not-published")
    expect ok("holdings --branch east").ends_with(" v.12:no.12,15 (lacks v.12:no.14)\n")
  })
}

test "an issue is next unless none of its numbers is published" with scenarios {
  with_library(() => {
    _ = ok(
      "pattern birds --first 12:1 --dated 2026-01-01 --frequency monthly --new-volume jan --double feb"
    )
    _ = ok("reply birds 12:1/2 --not-published")
    expect numbers_in(ok("--today 2026-01-01 next --count 2")) == ["v.12:no.2/3", "v.12:no.4"]
    _ = ok("reply birds 12:3 --not-published")
    expect numbers_in(ok("--today 2026-01-01 next --count 2")) == ["v.12:no.4", "v.12:no.5"]
  })
}

test "a number that any branch has can't be called not published" with scenarios {
  with_library(() => {
    _ = ok("receive birds {each("12:12", "12:11/12", "12:11/13:2")} east")
    expect run_command("reply birds 12:12/13 --not-published")
      == refused("east has Bird Life v.12:no.12")
    expect listed_replies().is_empty()

    // A double across volumes doesn't have the extra between them.
    _ = ok("reply birds 12:13 --not-published")
    expect not ok("receive birds 12:12/13:1 central").contains("not published")
  })
}

test "not published replaces every branch's reply, and is only withdrawn for all" with scenarios {
  with_library(() => {
    _ = ok("reply birds 12:1/2 east --unavailable")
    _ = ok("reply birds 12:2 --not-published")
    expect run_command("reply birds 12:1/2 {each("--unavailable", "--promised 2027-04-01")}")
      == refused("Bird Life v.12:no.2 is recorded as not published")
    expect run_command("reply birds 12:2 east central --withdraw").exit_code == 1
    expect listed_replies() == ["v.12:no.1: unavailable at east", "v.12:no.2: not published"]
    _ = ok("reply birds 12:2 --withdraw")
    expect listed_replies() == ["v.12:no.1: unavailable at east"]
  })
}

test "a number that comes after all is published for as long as a branch has it" with scenarios {
  issue = each("12:11", "12:10/11", "12:10/13:1")
  note = "Note: Bird Life v.12:no.11 was recorded as not published.\n"
  with_library(() => {
    _ = ok("unsubscribe birds central east --from 2026-01-01 --to 2026-10-31")
    _ = ok("unsubscribe birds central east --from 2026-12-01 --to 2026-12-31")
    for held in ["12:9", "13:2"] { _ = ok("receive birds {held} east --undated") }
    _ = ok("reply birds 12:11 --not-published")
    expect ok("receive birds {issue} central --undated").ends_with(note)
    expect claim_lines("2026-11-16") == ["v.12:no.11, dated 2026-11-01; another branch has it"]
    expect ok("holdings --branch east").ends_with(" (lacks v.12:no.10-12; v.13:no.1)\n")
    _ = ok("reply birds 12:11 east --unavailable")
    expect statuses("2026-11-16") == ["unavailable"]
    expect not ok("receive birds {issue} central").contains(note)

    _ = ok("unreceive birds {issue} central")
    expect statuses("2026-11-16").is_empty()
    expect ok("holdings --branch east").ends_with(" (lacks v.12:no.10,12; v.13:no.1)\n")
  })
}

test "an import notes each number that was not published, once" with scenarios {
  with_library(() => {
    _ = ok("reply birds 12:1/3 --not-published")
    write_file("post.csv", "title,issue,branch,date\nbirds,12:1/2,east,\nbirds,12:1,central,\n")
    expect ok("import post.csv") == """
      Checked in: 2. Already there: 0.
      Note: Bird Life v.12:no.1/2 was predicted as v.12:no.1.
      Note: Bird Life v.12:no.1 was recorded as not published.
      Note: Bird Life v.12:no.2 was recorded as not published.

      """
    expect numbers_in(ok("--today 2026-03-20 missing")) == ["v.12:no.2"]
  })
}

test "nothing after a title's last issue is awaited, and what's before it still is" with scenarios {
  with_library(() => {
    _ = ok("receive birds 12:1 central east --on 2026-01-06")
    expect ok("--today 2026-01-10 cease birds 12:2/3") == "Bird Life ceases with v.12:no.2/3.\n"
    expect numbers_in(ok("--today 2026-01-10 next")) == ["v.12:no.2", "v.12:no.3"]
    expect numbers_in(ok("missing --all --branch east")) == ["v.12:no.2", "v.12:no.3"]
    expect numbers_in(ok("--today 2026-05-30 claim")) == ["v.12:no.3", "v.12:no.3"]
    expect ok("--today 2026-06-30 claim") == "No claims are due.\n"
    expect run_command("reply birds 12:4 --unavailable")
      == refused("Bird Life v.12:no.4 is recorded as not published")
    expect run_command("reply birds 12:4 --withdraw").exit_code == 1
  })
}

test "a second cease replaces the first, and withdrawing it leaves the replies" with scenarios {
  with_library(() => {
    _ = ok("reply birds 12:3 east --unavailable")
    _ = ok("cease birds 12:1")
    _ = ok("cease birds 12:2")
    expect listed_replies() == ["v.12:no.3: unavailable at east", "ceases with v.12:no.2"]
    expect statuses("2026-03-20").size == 4
    expect ok("cease birds --withdraw") == "Bird Life no longer ceases with v.12:no.2.\n"
    expect statuses("2026-03-20")[4..] == ["claim from 2026-04-26", "unavailable"]
    expect run_command("cease birds --withdraw") == refused("Bird Life hasn't ceased")
  })
}

test "a title can't cease before a predicted number that a branch has" with scenarios {
  with_library(() => {
    _ = ok("receive birds {each("12:12", "12:11/12", "12:10/13:0")} east")
    expect run_command("cease birds 12:11")
      == refused("a branch has Bird Life v.12:no.12, which is after v.12:no.11")
    for issue in ["7", "120:7", "12:7/88"] {
      expect run_command("cease birds {issue}") == run_command("receive birds {issue} east")
    }

    for arguments in ["", "12:12 --withdraw"] {
      expect run_command("cease birds {arguments}").exit_code == 2
    }

    expect listed_replies().is_empty()

    // A later extra, such as an index, doesn't stop it.
    _ = ok("receive birds 12:13 east")
    _ = ok("cease birds 12:12")
  })
}

test "an issue that comes after the last one publishes only its own numbers" with scenarios {
  with_library(() => {
    _ = ok("receive birds 12:1 central east --on 2026-01-06")
    _ = ok("cease birds 12:1")
    expect ok("receive birds 12:3 central --on 2026-03-06") == """
      central received Bird Life v.12:no.3.
      Note: Bird Life v.12:no.3 was recorded as not published.

      """
    expect claim_lines("2026-05-01") == ["v.12:no.3, dated 2026-03-01; another branch has it"]
    _ = ok("receive birds 12:5 east --on 2026-05-06")
    expect ok("holdings")
      == "Bird Life\n  central: v.12:no.1,3\n  east: v.12:no.1,5 (lacks v.12:no.3)\n"
    expect ok("--today 2026-05-10 next") == "Nothing is predicted.\n"
  })
}

test "replies and ceasing change neither the usual delay nor review" with scenarios {
  with_library(() => {
    for number in 1..=4 {
      _ = ok("receive birds 12:{number} east --on 2026-0{2 * number - 1}-05")
    }

    (review, next) = (ok("review"), ok("--today 2026-07-30 next --count 1"))
    expect review.contains("--frequency bimonthly")
    _ = ok("reply birds 12:1/5 --unavailable")
    _ = ok("reply birds 12:6 --not-published")
    _ = ok("cease birds 12:7")
    expect (ok("review"), ok("--today 2026-07-30 next --count 1")) == (review, next)
  })
}

test "a branch is owed what it paid for and will never get, whatever the deadline" with scenarios {
  with_library(() => {
    _ = ok("unsubscribe birds east --from 2026-11-02 --to 2026-12-31")
    _ = ok("receive birds 12:1/2 central")
    _ = ok("reply birds 12:4 --promised 2027-04-01")
    _ = ok("reply birds 12:13 --not-published")
    expect ok("owed") == "Nothing is owed.\n"
    _ = ok("reply birds 12:2 --unavailable")
    expect ok("owed") == "Bird Life\n  east: v.12:no.2\n"
    expect ok("owed birds --branch central") == "Nothing is owed.\n"
    _ = ok("reply birds 12:3 --not-published")
    _ = ok("cease birds 12:9")
    expect ok("owed") == "Bird Life\n  central: v.12:no.3,10-12\n  east: v.12:no.2-3,10-11\n"

    // East can now claim it, so it isn't owed either.
    _ = ok("receive birds 12:10 central")
    expect ok("owed --branch east") == "Bird Life\n  east: v.12:no.2-3,11\n"
    expect run_command("owed cats") == refused("there's no title cats")
    expect run_command("owed --branch west") == refused("there's no branch west")
  })
}

test "what's owed runs two years ahead, and is stated for each title that has any" with scenarios {
  with_two_titles(90, 90, 14, () => {
    for title in ["t", "u"] {
      _ = ok("subscribe {title} east --from 2025-01-01 --to 2035-12-31")
    }

    _ = ok("cease u 20")
    expect ok("--today 2025-02-28 owed") == "u\n  east: no.21-27\n"
    expect ok("--today 2025-02-27 owed") == "u\n  east: no.21-26\n"
    _ = ok("reply t 1 central --unavailable")
    expect ok("--today 2025-02-27 owed") == "t\n  central: no.1\nu\n  east: no.21-26\n"
    expect ok("owed t") == "t\n  central: no.1\n"
  })
}

test "a parcel of replacements doesn't make a monthly a weekly" with scenarios {
  with_birds("--first 1 --dated 2025-01-01 --frequency monthly", () => {
    for number in 1..=9 {
      _ = ok("receive birds {number} central --on 2025-0{number}-05")
    }

    _ = ok("receive birds 13 central --on 2026-01-05")
    for number in 10..=12 {
      expect ok("receive birds {number} central --on 2026-01-15")
        == "central received Bird Life no.{number}.\n"
    }

    _ = ok("receive birds 14 central --on 2026-02-05")
    expect ok("--today 2026-02-10 review") == "No pattern keeps failing.\n"
    expect ok("--today 2026-02-10 next").contains("no.15  2026-03-01  2026-03-05  4 days")
  })
}

// Volume 11 came on its dates, as a monthly with 12 numbers.
fn with_volume_11(scene: fn()) {
  with_birds(
    "--first 11:121 --dated 2023-01-01 --frequency monthly --per-volume 12 --continuous",
    () => {
      for month in 1..=12 {
        _ = ok("receive birds 11:{120 + month} central --on 2023-{month.zero_pad(2)}-01")
      }

      scene()
    },
  )
}

test "a continuous title that goes weekly keeps its volume size" with scenarios {
  proposal = "pattern birds --first v.12:no.133 --dated 2024-01-01 --frequency weekly --per-volume 12 --continuous"
  with_volume_11(() => {
    for week in 0..each(8, 15) {
      on = days.date(day("2024-01-01") + 7 * week)
      _ = ok("receive birds {12 + week / 12}:{133 + week} central --on {on}")
    }

    expect ok("--today 2024-04-08 review").ends_with("  serials {proposal}\n")
    _ = ok(proposal)
    expect ok("--today 2024-06-17 receive birds 14:157 central")
      == "central received Bird Life v.14:no.157.\n"
  })
}

test "a continuous title that goes to four numbers a volume is proposed that size" with scenarios {
  with_volume_11(() => {
    for month in 0..14 {
      on = "{2024 + month / 12}-{(1 + month % 12).zero_pad(2)}-01"
      _ = ok("--today {on} receive birds {12 + month / 4}:{133 + month} central")
    }

    expect ok("--today 2025-02-01 review").ends_with(" monthly --per-volume 4 --continuous\n")
  })
}
