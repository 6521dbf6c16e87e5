// Numbers that are not published, titles that cease, and the credit that's owed.
import server/scenarios { run_command, write_file }
import ../main { ok, refused }
import ./printouts { claim_lines, listed_replies, numbers_in, statuses }
import ./setups { with_library, with_two_titles }

test "a number that's not published is neither missing, claimed nor lacking" with scenarios {
  with_library(() => {
    for issue in ["12:1", "12:3/12"] { _ = ok("receive birds {issue} central east --undated") }
    _ = ok("title birds --name Birds --publisher acme --grace-days 87")
    expect ok("reply birds 12:2 --not-published")
      == "Recorded for Birds v.12:no.2: not published.\n"
    expect ok("missing --all") == "Nothing is missing.\n"
    expect ok("--today {each("2026-04-27", "2026-05-02")} claim") == "No claims are due.\n"
    expect ok("holdings --branch east") == "Birds\n  east: v.12:no.1,3-12\n"
    _ = ok("reply birds 12:2 --withdraw")
    expect ok("holdings --branch east").ends_with(" (lacks v.12:no.2)\n")
  })
}

test "an unpredicted number that's not published isn't lacking" with scenarios {
  with_library(() => {
    for issue in ["12:12", "12:15"] { _ = ok("receive birds {issue} east") }
    _ = ok("reply birds 12:13 --not-published")
    expect ok("holdings --branch east").ends_with(" v.12:no.12,15 (lacks v.12:no.14)\n")
  })
}

test "an issue is next unless none of its numbers is published" with scenarios {
  with_library(() => {
    _ = ok(
      "pattern birds --first 12:1 --dated 2026-01-01 --frequency monthly --new-volume jan --double feb"
    )
    _ = ok("reply birds 12:1/2 --not-published")
    expect numbers_in(ok("--today 2026-01-01 next --count 2")) == ["v.12:no.2/3", "v.12:no.4"]
    _ = ok("reply birds 12:3 --not-published")
    expect numbers_in(ok("--today 2026-01-01 next --count 2")) == ["v.12:no.4", "v.12:no.5"]
  })
}

test "a number that any branch has can't be called not published" with scenarios {
  with_library(() => {
    _ = ok("receive birds {each("12:12", "12:11/12", "12:11/13:2")} east")
    expect run_command("reply birds 12:12/13 --not-published")
      == refused("east has Bird Life v.12:no.12")
    expect listed_replies().is_empty()

    // A double across volumes doesn't have the extra between them.
    _ = ok("reply birds 12:13 --not-published")
    expect not ok("receive birds 12:12/13:1 central").contains("not published")
  })
}

test "not published replaces every branch's reply, and is only withdrawn for all" with scenarios {
  with_library(() => {
    _ = ok("reply birds 12:1/2 east --unavailable")
    _ = ok("reply birds 12:2 --not-published")
    expect run_command("reply birds 12:1/2 {each("--unavailable", "--promised 2027-04-01")}")
      == refused("Bird Life v.12:no.2 is recorded as not published")
    expect run_command("reply birds 12:2 east central --withdraw").exit_code == 1
    expect listed_replies() == ["v.12:no.1: unavailable at east", "v.12:no.2: not published"]
    _ = ok("reply birds 12:2 --withdraw")
    expect listed_replies() == ["v.12:no.1: unavailable at east"]
  })
}

test "a number that comes after all is published for as long as a branch has it" with scenarios {
  issue = each("12:11", "12:10/11", "12:10/13:1")
  note = "Note: Bird Life v.12:no.11 was recorded as not published.\n"
  with_library(() => {
    _ = ok("unsubscribe birds central east --from 2026-01-01 --to 2026-10-31")
    _ = ok("unsubscribe birds central east --from 2026-12-01 --to 2026-12-31")
    for held in ["12:9", "13:2"] { _ = ok("receive birds {held} east --undated") }
    _ = ok("reply birds 12:11 --not-published")
    expect ok("receive birds {issue} central --undated").ends_with(note)
    expect claim_lines("2026-11-16") == ["v.12:no.11, dated 2026-11-01; another branch has it"]
    expect ok("holdings --branch east").ends_with(" (lacks v.12:no.10-12; v.13:no.1)\n")
    _ = ok("reply birds 12:11 east --unavailable")
    expect statuses("2026-11-16") == ["unavailable"]
    expect not ok("receive birds {issue} central").contains(note)

    _ = ok("unreceive birds {issue} central")
    expect statuses("2026-11-16").is_empty()
    expect ok("holdings --branch east").ends_with(" (lacks v.12:no.10,12; v.13:no.1)\n")
  })
}

test "an import notes each number that was not published, once" with scenarios {
  with_library(() => {
    _ = ok("reply birds 12:1/3 --not-published")
    write_file("post.csv", "title,issue,branch,date\nbirds,12:1/2,east,\nbirds,12:1,central,\n")
    expect ok("import post.csv") == """
      Checked in: 2. Already there: 0.
      Note: Bird Life v.12:no.1/2 was predicted as v.12:no.1.
      Note: Bird Life v.12:no.1 was recorded as not published.
      Note: Bird Life v.12:no.2 was recorded as not published.

      """
    expect numbers_in(ok("--today 2026-03-20 missing")) == ["v.12:no.2"]
  })
}

test "nothing after a title's last issue is awaited, and what's before it still is" with scenarios {
  with_library(() => {
    _ = ok("receive birds 12:1 central east --on 2026-01-06")
    expect ok("--today 2026-01-10 cease birds 12:2/3") == "Bird Life ceases with v.12:no.2/3.\n"
    expect numbers_in(ok("--today 2026-01-10 next")) == ["v.12:no.2", "v.12:no.3"]
    expect numbers_in(ok("missing --all --branch east")) == ["v.12:no.2", "v.12:no.3"]
    expect numbers_in(ok("--today 2026-05-30 claim")) == ["v.12:no.3", "v.12:no.3"]
    expect ok("--today 2026-06-30 claim") == "No claims are due.\n"
    expect run_command("reply birds 12:4 --unavailable")
      == refused("Bird Life v.12:no.4 is recorded as not published")
    expect run_command("reply birds 12:4 --withdraw").exit_code == 1
  })
}

test "a second cease replaces the first, and withdrawing it leaves the replies" with scenarios {
  with_library(() => {
    _ = ok("reply birds 12:3 east --unavailable")
    _ = ok("cease birds 12:1")
    _ = ok("cease birds 12:2")
    expect listed_replies() == ["v.12:no.3: unavailable at east", "ceases with v.12:no.2"]
    expect statuses("2026-03-20").size == 4
    expect ok("cease birds --withdraw") == "Bird Life no longer ceases with v.12:no.2.\n"
    expect statuses("2026-03-20")[4..] == ["claim from 2026-04-26", "unavailable"]
    expect run_command("cease birds --withdraw") == refused("Bird Life hasn't ceased")
  })
}

test "a title can't cease before a predicted number that a branch has" with scenarios {
  with_library(() => {
    _ = ok("receive birds {each("12:12", "12:11/12", "12:10/13:0")} east")
    expect run_command("cease birds 12:11")
      == refused("a branch has Bird Life v.12:no.12, which is after v.12:no.11")
    for issue in ["7", "120:7", "12:7/88"] {
      expect run_command("cease birds {issue}") == run_command("receive birds {issue} east")
    }

    for arguments in ["", "12:12 --withdraw"] {
      expect run_command("cease birds {arguments}").exit_code == 2
    }

    expect listed_replies().is_empty()

    // A later extra, such as an index, doesn't stop it.
    _ = ok("receive birds 12:13 east")
    _ = ok("cease birds 12:12")
  })
}

test "an issue that comes after the last one publishes only its own numbers" with scenarios {
  with_library(() => {
    _ = ok("receive birds 12:1 central east --on 2026-01-06")
    _ = ok("cease birds 12:1")
    expect ok("receive birds 12:3 central --on 2026-03-06") == """
      central received Bird Life v.12:no.3.
      Note: Bird Life v.12:no.3 was recorded as not published.

      """
    expect claim_lines("2026-05-01") == ["v.12:no.3, dated 2026-03-01; another branch has it"]
    _ = ok("receive birds 12:5 east --on 2026-05-06")
    expect ok("holdings")
      == "Bird Life\n  central: v.12:no.1,3\n  east: v.12:no.1,5 (lacks v.12:no.3)\n"
    expect ok("--today 2026-05-10 next") == "Nothing is predicted.\n"
  })
}

test "a branch is owed what it paid for and will never get, whatever the deadline" with scenarios {
  with_library(() => {
    _ = ok("unsubscribe birds east --from 2026-11-02 --to 2026-12-31")
    _ = ok("receive birds 12:1/2 central")
    _ = ok("reply birds 12:4 --promised 2027-04-01")
    _ = ok("reply birds 12:13 --not-published")
    expect ok("owed") == "Nothing is owed.\n"
    _ = ok("reply birds 12:2 --unavailable")
    expect ok("owed") == "Bird Life\n  east: v.12:no.2\n"
    expect ok("owed birds --branch central") == "Nothing is owed.\n"
    _ = ok("reply birds 12:3 --not-published")
    _ = ok("cease birds 12:9")
    expect ok("owed") == "Bird Life\n  central: v.12:no.3,10-12\n  east: v.12:no.2-3,10-11\n"

    // East can now claim it, so it isn't owed either.
    _ = ok("receive birds 12:10 central")
    expect ok("owed --branch east") == "Bird Life\n  east: v.12:no.2-3,11\n"
    expect run_command("owed cats") == refused("there's no title cats")
    expect run_command("owed --branch west") == refused("there's no branch west")
  })
}

test "what's owed runs two years ahead, and is stated for each title that has any" with scenarios {
  with_two_titles(90, 90, 14, () => {
    for title in ["t", "u"] {
      _ = ok("subscribe {title} east --from 2025-01-01 --to 2035-12-31")
    }

    _ = ok("cease u 20")
    expect ok("--today 2025-02-28 owed") == "u\n  east: no.21-27\n"
    expect ok("--today 2025-02-27 owed") == "u\n  east: no.21-26\n"
    _ = ok("reply t 1 central --unavailable")
    expect ok("--today 2025-02-27 owed") == "t\n  central: no.1\nu\n  east: no.21-26\n"
    expect ok("owed t") == "t\n  central: no.1\n"
  })
}
