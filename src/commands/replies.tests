// Recording a publisher's replies, and what a promise or --unavailable does.
import server/scenarios { read_file_bytes, run_command }
import ../main { ok, refused }
import ./printouts { claim_lines, listed_replies, statuses }
import ./setups { with_library }

// Central has 12:1, and east may claim it from January 21 until April 1. Nothing later is paid for.
fn with_lost_copy(scene: fn()) {
  with_library(() => {
    _ = ok("unsubscribe birds central east --from 2026-02-01 --to 2026-12-31")
    _ = ok("receive birds 12:1 central --on 2026-01-06")
    scene()
  })
}

const lost = "v.12:no.1, dated 2026-01-01; another branch has it"

test "a promise holds a claim back through its day, and the letter then cites it" with scenarios {
  with_lost_copy(() => {
    expect ok("--today 2026-01-25 reply birds 12:1 --promised 2026-02-10")
      == "Recorded for Bird Life v.12:no.1: promised by 2026-02-10.\n"
    expect statuses("2026-02-10") == ["promised by 2026-02-10"]
    expect ok("--today 2026-02-10 claim") == "No claims are due.\n"
    expect statuses("2026-02-11") == ["claim now"]
    expect claim_lines("2026-02-11") == ["{lost}; promised by 2026-02-10"]
  })
}

test "a promise holds a reminder back, but not in the last 7 days" with scenarios {
  promised = each("2026-03-25", "2026-03-26", "2026-04-01", "2999-12-31")
  with_lost_copy(() => {
    _ = ok("--today 2026-01-21 claim")
    _ = ok("--today 2026-01-25 reply birds 12:1 east --promised {promised}")
    for today in ["2026-01-25", "2026-03-25"] {
      expect statuses(today) == ["promised by {promised}"] and claim_lines(today).is_empty()
    }

    for today in ["2026-03-26", "2026-04-01"] {
      expect statuses(today) == ["claimed 2026-01-21, remind now"]
      expect claim_lines(today) == ["{lost}; already claimed on 2026-01-21; promised by {promised}"]
    }

    expect statuses("2026-04-02") == ["claimed 2026-01-21"] and claim_lines("2026-04-02").is_empty()
  })
}

test "a promise brings neither a claim nor a reminder forward" with scenarios {
  with_lost_copy(() => {
    _ = ok("--today 2026-01-10 reply birds 12:1 --promised 2026-01-10")
    expect statuses("2026-01-20") == ["claim from 2026-01-21"]
    expect claim_lines("2026-01-20").is_empty()
    _ = ok("--today 2026-01-21 claim")
    _ = ok("--today 2026-01-22 reply birds 12:1 --promised 2026-01-30")
    expect (claim_lines("2026-02-17").size, claim_lines("2026-02-18").size) == (0, 1)
  })
}

test "an unavailable number is still lacking, but is never claimed" with scenarios {
  with_library(() => {
    for issue in ["12:1", "12:3/12"] { _ = ok("receive birds {issue} central east --undated") }
    expect ok("reply birds 12:2 east --unavailable")
      == "Recorded for Bird Life v.12:no.2: unavailable.\n"
    expect statuses("2026-05-02") == ["claim now", "unavailable"]
    expect statuses("2026-05-03") == ["too late", "unavailable"]
    expect not ok("--today 2026-05-02 claim").contains("East")
    expect ok("holdings --branch east").ends_with(" (lacks v.12:no.2)\n")
  })
}

test "a last-week note is stopped by unavailable, and not by a promise" with scenarios {
  with_lost_copy(() => {
    _ = ok("title birds --name Birds --publisher acme --grace-days 87")
    _ = ok("--today 2026-03-01 reply birds 12:1 --promised 2026-05-01")
    expect ok("--today 2026-03-26 claim").contains("can only be claimed from 2026-03-30")
    _ = ok("reply birds 12:1 --unavailable")
    expect ok("--today 2026-03-26 claim") == "No claims are due.\n"
  })
}

test "a reply replaces the earlier one for its numbers and branches, until it's withdrawn"
    with scenarios {
  with_library(() => {
    expect ok("reply birds 12:2/4 --unavailable")
      == "Recorded for Bird Life v.12:no.2/4: unavailable.\n"
    _ = ok("reply birds 12:3 east --promised 2027-03-01")
    expect ok("reply birds 12:4/5 central --withdraw")
      == "Recorded for Bird Life v.12:no.4/5: withdrawn.\n"
    expect listed_replies() == [
      "v.12:no.2: unavailable at central, east",
      "v.12:no.3: promised by 2027-03-01 at east",
      "v.12:no.3: unavailable at central",
      "v.12:no.4: unavailable at east",
    ]

    _ = ok("reply birds 12:1/4 --withdraw")
    expect listed_replies().is_empty()
  })
}

test "a reply reaches a subscription that has run out, but not a later one" with scenarios {
  with_lost_copy(() => {
    _ = ok("--today 2026-02-10 reply birds 12:1 --unavailable")
    _ = ok("branch west --name West --address Here")
    _ = ok("subscribe birds west --from 2026-01-01 --to 2026-01-31")
    expect statuses("2026-02-10") == ["unavailable", "claim now"]
  })
}

test "a reply stays with its number when the pattern changes" with scenarios {
  with_library(() => {
    _ = ok("reply birds 12:2 --unavailable")
    _ = ok("pattern birds --first 12:1 --dated 2026-01-01 --frequency quarterly --new-volume jan")
    expect statuses("2026-04-20") == ["too late", "unavailable", "too late", "unavailable"]
  })
}

test "a reply that can't be right is refused whole" with scenarios {
  with_library(() => {
    _ = ok("reply birds 12:1 east --unavailable")
    before = read_file_bytes("serials.dat")
    for (arguments, message) in [
      ("cats 1 --unavailable", "there's no title cats"),
      ("birds 7 --unavailable", "the pattern of Bird Life starts at v.12:no.1, after no.7"),
      ("birds 12:2 east west --unavailable", "west doesn't subscribe to Bird Life"),
      ("birds 12:1 east west --withdraw", "west doesn't subscribe to Bird Life"),
      ("birds 12:1 --promised 2027-02-28", "2027-02-28 has already passed"),
      ("birds 12:2 --withdraw", "there's no reply to withdraw for Bird Life v.12:no.2"),
      (
        "birds 12:1 central --withdraw",
        "there's no reply to withdraw for Bird Life v.12:no.1 at central",
      ),
    ] {
      expect run_command("reply {arguments}") == refused(message)
    }

    for issue in ["120:7", "12:7/88"] {
      expect run_command("reply birds {issue} --unavailable")
        == run_command("receive birds {issue} east")
    }

    expect read_file_bytes("serials.dat") == before
  })
}

test "a reply takes exactly one option, and --not-published takes no branch" with scenarios {
  with_library(() => {
    for given in [
      "",
      "east",
      "--unavailable --withdraw",
      "--promised 2027-04-01 --unavailable",
      "--promised 2027-04-01 --withdraw",
      "--not-published --unavailable",
      "--not-published --withdraw",
      "east --not-published",
    ] {
      expect run_command("reply birds 12:1 {given}").exit_code == 2
    }
  })
}
