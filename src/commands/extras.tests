// Extra issues, which no pattern predicts and whose dates are unknown.
import server/scenarios { run_command }
import ../main { ok, refused }
import ./printouts { statuses }
import ./setups { with_birds, with_library }

// Only central got 12:13, whose deadline is 2026-03-31. Both have all else.
fn with_late_extra(came: Str, scene: fn()) {
  with_birds("--first 12:1 --dated 2025-01-01 --frequency monthly --new-volume jan", () => {
    _ = ok("receive birds 12:1/13:8 central east --undated")
    _ = ok("receive birds 12:13 central --on {came}")
    scene()
  })
}

const ask_now = "No claims are due.\nNote: Bird Life v.12:no.13 for east can't be claimed, since its date is unclear. Ask the publisher now.\n"

test "an extra issue with no safe day for a claim is left to staff" with scenarios {
  with_library(() => {
    _ = ok("receive birds 12:13 central --on 2026-06-01")
    expect ok("--today 2026-06-20 missing --branch east")
      .contains("2026-08-30  date unclear, ask the publisher\n")
    expect not ok("--today 2026-08-23 claim").contains("no.13")
    expect ok("--today 2026-08-24 claim").contains(
      "Note: Bird Life v.12:no.13 for east can't be claimed, since its date is unclear. "
        + "Ask the publisher by 2026-08-30.\n"
    )
  })
}

test "an extra issue that may or may not have been paid for is left to staff" with scenarios {
  with_library(() => {
    _ = ok("unsubscribe birds east --from 2026-12-01 --to 2026-12-31")
    _ = ok("receive birds 12:13 central --on 2026-11-01")
    expect ok("--today 2026-12-20 missing --branch east")
      .contains("2027-01-30  date unclear, ask the publisher\n")
    printed = ok("--today 2027-01-28 claim")
    expect not printed.contains("no.13, dated")
    expect printed.contains("Note: Bird Life v.12:no.13 for east can't be claimed")
  })
}

test "staff are told of a lost extra for 28 days after its late first copy" with scenarios {
  with_late_extra("2026-04-10", () => {
    today = each("2026-04-10", "2026-05-08")
    expect ok("--today {today} missing {each("", "--all")}") == """
      Title  Issue       Branch  Dated       Cause      Deadline    Status
      birds  v.12:no.13  east    2025-12-31  lost copy  2026-03-31  date unclear, ask the publisher

      """
    expect ok("--today {today} claim") == ask_now
    expect ok("--today {today} claim --dry-run") == ask_now
    expect ok("--today 2026-05-09 claim") == "No claims are due.\n"
    expect ok("--today 2026-05-09 missing") == "Nothing is missing.\n"
    expect statuses("2026-05-09") == ["too late"]
  })
}

test "an extra is mentioned past its deadline if it came in its last week, and not earlier"
    with scenarios {
  (came, printed) = each(("2026-03-25", ask_now), ("2026-03-24", "No claims are due.\n"))
  with_late_extra(came, () => {
    expect ok("--today 2026-03-31 claim").ends_with(" Ask the publisher by 2026-03-31.\n")
    expect ok("--today 2026-04-01 claim") == printed
  })
}

test "a late extra is mentioned unless it's unpaid, unavailable or claimed" with scenarios {
  (command, is_mentioned) = each(
    ("unsubscribe birds east --from 2025-12-01 --to 2026-03-25", true),
    ("unsubscribe birds east --from 2025-12-01 --to 2026-03-26", false),
    ("--today 2026-03-27 reply birds 12:13 --promised 2026-06-01", true),
    ("reply birds 12:13 --unavailable", false),
    ("--today 2026-03-31 claim", false),
  )
  with_late_extra("2026-03-26", () => {
    _ = ok("title birds --name 'Bird Life' --publisher acme --grace-days 0")
    _ = ok(command)
    expect ok("--today 2026-04-02 claim")
      == if is_mentioned { ask_now } else { "No claims are due.\n" }
    expect ok("--today 2026-04-02 missing").contains("date unclear, ask the publisher")
      == is_mentioned
  })
}

test "a double across volumes doesn't stand in for an extra issue between them" with scenarios {
  with_library(() => {
    _ = ok("receive birds 12:12/13:1 central east --on 2026-12-05")
    _ = ok("receive birds 12:13 central --on 2026-12-15")
    expect ok("holdings --branch east")
      == "Bird Life\n  east: v.12:no.12; v.13:no.1 (lacks v.12:no.13)\n"
    expect ok("--today 2027-01-03 claim").contains("  Bird Life v.12:no.13, dated 2026-12-15")
  })
}

test "an extra issue isn't taken for the predicted double whose ends are around it" with scenarios {
  with_library(() => {
    _ = ok(
      "pattern birds --first 12:1 --dated 2026-01-01 --frequency monthly --new-volume jan --double dec"
    )
    expect run_command("receive birds 12:13/999 east")
      == refused("v.12:no.13/999 covers 987 numbers that the pattern of Bird Life doesn't have")
    expect ok("receive birds 12:13 east").ends_with("v.12:no.13 wasn't predicted.\n")
  })
}
