// How a predicted double issue is claimed.
import server/scenarios
import ../main { ok }
import ./printouts { claim_lines, statuses }
import ./setups { with_library, with_two_titles }

// East has paid for July's 12:7/8, and nothing else in 2026 is paid for. December's is a double
// too.
fn with_double(scene: fn()) {
  with_library(() => {
    _ = ok(
      "pattern birds --first 12:1 --dated 2026-01-01 --frequency monthly --new-volume jan --double jul,dec"
    )
    _ = ok("unsubscribe birds central east --from 2026-01-01 --to 2026-12-31")
    _ = ok("subscribe birds east --from 2026-07-01 --to 2026-07-31")
    scene()
  })
}

test "a double has one line only if both numbers are due, with the same endings" with scenarios {
  (commands, expected) = each(
    ("receive birds 12:7/8 central", "7/8; another branch has it"),
    ("receive birds 12:7 central|receive birds 12:8 central", "7/8; another branch has it"),
    ("receive birds 12:8 central", "7|8; another branch has it"),
    ("reply birds 12:7 --promised 2026-07-05", "7; promised by 2026-07-05|8"),
    (
      "reply birds 12:7 --promised 2026-07-05|reply birds 12:8 --promised 2026-07-06",
      "7; promised by 2026-07-05|8; promised by 2026-07-06",
    ),
    ("receive birds 12:7 east", "8"),
    ("receive birds 12:8 east", "7"),
    ("reply birds 12:7 --unavailable", "8"),
    ("reply birds 12:8 --not-published", "7"),
    ("reply birds 12:8 --promised 2026-08-01", "7"),
    ("cease birds 12:7", "7"),
  )
  with_double(() => {
    for command in commands.split('|') { _ = ok("--today 2026-07-01 {command}") }
    lines = claim_lines("2026-07-20").map(line => line.replace(", dated 2026-07-01", ""))
    expect lines == expected.split('|').map(line => "v.12:no.{line}")
    _ = ok("--today 2026-07-20 claim")
    expect ok("letters").ends_with(" {lines.size}\n")
  })
}

test "a double whose numbers were last claimed on different days keeps two lines" with scenarios {
  with_double(() => {
    _ = ok("--today 2026-07-01 reply birds 12:8 --promised 2026-07-17")
    _ = ok("--today 2026-07-16 claim")
    _ = ok("reply birds 12:8 --withdraw")
    _ = ok("--today 2026-07-17 claim")
    expect claim_lines("2026-08-14") == [
      "v.12:no.7, dated 2026-07-01; already claimed on 2026-07-16",
      "v.12:no.8, dated 2026-07-01; already claimed on 2026-07-17",
    ]
  })
}

test "a double across volumes stands before the extras between its ends" with scenarios {
  with_double(() => {
    _ = ok("subscribe birds east --from 2026-12-01 --to 2026-12-31")
    _ = ok("receive birds 12:12/13:1 central --on 2026-12-01")
    _ = ok("receive birds 12:13/14 central --on 2026-12-01")
    expect claim_lines("2026-12-16") == ["v.12:no.12/v.13:no.1", "v.12:no.13", "v.12:no.14"].map(
      issue => "{issue}, dated 2026-12-01; another branch has it"
    )
  })
}

test "separate issues keep their lines, though another branch got them in one" with scenarios {
  with_double(() => {
    _ = ok("subscribe birds east --from 2026-05-01 --to 2026-06-30")
    _ = ok("receive birds 12:5/8 central --undated")
    expect claim_lines("2026-07-28") == [
      "v.12:no.5, dated 2026-05-01; another branch has it",
      "v.12:no.6, dated 2026-06-01; another branch has it",
      "v.12:no.7/8, dated 2026-07-01; another branch has it",
    ]
  })
}

test "a double is never made up from two titles or two branches" with scenarios {
  with_two_titles(30, 30, 14, () => {
    _ = ok("title u --name t --publisher t-press")
    for code in ["t", "u"] {
      _ = ok("pattern {code} --first 345 --dated 2025-01-01 --frequency monthly --double jan")
    }

    _ = ok("reply t 345 central --unavailable")
    _ = ok("reply t 346 east --unavailable")
    _ = ok("reply u 346 central --unavailable")
    expect claim_lines("2025-01-28")
      == ["346", "345", "345", "345/346"].map(issue => "  t no.{issue}, dated 2025-01-01")
  })
}

test "missing and the notes after the letters name each number of a double" with scenarios {
  with_double(() => {
    _ = ok("title birds --name Birds --publisher acme --grace-days 87")
    expect ok("--today 2026-09-23 claim") == """
      No claims are due.
      Note: Birds v.12:no.7 for east can only be claimed from 2026-09-27 to 2026-09-29.
      Note: Birds v.12:no.8 for east can only be claimed from 2026-09-27 to 2026-09-29.

      """
    expect ok("--today 2026-09-27 claim").contains("  Birds v.12:no.7/8, dated 2026-07-01\n")
    expect statuses("2026-09-27") == ["claimed 2026-09-27", "claimed 2026-09-27"]
  })
}
