// Continuous numbering, where a number is the same in any volume.
import server/scenarios
import ../main { ok }
import ./printouts { claim_lines }
import ./setups { with_birds }

const running_on =
  "--first 12:144 --dated 2025-12-01 --frequency monthly --per-volume 12 --continuous"

table Entered | issue: Str      | note: Str                      | statement: Str {
  in_old      | "12:144/145"    | "was predicted as v.12:no.144" | "v.12:no.144-145; v.13:no.146"
  across      | "12:144/13:145" | "was predicted as v.12:no.144" | "v.12:no.144; v.13:no.145-146"
  alone       | "12:145"        | "wasn't predicted"             | "v.12:no.144-145; v.13:no.146"
}

test "continuous numbering has one no.145, whichever volume it's entered in" with scenarios {
  entered = each(Entered.all)
  with_birds(running_on, () => {
    _ = ok("receive birds 12:144 central east --on 2025-12-05")
    expect ok("receive birds {entered.issue} central --on 2025-12-05")
      .ends_with("{entered.note}.\n")
    _ = ok("receive birds 13:146 central east --on 2026-02-05")
    expect claim_lines("2026-02-06") == ["v.13:no.145, dated 2026-01-01; another branch has it"]
    expect ok("--today 2026-02-06 missing --all --branch central") == "Nothing is missing.\n"
    expect ok("holdings") == """
      Bird Life
        central: {entered.statement}
        east: v.12:no.144; v.13:no.146 (lacks v.13:no.145)

      """
    _ = ok("reply birds 13:145 --unavailable")
    expect ok("owed") == "Bird Life\n  east: v.13:no.145\n"
  })
}

test "a double in the wrong volumes holds only its own numbers" with scenarios {
  with_birds(running_on, () => {
    _ = ok("receive birds 12:144 central --on 2025-12-05")
    _ = ok("receive birds 12:146/13:148 central --on 2026-02-05")
    expect ok("holdings --branch central")
      == "Bird Life\n  central: v.12:no.144,146; v.13:no.147-148 (lacks v.13:no.145)\n"
  })
}

test "a continuous number that two patterns predict is awaited as the later does" with scenarios {
  with_birds(
    "--first 12:142 --dated 2025-10-01 --frequency monthly --new-volume jan --continuous",
    () => {
      _ = ok("receive birds 12:142 central east --on 2025-10-05")
      _ = ok(
        "pattern birds --first 13:143 --dated 2026-01-01 --frequency monthly --new-volume jan --continuous"
      )
      _ = ok("receive birds 13:143 central --on 2026-01-05")
      _ = ok("receive birds 13:144 central east --on 2026-02-05")
      expect claim_lines("2026-02-06") == ["v.13:no.143, dated 2026-01-01; another branch has it"]
      expect ok("holdings") == """
        Bird Life
          central: v.12:no.142; v.13:no.143-144
          east: v.12:no.142; v.13:no.144 (lacks v.13:no.143)

        """
    },
  )
}

test "a claim stays with a continuous number that a new pattern moves" with scenarios {
  with_birds(running_on, () => {
    _ = ok("receive birds 12:144 central east --on 2025-12-05")
    _ = ok("receive birds 12:145 central --on 2026-01-05")
    expect ok("--today 2026-01-25 claim").contains("  Bird Life v.13:no.145, dated 2026-01-01")
    _ = ok(
      "pattern birds --first 12:144 --dated 2025-12-01 --frequency monthly --new-volume mar --continuous"
    )
    expect claim_lines("2026-01-26").is_empty()
  })
}

test "a restart is claimed and lacking, though the pattern is continuous" with scenarios {
  with_birds(
    "--first 1:1 --dated 2025-01-01 --frequency monthly --per-volume 12 --continuous",
    () => {
      _ = ok("receive birds 1:1/12 central east --undated")
      _ = ok("receive birds 2:1 central --on 2026-01-05")
      _ = ok("receive birds 2:2 central east --on 2026-02-05")
      expect claim_lines("2026-02-06") == ["v.2:no.1, dated 2025-12-31; another branch has it"]
      expect ok("holdings --branch east")
        == "Bird Life\n  east: v.1:no.1-12; v.2:no.2 (lacks v.2:no.1)\n"
    },
  )
}
