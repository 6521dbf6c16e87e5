// What's missing, when it's claimed, and the letters.
import server/scenarios { run_command }
import ../main { ok, refused }
import ./setups { with_library, with_two_titles }

test "what's missing is listed with its cause and the day to claim it" with scenarios {
  with_library(() => {
    _ = ok("receive birds 12:1 central --on 2026-01-06")
    expect ok("--today 2026-02-06 missing --branch central") == "Nothing is missing.\n"
    expect ok("--today 2026-02-07 missing") == """
      Title  Issue      Branch   Dated       Cause          Deadline    Status
      birds  v.12:no.2  central  2026-02-01  late printing  2026-05-02  claim from 2026-04-26
      birds  v.12:no.1  east     2026-01-01  lost copy      2026-04-01  claim now
      birds  v.12:no.2  east     2026-02-01  late printing  2026-05-02  claim from 2026-04-26

      """
    expect not ok("--today 2026-04-02 missing").contains("v.12:no.1 ")
    expect ok("--today 2026-04-02 missing birds --all").contains("2026-04-01  too late")
    expect run_command("missing --branch west") == refused("there's no branch west")
  })
}

test "a claim is written once, and its letter can be printed again" with scenarios {
  letter = """
    City Library
    1 Main St

    Acme Press
    PO Box 4

    2026-01-21

    Claim 1: issues not received

    Our paid subscriptions cover the issues below, which have not reached us.
    Please send a copy of each to the branch shown. If one is delayed, or will
    not be published, please tell us.

    Send to East Branch, 9 Dock Rd, Eastside:
      Bird Life v.12:no.1, dated 2026-01-01; another branch has it

    Yours faithfully,
    City Library

    """

  with_library(() => {
    _ = ok("receive birds 12:1 central --on 2026-01-06")
    expect ok("--today 2026-01-20 claim") == "No claims are due.\n"
    expect ok("--today 2026-01-21 claim --dry-run").starts_with(letter)
    expect ok("letters") == "No letters have been written.\n"
    expect ok("--today 2026-01-21 claim")
      == "{letter}{"=".repeat(72)}\nLetters recorded today: 1.\n"
    expect ok("--today 2026-01-21 claim") == "No claims are due.\nLetters recorded today: 1.\n"
    expect ok("letters 1") == letter
    expect run_command("letters 2") == refused("there's no letter 2")
    expect ok("--today 2026-02-18 missing").contains("claimed 2026-01-21, remind now")
    expect ok("--today 2026-02-18 claim").contains("already claimed on 2026-01-21")
  })
}

test "each publisher gets its own letter" with scenarios {
  with_library(() => {
    _ = ok("publisher paws --name Paws --address 'PO Box 9' --claim-days 60")
    _ = ok("title cats --name Cats --publisher paws")
    _ = ok("pattern cats --first 300 --dated 2026-03-01 --frequency monthly")
    _ = ok("subscribe cats east --from 2026-01-01 --to 2026-12-31")
    _ = ok("--today 2026-04-01 claim")
    expect ok("letters") == """
      Letter  Written     Publisher  Copies
      1       2026-04-01  acme       2
      2       2026-04-01  paws       1

      """
    expect ok("letters 2").contains("Eastside:\n  Cats no.300, dated 2026-03-01\n\n")
  })
}

test "a title goes by its own publisher's deadline" with scenarios {
  (t_days, u_days, due) = each((90, 30, "u"), (30, 90, "t"))
  with_two_titles(t_days, u_days, 14, () => {
    printed = ok("--today 2025-01-28 claim")
    expect printed.lines().filter(line => line.starts_with("Send to") or line.contains("no.1")) == [
      "Send to Central, 1 Main St:",
      "  {due} no.1, dated 2025-01-01",
      "Send to East Branch, 9 Dock Rd, Eastside:",
      "  {due} no.1, dated 2025-01-01",
    ]
  })
}

test "staff are told of a claim that next week's run would be too late for" with scenarios {
  with_library(() => {
    _ = ok("title birds --name Birds --publisher acme --grace-days 87")
    _ = ok("receive birds 12:1 central --on 2026-01-06")
    expect ok("--today 2026-03-25 claim") == "No claims are due.\n"
    expect ok("--today 2026-03-26 claim {each("", "--dry-run")}") == """
      No claims are due.
      Note: Birds v.12:no.1 for east can only be claimed from 2026-03-30 to 2026-04-01.

      """
    expect ok("--today 2026-03-30 claim").contains("  Birds v.12:no.1, dated 2026-01-01")
  })
}

test "staff are told of every title's claims that next week would be too late for" with scenarios {
  with_two_titles(30, 30, 28, () => {
    expect ok("--today 2025-01-26 claim {each("", "--dry-run")}") == """
      No claims are due.
      Note: t no.1 for central can only be claimed from 2025-01-30 to 2025-01-31.
      Note: t no.1 for east can only be claimed from 2025-01-30 to 2025-01-31.
      Note: u no.1 for central can only be claimed from 2025-01-30 to 2025-01-31.
      Note: u no.1 for east can only be claimed from 2025-01-30 to 2025-01-31.

      """
  })
}

test "a claim from before an issue's new date doesn't count for it" with scenarios {
  with_library(() => {
    _ = ok("title birds --name Birds --publisher acme --grace-days 87")
    _ = ok("receive birds 12:1 central east --on 2026-01-06")
    expect ok("--today 2026-04-30 claim").contains("  Birds v.12:no.2, dated 2026-02-01")
    _ = ok("pattern birds --first 12:2 --dated 2026-07-01 --frequency semiannual --new-volume jan")
    _ = ok("receive birds 12:2 central --on 2026-07-06")
    expect ok("--today 2026-07-10 missing").ends_with("2026-09-29  claim from 2026-09-27\n")
    expect ok("--today 2026-09-23 claim").contains("can only be claimed from 2026-09-27")
  })
}

test "a future date can be tried, but can't cut a grace period short" with scenarios {
  with_library(() => {
    expect ok("--today 2027-03-02 claim --dry-run") == "No claims are due.\n"
    expect run_command("--today 2027-03-02 claim").exit_code == 1
  })
}
