// The owner's examples, which tell one story about one library. Each test starts where the one
// before it ended, from a setup that repeats its commands.
import server/scenarios { run_command, write_file }
import ../main { ok, refused }
import ./setups { add_title, with_branches }

// Garden Month omits the summer, and has come through January 2026, except for 1:9.
fn with_garden(scene: fn()) {
  with_branches([:central], () => {
    pattern = "--first 1:5 --dated 2025-05-01 --frequency monthly --per-volume 12 --omit jul,aug"
    add_title("garden", "Garden Month", pattern, "central --from 2025-05-01 --to 2026-04-30")
    for month in [5, 6, 10, 11, 12] {
      _ = ok("receive garden 1:{month} central --on 2025-{month.zero_pad(2)}-06")
    }

    _ = ok("receive garden 2:1 central --on 2026-01-06")
    scene()
  })
}

// Garden Month has ceased, and has had one letter. Bird Life, which has doubles, is new.
fn with_birds_added(scene: fn()) {
  with_garden(() => {
    _ = ok("--today 2026-03-10 reply garden 1:9 --not-published")
    _ = ok("--today 2026-03-10 reply garden 2:2 --unavailable")
    _ = ok("--today 2026-03-10 reply garden 2:3 central --promised 2026-04-20")
    _ = ok("--today 2026-03-10 cease garden 2:3")
    _ = ok("--today 2026-04-21 claim")
    pattern =
      "--first 12:6 --dated 2026-06-01 --frequency monthly --new-volume jan --double jul,dec"
    add_title("birds", "Bird Life", pattern, "central --from 2026-06-01 --to 2027-05-31")
    scene()
  })
}

// Bird Life has had three letters.
fn with_birds_claimed(scene: fn()) {
  with_birds_added(() => {
    _ = ok("--today 2026-07-16 claim")
    _ = ok("--today 2026-07-20 reply birds 12:7/8 --promised 2026-08-10")
    _ = ok("--today 2026-08-13 claim")
    _ = ok("--today 2026-12-16 claim")
    scene()
  })
}

const law_monthly =
  "--first 11:121 --dated 2023-01-01 --frequency monthly --per-volume 12 --continuous"

const law_weekly =
  "--first v.12:no.133 --dated 2024-01-01 --frequency weekly --per-volume 12 --continuous"

const first_post = """
  title,issue,branch,date
  law,11:121,central,2023-01-01
  law,11:122,central,2023-02-01
  law,11:123,central,2023-03-01
  law,11:124,central,2023-04-01
  law,11:125,central,2023-05-01
  law,11:126,central,2023-06-01
  law,11:127,central,2023-07-01
  law,11:128,central,2023-08-01
  law,11:129,central,2023-09-01
  law,11:130,central,2023-10-01
  law,11:131,central,2023-11-01
  law,11:132,central,2023-12-01
  law,12:133,central,2024-01-01
  law,12:134,central,2024-01-08
  law,12:135,central,2024-01-15
  law,12:136,central,2024-01-22
  law,12:137,central,2024-01-29
  law,12:138,central,2024-02-05
  law,12:139,central,2024-02-12
  law,12:140,central,2024-02-19
  law,12:141,central,2024-02-26
  law,12:142,central,2024-03-04
  law,12:143,central,2024-03-11
  law,12:144,central,2024-03-18
  law,13:145,central,2024-03-25
  law,13:146,central,2024-04-01
  law,13:147,central,2024-04-08
  birds,12:10,central,2026-10-05
  birds,12:6,central,2026-10-15
  birds,12:7/8,central,2026-10-15
  birds,12:9,central,2026-10-15
  birds,12:11,central,2026-11-05

  """

const second_post = """
  title,issue,branch,date
  law,13:148,central,2024-04-15
  law,13:149,central,2024-04-22
  law,13:150,central,2024-04-29
  law,13:151,central,2024-05-06
  law,13:152,central,2024-05-13
  law,13:153,central,2024-05-20
  law,13:154,central,2024-05-27
  law,13:155,central,2024-06-03
  law,13:156/157,central,2024-06-10
  law,14:158,central,2024-06-24

  """

// Law Notes has gone weekly, and the replacements of Bird Life have come.
fn with_law_weekly(scene: fn()) {
  with_birds_claimed(() => {
    add_title("law", "Law Notes", law_monthly, "central --from 2023-01-01 --to 2024-06-30")
    write_file("post.csv", first_post)
    _ = ok("--today 2026-12-16 import post.csv")
    _ = ok("pattern law {law_weekly}")
    write_file("post.csv", second_post)
    _ = ok("--today 2026-12-16 import post.csv")
    scene()
  })
}

// What `claim` prints for one letter to Acme, with these lines for Central.
fn letter_to_acme(number: Int, today: Str, lines: [Str]) -> Text {
  """
    City Library
    1 Main St

    Acme Press
    PO Box 4

    {today}

    Claim {number}: issues not received

    Our paid subscriptions cover the issues below, which have not reached us.
    Please send a copy of each to the branch shown. If one is delayed, or will
    not be published, please tell us.

    Send to Central, 1 Main St:
      {lines.join("\n  ")}

    Yours faithfully,
    City Library
    ========================================================================
    Letters recorded today: {number}.

    """
}

test "a title's replies and its end are recorded, and its credit is stated" with scenarios {
  with_garden(() => {
    expect ok("--today 2026-03-10 reply garden 1:9 --not-published")
      == "Recorded for Garden Month v.1:no.9: not published.\n"
    expect ok("--today 2026-03-10 reply garden 2:2 --unavailable")
      == "Recorded for Garden Month v.2:no.2: unavailable.\n"
    expect ok("--today 2026-03-10 reply garden 2:3 central --promised 2026-04-20")
      == "Recorded for Garden Month v.2:no.3: promised by 2026-04-20.\n"
    expect ok("--today 2026-03-10 cease garden 2:3") == "Garden Month ceases with v.2:no.3.\n"
    expect ok("--today 2026-04-20 missing --all") == """
      Title   Issue     Branch   Dated       Cause    Deadline    Status
      garden  v.2:no.2  central  2026-02-01  overdue  2026-05-02  unavailable
      garden  v.2:no.3  central  2026-03-01  overdue  2026-05-30  promised by 2026-04-20

      """
    expect ok("--today 2026-04-21 claim") == letter_to_acme(1, "2026-04-21", [
      "Garden Month v.2:no.3, dated 2026-03-01; promised by 2026-04-20",
    ])
    expect ok("--today 2026-04-21 holdings")
      == "Garden Month\n  central: v.1:no.5-6,10-12; v.2:no.1\n"
    expect ok("--today 2026-04-21 owed") == "Garden Month\n  central: v.1:no.9; v.2:no.2,4\n"
  })
}

test "a double issue is claimed on one line, and counts as one copy" with scenarios {
  with_birds_added(() => {
    expect ok("--today 2026-07-16 claim") == letter_to_acme(2, "2026-07-16", [
      "Bird Life v.12:no.6, dated 2026-06-01",
      "Bird Life v.12:no.7/8, dated 2026-07-01",
    ])
    expect ok("--today 2026-07-20 reply birds 12:7/8 --promised 2026-08-10")
      == "Recorded for Bird Life v.12:no.7/8: promised by 2026-08-10.\n"
    expect ok("--today 2026-08-13 claim") == letter_to_acme(3, "2026-08-13", [
      "Bird Life v.12:no.6, dated 2026-06-01; already claimed on 2026-07-16",
      "Bird Life v.12:no.7/8, dated 2026-07-01; already claimed on 2026-07-16; promised by 2026-08-10",
    ])
    expect ok("--today 2026-12-16 claim") == letter_to_acme(4, "2026-12-16", [
      "Bird Life v.12:no.10, dated 2026-10-01",
      "Bird Life v.12:no.11, dated 2026-11-01",
      "Bird Life v.12:no.12/v.13:no.1, dated 2026-12-01",
    ])
    expect ok("--today 2026-12-16 letters") == """
      Letter  Written     Publisher  Copies
      1       2026-04-21  acme       1
      2       2026-07-16  acme       2
      3       2026-08-13  acme       2
      4       2026-12-16  acme       3

      """
  })
}

test "a title that goes weekly is noted, reviewed and held, beside one with replacements"
    with scenarios {
  with_birds_claimed(() => {
    expect ok("title law --name 'Law Notes' --publisher acme") == "Added title law.\n"
    expect ok("pattern law {law_monthly}") == "Set the pattern of Law Notes, from v.11:no.121 on.\n"
    expect ok("subscribe law central --from 2023-01-01 --to 2024-06-30")
      == "central: paid 2023-01-01 to 2024-06-30\n"
    write_file("post.csv", first_post)
    expect ok("--today 2026-12-16 import post.csv") == """
      Checked in: 32. Already there: 0.
      Note: Law Notes v.12:no.141 is dated 2024-09-01, but came on 2024-02-26. Check the entry.
      Note: Law Notes v.12:no.142 is dated 2024-10-01, but came on 2024-03-04. Check the entry.
      Note: Law Notes v.12:no.143 is dated 2024-11-01, but came on 2024-03-11. Check the entry.
      Note: Law Notes v.12:no.144 is dated 2024-12-01, but came on 2024-03-18. Check the entry.
      Note: Law Notes v.13:no.145 is dated 2025-01-01, but came on 2024-03-25. Check the entry.
      Note: Law Notes v.13:no.146 is dated 2025-02-01, but came on 2024-04-01. Check the entry.
      Note: Law Notes v.13:no.147 is dated 2025-03-01, but came on 2024-04-08. Check the entry.
      Note: predictions for Law Notes keep failing. See: serials review law

      """
    expect ok("--today 2024-04-08 review law") == """
      Law Notes: 14 of the last 27 predictions failed.
        v.12:no.134 came 24 days earlier than expected
        v.12:no.135 came 46 days earlier than expected
        v.12:no.136 came 70 days earlier than expected
        v.12:no.137 came 93 days earlier than expected
        v.12:no.138 came 93 days earlier than expected
        v.12:no.139 came 94 days earlier than expected
        v.12:no.140 came 94 days earlier than expected
        v.12:no.141 came 95 days earlier than expected
        v.12:no.142 came 94 days earlier than expected
        v.12:no.143 came 95 days earlier than expected
        v.12:no.144 came 94 days earlier than expected
        v.13:no.145 came 94 days earlier than expected
        v.13:no.146 came 95 days earlier than expected
        v.13:no.147 came 92 days earlier than expected
      This pattern gets 27 of them right. To adopt it:
        serials pattern law --first v.12:no.133 --dated 2024-01-01 --frequency weekly --per-volume 12 --continuous

      """
    expect ok("pattern law {law_weekly}") == "Set the pattern of Law Notes, from v.12:no.133 on.\n"
    write_file("post.csv", second_post)
    expect ok("--today 2026-12-16 import post.csv") == """
      Checked in: 10. Already there: 0.
      Note: Law Notes v.13:no.156/157 was predicted as v.13:no.156.

      """
    expect ok("--today 2026-12-16 holdings law") == """
      Law Notes
        central: v.11:no.121-132; v.12:no.133-144; v.13:no.145-157; v.14:no.158

      """
  })
}

test "a late extra is noted, a slip is refused, and a double that's taken back is lacking"
    with scenarios {
  with_law_weekly(() => {
    expect ok("branch east --name 'East Branch' --address '9 Dock Rd'") == "Added branch east.\n"
    expect ok("subscribe garden east --from 2025-12-01 --to 2025-12-31")
      == "east: paid 2025-12-01 to 2025-12-31\n"
    expect ok("--today 2026-04-21 receive garden 1:13 central --on 2026-04-10") == """
      central received Garden Month v.1:no.13.
      Note: Garden Month v.1:no.13 wasn't predicted.

      """
    expect ok("--today 2026-05-08 claim --dry-run") == """
      No claims are due.
      Note: Garden Month v.1:no.13 for east can't be claimed, since its date is unclear. Ask the publisher now.

      """
    expect ok("--today 2026-12-16 next birds --count 2") == """
      Title  Issue                 Dated       Expected    Usual delay  Paid copies
      birds  v.12:no.12/v.13:no.1  2026-12-01  2026-12-05  4 days       1
      birds  v.13:no.2             2027-02-01  2027-02-05  4 days       1

      """
    expect run_command("--today 2026-12-16 receive birds 120:7 central")
      == refused("the pattern of Bird Life doesn't reach v.120:no.7 in the next two years")
    expect ok("unreceive law 13:156/157 central")
      == "Took back the check-in of Law Notes v.13:no.156/157 at central.\n"
    expect ok("--today 2026-12-16 holdings law") == """
      Law Notes
        central: v.11:no.121-132; v.12:no.133-144; v.13:no.145-155; v.14:no.158 (lacks v.13:no.156; v.14:no.157)

      """
  })
}
