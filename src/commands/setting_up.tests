// Branches, publishers, titles, patterns and subscriptions.
import server/scenarios { run_command, write_file }
import ../main { ok, refused }
import ./setups { with_library }

test "what's set up is remembered, and can be changed" with scenarios {
  with_library(() => {
    expect ok("branch central --name Central --address '2 High St'") == "Changed branch central.\n"
    expect ok("list") == """
      City Library, 1 Main St
      branch central: Central, 2 High St
      branch east: East Branch, 9 Dock Rd, Eastside
      publisher acme: Acme Press, PO Box 4; takes claims for 90 days
      title birds: Bird Life, from acme; 14 days of grace
        pattern birds --first v.12:no.1 --dated 2026-01-01 --frequency monthly --new-volume jan
        central: paid 2026-01-01 to 2026-12-31
        east: paid 2026-01-01 to 2026-12-31

      """
  })
}

test "a grace period has to end before the publisher's deadline" with scenarios {
  with_library(() => {
    expect run_command("title birds --name Birds --publisher acme --grace-days 90").exit_code == 1
    _ = ok("title birds --name Birds --publisher acme --grace-days 30")
    _ = ok("title birds --name Birds --publisher acme")
    expect run_command("publisher acme --name Acme --address There --claim-days 30") == refused(
      "Birds could never be claimed: its 30 days of grace last until the publisher's deadline of 30 days"
    )
  })
}

test "a pattern is listed as the command that sets it" with scenarios {
  command = "pattern birds --first v.13:no.145 --dated 2027-01-05 --frequency weekly"
    + " --per-volume 48 --continuous --skip jul,aug --double dec --omit mar"
  with_library(() => {
    expect ok(command) == "Set the pattern of Bird Life, from v.13:no.145 on.\n"
    expect ok("list").contains("--new-volume jan\n  {command}\n")
    expect ok("pattern birds --first 13:1 --dated 2027-01-01 --frequency annual --per-volume 1")
      .ends_with("It replaces: {command}\n")
  })
}

test "a pattern that can't be followed is refused" with scenarios {
  with_library(() => {
    later = "--dated 2027-01-01 --frequency monthly"
    expect run_command("pattern cats --first 1 {later}") == refused("there's no title cats")
    expect run_command("pattern birds --first 13:1 {later}")
      == refused("the first issue has a volume, so give --per-volume or --new-volume")
    expect run_command("pattern birds --first 13:1 {later} --per-volume 12 --omit jan")
      == refused("the first issue's date is in a month that's omitted")
    expect run_command("pattern birds --first 1:1 {later} --per-volume 12")
      == refused("the numbering can't start over. Add a new series as a new title")
  })
}

test "a new series can't take the numbers of issues that have come" with scenarios {
  with_library(() => {
    _ = ok("receive birds 12:1 east --on 2026-01-05")
    expect run_command(
      "pattern birds --first 12:1 --dated 2027-01-01 --frequency monthly --new-volume jan"
    )
      == refused(
        "v.12:no.1 came to east on 2026-01-05, and the numbering can't start over. "
          + "Add a new series as a new title"
      )

    expect run_command("pattern birds --first 345 --dated 2026-01-01 --frequency monthly")
      == refused("that would leave v.12:no.1 at east with no pattern")
  })
}

test "no other command changes a pattern, even one that keeps failing" with scenarios {
  command = each(
    "title birds --name Birds --publisher acme --grace-days 10",
    "subscribe birds east --from 2027-01-01 --to 2027-12-31",
    "unsubscribe birds east --from 2026-01-01 --to 2026-12-31",
    "receive birds 12:5 east --on 2026-09-05",
    "unreceive birds 12:4 east",
    "import post.csv",
    "--today 2026-07-30 claim",
    "review",
  )
  with_library(() => {
    write_file("post.csv", "title,issue,branch,date\nbirds,12:1,east,\nbirds,12:2/3,central,\n")
    for number in 1..=4 {
      _ = ok("receive birds 12:{number} east --on 2026-0{2 * number - 1}-05")
    }

    expect ok("review").contains("--frequency bimonthly")
    _ = ok(command)
    expect ok("list").lines().filter(line => line.starts_with("  pattern ")) == [
      "  pattern birds --first v.12:no.1 --dated 2026-01-01 --frequency monthly --new-volume jan",
    ]
  })
}

test "a subscription is renewed, and part of it is taken away" with scenarios {
  with_library(() => {
    expect ok("subscribe birds east --from 2026-07-01 --to 2027-06-30")
      == "east: paid 2026-01-01 to 2027-06-30\n"
    expect ok("unsubscribe birds east --from 2026-03-01 --to 2026-08-31")
      == "east: paid 2026-01-01 to 2026-02-28, 2026-09-01 to 2027-06-30\n"
    expect ok("unsubscribe birds east --from 2020-01-01 --to 2030-01-01") == "east: nothing paid\n"
  })
}

test "a subscription needs a branch, a pattern and dates in order" with scenarios {
  with_library(() => {
    year = "--from 2026-01-01 --to 2026-12-31"
    expect run_command("subscribe birds east west {year}") == refused("there's no branch west")
    _ = ok("title cats --name Cats --publisher acme")
    expect run_command("subscribe cats east {year}") == refused("set the pattern of Cats first")
    expect run_command("unsubscribe cats east {year}") == refused("east doesn't subscribe to Cats")
    expect run_command("subscribe birds east --from 2026-02-01 --to 2026-01-01").exit_code == 2
  })
}
