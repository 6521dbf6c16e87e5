// `receive`, `unreceive` and `import`, and how they move `next`.
import server/scenarios { run_command, write_file }
import ../main { ok, refused }
import ./setups { with_birds, with_library }

test "an issue is checked in once, and can be taken back" with scenarios {
  with_library(() => {
    expect ok("receive birds 12:1 east") == "east received Bird Life v.12:no.1.\n"
    expect ok("receive birds 12:1 east central")
      == "east already has Bird Life v.12:no.1.\ncentral received Bird Life v.12:no.1.\n"
    expect ok("unreceive birds 12:1 east")
      == "Took back the check-in of Bird Life v.12:no.1 at east.\n"
    expect run_command("unreceive birds 12:1 east")
      == refused("east has no check-in of exactly v.12:no.1")
  })
}

test "taking back a mistaken double doesn't lose the issue that came after it" with scenarios {
  with_library(() => {
    _ = ok("receive birds 12:7/8 east --on 2026-07-05")
    _ = ok("receive birds 12:8 east central --on 2026-08-05")
    _ = ok("unreceive birds 12:7/8 east")
    _ = ok("receive birds 12:7 east --on 2026-07-05")
    expect ok("holdings --branch east") == "Bird Life\n  east: v.12:no.7-8\n"
    expect not ok("--today 2026-08-30 claim").contains("no.8")
  })
}

test "an issue that wasn't predicted is accepted with a note" with scenarios {
  with_library(() => {
    expect ok("receive birds 12:7/8 east")
      .ends_with("Note: Bird Life v.12:no.7/8 was predicted as v.12:no.7.\n")
    expect ok("receive birds 12:8 east") == "east received Bird Life v.12:no.8.\n"
    expect ok("receive birds 12:13 east")
      .ends_with("Note: Bird Life v.12:no.13 wasn't predicted.\n")
  })
}

test "a slip in the volume or the year is recorded, with a note" with scenarios {
  (issue, dated, came) =
    each(("v.13:no.1", "2026-01-01", "2025-01-05"), ("v.12:no.1", "2025-01-01", "2015-01-05"))
  with_birds("--first 12:1 --dated 2025-01-01 --frequency monthly --new-volume jan", () => {
    expect ok("receive birds {issue} central east --on {came}") == """
      central received Bird Life {issue}.
      east received Bird Life {issue}.
      Note: Bird Life {issue} is dated {dated}, but came on {came}. Check the entry.

      """
    expect ok("holdings --branch east") == "Bird Life\n  east: {issue}\n"
  })
}

test "a check-in that can't be right is refused whole" with scenarios {
  with_library(() => {
    expect run_command("receive birds 7 east")
      == refused("the pattern of Bird Life starts at v.12:no.1, after no.7")
    expect run_command("receive birds 120:7 east")
      == refused("the pattern of Bird Life doesn't reach v.120:no.7 in the next two years")
    expect run_command("receive birds 12:7/88 east")
      == refused("v.12:no.7/88 covers 76 numbers that the pattern of Bird Life doesn't have")
    expect run_command("receive birds 12:7 east --on 2027-03-02")
      == refused("2027-03-02 hasn't come yet")
    expect run_command("--today 2027-03-02 receive birds 12:7 east")
      == refused("nothing can be recorded with --today in the future")
    expect run_command("receive birds 12:7 east west")
      == refused("west doesn't subscribe to Bird Life")
    expect ok("receive birds 12:7 east") == "east received Bird Life v.12:no.7.\n"
  })
}

test "a double that runs far into the next volume is refused as a slip" with scenarios {
  with_library(() => {
    expect run_command("receive birds 12:12/13:99 east") == refused(
      "v.12:no.12/v.13:no.99 covers 87 numbers that the pattern of Bird Life doesn't have"
    )
  })
}

test "the next issues follow the latest arrival, after the usual delay" with scenarios {
  with_library(() => {
    _ = ok("receive birds 12:11 east --on 2026-11-10")
    expect ok("--today 2026-11-20 next --count 2") == """
      Title  Issue       Dated       Expected    Usual delay  Paid copies
      birds  v.12:no.12  2026-12-01  2026-12-10  9 days       2
      birds  v.13:no.1   2027-01-01  2027-01-10  9 days       0

      """
    expect run_command("next cats") == refused("there's no title cats")
  })
}

test "a day's post is checked in from a file, and importing it again changes nothing"
    with scenarios {
  with_library(() => {
    write_file(
      "post.csv",
      "title,issue,branch,date\r\nbirds, 12:1,east,\r\nbirds,12:2/3,east,2026-02-04\r\n\r\n",
    )
    note = "Note: Bird Life v.12:no.2/3 was predicted as v.12:no.2.\n"
    expect ok("import post.csv") == "Checked in: 2. Already there: 0.\n{note}"
    expect ok("import post.csv") == "Checked in: 0. Already there: 2.\n{note}"
    expect ok("holdings --branch east") == "Bird Life\n  east: v.12:no.1-3\n"
  })
}

test "one bad row refuses the whole file, and is named" with scenarios {
  bad = each(
    "birds,12:2,west,",
    "birds,Feb,east,",
    "birds,12:2,east,2026-02-30",
    "birds,12:2",
    "cats,1,east,",
  )
  with_library(() => {
    write_file("post.csv", "title,issue,branch,date\nbirds,12:1,east,2026-01-04\n{bad}\n")
    result = run_command("import post.csv")
    expect result.exit_code == 1 and result.stderr.contains("line 3")
    expect ok("holdings --branch east") == "Bird Life\n  east: none\n"
  })
}

test "a file with no date column is refused, and not taken as undated" with scenarios {
  with_library(() => {
    write_file("post.csv", "title,issue,branch,arrived\nbirds,12:1,east,2026-01-04\n")
    expect run_command("import post.csv").exit_code == 1
  })
}

test "a file with no header is refused, however short it is" with scenarios {
  with_library(() => {
    write_file("post.csv", "birds,12:1,east,2026-01-04\n".repeat(each(0..3)))
    expect run_command("import post.csv").exit_code == 1
    write_file(
      "post.csv",
      "{each("title,issue,branch,date", "date, title, issue, branch, note")}\n",
    )
    expect ok("import post.csv") == "Checked in: 0. Already there: 0.\n"
  })
}
