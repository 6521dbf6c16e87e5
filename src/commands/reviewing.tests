// Noticing that predictions keep failing, and the patterns that `review` proposes.
import server/scenarios { write_file }
import ../days
import ../main { ok }
import ../samples { day }
import ./setups { with_birds, with_library }

// Volume 11 came on its dates, as a monthly with 12 numbers.
fn with_volume_11(scene: fn()) {
  with_birds(
    "--first 11:121 --dated 2023-01-01 --frequency monthly --per-volume 12 --continuous",
    () => {
      for month in 1..=12 {
        _ = ok("receive birds 11:{120 + month} central --on 2023-{month.zero_pad(2)}-01")
      }

      scene()
    },
  )
}

test "staff are told when predictions keep failing, and adopt what's proposed" with scenarios {
  proposal =
    "pattern birds --first v.12:no.1 --dated 2026-01-01 --frequency bimonthly --new-volume jan"
  with_library(() => {
    _ = ok("receive birds 12:1 east --on 2026-01-05")
    _ = ok("receive birds 12:2 east --on 2026-03-05")
    _ = ok("receive birds 12:3 east --on 2026-05-05")
    expect ok("review") == "No pattern keeps failing.\n"
    note = "Note: predictions for Bird Life keep failing. See: serials review birds\n"
    expect ok("receive birds 12:4 east --on 2026-07-05").ends_with(note)
    expect ok("--today 2026-07-30 claim --dry-run").contains(note)
    expect ok("review") == """
      Bird Life: 3 of the last 4 predictions failed.
        v.12:no.2 came 28 days later than expected
        v.12:no.3 came 61 days later than expected
        v.12:no.4 came 63 days later than expected
      This pattern gets 4 of them right. To adopt it:
        serials {proposal}

      """
    expect ok("list").contains("--frequency monthly")
    _ = ok(proposal)
    expect ok("review") == "No pattern keeps failing.\n"
    expect ok("--today 2026-07-30 next").contains("v.12:no.5  2026-09-01  2026-09-05")
  })
}

test "an annual that goes quarterly is still checked in, and a quarterly is proposed"
    with scenarios {
  with_library(() => {
    _ = ok("title cats --name Cats --publisher acme")
    _ = ok("pattern cats --first 10 --dated 2023-01-01 --frequency annual")
    _ = ok("subscribe cats central east --from 2023-01-01 --to 2027-12-31")
    for at, on in ["2023-01-06", "2024-01-06", "2024-04-06", "2024-07-06"] {
      _ = ok("--today {on} receive cats {10 + at} east")
    }

    expect ok("--today 2024-10-06 receive cats 14 east") == """
      east received Cats no.14.
      Note: Cats no.14 is dated 2027-01-01, but came on 2024-10-06. Check the entry.
      Note: predictions for Cats keep failing. See: serials review cats

      """
    _ = ok("--today 2024-10-06 receive cats 14 central")
    expect ok("--today 2024-10-06 next cats") == "Nothing is predicted.\n"
    expect ok("--today 2024-10-06 review")
      .ends_with("  serials pattern cats --first no.11 --dated 2024-01-01 --frequency quarterly\n")
  })
}

test "an annual that went quarterly is proposed that, if three years are imported at once"
    with scenarios {
  with_library(() => {
    _ = ok("title cats --name Cats --publisher acme")
    _ = ok("pattern cats --first 10 --dated 2023-01-01 --frequency annual")
    _ = ok("subscribe cats east --from 2023-01-01 --to 2027-12-31")
    rows = List.filled_by(13, at => {
      "cats,{11 + at},east,{2024 + at / 4}-{(1 + at % 4 * 3).zero_pad(2)}-06\n"
    })

    write_file("post.csv", "title,issue,branch,date\ncats,10,east,2023-01-06\n{rows.join("")}")
    expect ok("import post.csv").starts_with("Checked in: 14.")
    expect ok("review")
      .ends_with("  serials pattern cats --first no.11 --dated 2024-01-01 --frequency quarterly\n")
  })
}

test "a gap at the end of each volume is noticed, though all else is on time" with scenarios {
  with_library(() => {
    _ = ok("pattern birds --first 10:1 --dated 2024-09-01 --frequency monthly --new-volume sep")
    for month in 0..25 {
      if month % 12 >= 10 { continue }
      on = "{2024 + (month + 8) / 12}-{((month + 8) % 12 + 1).zero_pad(2)}-05"
      expect ok("review") == "No pattern keeps failing.\n"
      _ = ok("receive birds {10 + month / 12}:{month % 12 + 1} east --on {on}")
    }

    expect ok("review") == """
      Bird Life: 1 of the last 21 predictions failed.
        v.12:no.1 came without v.11:no.12 before it, for a second year
      This pattern gets 21 of them right. To adopt it:
        serials pattern birds --first v.10:no.1 --dated 2024-09-01 --frequency monthly --new-volume sep --skip jul,aug

      """
  })
}

test "a summer gap that keeps its numbers is noticed, and --omit is proposed" with scenarios {
  proposal =
    "pattern birds --first v.1:no.1 --dated 2024-01-01 --frequency monthly --new-volume jan"
  with_library(() => {
    _ = ok(proposal)
    _ = ok("subscribe birds east --from 2024-01-01 --to 2026-12-31")
    for index in 0..36 {
      (volume, month) = (1 + index / 12, 1 + index % 12)
      if month is 7 | 8 { continue }
      printed =
        ok("receive birds {volume}:{month} east --on {2023 + volume}-{month.zero_pad(2)}-05")
      expect printed.contains("keep failing") == ((volume, month) >= (2, 9))
    }

    expect ok("holdings --branch east").ends_with(" (lacks v.1-3:no.7-8)\n")
    expect ok("review") == """
      Bird Life: 4 of the last 27 predictions failed.
        v.2:no.7 was paid for, but came to no branch
        v.2:no.8 was paid for, but came to no branch
        v.3:no.7 was paid for, but came to no branch
        v.3:no.8 was paid for, but came to no branch
      This pattern gets 27 of them right. To adopt it:
        serials {proposal} --omit jul,aug

      """
    _ = ok("{proposal} --omit jul,aug")
    expect ok("review") == "No pattern keeps failing.\n"
    expect ok("holdings --branch east") == "Bird Life\n  east: v.1-3:no.1-6,9-12\n"
  })
}

test "a continuous title that goes weekly keeps its volume size" with scenarios {
  proposal = "pattern birds --first v.12:no.133 --dated 2024-01-01 --frequency weekly --per-volume 12 --continuous"
  with_volume_11(() => {
    for week in 0..each(8, 15) {
      on = days.date(day("2024-01-01") + 7 * week)
      _ = ok("receive birds {12 + week / 12}:{133 + week} central --on {on}")
    }

    expect ok("--today 2024-04-08 review").ends_with("  serials {proposal}\n")
    _ = ok(proposal)
    expect ok("--today 2024-06-17 receive birds 14:157 central")
      == "central received Bird Life v.14:no.157.\n"
  })
}

test "a continuous title that goes to four numbers a volume is proposed that size" with scenarios {
  with_volume_11(() => {
    for month in 0..14 {
      on = "{2024 + month / 12}-{(1 + month % 12).zero_pad(2)}-01"
      _ = ok("--today {on} receive birds {12 + month / 4}:{133 + month} central")
    }

    expect ok("--today 2025-02-01 review").ends_with(" monthly --per-volume 4 --continuous\n")
  })
}

test "a parcel of replacements doesn't make a monthly a weekly" with scenarios {
  with_birds("--first 1 --dated 2025-01-01 --frequency monthly", () => {
    for number in 1..=9 {
      _ = ok("receive birds {number} central --on 2025-0{number}-05")
    }

    _ = ok("receive birds 13 central --on 2026-01-05")
    for number in 10..=12 {
      expect ok("receive birds {number} central --on 2026-01-15")
        == "central received Bird Life no.{number}.\n"
    }

    _ = ok("receive birds 14 central --on 2026-02-05")
    expect ok("--today 2026-02-10 review") == "No pattern keeps failing.\n"
    expect ok("--today 2026-02-10 next").contains("no.15  2026-03-01  2026-03-05  4 days")
  })
}

test "replies and ceasing change neither the usual delay nor review" with scenarios {
  with_library(() => {
    for number in 1..=4 {
      _ = ok("receive birds 12:{number} east --on 2026-0{2 * number - 1}-05")
    }

    (review, next) = (ok("review"), ok("--today 2026-07-30 next --count 1"))
    expect review.contains("--frequency bimonthly")
    _ = ok("reply birds 12:1/5 --unavailable")
    _ = ok("reply birds 12:6 --not-published")
    _ = ok("cease birds 12:7")
    expect (ok("review"), ok("--today 2026-07-30 next --count 1")) == (review, next)
  })
}
