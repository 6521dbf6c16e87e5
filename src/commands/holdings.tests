// Holdings statements, and the omitted months that they pass over.
import server/scenarios { run_command, write_file }
import ../days
import ../main { ok, refused }
import ../samples { held_and_lacking, statement_in }
import ./printouts { numbers_in }
import ./setups { with_library }

test "holdings are stated for each branch, and expand again" with scenarios {
  with_library(() => {
    _ = ok("receive birds 12:2/3 east --undated")
    _ = ok("receive birds 12:5 east")
    expect ok("holdings") == "Bird Life\n  central: none\n  east: v.12:no.2-3,5 (lacks v.12:no.4)\n"
    expect ok("holdings birds --branch central") == "Bird Life\n  central: none\n"
    expect ok("expand 'v.12:no.2-3,5 (lacks v.12:no.4)'") == "v.12:no.2\nv.12:no.3\nv.12:no.5\n"
    expect run_command("expand 12:5").exit_code == 1
    expect run_command(
      "pattern birds --first 12:3 --dated 2026-01-01 --frequency monthly --per-volume 12"
    ) == refused("that would leave v.12:no.2/3 at east with no pattern")
  })
}

test "a summer gap can use up its numbers" with scenarios {
  with_library(() => {
    _ = ok("title garden --name 'Garden Month' --publisher acme")
    expect ok(
      "pattern garden --first 1:5 --dated 2025-05-01 --frequency monthly --per-volume 12 --omit jul,aug"
    ) == "Set the pattern of Garden Month, from v.1:no.5 on.\n"
    _ = ok("subscribe garden central --from 2025-05-01 --to 2026-04-30")
    write_file(
      "post.csv",
      """
        title,issue,branch,date
        garden,1:5,central,2025-05-06
        garden,1:6,central,2025-06-06
        garden,1:10,central,2025-10-06
        garden,1:11,central,2025-11-06
        garden,1:12,central,2025-12-06
        garden,2:1,central,2026-01-06

        """,
    )
    expect ok("--today 2026-01-10 import post.csv") == "Checked in: 6. Already there: 0.\n"
    expect ok("--today 2026-01-10 holdings garden")
      == "Garden Month\n  central: v.1:no.5-6,10-12; v.2:no.1 (lacks v.1:no.9)\n"
  })
}

test "an omitted number that comes after all is an extra issue" with scenarios {
  with_library(() => {
    _ = ok(
      "pattern birds --first 12:1 --dated 2026-01-01 --frequency monthly --new-volume jan --omit jul,aug"
    )
    _ = ok("receive birds 12:6 central east --on 2026-06-05")
    _ = ok("receive birds 12:9 central east --on 2026-09-05")
    expect ok("holdings --branch east") == "Bird Life\n  east: v.12:no.6,9\n"
    expect ok("receive birds 12:7 central --on 2026-07-05").ends_with(" wasn't predicted.\n")
    expect ok("holdings")
      == "Bird Life\n  central: v.12:no.6-7,9\n  east: v.12:no.6,9 (lacks v.12:no.7)\n"
    expect numbers_in(ok("--today 2026-09-10 claim")) == ["v.12:no.7"]
  })
}

type MonthNumber = Int where 1 <= it <= 12
type Volume = Int where 1 <= it <= 2
type Omitted = List<MonthNumber> where 1 <= it.size <= 6

// The model knows only that V:N is dated the first of month N, and that volume 1 is 2025.
test "whichever months are omitted, a number is awaited only if it's published" (
  omitted: Omitted,
  post: List<(Volume, MonthNumber, Bool)>,
) with scenarios {
  set_time_limit(120s)
  start = [1, 2, 3, 4, 5, 6, 7].first_where(month => not omitted.has(month)) else panic("6 at most")
  arrived = post.filter(((volume, month, _)) => (volume, month) >= (1, start))
  var rows = "title,issue,branch,date\n", coming = List<Text>(), missing = List<Text>()
  var held = List<Text>(), lacking = List<Text>(), pending = List<Text>()
  for index in start - 1..24 {
    (volume, month) = (1 + index / 12, 1 + index % 12)
    (name, on) = ("v.{volume}:no.{month}", "{2024 + volume}-{month.zero_pad(2)}-01")
    (at_east, at_central) =
      (arrived.has((volume, month, true)), arrived.has((volume, month, false)))
    if not omitted.has(month) { coming.push(name) }
    if at_central { rows.add("cats,{name},central,{on}\n") }
    if at_east {
      rows.add("cats,{name},east,{on}\n")
      held.push(name)
      lacking += replace(edit pending, [])
    } else if at_central or not omitted.has(month) {
      missing.push(name)
      if not held.is_empty() { pending.push(name) }
    }
  }

  with_library(() => {
    _ = ok("publisher slow --name Slow --address There --claim-days 1000")
    _ = ok("title cats --name Cats --publisher slow --grace-days 0")
    _ = ok("unsubscribe birds central east --from 2026-01-01 --to 2026-12-31")
    _ = ok(
      "pattern cats --first 1:{start} --dated 2025-0{start}-01 --frequency monthly --new-volume jan"
        + " --omit {omitted.map(month => days.Month.all[month - 1].name).join(",")}"
    )
    _ = ok("subscribe cats east --from 2025-01-01 --to 2026-12-31")
    _ = ok("subscribe cats central --from 2020-01-01 --to 2020-12-31")
    expect numbers_in(ok("--today 2025-01-01 next cats --count {coming.size}")) == coming

    write_file("post.csv", rows)
    _ = ok("import post.csv")
    expect numbers_in(ok("missing cats")) == missing
    expect numbers_in(ok("claim")) == missing
    statement = statement_in(ok("holdings cats --branch east"), "east")
    (_, gaps) = held_and_lacking(statement)
    expect numbers_in(ok("expand '{statement}'")) == held
    expect numbers_in(ok("expand '{gaps}'")) == lacking
  })
}
