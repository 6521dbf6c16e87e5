import ./samples { day, deliver, title_at }
import ./titles { Title }

fn described(title: Title, since: Str, until: Str) -> List<Text> {
  awaited(History.of(title, day(until)), day(since), day(until)).map(each => {
    "{each.dating.number} {days.date(each.dating.dated)} {days.date(each.expected)} {each.cause.text}"
  })
}

test "the other branches tell a lost copy from a skipped issue and a late printing" {
  var title = title_at(["east", "west"])
  deliver(edit title, "east", "1:1 2025-01-06, 1:3 2025-03-20")
  expect described(title, "2025-02-01", "2025-04-01") == [
    "v.1:no.2 2025-02-01 2025-02-06 skipped",
    "v.1:no.3 2025-03-01 2025-03-20 lost copy",
    "v.1:no.4 2025-04-01 2025-04-06 late printing",
  ]
}

test "a branch that hasn't paid for an issue is no evidence of a late printing" {
  var title = title_at(["east", "west"])
  title.subscription("west").paid = []
  expect described(title, "2025-01-01", "2025-01-01") == ["v.1:no.1 2025-01-01 2025-01-01 overdue"]
}

test "an extra issue at one branch is awaited at the others" {
  var title = title_at(["east", "west"])
  deliver(edit title, "east", "1:13 2026-01-04")
  expect described(title, "2025-12-02", "2025-12-31")
    == ["v.1:no.13 2025-12-31 2026-01-04 lost copy"]
}

fn dates_of_extra(east: Str, west: Str) -> List<Text> {
  var title = title_at(["east", "west"])
  deliver(edit title, "east", east)
  deliver(edit title, "west", west)
  awaited(History.of(title, day("2026-06-01")), days.earliest, days.latest)
    .filter(each => each.dating.number.number > 12)
    .map(
      each => "{each.dating.number} {days.date(each.dating.dated)} {days.date(each.dating.dated_by)}"
    )
}

test dates_of_extra {
  "1:13 2025-06-01", "1:13"               => ["v.1:no.13 2025-06-01 2025-12-01"]
  "1:13 2025-12-15", "1:13 2026-02-01"    => ["v.1:no.13 2025-12-15 2025-12-15"]
  "1:13 2026-01-04", "1:1"                => ["v.1:no.13 2025-12-31 2026-01-04"]
  "1:13 2025-12-15", "1:12/13 2026-02-01" => ["v.1:no.13 2025-12-15 2025-12-15"]
  "1:13", "1:1"                           => []
}
