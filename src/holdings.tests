import ./patterns { Pattern }
import ./samples { date, day, deliver, monthly, months, number, title_at }

fn at_east(east: Str, west: Str = "1:1", today: Str = "2026-01-01") -> Text {
  var title = title_at(["east", "west"])
  deliver(edit title, "east", east)
  deliver(edit title, "west", west)
  statements_at(title, ["east"], day(today))[0]
}

test "a combined issue is held as every number that it covers" {
  expect at_east("1:9, 1:6/8, 1:7") == "v.1:no.6-9"
  expect at_east("1:11/2:2") == "v.1:no.11-12; v.2:no.1-2"
}

test "a gap is shown at the end of a volume, at its start, and for a whole one" {
  today = each("2026-01-01", "2024-01-01", "2020-01-01")
  expect at_east("1:1/11, 3:2", today: today)
    == "v.1:no.1-11; v.3:no.2 (lacks v.1:no.12; v.2:no.1-12; v.3:no.1)"
}

test "an issue that wasn't predicted can be a gap" {
  expect at_east("1:12, 2:1", west: "1:13") == "v.1:no.12; v.2:no.1 (lacks v.1:no.13)"
  expect at_east("1:12, 1:15") == "v.1:no.12,15 (lacks v.1:no.13-14)"
}

test "an extra issue is held, even if it comes after a double that spans its number" {
  expect at_east(each("1:12/2:1, 1:13", "1:13, 1:12/2:1")) == "v.1:no.12-13; v.2:no.1"
}

test "an unpredicted double is held as both of its numbers" {
  expect at_east("1:13/14") == "v.1:no.13-14"
  expect at_east("1:14/2:1") == "v.1:no.14; v.2:no.1"
  expect at_east("1:12, 2:1", west: "1:13/14") == "v.1:no.12; v.2:no.1 (lacks v.1:no.13-14)"
}

test "a double across volumes holds the new one from no.1, and no extra before that" {
  expect at_east("1:12/2:1", west: "1:15") == "v.1:no.12; v.2:no.1 (lacks v.1:no.13-15)"
  expect at_east("1:12/2:1", west: "2:0") == "v.1:no.12; v.2:no.1 (lacks v.2:no.0)"
  expect at_east("1:12/2:14") == "v.1:no.12; v.2:no.1-14"
}

fn with_omitted(omits: Str, east: Str) -> Text {
  var title = title_at(["east"])
  title.schedule.patterns[0].omits = months(omits)
  deliver(edit title, "east", east)
  statements_at(title, ["east"], day("2026-01-01"))[0]
}

test with_omitted {
  "jul,aug", "1:6, 1:10" => "v.1:no.6,10 (lacks v.1:no.9)"
  "jul,aug", "1:6/9"     => "v.1:no.6-9"
  "dec", "1:11, 1:14"    => "v.1:no.11,14 (lacks v.1:no.13)"
  "nov,feb", "1:10/2:3"  => "v.1:no.10,12; v.2:no.1,3"
  "jul", "1:6, 9:6, 9:8" => "v.1:no.6; v.9:no.6,8 (lacks v.1:no.8-12; v.2-8:no.1-6,8-12; v.9:no.1-5)"
}

test "a number is omitted only by the pattern that held at the time" {
  var title = title_at(["east"])
  later = Pattern { ..monthly(), first: number("2:1"), date: date("2026-01-01") }
  title.schedule.patterns[0].omits = months("feb")
  title.schedule.patterns.push(Pattern { ..later, omits: months("mar") })
  deliver(edit title, "east", "1:1, 2:4")
  expect statements_at(title, ["east"], day("2026-06-01"))[0]
    == "v.1:no.1; v.2:no.4 (lacks v.1:no.3-12; v.2:no.1-2)"
}
