import ./history { History }
import ./samples { day, deliver, label, title_at }
import ./titles { Title }

fn copies_of(title: Title) -> List<FirstCopy> { History.of(title, day("2026-01-01")).first_copies }

test "a double counts once, even if it's entered both ways on the day that it came" {
  var title = title_at(["east", "west"])
  deliver(edit title, "east", "1:7 2025-07-03, 1:8 2025-07-03")
  deliver(edit title, "west", "1:7/8 2025-07-03")
  expect copies_of(title).map(first => first.label) == [label("1:7/8")]
}

fn replacements(arrivals: Str) -> Text {
  var title = title_at(["east"])
  deliver(edit title, "east", arrivals)
  copies_of(title)
    .filter(first => first.timing is :replacement(_))
    .map(first => "{first.label}")
    .join(" ")
}

test replacements {
  "1:1 2025-03-06, 1:2 2025-03-06, 1:3 2025-03-05"   => "v.1:no.1 v.1:no.2"
  "1:1 2025-03-05, 1:2 2025-03-05, 1:3 2025-03-05"   => ""
  "1:1 2025-03-06, 1:3"                              => ""
  "1:2 2025-02-05, 1:8 2025-01-31"                   => "v.1:no.2"
  "1:2 2025-02-05, 1:8 2025-01-30"                   => ""
  "1:7/8 2025-07-05, 1:8 2025-07-03"                 => ""
  "1:9 2025-10-20, 1:13 2025-10-05, 1:11 2025-11-05" => "v.1:no.9"
  "1:13 2025-12-20, 1:14 2025-12-10"                 => "v.1:no.13"
}
