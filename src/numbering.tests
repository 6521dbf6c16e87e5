fn reread(text: Str) -> Text {
  if Label.read(text) is some(label) { "{label}" } else { "refused" }
}

test "an issue is typed in short or in full" {
  expect reread("12:7") == "v.12:no.7"
  expect reread("v.12:no.7") == "v.12:no.7"
  expect reread("12:7/8") == "v.12:no.7/8"
  expect reread("12:7/7") == "v.12:no.7"
  expect reread("12:12/13:1") == "v.12:no.12/v.13:no.1"
  expect reread("345") == "no.345"
  expect reread("no.345/347") == "no.345/347"
}

test "a mistyped issue is refused" {
  text = each(
    "",
    "12:",
    ":7",
    "0:7",
    "12:8/7",
    "12:7/",
    "12:7/8/9",
    "-7",
    "12:12/14:1",
    "7/1:1",
    "1000000",
    "99999999999999999999",
    "12:7 ",
  )
  expect reread(text) == "refused"
}

test "a label reads back as it's printed" (volume: u8, number: u16, more: u8, turns: Bool) {
  first = Number { volume, number }
  last = if turns and volume > 0 {
    Number { volume: Int(volume) + 1, number: more }
  } else {
    Number { volume, number: Int(number) + more }
  }

  label = Label { first, last }
  expect Label.read("{label}") == label
}
