import ./samples { label }

fn stated(labels: Str) -> Text {
  statement(labels.words().list().flat_map(text => label(text).printed_numbers()))
}

test "a statement joins what's consecutive, and breaks at every gap" {
  expect stated("") == "none"
  expect stated("101/140 142") == "no.101-140,142"
  expect stated("10:1/12 11:1/12 12:1/5 12:7") == "v.10-11:no.1-12; v.12:no.1-5,7"
  expect stated("10:1/12 12:1/12") == "v.10:no.1-12; v.12:no.1-12"
  expect stated("1:1/12 2:13/24") == "v.1:no.1-12; v.2:no.13-24"
  expect stated("1/3 1:1/3") == "no.1-3; v.1:no.1-3"
}

test "a statement expands to each of its numbers" {
  expect expand("v.3-4:no.1-2,9; v.7:no.5", 7)
      ?.map(number => "{number.volume}:{number.number}")
      .join(" ")
    == "3:1 3:2 3:9 4:1 4:2 4:9 7:5"
}

test "what isn't a statement, or is too long, doesn't expand" {
  text = each(
    "",
    "7",
    "no.",
    "no.3-1",
    "no.1,",
    "v.0:no.1",
    "v.1:no.1;",
    "no.1-7",
    "v.1-999999999:no.1-6",
  )
  expect expand(text, 6) is none
}

type Small = Int where 0 <= it <= 4

test "any set of numbers has a statement" (pairs: List<(Small, Small)>) {
  numbers = Set.of(pairs.map(((volume, number)) => Number { volume, number })).keys().sorted()
  expect expand(statement(numbers), 25) == numbers
}

test "no text makes expanding panic" (text: Text) { _ = expand(text, 1000) }
