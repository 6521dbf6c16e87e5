// The numbers that are printed on a magazine's cover.
import bytes { Bytes }

// Six digits are more than any magazine has needed, so a longer number is a typing mistake.
pub const max_typed_number = 999_999

// One number of a magazine. A magazine that has no volumes is all in volume 0.
pub data Number { volume: Size, number: Size }

pub Number is Ordered
pub Number is Bytes

pub Number is Shown {
  fn text(self) -> Text {
    if @volume == 0 { "no.{@number}" } else { "v.{@volume}:no.{@number}" }
  }
}

// Whether the numbers are in order, with no repeats.
pub spec fn is_ascending(numbers: [Number]) -> Bool {
  every later in 0..numbers.size {
    every earlier in 0..later { numbers[earlier] < numbers[later] }
  }
}

// What one physical issue is called. A combined issue runs from one number to a later one.
pub data Label { first: Number, last: Number }

// There's a label in every saved arrival, and numbers are quicker to read back than its text.
pub Label is StandIn {
  fn stand_in(self) -> (Size, Size, Size, Size) {
    (@first.volume, @first.number, @last.volume, @last.number)
  }

  fn from_stand_in(take parts: (Size, Size, Size, Size)) -> Label? {
    Label {
      first: Number { volume: parts.0, number: parts.1 },
      last: Number { volume: parts.2, number: parts.3 },
    }
  }
}

pub fn Label.single(number: Number) -> Label { Label { first: number, last: number } }

pub fn Label.is_combined(self) -> Bool { @first != @last }

// Whether a number sorts between its ends. `includes` says whether it's in the issue.
pub fn Label.covers(self, number: Number) -> Bool {
  // Within a volume, it covers both of its ends, all that's between them and nothing else.
  claim if @first.volume == @last.volume {
    result == (number.volume == @first.volume and @first.number <= number.number <= @last.number)
  }

  // Across two, it covers the rest of the old volume and the start of the new one.
  claim if @last.volume == @first.volume + 1 {
    result
      == ((number.volume == @first.volume and number.number >= @first.number)
        or (number.volume == @last.volume and number.number <= @last.number))
  }

  @first <= number and number <= @last
}

// Whether the label alone shows that it covers a number. If it spans two volumes, only the pattern
// can say what lies between its ends.
pub fn Label.prints(self, number: Number) -> Bool {
  // Both of its ends are on it, and in one volume so is all that's between them.
  claim if @first <= @last and (number == @first or number == @last) { result }
  claim if @first.volume == @last.volume { result == @covers(number) }

  @covers(number) and (@first.volume == @last.volume or number == @first or number == @last)
}

// Whether a number is in this issue. An extra is one that the title's pattern doesn't predict.
pub fn Label.includes(self, number: Number, is_extra: Bool) -> Bool {
  // It has all that's on its cover and every predicted number between its ends, and nothing
  // outside them.
  claim if @prints(number) or (@covers(number) and not is_extra) { result }
  claim if result { @covers(number) }

  // Across two volumes, an extra at the end of the old one, or a no.0, is an issue of its own.
  claim if is_extra and @covers(number) and not @prints(number) {
    result == (number.volume == @last.volume and number.number > 0)
  }

  is_in_new_volume = number.volume == @last.volume and number.number > 0
  @prints(number) or (@covers(number) and (not is_extra or is_in_new_volume))
}

pub fn Label.printed_numbers(self) -> List<Number> {
  claim every number: Number { result.has(number) == @prints(number) }
  claim is_ascending(result)

  if @last < @first { return [] }
  if @first.volume != @last.volume { return [@first, @last] }
  var numbers = List<Number>()
  for number in @first.number..@last.number + 1 { numbers.push(Number { ..@first, number }) }

  numbers
}

pub Label is Shown {
  fn text(self) -> Text {
    if not @is_combined() { return "{@first}" }
    if @first.volume == @last.volume { "{@first}/{@last.number}" } else { "{@first}/{@last}" }
  }
}

pub Label is FromText {
  misfit = "has to be an issue, such as 12:7, 12:7/8, 12:12/13:1 or 345"

  fn read(text: Str) -> Label? {
    (start, end) = text.cut('/')
    first = try read_number(start, 0)
    last = try read_number(end else start, first.volume)
    is_next_volume = first.volume > 0 and last.volume == first.volume + 1
    if last < first or not (last.volume == first.volume or is_next_volume) { return none }
    Label { first, last }
  }
}

// Reads "v.12:no.7" or "12:7". Without a volume, as in "no.7" or "7", it's in `default_volume`.
fn read_number(text: Str, default_volume: Size) -> Number? {
  (start, end) = text.cut(':')
  number = try read_digits((end else start).trim_prefix("no."))
  if end is none { return Number { volume: default_volume, number } }
  volume = try read_digits(start.trim_prefix("v."))
  if volume == 0 { none } else { Number { volume, number } }
}

fn read_digits(text: Str) -> Size? {
  number = try text.parse_digits(10)
  if number > max_typed_number { none } else { Size.of(number) }
}
