// Compact statements of a set of numbers, such as "v.10-11:no.1-12; v.12:no.1-5,7". A statement
// spells out each volume's numbers, so that it can be expanded without the title's pattern.
import ./numbering { Number }

const nothing = "none"

// Both ends are included.
data Range { low: Size, high: Size }

// Consecutive numbers of one volume.
data Run { volume: Size, numbers: Range }

// Consecutive volumes that all have the same numbers.
data Block { volumes: Range, numbers: List<Range> }

// `numbers` has to be in order, with no repeats.
pub fn statement(numbers: [Number]) -> Text {
  claim expand(result, numbers.size) is some(expanded) and expanded == numbers

  parts = blocks(runs(numbers)).map(block => block.text())
  text: Text = if parts.is_empty() { nothing } else { parts.join("; ") }
  if not (expand(text, numbers.size) is some(expanded) and expanded == numbers) {
    panic("a statement doesn't expand to its issues")
  }

  text
}

spec fn Run.includes(self, number: Number) -> Bool {
  number.volume == @volume and @numbers.low <= number.number <= @numbers.high
}

fn runs(numbers: [Number]) -> List<Run> {
  // No number is left out, and no run bridges a gap.
  claim every number: Number {
    numbers.has(number) == result.any(run => run.includes(number))
  }

  var found = List<Run>()
  for next in numbers {
    invariant every run in found { run.numbers.low <= run.numbers.high }

    if edit found.last() is some(run)
        and run.volume == next.volume
        and run.numbers.high + 1 == next.number {
      run.numbers.high = next.number
    } else {
      found.push(Run {
        volume: next.volume,
        numbers: Range { low: next.number, high: next.number },
      })
    }
  }

  found
}

fn blocks(all_runs: [Run]) -> List<Block> {
  var found = List<Block>()
  for volume, its_runs in all_runs.group_by(run => run.volume) {
    numbers = its_runs.map(run => run.numbers)
    if edit found.last() is some(block) and block.is_continued_by(volume, numbers) {
      block.volumes.high = volume
    } else {
      found.push(Block { volumes: Range { low: volume, high: volume }, numbers })
    }
  }

  found
}

fn Block.is_continued_by(self, volume: Size, numbers: [Range]) -> Bool {
  @volumes.low > 0 and @volumes.high + 1 == volume and @numbers == numbers
}

fn Range.text(self) -> Text {
  if @low == @high { "{@low}" } else { "{@low}-{@high}" }
}

fn Block.text(self) -> Text {
  numbers = "no." + @numbers.map(range => range.text()).join(",")
  if @volumes.low == 0 { numbers } else { "v.{@volumes.text()}:{numbers}" }
}

// Returns none if the text isn't a statement, or if it has more than `max_size` numbers.
pub fn expand(text: Str, max_size: Int) -> List<Number>? {
  var numbers = List<Number>()
  if text == nothing { return numbers }
  for part in text.split(';') {
    block = try read_block(part.trim())
    for volume in block.volumes.low..=block.volumes.high {
      for range in block.numbers {
        if range.high - range.low >= max_size - numbers.size { return none }
        for number in range.low..=range.high { numbers.push(Number { volume, number }) }
      }
    }
  }

  numbers
}

fn read_block(text: Str) -> Block? {
  (start, end) = text.cut(':')
  var block = Block { volumes: Range { low: 0, high: 0 }, numbers: [] }
  if end is not none {
    block.volumes = try read_range(try start.strip_prefix("v."))
    if block.volumes.low == 0 { return none }
  }

  for range in (try (end else start).strip_prefix("no.")).split(',') {
    block.numbers.push(try read_range(range))
  }

  block
}

fn read_range(text: Str) -> Range? {
  (start, end) = text.cut('-')
  range = Range { low: try read_size(start), high: try read_size(end else start) }
  if range.low <= range.high { range } else { none }
}

fn read_size(text: Str) -> Size? { Size.of(try text.parse_digits(10)) }
