// Compact statements of a set of numbers, such as "v.10-11:no.1-12; v.12:no.1-5,7". A statement
// spells out each volume's numbers, so that it can be expanded without the title's pattern.
import ./numbering { Number }

part proofs/statements

const nothing = "none"

// Both ends are included.
data Range { low: Size, high: Size }

// Consecutive numbers of one volume.
data Run { volume: Size, numbers: Range }

// Consecutive volumes that all have the same numbers.
data Block { volumes: Range, numbers: List<Range> }

// It's only compact if `numbers` is in order.
pub fn statement(numbers: [Number]) -> Text {
  // It expands to exactly these numbers.
  claim every max_size: Size {
    if max_size >= numbers.size { expand(result, max_size) == numbers }
  }

  // So a remark in brackets can follow it.
  claim not result.bytes.has('(')

  found = blocks(by_volume(runs(numbers)))
  if found.is_empty() { return nothing }
  proof statement_splits(found)
  found.map(block => block.text()).join("; ")
}

spec fn Run.includes(self, number: Number) -> Bool {
  number.volume == @volume and @numbers.low <= number.number <= @numbers.high
}

fn runs(numbers: [Number]) -> List<Run> {
  // No number is left out, and no run bridges a gap.
  claim every number: Number {
    numbers.has(number) == result.any(run => run.includes(number))
  }

  claim runs_numbers(result) == numbers
  claim every run in result { run.numbers.is_valid() }

  var found = List<Run>()
  for at, next in numbers {
    invariant every run in found { run.numbers.is_valid() }
    invariant runs_numbers(found) == numbers[..at]

    if edit found.last() is some(run)
        and run.volume == next.volume
        and run.numbers.high + 1 == next.number {
      run.numbers.high = next.number
    } else {
      found.push(Run {
        volume: next.volume,
        numbers: Range { low: next.number, high: next.number },
      })
    }
  }

  found
}

// Returns a block for each volume.
fn by_volume(all_runs: [Run]) -> List<Block> {
  proved require every run in all_runs { run.numbers.is_valid() }
  claim blocks_numbers(result) == runs_numbers(all_runs)
  claim every block in result { block.is_valid() and block.volumes.low == block.volumes.high }

  var found = List<Block>()
  for at, run in all_runs {
    invariant blocks_numbers(found) == runs_numbers(all_runs[..at])
    invariant every block in found { block.is_valid() and block.volumes.low == block.volumes.high }

    if edit found.last() is some(block) and block.volumes.low == run.volume {
      block.numbers.push(run.numbers)
    } else {
      found.push(Block {
        volumes: Range { low: run.volume, high: run.volume },
        numbers: [run.numbers],
      })
    }
  }

  found
}

// Joins neighboring volumes that have the same numbers.
fn blocks(volumes: [Block]) -> List<Block> {
  proved require every block in volumes {
    block.is_valid() and block.volumes.low == block.volumes.high
  }

  claim blocks_numbers(result) == blocks_numbers(volumes)
  claim every block in result { block.is_valid() }

  var found = List<Block>()
  for next in volumes {
    invariant every block in found { block.is_valid() }

    if edit found.last() is some(block) and block.is_continued_by(next.volumes.low, next.numbers) {
      block.volumes.high = next.volumes.low
    } else {
      found.push(next)
    }
  }

  found
}

fn Block.is_continued_by(self, volume: Size, numbers: [Range]) -> Bool {
  @volumes.low > 0 and @volumes.high + 1 == volume and @numbers == numbers
}

fn Range.text(self) -> Text {
  claim result == range_bytes(self)

  if @low == @high { "{@low}" } else { "{@low}-{@high}" }
}

fn Block.text(self) -> Text {
  claim result == block_bytes(self)

  numbers = "no." + @numbers.map(range => range.text()).join(",")
  if @volumes.low == 0 { numbers } else { "v.{@volumes.text()}:{numbers}" }
}

// Returns none if the text isn't a statement, or if it has more than `max_size` numbers.
pub fn expand(text: Str, max_size: Size) -> List<Number>? {
  claim never panics
  claim terminates

  if text == nothing { return List<Number>() }
  numbers_in(try read_blocks(text), max_size)
}

fn numbers_in(found: [Block], max_size: Size) -> List<Number>? {
  claim if (every block in found { block.is_valid() }) and blocks_numbers(found).size <= max_size {
    result is some(listed) and listed == blocks_numbers(found)
  }

  var numbers = List<Number>()
  for at, block in found {
    invariant numbers == blocks_numbers(found[..at])

    if not add_block(edit numbers, block, max_size) { return none }
  }

  numbers
}

// These return false if `numbers` would have more than `max_size`.
fn add_block(edit numbers: List<Number>, block: Block, max_size: Size) -> Bool {
  claim if result { numbers == old numbers + block_numbers(block) }
  claim if block.is_valid() and old numbers.size + block_numbers(block).size <= max_size { result }

  for volume in block.volumes.low..block.volumes.high + 1 {
    invariant numbers == old numbers + volumes_numbers(block.volumes.low, volume, block.numbers)

    proof volumes_prefix(block.volumes.low, volume + 1, block.volumes.high + 1, block.numbers)
    if not add_volume(edit numbers, volume, block.numbers, max_size) { return false }
  }

  true
}

fn add_volume(edit numbers: List<Number>, volume: Size, ranges: [Range], max_size: Size) -> Bool {
  claim if result { numbers == old numbers + volume_numbers(volume, ranges) }
  claim if (every range in ranges { range.is_valid() })
      and old numbers.size + volume_numbers(volume, ranges).size <= max_size {
    result
  }

  for at, range in ranges {
    invariant numbers == old numbers + volume_numbers(volume, ranges[..at])

    if range.high - range.low >= max_size - numbers.size { return false }
    spec before = numbers
    for number in range.low..range.high + 1 {
      invariant numbers == before + consecutive(volume, range.low, number)

      numbers.push(Number { volume, number })
    }
  }

  true
}

fn read_blocks(text: Str) -> List<Block>? {
  claim every written: List<Block> {
    if spells_blocks(text.parts(';'), written) { result is some(read) and read == written }
  }

  var found = List<Block>()
  for part in text.split(';') {
    invariant found.size <= text.parts(';').size
      and _rest.remaining() == text.parts(';')[found.size..]
    invariant every written: List<Block> {
      if spells_blocks(text.parts(';'), written) { found == written[..found.size] }
    }

    found.push(try read_block(part.trim()))
  }

  found
}

fn read_block(text: Str) -> Block? {
  claim every written: Block {
    if written.is_valid() and text == block_bytes(written) { result == written }
  }

  prove every written: Block {
    if written.is_valid() { is_laid_out(written) }
  } by {
    block_splits(written)
  }

  (start, end) = text.cut(':')
  var volumes = Range { low: 0, high: 0 }
  if end is not none {
    volumes = try read_range(try start.strip_prefix("v."))
    if volumes.low == 0 { return none }
  }

  Block { volumes, numbers: try read_ranges(try (end else start).strip_prefix("no.")) }
}

fn read_ranges(text: Str) -> List<Range>? {
  claim every written: List<Range> {
    if spells_ranges(text.parts(','), written) { result is some(read) and read == written }
  }

  var found = List<Range>()
  for part in text.split(',') {
    invariant found.size <= text.parts(',').size
      and _rest.remaining() == text.parts(',')[found.size..]
    invariant every written: List<Range> {
      if spells_ranges(text.parts(','), written) { found == written[..found.size] }
    }

    found.push(try read_range(part))
  }

  found
}

fn read_range(text: Str) -> Range? {
  claim every written: Range {
    if written.is_valid() and text == range_bytes(written) { result == written }
  }

  (start, end) = text.cut('-')
  range = Range { low: try read_size(start), high: try read_size(end else start) }
  if range.low <= range.high { range } else { none }
}

fn read_size(text: Str) -> Size? { Size.of(try text.parse_digits(10)) }
