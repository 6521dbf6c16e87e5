// Why a statement expands to its numbers: what its parts stand for, and how they're spelled.
part of statements

spec fn Range.is_valid(self) -> Bool { @low <= @high }

spec fn Block.is_valid(self) -> Bool {
  @volumes.is_valid()
    and (@volumes.low > 0 or @volumes.high == 0)
    and @numbers.size > 0
    and every range in @numbers { range.is_valid() }
}

// The numbers of a volume from `low` up to `end`, which is left out.
spec fn consecutive(volume: Size, low: Size, end: Int) -> [Number] {
  decreases end - low
  claim result.size <= max(end - low, 0)
  claim if Size.of(end - 1) is not none { result.size == max(end - low, 0) }

  if end <= low { return [] }
  number = Size.of(end - 1) else return []
  consecutive(volume, low, end - 1) + [Number { volume, number }]
}

spec fn volume_numbers(volume: Size, ranges: [Range]) -> [Number] {
  last = ranges.last() else return []
  volume_numbers(volume, ranges[..ranges.size - 1]) + consecutive(volume, last.low, last.high + 1)
}

// The same ranges in each volume from `low` up to `end`, which is left out.
spec fn volumes_numbers(low: Size, end: Int, ranges: [Range]) -> [Number] {
  decreases end - low

  if end <= low { return [] }
  volume = Size.of(end - 1) else return []
  volumes_numbers(low, end - 1, ranges) + volume_numbers(volume, ranges)
}

spec fn block_numbers(block: Block) -> [Number] {
  volumes_numbers(block.volumes.low, block.volumes.high + 1, block.numbers)
}

spec fn blocks_numbers(all: [Block]) -> [Number] {
  last = all.last() else return []
  blocks_numbers(all[..all.size - 1]) + block_numbers(last)
}

spec fn runs_numbers(all: [Run]) -> [Number] {
  last = all.last() else return []
  runs_numbers(all[..all.size - 1])
    + consecutive(last.volume, last.numbers.low, last.numbers.high + 1)
}

// A part of a block has no more numbers than the whole, so `expand` doesn't give up early.
proof fn volumes_prefix(low: Size, middle: Int, end: Int, ranges: [Range]) {
  require middle <= end, Size.of(end - 1) is not none
  claim volumes_numbers(low, middle, ranges).size <= volumes_numbers(low, end, ranges).size
}

spec fn range_bytes(range: Range) -> [u8] {
  claim every byte in result { '0' <= byte <= '9' or byte == '-' }
  claim result.size > 0

  if range.low == range.high {
    decimal(range.low)
  } else {
    decimal(range.low) + "-" + decimal(range.high)
  }
}

spec fn ranges_bytes(ranges: [Range]) -> [u8] { ranges.map(range => range_bytes(range)).join(",") }

spec fn block_bytes(block: Block) -> [u8] {
  numbers = "no." + ranges_bytes(block.numbers)
  if block.volumes.low == 0 { numbers } else { "v." + range_bytes(block.volumes) + ":" + numbers }
}

spec fn blocks_bytes(all: [Block]) -> [u8] { all.map(block => block_bytes(block)).join("; ") }

spec fn spells_ranges(parts: [List<u8>], ranges: [Range]) -> Bool {
  parts.size == ranges.size
    and every at, range in ranges { range.is_valid() and parts[at] == range_bytes(range) }
}

spec fn spells_blocks(parts: [List<u8>], all: [Block]) -> Bool {
  parts.size == all.size
    and every at, block in all { block.is_valid() and parts[at].trim() == block_bytes(block) }
}

proof fn ranges_split(ranges: [Range]) {
  require ranges.size > 0, every range in ranges { range.is_valid() }
  claim spells_ranges(ranges_bytes(ranges).parts(','), ranges)
  claim every byte in ranges_bytes(ranges) { '0' <= byte <= '9' or byte == '-' or byte == ',' }

  (earlier, last) = (ranges[..ranges.size - 1], ranges[ranges.size - 1])
  if earlier.size > 0 { ranges_split(earlier) }
}

spec fn is_laid_out(block: Block) -> Bool {
  (start, end) = block_bytes(block).cut(':')
  numbers = "no." + ranges_bytes(block.numbers)
  spells_ranges(ranges_bytes(block.numbers).parts(','), block.numbers)
    and if block.volumes.low == 0 {
      start == numbers and end is none
    } else {
      start == "v." + range_bytes(block.volumes) and end == some(numbers)
    }
}

proof fn block_splits(block: Block) {
  require block.is_valid()
  claim is_laid_out(block)
  claim every byte in block_bytes(block) { byte > '(' and byte != ';' }

  ranges_split(block.numbers)
  numbers = "no." + ranges_bytes(block.numbers)
  cut_join("v." + range_bytes(block.volumes), ':', numbers)
}

proof fn word_trims(word: [u8]) {
  require word.size > 0, every byte in word { byte > '(' }
  claim word.trim() == word and (" " + word).trim() == word
}

proof fn statement_splits(all: [Block]) {
  require all.size > 0, every block in all { block.is_valid() }
  claim spells_blocks(blocks_bytes(all).parts(';'), all)
  claim blocks_bytes(all) != nothing
  claim not blocks_bytes(all).has('(')

  (earlier, last) = (all[..all.size - 1], all[all.size - 1])
  block_splits(last)
  word_trims(block_bytes(last))
  parts_one(block_bytes(last), ';')
  if earlier.size > 0 {
    statement_splits(earlier)
    prove blocks_bytes(all) == blocks_bytes(earlier) + [';'] + (" " + block_bytes(last))
    parts_join(blocks_bytes(earlier), ';', " " + block_bytes(last))
  }
}
