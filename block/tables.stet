// Finds and checks the tables of an existing block. The process may have written to its memory, so
// nothing there is trusted.

import ./layout { Contents, SystemValue, holds_address }
import ./problem { Problem }
import ./strings { StringIndex }
import ./words { Stack, Word, load_word }

// The tables as numbered slots of one word each. Slot 0 has the argument count.
pub data Tables {
  memory: [u8],  // This is borrowed, so it can't change after it was checked.
  word: Word,
  base: u64,              // The address of the memory's first byte, which offsets are counted from.
  start: Size,            // The offset of slot 0.
  arguments_end: Size,    // The slot of the zero after the arguments.
  environment_end: Size,  // The slot of the zero after the variables.
  system_end: Size,       // The first slot of the (0, 0) after the system values.
  data_start: Size,       // The offset of the lowest byte that any slot points to.
  arguments: Extremes,
}

// Checks that the tables end inside the memory, and that every address in them leads to a whole
// string or value between their end and the top.
pub fn scan(memory: [u8], stack: Stack, pointer: u64) -> Tables fails Problem {
  require memory.size <= stack.top

  word = stack.word
  base = stack.top - u64(memory.size)
  if not (base <= pointer <= stack.top) { fail :bad_stack_pointer }
  start = Int(pointer - base)
  block = memory[start..]
  slots = block.size / word.size

  if slots == 0 or slot(block, word, 0) >= u64(slots - 1) { fail :broken_tables }
  arguments_end = 1 + Int(slot(block, word, 0))
  if slot(block, word, arguments_end) != 0 { fail :broken_tables }

  arguments = extremes_of(block[word.size..arguments_end * word.size], word)
  var strings = copy arguments, randoms = Extremes {}

  var environment_end = arguments_end + 1
  loop {
    if environment_end >= slots { fail :broken_tables }
    address = slot(block, word, environment_end)
    if address == 0 { break }
    strings.add(address)
    environment_end += 1
  }

  var system_end = environment_end + 1
  loop {
    if system_end + 2 > slots { fail :broken_tables }
    tag = slot(block, word, system_end)
    if tag == layout.end_tag { break }
    value = slot(block, word, system_end + 1)
    if tag == layout.random_tag {
      randoms.add(value)
    } else if holds_address(tag) {
      strings.add(value)
    }

    system_end += 2
  }

  // If the highest string ends inside the block, so do all the others.
  if strings.has_any {
    if not (pointer <= strings.highest < stack.top
        and block[Int(strings.highest - pointer)..].has(0)) {
      fail :bad_address(strings.highest)
    }
  }

  if randoms.has_any and randoms.highest > stack.top - layout.random_size {
    fail :bad_address(randoms.highest)
  }

  tables_end = start + (system_end + 2) * word.size
  data_start = if strings.has_any or randoms.has_any {
    lowest = min(strings.lowest, randoms.lowest)
    if lowest < base + u64(tables_end) { fail :bad_address(lowest) }
    Int(lowest - base)
  } else {
    max(tables_end, memory.size - word.size)  // The only data is the closing word, if that's there.
  }

  Tables {
    memory,
    word,
    base,
    start,
    arguments_end,
    environment_end,
    system_end,
    data_start,
    arguments,
  }
}

// The lowest and highest of some addresses, which are all that need checking.
pub data Extremes { has_any: Bool = false, lowest: u64 = u64.max_value(), highest: u64 = 0 }

inline fn Extremes.add(edit self, address: u64) {
  @has_any = true
  @lowest = min(@lowest, address)
  @highest = max(@highest, address)
}

// A table of arguments can be very long, so each word size has a loop that can be vectorized.
simd fn extremes_of(slots: [u8], word: Word) -> Extremes {
  var lowest = u64.max_value(), highest = u64(0)
  match word {
    :bits32 => for index in 0..slots.size / 4 {
      address = u64(slots.load_le32(4 * index))
      (lowest, highest) = (min(lowest, address), max(highest, address))
    }
    :bits64 => for index in 0..slots.size / 8 {
      address = slots.load_le64(8 * index)
      (lowest, highest) = (min(lowest, address), max(highest, address))
    }
  }

  Extremes { has_any: not slots.is_empty(), lowest, highest }
}

inline fn slot(block: [u8], word: Word, index: Int) -> u64 {
  load_word(block, word, index * word.size)
}

pub inline fn Tables.offset(self, index: Int) -> Int { @start + index * @word.size }

pub inline fn Tables.get(self, index: Int) -> u64 { load_word(@memory, @word, @offset(index)) }

// Returns the offset that a slot points to.
pub inline fn Tables.target(self, index: Int) -> Int { Int(@get(index) - @base) }

// Returns the offset of the first argument or variable, or where one would go.
pub fn Tables.strings_start(self) -> Int {
  first = if @arguments_end > 1 { 1 } else { @arguments_end + 1 }
  if first == @environment_end { @data_start } else { @target(first) }
}

// Returns the offset after the last variable or argument, where another variable would go.
pub fn Tables.strings_end(self) -> Int {
  has_variables = @environment_end > @arguments_end + 1
  last = if has_variables { @environment_end - 1 } else { @arguments_end - 1 }
  if last == 0 { return @data_start }
  @target(last) + @memory[@target(last)..].find_or_end(0) + 1
}

pub fn Tables.contents(self) -> Contents {
  strings = StringIndex(@memory[@data_start..])
  var found = Contents {}
  for index in 1..@arguments_end { found.arguments.push(@string(strings, index)) }
  for index in @arguments_end + 1..@environment_end {
    found.environment.push(@string(strings, index))
  }

  for index in @environment_end + 1..@system_end by 2 {
    found.system.push(@system_value(strings, index))
  }

  found
}

inline fn Tables.string(self, strings: StringIndex, index: Int) -> [u8] {
  from strings

  strings.string(@target(index) - @data_start)
}

fn Tables.system_value(self, strings: StringIndex, index: Int) -> SystemValue {
  from strings

  tag = @get(index)
  match tag {
    layout.platform_tag => :platform(@string(strings, index + 1))
    layout.base_platform_tag => :base_platform(@string(strings, index + 1))
    layout.executable_tag => :executable(@string(strings, index + 1))
    layout.random_tag => {
      var bytes = [u8(0); layout.random_size]
      bytes.copy_from(@memory[@target(index + 1)..][..layout.random_size])
      :random(bytes)
    }
    else => :number(tag, @get(index + 1))
  }
}
