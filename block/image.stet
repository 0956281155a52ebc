// What a process's startup code finds in its memory. The package's claims are written in these
// terms. They're taken from the System V layout, and so they don't use the code's constants.

import ./bytes { bytes_at, string_at, word_at, zero_from }
import ./layout { Contents, SystemValue }
import ./words { Stack, Word }

// The tables as numbered slots of one word each. Slot 0 has the argument count.
pub spec data Image {
  memory: [u8],
  word: Word,
  base: Int,             // The address of the memory's first byte, which offsets are counted from.
  start: Int,            // The offset of slot 0.
  arguments_end: Int,    // The slot of the zero after the arguments.
  environment_end: Int,  // The slot of the zero after the variables.
  system_end: Int,       // The first slot of the (0, 0) after the system values.
}

// Walks the tables from the stack pointer. `memory` is the bytes just under the top.
pub spec fn walk(memory: [u8], stack: Stack, pointer: Int) -> Image {
  opaque

  claim result.memory == memory and result.word == stack.word
  claim result.base == stack.top - memory.size and result.start == pointer - result.base
  claim result.has_ends()

  word = stack.word
  base = stack.top - memory.size
  start = pointer - base
  arguments_end = 1 + word_at(memory, word, start)
  environment_end = zero_slot(memory, word, start, arguments_end + 1, false)
  system_end = zero_slot(memory, word, start, environment_end + 1, true)
  Image { memory, word, base, start, arguments_end, environment_end, system_end }
}

// There's only one way to read the tables.
pub proof fn is_walked(found: Image, stack: Stack) {
  require found.has_ends(), found.word == stack.word, found.base + found.memory.size == stack.top
  claim walk(found.memory, stack, found.base + found.start) == found
}

spec fn zero_slot(memory: [u8], word: Word, start: Int, slot: Int, by_pairs: Bool) -> Int {
  decreases max(memory.size - start - word.times(slot), 0)
  claim result >= slot and word_at(memory, word, start + word.times(result)) == 0
  claim if by_pairs { (result - slot) % 2 == 0 }
  claim every other in slot..result {
    if not by_pairs or (other - slot) % 2 == 0 {
      word_at(memory, word, start + word.times(other)) != 0
    }
  }

  if word_at(memory, word, start + word.times(slot)) == 0 { return slot }
  zero_slot(memory, word, start, if by_pairs { slot + 2 } else { slot + 1 }, by_pairs)
}

pub spec fn Image.offset(self, slot: Int) -> Int { @start + @word.times(slot) }
pub spec fn Image.tables_end(self) -> Int { @offset(@system_end + 2) }
pub spec fn Image.get(self, slot: Int) -> Int { word_at(@memory, @word, @offset(slot)) }

// The offset that a slot points to.
pub spec fn Image.target(self, slot: Int) -> Int { @get(slot) - @base }

// The count is right, and the other two tables end at their first zero.
pub spec fn Image.has_ends(self) -> Bool {
  0 < @arguments_end < @environment_end < @system_end
    and (@system_end - @environment_end) % 2 == 1
    and @get(0) == @arguments_end - 1
    and @get(@environment_end) == 0
    and @get(@system_end) == 0
    and every slot in @arguments_end + 1..@system_end {
      if slot < @environment_end or (slot - @environment_end) % 2 == 1 { @get(slot) != 0 }
    }
}

pub spec type Kind = number | string | random

// Whether a slot holds an address, and of what.
pub spec fn Image.kind(self, slot: Int) -> Kind {
  if 0 < slot < @environment_end and slot != @arguments_end { return :string }
  if @environment_end < slot < @system_end and (slot - @environment_end) % 2 == 0 {
    if @get(slot - 1) is 15 | 24 | 31 { return :string }
    if @get(slot - 1) == 25 { return :random }
  }

  :number
}

pub spec fn Image.is_variable(self, slot: Int) -> Bool { @arguments_end < slot < @environment_end }
pub spec fn Image.is_address(self, slot: Int) -> Bool { @kind(slot) != :number }

// The offset after what a slot points to. It's past the top if a string has no zero.
pub spec fn Image.value_end(self, slot: Int) -> Int {
  if @kind(slot) == :random { @target(slot) + 16 } else { zero_from(@memory, @target(slot)) + 1 }
}

pub spec fn Image.is_addressable(self) -> Bool {
  @base >= 0 and @word.reaches(@base + @memory.size)
}

// The tables end inside the memory.
pub spec fn Image.has_tables(self) -> Bool {
  @has_ends() and @get(@arguments_end) == 0 and 0 <= @start and @tables_end() <= @memory.size
}

pub spec fn Image.points_inside(self, slot: Int) -> Bool {
  @tables_end() <= @target(slot) and @value_end(slot) <= @memory.size
}

// Every stored address leads to a whole value between the tables and the top.
pub spec fn Image.is_sound(self) -> Bool {
  @is_addressable() and @has_tables() and every slot in 0..@system_end {
    if @is_address(slot) { @points_inside(slot) }
  }
}

// The block reads as having no system values, but there's more than zeros between its variables'
// table and the lowest stored address, or the top if there's none.
pub spec fn Image.may_hide_values(self) -> Bool {
  opaque

  @system_end == @environment_end + 1 and any at in @offset(@system_end)..@memory.size {
    @memory.get(at) != 0 and @is_under_values(at)
  }
}

pub spec fn Image.is_under_values(self, at: Int) -> Bool {
  every slot in 0..@system_end {
    if @is_address(slot) { at < @target(slot) }
  }
}

pub spec fn Image.is_editable(self) -> Bool { @is_sound() and not @may_hide_values() }

pub spec fn Image.has_bad_address(self, address: Int) -> Bool {
  any slot in 0..@system_end {
    @is_address(slot) and @get(slot) == address and not @points_inside(slot)
  }
}

// Two slots lead to some of the same bytes.
pub spec fn Image.shares_bytes(self) -> Bool {
  opaque

  any slot in 0..@system_end {
    any other in 0..@system_end { @overlaps(slot, other) }
  }
}

pub spec fn Image.overlaps(self, slot: Int, other: Int) -> Bool {
  slot != other
    and @is_address(slot)
    and @is_address(other)
    and @target(slot) < @value_end(other)
    and @target(other) < @value_end(slot)
}

// Another slot leads to some of this one's bytes.
pub spec fn Image.is_shared(self, slot: Int) -> Bool {
  any other in 0..@system_end { @overlaps(slot, other) }
}

// The byte at this offset is part of the slot's value.
pub spec fn Image.covers(self, slot: Int, at: Int) -> Bool {
  @is_address(slot) and @target(slot) <= at < @value_end(slot)
}

pub spec fn Image.holds_byte(self, at: Int) -> Bool {
  opaque

  any slot in 0..@system_end { @covers(slot, at) }
}

// A string that's put at this offset would cut a value in two.
pub spec fn Image.is_inside_value(self, at: Int) -> Bool {
  any slot in 0..@system_end { @is_address(slot) and @target(slot) < at < @value_end(slot) }
}

pub proof fn overlap_is_shared(found: Image, slot: Int, other: Int) {
  claim if found.has_ends() and found.overlaps(slot, other) {
    found.shares_bytes() and found.is_shared(slot) and found.is_shared(other)
  }
}

// A value that runs across either end of another shares its bytes.
pub proof fn shares_at_ends(found: Image, slot: Int) {
  require found.is_sound(), found.is_address(slot)
  claim if found.is_inside_value(found.target(slot))
      or found.is_inside_value(found.value_end(slot)) {
    found.is_shared(slot)
  }

  claim if found.is_shared(slot) { found.shares_bytes() }
}

pub proof fn ends_are_boundaries(found: Image) {
  require found.is_sound()
  claim found.data_start() <= found.strings_start() <= found.memory.size
  claim found.data_start() <= found.strings_end() <= found.memory.size
  claim if found.is_inside_value(found.strings_start())
      or found.is_inside_value(found.strings_end()) {
    found.shares_bytes()
  }
}

// The size of the tables and the data, without the padding between them.
pub spec fn Image.used_size(self) -> Int { @tables_end() - @start + @memory.size - @data_start() }

pub spec fn Image.is_aligned(self) -> Bool { (@base + @start) % 16 == 0 }

// With this many more bytes, the block could still start at an aligned address in the memory.
pub spec fn Image.has_room_for(self, more: Int) -> Bool {
  lowest = @base + @memory.size - @used_size() - more
  lowest - lowest.floor_mod(16) >= @base
}

// The offset of the lowest byte that's pointed to, or else of the closing word if that's there.
pub spec fn Image.data_start(self) -> Int {
  opaque

  claim if @is_sound() {
    @tables_end() <= result <= @memory.size and every slot in 0..@system_end {
      if @is_address(slot) { result <= @target(slot) < @memory.size }
    }
  }

  lowest = @lowest_address(@system_end)
  if lowest < u64.max_value() {
    lowest - @base
  } else {
    max(@tables_end(), @memory.size - @word.size)
  }
}

pub spec fn Image.lowest_address(self, slots: Int) -> Int {
  claim 0 <= result <= u64.max_value()
  claim every slot in 0..slots {
    if @is_address(slot) { result <= @get(slot) }
  }

  claim result == u64.max_value()
    or any slot in 0..slots { @is_address(slot) and result == @get(slot) }

  if slots <= 0 { return u64.max_value() }
  others = @lowest_address(slots - 1)
  if @is_address(slots - 1) { min(others, @get(slots - 1)) } else { others }
}

// A slot that points to the start of the data, if there's any address.
pub spec fn Image.lowest_slot(self) -> Int? {
  opaque

  claim if result is some(slot) { @is_address(slot) and @target(slot) == @data_start() }
  claim if result is none and @is_sound() {
    @data_start() == max(@tables_end(), @memory.size - @word.size)
      and every slot in 0..@system_end { not @is_address(slot) }
  } by {
    unfold @data_start()
  }

  range_list(0, @system_end)
    .first_where(slot => @is_address(slot) and @target(slot) == @data_start())
}

pub spec fn Image.string(self, slot: Int) -> [u8] { string_at(@memory, @target(slot)) }

pub spec fn Image.strings(self, first: Int, end: Int) -> [[u8]] {
  opaque

  claim result.size == max(end - first, 0)
  claim every index, string in result { string == @string(first + index) }

  range_list(first, end).map(slot => @string(slot))
}

pub spec fn Image.arguments(self) -> [[u8]] { @strings(1, @arguments_end) }
pub spec fn Image.environment(self) -> [[u8]] { @strings(@arguments_end + 1, @environment_end) }

// There's an argument or a variable. With neither, slots 1 and 2 are the zeros that end the tables.
pub spec fn Image.has_strings(self) -> Bool { @environment_end > 2 }

// The slots of the first and the last argument or variable, if there's any.
pub spec fn Image.first_string(self) -> Int {
  if @arguments_end > 1 { 1 } else { 2 }
}

pub spec fn Image.last_string(self) -> Int {
  if @environment_end > @arguments_end + 1 { @environment_end - 1 } else { @arguments_end - 1 }
}

// The offsets where a launcher and a new variable go.
pub spec fn Image.strings_start(self) -> Int {
  if @has_strings() { @target(@first_string()) } else { @data_start() }
}

pub spec fn Image.strings_end(self) -> Int {
  if @has_strings() { @value_end(@last_string()) } else { @data_start() }
}

// The offset after the highest value, which is where a new tag's bytes go.
pub spec fn Image.values_end(self) -> Int { @highest_end(@system_end) }

spec fn Image.highest_end(self, slots: Int) -> Int {
  opaque

  claim @data_start() <= result and every slot in 0..slots {
    if @is_address(slot) { @value_end(slot) <= result }
  }

  claim result == @data_start()
    or any slot in 0..slots { @is_address(slot) and result == @value_end(slot) }

  if slots <= 0 { return @data_start() }
  others = @highest_end(slots - 1)
  if @is_address(slots - 1) { max(others, @value_end(slots - 1)) } else { others }
}

// A system value as the process sees it. It has a number, or else the bytes that it points to.
pub spec data Entry { tag: Int, number: Int = 0, bytes: [u8]? = none }

pub spec fn Image.entry(self, index: Int) -> Entry {
  slot = @environment_end + 2 + 2 * index
  tag = @get(slot - 1)
  match @kind(slot) {
    :number => Entry { tag, number: @get(slot) }
    :string => Entry { tag, bytes: @string(slot) }
    :random => Entry { tag, bytes: bytes_at(@memory, @target(slot), @target(slot) + 16) }
  }
}

pub spec fn Image.system(self) -> [Entry] {
  opaque

  claim result.size == max((@system_end - @environment_end) / 2, 0)
  claim every index, entry in result { entry == @entry(index) }

  range_list(0, (@system_end - @environment_end) / 2).map(index => @entry(index))
}

pub spec fn entry_of(value: SystemValue) -> Entry {
  match value {
    :number(tag, number) => Entry { tag, number }
    :platform(name) => Entry { tag: 15, bytes: name }
    :base_platform(name) => Entry { tag: 24, bytes: name }
    :random(random) => Entry { tag: 25, bytes: random }
    :executable(path) => Entry { tag: 31, bytes: path }
  }
}

// The block is sound, and the process finds just these contents in it.
pub spec fn Image.holds(self, contents: Contents) -> Bool {
  @is_sound()
    and @arguments() == contents.arguments
    and @environment() == contents.environment
    and @system() == contents.system.map(value => entry_of(value))
}
