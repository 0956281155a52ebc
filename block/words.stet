// The arithmetic of words, addresses and alignment.

import ./bytes { differs_only, has_string, word_at }
import ./problem { Problem, Shortage }

pub const alignment = 16

pub table Word | size: Size | max_value: u64 {
  bits32       | 4          | 0xffff_ffff
  bits64       | 8          | 0xffff_ffff_ffff_ffff
}

// The size of some words. The prover does better with this than with a product of two unknowns.
pub spec fn Word.times(self, count: Int) -> Int {
  claim result == count * @size

  if self == :bits32 { 4 * count } else { 8 * count }
}

pub data Stack {
  word: Word,
  top: u64,  // The address just past the block's last byte. It needn't be aligned.
}

// Whether a stack can have this top.
pub spec fn Word.reaches(self, top: Int) -> Bool {
  if self == :bits32 { top <= 1 << 32 } else { top < 1 << 64 }
}

pub spec fn Stack.is_addressable(self) -> Bool { @word.reaches(@top) }

pub fn check_top(stack: Stack) fails Problem {
  if stack.word == :bits32 and stack.top > 1 << 32 { fail :top_too_high }
}

// Returns how many of the `limit` bytes under the top a block can use, as none lie below address 0.
pub fn room(stack: Stack, limit: Size) -> Size fails Problem {
  check_top(stack)
  Int(min(u64(limit), stack.top))
}

// Returns the size of a block that holds `size` bytes, once it's padded down to an aligned address.
pub fn padded_size(stack: Stack, size: Int) -> Int {
  require 0 <= size <= Int.max_value() - alignment
  claim size <= result < size + 16 and (stack.top - result) % 16 == 0

  size + (Int(stack.top % alignment) - size).floor_mod(alignment)
}

// Returns the padded size, if there's room for it.
pub fn fit(stack: Stack, size: Int, available: Size) -> Size fails Problem {
  require 0 <= size <= Int.max_value() - alignment

  needed = padded_size(stack, size)
  if needed > available { fail :no_room(Shortage { needed, available }) }
  needed
}

pub inline fn load_word(memory: [u8], word: Word, at: Int) -> u64 {
  proved require 0 <= at <= memory.size - word.size
  claim result == word_at(memory, word, at)

  match word {
    :bits32 => u64(memory.load_le32(at))
    :bits64 => memory.load_le64(at)
  }
}

pub inline fn store_word(edit memory: [u8], word: Word, at: Int, value: u64) {
  proved require 0 <= at <= memory.size - word.size and value <= word.max_value
  claim differs_only(old memory, memory, at, at + word.size)
  claim word_at(memory, word, at) == value

  match word {
    :bits32 => memory.store_le32(at, u32(value))
    :bits64 => memory.store_le64(at, value)
  }
}

// Writes a string and the zero that ends it, and returns the offset after them.
pub inline fn store_string(edit memory: [u8], at: Int, string: [u8]) -> Int {
  proved require 0 <= at < memory.size - string.size
  claim result == at + string.size + 1 and differs_only(old memory, memory, at, result)
  claim if not string.has(0) { has_string(memory, at, string) }

  end = at + string.size
  memory[at..end].copy_from(string)
  memory[end] = 0
  end + 1
}
