// What the claims mean by the word or the string at an offset, and when an edit leaves those alone.

import ./words { Word }

// A word that isn't inside the memory reads as 0.
pub spec fn word_at(memory: [u8], word: Word, at: Int) -> Int {
  opaque

  claim 0 <= result <= word.max_value
  claim if at < 0 or at + word.size > memory.size { result == 0 }

  if at < 0 or at + word.size > memory.size { 0 } else { little_endian(memory[at..at + word.size]) }
}

// The offset of the first zero from `at` on, or the memory's size if there's none.
pub spec fn zero_from(memory: [u8], at: Int) -> Int {
  opaque

  claim 0 <= result <= memory.size and min(at, memory.size) <= result
  claim if result < memory.size { at >= 0 and memory[result] == 0 }

  if 0 <= at <= memory.size { at + memory[at..].find_or_end(0) } else { memory.size }
}

pub spec fn bytes_at(memory: [u8], start: Int, end: Int) -> [u8] {
  if 0 <= start <= end <= memory.size { memory[start..end] } else { [] }
}

pub spec fn string_at(memory: [u8], at: Int) -> [u8] { bytes_at(memory, at, zero_from(memory, at)) }

// A string that starts later ends no sooner, and one that starts inside another ends with it.
pub proof fn ends_in_order(memory: [u8], lower: Int, higher: Int) {
  claim if 0 <= lower <= higher { zero_from(memory, lower) <= zero_from(memory, higher) }
  claim if 0 <= lower <= higher <= zero_from(memory, lower) {
    zero_from(memory, lower) == zero_from(memory, higher)
  }
}

// The bytes of `before` from `start` to `end` are in `after` too, `shift` bytes higher.
pub spec fn is_moved(before: [u8], after: [u8], start: Int, end: Int, shift: Int) -> Bool {
  0 <= start
    and end <= before.size
    and 0 <= start + shift
    and end + shift <= after.size
    and every at in start..end { after[at + shift] == before[at] }
}

pub proof fn same_word(word: Word, before: [u8], from: Int, after: [u8], to: Int) {
  require is_moved(before, after, from, from + word.size, to - from)
  claim word_at(after, word, to) == word_at(before, word, from)
}

pub spec fn differs_only(before: [u8], after: [u8], start: Int, end: Int) -> Bool {
  after.size == before.size
    and every at in 0..after.size { start <= at < end or after[at] == before[at] }
}

pub proof fn other_word(word: Word, before: [u8], after: [u8], start: Int, end: Int, at: Int) {
  require differs_only(before, after, start, end), at + word.size <= start or end <= at
  claim word_at(after, word, at) == word_at(before, word, at)
}

pub spec fn has_string(memory: [u8], at: Int, string: [u8]) -> Bool {
  appears_at(memory, string, at) and memory.get(at + string.size) == 0 and not string.has(0)
}
