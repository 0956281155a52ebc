// Finds where strings end. Any number of addresses may lead into one long string, and scanning it
// for each of them would take quadratic time.

import ./bytes { zero_from, zero_within }

// Returns the offset of the first zero from `at` on, or the memory's size if there's none.
pub inline fn string_end(memory: [u8], at: Int) -> Int {
  claim result == zero_from(memory, at) by { zero_within(memory, at, memory.size) }

  at + memory[at..].find_or_end(0)
}

const stretch = 4096

// `ends` has the offset of the first zero from each multiple of `stretch` on, or the bytes' size if
// there's none.
pub type StringIndex { bytes: [u8], ends: List<Size> }

pub fn StringIndex.new(bytes: [u8]) -> StringIndex {
  var ends = List<Size>(), end = bytes.find_or_end(0)
  for index in 0..bytes.size / stretch + 1 {
    start = index * stretch
    if end < start { end = start + bytes[start..].find_or_end(0) }
    ends.push(end)
  }

  StringIndex { bytes, ends }
}

// Returns the string that starts at `at`, having read at most `stretch` of its bytes.
pub inline fn StringIndex.string(self, at: Int) -> [u8] {
  front = @bytes[at..].first_items(stretch)
  size = front.find_or_end(0)
  if size < stretch { front[..size] } else { @bytes[at..@ends[at / stretch + 1]] }
}
