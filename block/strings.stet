// Finds where strings end. Any number of addresses may lead into one long string, and scanning it
// for each of them would take quadratic time.

import ./bytes { string_at, zero_from }

// Returns the offset of the first zero from `at` on, or the memory's size if there's none.
pub inline fn string_end(memory: [u8], at: Int) -> Int {
  proved require 0 <= at <= memory.size
  claim result == zero_from(memory, at)

  at + memory[at..].find_or_end(0)
}

const stretch = 4096

// Covers the memory from `start` on. `ends` has a string's end for each `stretch` bytes of that.
pub type StringIndex { pub readonly memory: [u8], pub readonly start: Size, ends: List<Size> }
  claim @start <= @memory.size and @ends.size == (@memory.size - @start) / stretch + 1
  claim every index, end in @ends { end == zero_from(@memory, @start + index * stretch) }

pub fn StringIndex.new(memory: [u8], start: Size) -> StringIndex {
  require start <= memory.size
  claim result.memory == memory and result.start == start

  var ends = List<Size>(), end = string_end(memory, start)
  for index in 0..(memory.size - start) / stretch + 1 {
    invariant ends.size == index and end == zero_from(memory, start + max(index - 1, 0) * stretch)

    at = start + index * stretch
    if end < at { end = string_end(memory, at) }
    ends.push(end)
  }

  StringIndex { memory, start, ends }
}

// Returns the string that starts at `at`, having read at most `stretch` of its bytes.
pub inline fn StringIndex.string(self, at: Int) -> [u8] {
  proved require @start <= at <= @memory.size
  claim result == string_at(@memory, at)

  front = @memory[at..].first_items(stretch)
  size = front.find_or_end(0)
  if size < stretch { return front[..size] }

  next = (at - @start) / stretch + 1
  @memory[at..@ends[next]]
}
