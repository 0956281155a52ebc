// Finds where strings end. Any number of addresses may lead into one long string, and scanning it
// for each of them would take quadratic time.

import ./bytes { bytes_at, string_at, zero_from }

// Returns the offset of the first zero from `at` on, or the memory's size if there's none.
pub inline fn string_end(memory: [u8], at: Int) -> Int {
  proved require 0 <= at <= memory.size
  claim result == zero_from(memory, at)

  at + memory[at..].find_or_end(0)
}

pub const stretch = 4096

// Covers the memory from `start` on, as strings that each end at the byte `stop`. `ends` has a
// string's end for each `stretch` bytes of that.
pub type StringIndex {
  pub readonly memory: [u8],
  pub readonly start: Size,
  pub readonly stop: u8,
  ends: List<Size>,
}
  claim @start <= @memory.size and @ends.size == (@memory.size - @start) / stretch + 1
  claim every index, end in @ends { end == stop_from(@memory, @start + index * stretch, @stop) }

// The offset of the first `stop` from `at` on, or the memory's size if there's none.
spec fn stop_from(memory: [u8], at: Int, stop: u8) -> Int {
  opaque

  if 0 <= at <= memory.size { at + memory[at..].find_or_end(stop) } else { memory.size }
}

pub fn StringIndex.new(memory: [u8], start: Size, stop: u8) -> StringIndex {
  require start <= memory.size
  claim result.memory == memory and result.start == start and result.stop == stop

  var ends = List<Size>(), end = start + memory[start..].find_or_end(stop)
  for index in 0..(memory.size - start) / stretch + 1 {
    invariant end == stop_from(memory, start + max(index - 1, 0) * stretch, stop)

    at = start + index * stretch
    if end < at { end = at + memory[at..].find_or_end(stop) }
    ends.push(end)
  }

  StringIndex { memory, start, stop, ends }
}

// Returns the string that starts at `at`, having read at most `stretch` of its bytes.
pub inline fn StringIndex.string(self, at: Int) -> [u8] {
  proved require @start <= at <= @memory.size
  claim result == bytes_at(@memory, at, stop_from(@memory, at, @stop))
  claim if @stop == 0 { result == string_at(@memory, at) }

  front = @memory[at..].first_items(stretch)
  size = front.find_or_end(@stop)
  if size < stretch { return front[..size] }

  next = (at - @start) / stretch + 1
  @memory[at..@ends[next]]
}
