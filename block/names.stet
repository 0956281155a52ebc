// Looks up the names of a block's variables. Any number of them may point into one long string, so
// a long name mustn't be read once for each.

import ./bytes { string_at, zero_from }
import ./strings { StringIndex, stretch }

// The part before the first `=`. It's empty if there's none.
pub spec fn name_of(variable: [u8]) -> [u8] {
  opaque

  variable[..variable.find('=') else 0]
}

// Where the name of the variable at an offset is among `names`, if it's there.
pub spec fn is_position(position: Int?, names: [[u8]], memory: [u8], at: Int) -> Bool {
  name = name_of(string_at(memory, at))
  if position is some(index) { names.get(index) == name } else { not names.has(name) }
}

pub type NameFinder {
  names: ProofOnly<List<[u8]>>,
  memory: [u8],
  longest: Size,
  // The rest is only for names of more than `stretch` bytes.
  long_sizes: Set<Int>,
  up_to_sign: StringIndex?,
  positions: Map<Int, Int?> = Map(),  // The answer for each offset whose name has been read.
}
  claim every name in @names { 0 < name.size <= @longest and not name.has(0) }
  claim every name in @names { name.size <= stretch or @long_sizes.has(name.size) }
  claim if @up_to_sign is some(index) {
    index.memory == @memory and index.stop == '='
  } else {
    @longest <= stretch
  }
  claim every at, position in @positions { is_position(position, @names, @memory, at) }

pub spec fn NameFinder.is_for(self, names: [[u8]], memory: [u8], start: Int) -> Bool {
  @names == names
    and @memory == memory
    and not (@up_to_sign is some(index) and index.start != start)
}

pub spec fn NameFinder.can_find(self, names: [[u8]], at: Int) -> Bool {
  @names == names
    and zero_from(@memory, at) < @memory.size
    and not (@up_to_sign is some(index) and at < index.start)
}

// It finds the keys of `by_name` in the memory from `start` on.
pub fn NameFinder.new<V>(by_name: Map<[u8], V>, memory: [u8], start: Size) -> NameFinder {
  from memory

  proved require start <= memory.size
  proved require every name, _ in by_name { name.size > 0 and not name.has(0) }
  claim result.is_for(by_name.keys(), memory, start)

  var longest = 0, long_sizes = Set<Int>()
  for name, _ in by_name {
    longest = max(longest, name.size)
    if name.size > stretch { long_sizes.add(name.size) }
  }

  NameFinder {
    names: proof_only(by_name.keys()),
    memory,
    longest,
    long_sizes,
    up_to_sign: if longest > stretch { StringIndex(memory, start, '=') } else { none },
  }
}

// Returns the position in `by_name` of the variable at an offset.
pub inline fn NameFinder.find<V>(edit self, by_name: Map<[u8], V>, at: Int) -> Int? {
  proved require @can_find(by_name.keys(), at)
  claim is_position(result, @names, @memory, at)
  claim identical(self, NameFinder { ..old self, positions: @positions })

  // This may run on into the next string, but then the name has a zero in it and matches nothing.
  front = @memory[at..].first_items(min(@longest, stretch) + 1)
  proof front_has_name(@memory, at, min(@longest, stretch))
  if front.find('=') is some(size) { return by_name.position(front[..size]) }
  @find_long(by_name, at)
}

// Hashing a name reads all of it, so that's only done if its size is right, and once for an offset.
fn NameFinder.find_long<V>(edit self, by_name: Map<[u8], V>, at: Int) -> Int? {
  proved require @can_find(by_name.keys(), at)
  proved require not (0 < name_of(string_at(@memory, at)).size <= min(@longest, stretch))
  claim is_position(result, @names, @memory, at)
  claim identical(self, NameFinder { ..old self, positions: @positions })

  name = (try @up_to_sign).string(at)
  if not @long_sizes.has(name.size) { return none }
  if @positions.get(at) is some(position) { return position }
  position = by_name.position(name)
  @positions[at] = position
  position
}

// A variable's first bytes give its name if that's short enough, and never give a wrong one.
proof fn front_has_name(memory: [u8], at: Int, longest: Int) {
  require 0 <= at <= memory.size, 0 <= longest

  name = name_of(string_at(memory, at))
  front = memory[at..min(at + longest + 1, memory.size)]
  claim if 0 < name.size <= longest { front.find('=') == name.size and front[..name.size] == name }
  claim if front.find('=') is some(size) {
    front[..size] == name or (front[..size].has(0) and name.is_empty())
  }
}
