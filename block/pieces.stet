// A piece is the data between two splices, and this works out how far each one shifts. The top of
// the block stays put, so a piece shifts by as much as the splices above it have grown or shrunk.

import ./bytes { zero_from }
import ./image { Image }
import ./problem { Problem, Shortage, largest_count }
import ./splices { Splice, are_in_order }
import ./tables { Tables }

// Data that the edit keeps. A string that begins under `strings_end` also ends in the piece.
pub data Piece { start: Size, end: Size, strings_end: Size, shift: Int }

pub spec fn Piece.has_strings_end(self, memory: [u8]) -> Bool {
  opaque

  every at in @start..@end { (at < @strings_end) == (zero_from(memory, at) < @end) }
}

fn Piece.new(memory: [u8], start: Size, end: Size, shift: Int) -> Piece {
  require start <= end <= memory.size
  claim result.start == start and result.end == end and result.shift == shift
  claim start <= result.strings_end <= end and result.has_strings_end(memory)

  strings_end = if memory[start..end].find_last(0) is some(at) { start + at + 1 } else { start }

  Piece { start, end, strings_end, shift }
}

// How much the splices from `first` on have grown.
pub spec fn growth_from(splices: [Splice], first: Int) -> Int {
  opaque

  if 0 <= first <= splices.size { splices[first..].sum(splice => splice.growth()) } else { 0 }
}

// This is the piece under the splice with this index, or the one above them all.
pub spec fn Piece.is_under(self, splices: [Splice], index: Int, before: Image) -> Bool {
  0 <= index <= splices.size
    and @start == (if index == 0 { before.data_start() } else { splices[index - 1].end })
    and @end == (if index == splices.size { before.memory.size } else { splices[index].start })
    and @shift == -growth_from(splices, index)
    and before.data_start() <= @start <= @strings_end <= @end <= before.memory.size
    and -largest_count <= @shift <= before.memory.size - @end
    and @has_strings_end(before.memory)
}

pub spec fn are_placed(pieces: [Piece], splices: [Splice], before: Image) -> Bool {
  pieces.size == splices.size + 1
    and every index, piece in pieces { piece.is_under(splices, index, before) }
}

// Returns the pieces around the splices, from the lowest.
pub fn place(tables: Tables, splices: [Splice]) -> List<Piece> fails Problem {
  proved require are_in_order(splices, tables.image())
  claim if succeeds { are_placed(result, splices, tables.image()) }
  claim if fails {
    fails :no_room(_) and growth_from(splices, 0) > tables.memory.size
  }

  top = tables.memory.size
  var pieces = List<Piece>(), end = top, shift = 0
  for index, splice in reverse splices {
    invariant pieces.size == splices.size - index
    invariant every i, piece in pieces { piece.is_under(splices, splices.size - i, tables.image()) }
    invariant end == if index == splices.size { top } else { splices[index].start }
    invariant shift == -growth_from(splices, index) and -largest_count <= shift <= top - end

    pieces.push(Piece(tables.memory, splice.end, end, shift))
    shift += splice.end - splice.start - splice.new_size()
    end = splice.start

    // One long value may replace any number of variables, so the sum could go on to overflow.
    if shift < -largest_count {
      proof shrinks_little(splices, tables.image(), index)
      fail :no_room(Shortage { needed: top - (end + shift), available: top })
    }
  }

  pieces.push(Piece(tables.memory, tables.data_start, end, shift))
  pieces.reverse()
  pieces
}

// The splices under one can't free more than the bytes that are there.
proof fn shrinks_little(splices: [Splice], before: Image, index: Int) {
  require are_in_order(splices, before), 0 <= index < splices.size
  claim growth_from(splices, 0) >= growth_from(splices, index) - splices[index].start

  if index > 0 { shrinks_little(splices, before, index - 1) }
}

// Before and after they move, the pieces are in order, with room between them for the splices.
pub spec fn are_spaced(pieces: [Piece], splices: [Splice]) -> Bool {
  pieces.size == splices.size + 1 and every j in 0..pieces.size {
    every i in 0..j { is_between(pieces[i], splices[i], pieces[j]) }
  }
}

spec fn is_between(lower: Piece, splice: Splice, higher: Piece) -> Bool {
  lower.end <= splice.end <= higher.start
    and lower.end + lower.shift + splice.new_size() <= higher.start + higher.shift
}

pub proof fn placed_are_spaced(pieces: [Piece], splices: [Splice], before: Image) {
  require are_in_order(splices, before), are_placed(pieces, splices, before)
  claim are_spaced(pieces, splices)

  prove every j in 0..pieces.size {
    every i in 0..j { is_between(pieces[i], splices[i], pieces[j]) }
  } by {
    two_are_spaced(pieces, splices, before, i, j)
  }
}

proof fn two_are_spaced(pieces: [Piece], splices: [Splice], before: Image, i: Int, j: Int) {
  require are_in_order(splices, before),
    are_placed(pieces, splices, before),
    0 <= i < j < pieces.size
  decreases j
  claim is_between(pieces[i], splices[i], pieces[j])

  if i < j - 1 { two_are_spaced(pieces, splices, before, i, j - 1) }
}

// The index of the piece that has an offset, or of the next one up if the offset is in a splice.
pub spec fn index_near(pieces: [Piece], at: Int) -> Int {
  opaque

  claim 0 <= result <= pieces.size and (result == pieces.size or at < pieces[result].end)
  claim every index in 0..result { pieces[index].end <= at }

  pieces.find_where(piece => at < piece.end) else pieces.size
}

pub fn piece_near(pieces: [Piece], at: Int) -> Piece {
  proved require pieces.size > 0 and at < pieces[pieces.size - 1].end
  proved require every j in 0..pieces.size {
    every i in 0..j { pieces[i].end <= pieces[j].end }
  }

  claim pieces.get(index_near(pieces, at)) == result

  pieces[pieces.partition_point(piece => piece.end <= at)]
}
