// Moves ranges of bytes in place, and adjusts the addresses that lead to them.

import ./bytes { differs_only, is_moved, word_at }
import ./words { Word, load_word, store_word }

// A range of bytes that moves by `shift`, or of slots whose addresses do.
pub data Span { start: Size, end: Size, shift: Int }

// The ranges are in order and share no byte, both before and after they move.
pub spec fn are_apart(moves: [Span], size: Int) -> Bool {
  (every move in moves {
    move.start <= move.end <= size
      and 0 <= move.start + move.shift
      and move.end + move.shift <= size
  })
    and every j in 0..moves.size {
      every i in 0..j {
        moves[i].end <= moves[j].start
          and moves[i].end + moves[i].shift <= moves[j].start + moves[j].shift
      }
    }
}

spec fn Span.is_at(self, before: [u8], after: [u8], shift: Int) -> Bool {
  is_moved(before, after, @start, @end, shift)
}

pub fn move_all(edit memory: [u8], moves: [Span]) {
  proved require moves.size > 0 and are_apart(moves, memory.size)

  spec lowest = moves[0].start + moves[0].shift
  claim every move in moves {
    is_moved(old memory, memory, move.start, move.end, move.shift)
  }

  claim differs_only(old memory, memory, lowest, memory.size)

  // No byte is moved twice, since the ranges share none.
  claim before slide(_, moved) {
    moves.has(moved)
      and moved.shift != 0
      and (moved.start == moved.end or not slide(move: moved) called)
  }

  // In this order, nothing lands on bytes that have yet to move.
  for index, move in moves {
    invariant differs_only(old memory, memory, lowest, memory.size)
    invariant every i, other in moves {
      other.is_at(old memory, memory, if i < index { min(other.shift, 0) } else { 0 })
    }

    invariant every slide(_, moved) returned _ { moved.shift < 0 and moves[..index].has(moved) }

    if move.shift < 0 { slide(edit memory, move) }
  }

  for index, move in reverse moves {
    invariant differs_only(old memory, memory, lowest, memory.size)
    invariant every i, other in moves {
      other.is_at(old memory, memory, if i < index { min(other.shift, 0) } else { other.shift })
    }

    invariant every slide(_, moved) returned _ { moved.shift < 0 or moves[index..].has(moved) }

    if move.shift > 0 { slide(edit memory, move) }
  }
}

fn slide(edit memory: [u8], move: Span) {
  proved require move.start <= move.end <= memory.size
  proved require 0 <= move.start + move.shift and move.end + move.shift <= memory.size
  claim move.is_at(old memory, memory, move.shift)
  claim differs_only(old memory, memory, move.start + move.shift, move.end + move.shift)

  memory.copy_items(move.start, move.start + move.shift, move.end - move.start)
}

// How much some runs of slots add to one slot.
pub spec fn run_shift(runs: [Span], slot: Int) -> Int {
  runs.sum(run => if run.start <= slot < run.end { run.shift } else { 0 })
}

pub spec fn wrapped(word: Word, number: Int) -> Int {
  if word == :bits32 { number.floor_mod(1 << 32) } else { number.floor_mod(1 << 64) }
}

pub spec fn is_repaired(before: [u8], after: [u8], word: Word, slot: Int, shift: Int) -> Bool {
  at = word.times(slot)
  word_at(after, word, at) == wrapped(word, word_at(before, word, at) + shift)
}

pub fn repair_all(edit slots: [u8], word: Word, runs: [Span]) {
  proved require every run in runs { run.start <= run.end and word.times(run.end) <= slots.size }
  claim every slot in 0..slots.size {
    is_repaired(old slots, slots, word, slot, run_shift(runs, slot))
  }

  for index, run in runs {
    invariant every slot in 0..slots.size {
      is_repaired(old slots, slots, word, slot, run_shift(runs[..index], slot))
    }

    // Each word size gets its own loop, which can then be vectorized.
    match word {
      :bits32 => repair(edit slots, :bits32, run)
      :bits64 => repair(edit slots, :bits64, run)
    }
  }
}

inline fn repair(edit slots: [u8], word: Word, run: Span) {
  require run.start <= run.end and run.end * word.size <= slots.size
  claim every slot in 0..slots.size {
    is_repaired(
      old slots,
      slots,
      word,
      slot,
      if run.start <= slot < run.end { run.shift } else { 0 },
    )
  }

  for index in run.start..run.end {
    spec before = slots
    add_to_word(edit slots, word, index * word.size, run.shift)
    prove every slot in 0..slots.size {
      slot == index
        or word_at(slots, word, word.times(slot)) == word_at(before, word, word.times(slot))
    }
  }
}

// A negative shift is added in two's complement, so these sums are meant to wrap.
inline fn add_to_word(edit slots: [u8], word: Word, at: Int, shift: Int) {
  proved require 0 <= at <= slots.size - word.size
  claim differs_only(old slots, slots, at, at + word.size)
  claim word_at(slots, word, at) == wrapped(word, word_at(old slots, word, at) + shift)

  address = load_word(slots, word, at)
  sum = match word {
    :bits32 => u64(u32(address) +% u32.wrap(shift))
    :bits64 => address +% u64.wrap(shift)
  }

  store_word(edit slots, word, at, sum)
}
