// What's in the memory after each stage of an edit.

part of applying

// What an old slot should hold after the edit, if it's kept.
spec fn repaired_word(planned: Plan, slot: Int) -> Int {
  planned.effect.before.get(slot) + shift_of(planned.effect.before, planned.pieces, slot)
}

spec fn has_repaired(planned: Plan, memory: [u8]) -> Bool {
  differs_only(planned.effect.before.memory, memory, planned.old_start, planned.old_end)
    and every slot in 0..planned.effect.before.system_end + 2 {
      word_at(memory, planned.word, planned.effect.before.offset(slot))
        == repaired_word(planned, slot)
    }
}

proof fn pieces_land_inside(planned: Plan) {
  require planned.is_right()
  claim planned.data_start == planned.pieces[0].start + planned.pieces[0].shift
  claim every piece in planned.pieces {
    planned.data_start
      <= piece.start + piece.shift
      <= piece.end + piece.shift
      <= planned.effect.before.memory.size
  }
}

proof fn kept_in_piece(planned: Plan, slot: Int) {
  require planned.is_right(), is_kept(planned.effect.before, planned.pieces, slot)

  before = planned.effect.before
  claim before.is_address(slot)
    and planned.pieces.get(index_near(planned.pieces, before.target(slot))) is some(piece)
    and piece.start <= before.target(slot) < before.value_end(slot) <= piece.end
    and shift_of(before, planned.pieces, slot) == piece.shift
    and planned.data_start <= piece.start + piece.shift
    and piece.end + piece.shift <= before.memory.size
}

proof fn repairs_tables(planned: Plan, memory: [u8]) {
  before = planned.effect.before

  require planned.is_right(),
    differs_only(before.memory, memory, planned.old_start, planned.old_end)

  was = bytes.bytes_at(before.memory, planned.old_start, planned.old_end)
  now = bytes.bytes_at(memory, planned.old_start, planned.old_end)

  require every slot in 0..now.size {
    moving.is_repaired(was, now, planned.word, slot, moving.run_shift(planned.repairs, slot))
  }

  claim has_repaired(planned, memory)

  word = planned.word
  prove every slot in 0..before.system_end + 2 {
    word_at(memory, word, before.offset(slot)) == repaired_word(planned, slot)
  } by {
    same_word(word, was, word.times(slot), before.memory, before.offset(slot))
    same_word(word, now, word.times(slot), memory, before.offset(slot))
    if is_kept(before, planned.pieces, slot) { kept_in_piece(planned, slot) }
    prove moving.is_repaired(was, now, word, slot, shift_of(before, planned.pieces, slot))
  }
}

// All that the edit keeps is in its new place, and nothing under the block has changed.
spec fn has_kept(planned: Plan, memory: [u8]) -> Bool {
  before = planned.effect.before
  differs_only(before.memory, memory, min(planned.start, planned.old_start), memory.size)
    and (every piece in planned.pieces {
      is_moved(before.memory, memory, piece.start, piece.end, piece.shift)
    })
    and every slot in 0..before.system_end + 2 { has_kept_slot(planned, memory, slot) }
}

spec fn slot_offset(planned: Plan, slot: Int) -> Int { planned.start + planned.word.times(slot) }

spec fn has_kept_slot(planned: Plan, memory: [u8], slot: Int) -> Bool {
  if planned.effect.fates.get(slot) is some(:kept(to)) {
    word_at(memory, planned.word, slot_offset(planned, to)) == repaired_word(planned, slot)
  }
}

spec fn have_moved(moves: [moving.Span], was: [u8], memory: [u8]) -> Bool {
  every move in moves { is_moved(was, memory, move.start, move.end, move.shift) }
}

proof fn moves_what_is_kept(planned: Plan, repaired: [u8], memory: [u8]) {
  require planned.is_right(), has_repaired(planned, repaired)
  require have_moved(planned.moves, repaired, memory)
  require differs_only(repaired, memory, planned.start, memory.size)
  claim has_kept(planned, memory)
}

// No piece lands from `start` to `end`, and nor does any slot that's kept.
spec fn is_free(planned: Plan, start: Int, end: Int) -> Bool {
  min(planned.start, planned.old_start) <= start
    and (every piece in planned.pieces {
      piece.end + piece.shift <= start or end <= piece.start + piece.shift
    })
    and every slot, source in planned.effect.sources {
      if source is :old_slot(_) {
        slot_offset(planned, slot + 1) <= start or end <= slot_offset(planned, slot)
      }
    }
}

proof fn stays_kept(planned: Plan, was: [u8], memory: [u8], start: Int, end: Int) {
  require planned.effect.is_consistent(), has_kept(planned, was)
  require differs_only(was, memory, start, end), is_free(planned, start, end)
  claim has_kept(planned, memory)
}

// Each number fits in a word, and no string has a zero.
spec fn can_write(planned: Plan) -> Bool {
  planned.is_right() and every cell in planned.effect.cells {
    cell.number <= planned.word.max_value and not (cell.kind == :string and cell.bytes.has(0))
  }
}

proof fn goal_fits(planned: Plan, goal: Listing) {
  require planned.is_right(), planned.effect.leads_to(goal)
  claim can_write(planned)

  listing.finds_cells(goal, last_word(planned.effect.before))
}

spec fn destination(planned: Plan, index: Int) -> Int {
  if planned.pieces.get(index) is some(piece) { piece.end + piece.shift } else { 0 }
}

spec fn has_number(planned: Plan, memory: [u8], index: Int) -> Bool {
  planned.numbers.get(index) is some(number)
    and word_at(memory, planned.word, slot_offset(planned, number.slot)) == number.value
}

spec fn has_splice(planned: Plan, memory: [u8], index: Int) -> Bool {
  at = destination(planned, index)
  planned.splices.get(index) is some(splice)
    and if splice.cell() is some(cell) {
      cell.is_at(memory, at)
        and word_at(memory, planned.word, slot_offset(planned, splice.slot)) == planned.base + at
    }
}

spec fn has_cleared(planned: Plan, memory: [u8]) -> Bool {
  every at in 0..memory.size {
    if planned.old_start <= at < planned.start or planned.tables_end <= at < planned.data_start {
      memory[at] == 0
    }
  }
}

spec fn has_written(planned: Plan, memory: [u8], numbers: Int, splices: Int) -> Bool {
  has_kept(planned, memory)
    and has_cleared(planned, memory)
    and (every index in 0..numbers { has_number(planned, memory, index) })
    and every index in 0..splices { has_splice(planned, memory, index) }
}

proof fn number_has_room(planned: Plan, index: Int) {
  require can_write(planned), 0 <= index < planned.numbers.size

  number = planned.numbers[index]
  at = slot_offset(planned, number.slot)
  claim planned.effect.sources.get(number.slot) == :number
  claim planned.effect.cells.get(number.slot) == cells.number_cell(number.value)
  claim number.value <= planned.word.max_value and is_free(planned, at, at + planned.word.size)
  claim planned.start <= at <= planned.tables_end - planned.word.size
  claim planned.data_start <= planned.effect.before.memory.size
}

proof fn adds_number(planned: Plan, index: Int, was: [u8], memory: [u8]) {
  require can_write(planned), 0 <= index < planned.numbers.size, has_written(planned, was, index, 0)

  (word, at) = (planned.word, slot_offset(planned, planned.numbers[index].slot))

  require differs_only(was, memory, at, at + word.size), has_number(planned, memory, index)

  claim has_written(planned, memory, index + 1, 0)

  number_has_room(planned, index)
  stays_kept(planned, was, memory, at, at + word.size)
}

proof fn splice_has_room(planned: Plan, index: Int) {
  require can_write(planned), 0 <= index < planned.splices.size

  splice = planned.splices[index]
  at = destination(planned, index)
  end = at + splice.new_size()
  slot_at = slot_offset(planned, splice.slot)
  claim planned.data_start <= at
    and end <= planned.effect.before.memory.size
    and is_free(planned, at, end)
  claim if splice.value is not none {
    planned.effect.sources.get(splice.slot) == :bytes
      and planned.effect.cells.get(splice.slot) == splice.cell()
      and planned.start <= slot_at <= planned.tables_end - planned.word.size
      and is_free(planned, slot_at, slot_at + planned.word.size)
  }

  claim if splice.value is some(:string(string)) { not string.has(0) }

  pieces_land_inside(planned)
  prove end <= planned.pieces[index + 1].start + planned.pieces[index + 1].shift
}

proof fn splices_land_apart(planned: Plan, lower: Int, higher: Int) {
  require planned.is_right(), 0 <= lower < higher < planned.splices.size

  (one, other) = (planned.splices[lower], planned.splices[higher])
  claim destination(planned, lower) + one.new_size() <= destination(planned, higher)
  claim not (one.fills(other.slot) and other.fills(one.slot))
}

proof fn adds_splice(planned: Plan, index: Int, was: [u8], with_value: [u8], memory: [u8]) {
  require can_write(planned), 0 <= index < planned.splices.size
  require has_written(planned, was, planned.numbers.size, index)

  (word, splice) = (planned.word, planned.splices[index])
  at = destination(planned, index)
  end = at + splice.new_size()
  slot_at = slot_offset(planned, splice.slot)
  slot_end = slot_at + word.size

  require splice.cell() is some(cell) and cell.is_at(with_value, at)
  require differs_only(was, with_value, at, end),
    differs_only(with_value, memory, slot_at, slot_end)
  require word_at(memory, word, slot_at) == planned.base + at

  claim has_written(planned, memory, planned.numbers.size, index + 1)

  splice_has_room(planned, index)
  stays_kept(planned, was, with_value, at, end)
  prove has_splice(planned, memory, index)
  prove every other in 0..planned.numbers.size { has_number(planned, memory, other) } by {
    other_at = slot_offset(planned, planned.numbers[other].slot)
    other_word(word, was, with_value, at, end, other_at)
  }

  prove every other in 0..index { has_splice(planned, memory, other) } by {
    if planned.splices[other].value is not none {
      splice_has_room(planned, other)
      splices_land_apart(planned, other, index)
      other_at = slot_offset(planned, planned.splices[other].slot)
      other_word(word, was, with_value, at, end, other_at)
      other_word(word, with_value, memory, slot_at, slot_end, other_at)
    }
  }
}
