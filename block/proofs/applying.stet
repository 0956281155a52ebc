// What's in the memory after each stage of an edit.

part of applying

// What an old slot should hold after the edit, unless it's overwritten.
spec fn repaired_word(planned: Plan, slot: Int) -> Int {
  planned.before.get(slot) + shift_of(planned.before, planned.pieces, slot)
}

spec fn has_repaired(planned: Plan, memory: [u8]) -> Bool {
  differs_only(planned.before.memory, memory, planned.old_start, planned.old_end)
    and every slot in 0..planned.before.system_end + 2 {
      word_at(memory, planned.word, planned.before.offset(slot)) == repaired_word(planned, slot)
    }
}

proof fn pieces_land_inside(planned: Plan) {
  require planned.is_right()
  claim planned.data_start == planned.pieces[0].start + planned.pieces[0].shift
  claim every piece in planned.pieces {
    planned.data_start
      <= piece.start + piece.shift
      <= piece.end + piece.shift
      <= planned.before.memory.size
  }
}

proof fn kept_in_piece(planned: Plan, slot: Int) {
  require planned.is_right(), is_kept(planned.before, planned.pieces, slot)

  before = planned.before
  claim before.is_address(slot)
    and planned.pieces.get(index_near(planned.pieces, before.target(slot))) is some(piece)
    and piece.start <= before.target(slot) < before.value_end(slot) <= piece.end
    and shift_of(before, planned.pieces, slot) == piece.shift
    and planned.data_start <= piece.start + piece.shift
    and piece.end + piece.shift <= before.memory.size

  pieces_land_inside(planned)
}

proof fn repairs_tables(planned: Plan, memory: [u8]) {
  before = planned.before

  require planned.is_right(),
    differs_only(before.memory, memory, planned.old_start, planned.old_end)

  was = bytes.bytes_at(before.memory, planned.old_start, planned.old_end)
  now = bytes.bytes_at(memory, planned.old_start, planned.old_end)

  require every slot in 0..now.size {
    moving.is_repaired(was, now, planned.word, slot, moving.run_shift(planned.repairs, slot))
  }

  claim has_repaired(planned, memory)

  word = planned.word
  prove every slot in 0..before.system_end + 2 {
    word_at(memory, word, before.offset(slot)) == repaired_word(planned, slot)
  } by {
    same_word(word, was, word.times(slot), before.memory, before.offset(slot))
    same_word(word, now, word.times(slot), memory, before.offset(slot))
    if is_kept(before, planned.pieces, slot) { kept_in_piece(planned, slot) }
    prove moving.is_repaired(was, now, word, slot, shift_of(before, planned.pieces, slot))
  }
}

// All that the edit keeps is in its new place, and nothing under the block has changed.
spec fn has_kept(planned: Plan, memory: [u8]) -> Bool {
  before = planned.before
  differs_only(before.memory, memory, min(planned.start, planned.old_start), memory.size)
    and (every piece in planned.pieces {
      is_moved(before.memory, memory, piece.start, piece.end, piece.shift)
    })
    and every slot in 1..before.system_end + 2 { has_kept_slot(planned, memory, slot) }
}

spec fn has_kept_slot(planned: Plan, memory: [u8], slot: Int) -> Bool {
  planned.change.overwrites(slot)
    or planned.after(memory).get(planned.change.new_slot(slot)) == repaired_word(planned, slot)
}

proof fn moves_what_is_kept(planned: Plan, repaired: [u8], memory: [u8]) {
  require planned.is_right(), has_repaired(planned, repaired)
  require every move in planned.moves {
    is_moved(repaired, memory, move.start, move.end, move.shift)
  }

  require differs_only(repaired, memory, planned.start, memory.size)
  claim has_kept(planned, memory)
}

// Nothing that the edit keeps lands from `start` to `end`.
spec fn is_free(planned: Plan, start: Int, end: Int) -> Bool {
  min(planned.start, planned.old_start) <= start
    and (every piece in planned.pieces {
      piece.end + piece.shift <= start or end <= piece.start + piece.shift
    })
    and every slot in 1..planned.before.system_end + 2 {
      at = planned.start + planned.word.times(planned.change.new_slot(slot))
      planned.change.overwrites(slot) or at + planned.word.size <= start or end <= at
    }
}

proof fn stays_kept(planned: Plan, was: [u8], memory: [u8], start: Int, end: Int) {
  require planned.has_offsets(),
    has_kept(planned, was),
    differs_only(was, memory, start, end),
    is_free(planned, start, end)
  claim has_kept(planned, memory)
}

spec fn destination(planned: Plan, index: Int) -> Int {
  if planned.pieces.get(index) is some(piece) { piece.end + piece.shift } else { 0 }
}

spec fn has_splice(planned: Plan, memory: [u8], index: Int) -> Bool {
  planned.splices.get(index) is some(splice)
    and has_string(memory, destination(planned, index), splice.string)
    and planned.after(memory).target(splice.slot) == destination(planned, index)
}

spec fn has_spliced(planned: Plan, memory: [u8], count: Int) -> Bool {
  has_kept(planned, memory)
    and planned.after(memory).get(0) == planned.argument_count
    and every index in 0..count { has_splice(planned, memory, index) }
}

proof fn splice_has_slot(planned: Plan, index: Int) {
  require planned.is_right(), 0 <= index < planned.splices.size

  after = planned.after(planned.before.memory)
  splice = planned.splices[index]
  claim 0 < splice.slot < after.environment_end
    and splice.slot != after.arguments_end
    and not splice.string.has(0)
  claim every slot in 1..planned.before.system_end + 2 {
    planned.change.overwrites(slot) or planned.change.new_slot(slot) != splice.slot
  }

  unfold are_wanted(planned.splices, planned.before, planned.change)
}

proof fn splice_has_room(planned: Plan, index: Int) {
  require planned.is_right(), 0 <= index < planned.splices.size

  at = destination(planned, index)
  end = at + planned.splices[index].string.size + 1
  slot_at = planned.start + planned.word.times(planned.splices[index].slot)
  claim planned.data_start <= at and end <= planned.before.memory.size and is_free(planned, at, end)
  claim planned.start + planned.word.size <= slot_at <= planned.tables_end - planned.word.size
  claim is_free(planned, slot_at, slot_at + planned.word.size)

  pieces_land_inside(planned)
  splice_has_slot(planned, index)
  prove end <= planned.pieces[index + 1].start + planned.pieces[index + 1].shift
}

proof fn splices_land_apart(planned: Plan, lower: Int, higher: Int) {
  require planned.is_right(), 0 <= lower < higher < planned.splices.size
  claim destination(planned, lower) + planned.splices[lower].string.size
    < destination(planned, higher)
  claim planned.splices[lower].slot != planned.splices[higher].slot
}

proof fn adds_splice(planned: Plan, index: Int, was: [u8], with_string: [u8], memory: [u8]) {
  require planned.is_right(), 0 <= index < planned.splices.size, has_spliced(planned, was, index)

  word = planned.word
  at = destination(planned, index)
  end = at + planned.splices[index].string.size + 1
  slot_at = planned.start + word.times(planned.splices[index].slot)

  require differs_only(was, with_string, at, end),
    has_string(with_string, at, planned.splices[index].string)
  require differs_only(with_string, memory, slot_at, slot_at + word.size),
    word_at(memory, word, slot_at) == planned.base + at

  claim has_spliced(planned, memory, index + 1)

  splice_has_room(planned, index)
  stays_kept(planned, was, with_string, at, end)
  other_word(word, was, with_string, at, end, planned.start)
  prove has_splice(planned, memory, index)
  prove every other in 0..index { has_splice(planned, memory, other) } by {
    splice_has_room(planned, other)
    splices_land_apart(planned, other, index)
    other_at = planned.start + word.times(planned.splices[other].slot)
    other_word(word, was, with_string, at, end, other_at)
    other_word(word, with_string, memory, slot_at, slot_at + word.size, other_at)
  }
}
