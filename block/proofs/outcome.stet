// What a process finds in the memory once the last stage of an edit is done.

part of applying

import ../edits

spec fn is_finished(planned: Plan, memory: [u8]) -> Bool {
  planned.is_right() and has_spliced(planned, memory, planned.splices.size)
}

// Each slot of the new tables is either a splice's or an old one that was kept.
proof fn has_origin(planned: Plan, slot: Int) {
  require planned.is_right(), not has_slot(planned.splices, slot)

  change = planned.change
  claim change.new_slot(change.old_slot(slot)) == slot
    and not change.overwrites(change.old_slot(slot))
}

proof fn reads_splice(planned: Plan, memory: [u8], index: Int) {
  require is_finished(planned, memory), 0 <= index < planned.splices.size

  after = planned.after(memory)
  splice = planned.splices[index]
  claim after.kind(splice.slot) == :string and after.string(splice.slot) == splice.string
  claim planned.data_start <= destination(planned, index) == after.target(splice.slot)
  claim after.value_end(splice.slot)
    == after.target(splice.slot) + splice.string.size + 1
    <= memory.size

  splice_has_slot(planned, index)
  splice_has_room(planned, index)
  prove has_splice(planned, memory, index)
}

proof fn reads_number(planned: Plan, memory: [u8], slot: Int) {
  require is_finished(planned, memory),
    0 < slot < planned.before.system_end + 2,
    not planned.before.is_address(slot)
  claim planned.after(memory).get(planned.change.new_slot(slot)) == planned.before.get(slot)
}

proof fn keeps_kind(planned: Plan, memory: [u8], slot: Int) {
  require is_finished(planned, memory)
  claim planned.after(memory).kind(planned.change.new_slot(slot)) == planned.before.kind(slot)

  before = planned.before
  if before.environment_end < slot < before.system_end
      and (slot - before.environment_end) % 2 == 0 {
    reads_number(planned, memory, slot - 1)
  }
}

proof fn reads_kept(planned: Plan, memory: [u8], slot: Int) {
  require is_finished(planned, memory),
    planned.before.is_address(slot),
    not planned.change.overwrites(slot)

  before = planned.before
  after = planned.after(memory)
  moved = planned.change.new_slot(slot)
  shift = shift_of(before, planned.pieces, slot)
  claim is_kept(before, planned.pieces, slot) and cell_at(after, moved) == cell_at(before, slot)
  claim after.target(moved) == before.target(slot) + shift
    and after.value_end(moved) == before.value_end(slot) + shift

  kept_in_piece(planned, slot)
  keeps_kind(planned, memory, slot)
  prove has_kept_slot(planned, memory, slot)
  cells.finds_cell(before, slot)
  reads_cell(after, moved, cell_at(before, slot), before.target(slot) + shift)
}

// The value of a slot of the new tables is a splice's string, or lies in a piece that has moved.
spec fn has_landed(planned: Plan, after: Image, slot: Int) -> Bool {
  if planned.splices.find_where(splice => splice.slot == slot) is some(index) {
    return after.target(slot) == destination(planned, index)
      and after.value_end(slot) == after.target(slot) + planned.splices[index].string.size + 1
  }

  before = planned.before
  origin = planned.change.old_slot(slot)
  planned.change.new_slot(origin) == slot
    and before.is_address(origin)
    and planned.pieces.get(index_near(planned.pieces, before.target(origin))) is some(piece)
    and piece.start <= before.target(origin)
    and before.value_end(origin) <= piece.end
    and after.target(slot) == before.target(origin) + piece.shift
    and after.value_end(slot) == before.value_end(origin) + piece.shift
}

proof fn lands(planned: Plan, memory: [u8], slot: Int) {
  after = planned.after(memory)

  require is_finished(planned, memory), after.is_address(slot)

  claim has_landed(planned, after, slot)
  claim planned.data_start <= after.target(slot) and after.value_end(slot) <= memory.size

  if planned.splices.find_where(splice => splice.slot == slot) is some(index) {
    reads_splice(planned, memory, index)
  } else {
    origin = planned.change.old_slot(slot)
    has_origin(planned, slot)
    reads_kept(planned, memory, origin)
    kept_in_piece(planned, origin)
  }
}

proof fn stays_sound(planned: Plan, memory: [u8]) {
  require is_finished(planned, memory)

  after = planned.after(memory)
  claim after.is_sound()
  claim every slot in 0..after.system_end {
    if after.is_address(slot) { planned.data_start <= after.target(slot) }
  }

  prove every slot in 0..after.system_end {
    if after.is_address(slot) {
      planned.data_start <= after.target(slot) and after.value_end(slot) <= memory.size
    }
  } by {
    lands(planned, memory, slot)
  }

  before = planned.before
  reads_number(planned, memory, before.arguments_end)
  reads_number(planned, memory, before.environment_end)
  reads_number(planned, memory, before.system_end)
  prove every slot in after.environment_end..after.system_end {
    if (slot - after.environment_end) % 2 == 1 { after.get(slot) != 0 }
  } by {
    reads_number(planned, memory, planned.change.old_slot(slot))
  }
}

proof fn stays_apart(planned: Plan, after: Image, slot: Int, other: Int) {
  require placing.are_spaced(planned.pieces, planned.splices),
    every piece in planned.pieces { piece.start <= piece.end }
  require has_landed(planned, after, slot),
    has_landed(planned, after, other),
    after.overlaps(slot, other)
  claim planned.before.overlaps(planned.change.old_slot(slot), planned.change.old_slot(other))
}

proof fn stays_unshared(planned: Plan, memory: [u8]) {
  require is_finished(planned, memory), not planned.before.shares_bytes()
  claim not planned.after(memory).shares_bytes()

  after = planned.after(memory)
  prove every slot in 0..after.system_end {
    every other in 0..after.system_end { not after.overlaps(slot, other) }
  } by {
    lands(planned, memory, slot)
    lands(planned, memory, other)
    stays_apart(planned, after, slot, other)
    image.overlap_is_shared(
      planned.before,
      planned.change.old_slot(slot),
      planned.change.old_slot(other),
    )
  }
}

// The lowest value is the first splice's, unless there was one under that. If that one's slot is
// reused, its string still lies at the bottom, directly under the first splice.
proof fn finds_data_start(planned: Plan, memory: [u8]) {
  require is_finished(planned, memory)

  before = planned.before
  after = planned.after(memory)
  loose = planned.change.loose_size(before)
  claim planned.data_start <= after.data_start() <= planned.data_start + loose

  stays_sound(planned, memory)
  pieces_land_inside(planned)
  if loose > 0 {
    unfold are_wanted(planned.splices, before, planned.change)
    prove has_slot(planned.splices, planned.change.insertion.slot)
    prove planned.pieces[0].end == before.data_start() + loose
  }

  if planned.splices.size > 0 and planned.pieces[0].end == before.data_start() + loose {
    reads_splice(planned, memory, 0)
    if after.lowest_slot() is some(slot) { lands(planned, memory, slot) }
  } else {
    if before.lowest_slot() is some(slot) {
      prove index_near(planned.pieces, before.target(slot)) == 0
      prove not planned.change.overwrites(slot)

      reads_kept(planned, memory, slot)
      kept_in_piece(planned, slot)
      image.is_lowest(after, planned.change.new_slot(slot))
    } else {
      stays_empty(planned, memory)
    }
  }
}

proof fn stays_empty(planned: Plan, memory: [u8]) {
  before = planned.before

  require is_finished(planned, memory), before.lowest_slot() is none
  require planned.splices.size == 0 or planned.splices[0].start != before.data_start()

  claim planned.after(memory).data_start() == planned.data_start

  after = planned.after(memory)
  prove not before.is_address(1) and not before.is_address(2)
  unfold are_wanted(planned.splices, before, planned.change)
  prove planned.splices.size == 0
  has_origin(planned, planned.change.insertion.slot)
  prove planned.change.insertion.strings.size == 0 and placing.growth_from(planned.splices, 0) == 0
  if after.lowest_slot() is some(slot) { keeps_kind(planned, memory, slot) }
}

proof fn has_strings(planned: Plan, memory: [u8]) {
  require is_finished(planned, memory)
  claim planned.change.has_cells(planned.before, planned.after(memory))

  (before, after, change) = (planned.before, planned.after(memory), planned.change)
  prove every slot in 1..before.system_end {
    change.overwrites(slot) or cell_at(after, change.new_slot(slot)) == cell_at(before, slot)
  } by {
    keeps_kind(planned, memory, slot)
    if before.is_address(slot) { reads_kept(planned, memory, slot) }
  }

  prove every index, splice in planned.splices { after.string(splice.slot) == splice.string } by {
    reads_splice(planned, memory, index)
  }

  unfold are_wanted(planned.splices, before, change)
}

// The highest piece doesn't move.
proof fn spares_the_top(planned: Plan, memory: [u8], line: Int) {
  require is_finished(planned, memory), planned.change.is_under(planned.before, line)

  before = planned.before
  change = planned.change
  claim edits.keeps_from(before, planned.after(memory), change.insertion.slot, line)

  after = planned.after(memory)
  last = planned.pieces[planned.splices.size]
  prove last.shift == 0 and last.end == memory.size
  prove last.start <= line
  prove every slot in 0..before.system_end {
    if before.is_address(slot) and before.target(slot) >= line {
      after.get(change.new_slot(slot)) == before.get(slot)
    }
  } by {
    reads_kept(planned, memory, slot)
  }
}

proof fn is_edited(planned: Plan, memory: [u8]) {
  require is_finished(planned, memory)
  claim planned.change.turns(planned.before, planned.after(memory))

  stays_sound(planned, memory)
  has_strings(planned, memory)
  finds_data_start(planned, memory)
  (before, change) = (planned.before, planned.change)
  prove every line in 0..memory.size + 1 {
    if change.is_under(before, line) {
      edits.keeps_from(before, planned.after(memory), change.insertion.slot, line)
    }
  } by {
    spares_the_top(planned, memory, line)
  }

  if not planned.before.shares_bytes() { stays_unshared(planned, memory) }
}
