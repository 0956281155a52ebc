// What a process finds in the memory once the last stage of an edit is done.

part of applying

import ../effect

// `after` has the memory, and the stack pointer that was planned.
spec fn is_finished(planned: Plan, after: Image) -> Bool {
  can_write(planned)
    and has_written(planned, after.memory, planned.numbers.size, planned.splices.size)
    and (after.word, after.base, after.start) == (planned.word, planned.base, planned.start)
    and after.system_end + 2 == planned.effect.cells.size
}

// The index of the splice that fills a slot of the new tables.
spec fn splice_for(planned: Plan, slot: Int) -> Int {
  opaque

  claim if any splice in planned.splices { splice.fills(slot) } {
    planned.splices.get(result) is some(splice) and splice.fills(slot)
  }

  planned.splices.find_where(splice => splice.fills(slot)) else -1
}

// Where the bytes of a slot of the new tables end up, if it has any.
spec fn landing(planned: Plan, slot: Int) -> Int {
  before = planned.effect.before
  if planned.effect.sources.get(slot) is some(:old_slot(origin)) {
    before.target(origin) + shift_of(before, planned.pieces, origin)
  } else {
    destination(planned, splice_for(planned, slot))
  }
}

// A cell that has bytes is either a splice's, or an old slot's and in a piece.
spec fn has_landed(planned: Plan, slot: Int) -> Bool {
  before = planned.effect.before
  cell = planned.effect.cells.get(slot) else return false
  (planned.data_start <= landing(planned, slot) <= before.memory.size - cell.size())
    and if planned.effect.sources.get(slot) is some(:old_slot(origin)) {
      before.is_address(origin)
        and planned.effect.fates.get(origin) == :kept(slot)
        and before.value_end(origin) == before.target(origin) + cell.size()
        and planned.pieces.get(index_near(planned.pieces, before.target(origin))) is some(piece)
        and piece.start <= before.target(origin)
        and before.value_end(origin) <= piece.end
        and landing(planned, slot) == before.target(origin) + piece.shift
    } else {
      planned.splices.get(splice_for(planned, slot)) is some(splice)
        and splice.fills(slot)
        and splice.new_size() == cell.size()
    }
}

proof fn stores_kept(planned: Plan, after: Image, slot: Int, origin: Int) {
  require is_finished(planned, after), 0 <= slot < planned.effect.cells.size
  require planned.effect.sources[slot] == :old_slot(origin)

  (before, cell) = (planned.effect.before, planned.effect.cells[slot])
  claim stores(after, slot, cell, landing(planned, slot))
  claim cell.kind == :number or has_landed(planned, slot)

  effect.kept_agrees(planned.effect, origin, slot)
  prove has_kept_slot(planned, after.memory, origin)
  if before.is_address(origin) {
    kept_in_piece(planned, origin)
    prove cell.is_at(after.memory, landing(planned, slot))
  }
}

proof fn stores_slot(planned: Plan, after: Image, slot: Int) {
  require is_finished(planned, after), 0 <= slot < planned.effect.cells.size

  cell = planned.effect.cells[slot]
  claim stores(after, slot, cell, landing(planned, slot))
  claim cell.kind == :number or has_landed(planned, slot)

  match planned.effect.sources[slot] {
    :old_slot(origin) => stores_kept(planned, after, slot, origin)
    :number => { unfold are_numbers(planned.numbers, planned.effect) }
    :bytes => { splice_has_room(planned, splice_for(planned, slot)) }
  }
}

// The process reads each slot as the cell that was meant for it.
spec fn is_read(planned: Plan, after: Image) -> Bool {
  opaque

  every slot in 0..planned.effect.cells.size { reads_slot(planned, after, slot) }
}

spec fn reads_slot(planned: Plan, after: Image, slot: Int) -> Bool {
  planned.effect.cells.get(slot) is some(cell)
    and cell_at(after, slot) == cell
    and after.kind(slot) == cell.kind
    and if after.is_address(slot) {
      has_landed(planned, slot)
        and after.target(slot) == landing(planned, slot)
        and after.value_end(slot) == after.target(slot) + cell.size()
    }
}

proof fn reads_one(planned: Plan, after: Image, slot: Int) {
  require is_read(planned, after), 0 <= slot < planned.effect.cells.size
  claim reads_slot(planned, after, slot)
}

proof fn reads_goal(planned: Plan, after: Image, goal: Listing) {
  require is_finished(planned, after), planned.effect.leads_to(goal), goal.has_ends_of(after)
  claim is_read(planned, after) and after.is_sound() and listing_of(after) == goal
  claim last_word(after) == last_word(planned.effect.before)

  (list, last) = (planned.effect.cells, last_word(planned.effect.before))
  prove every slot, cell in list {
    if cell.kind == :number { after.get(slot) == cell.number } else { after.get(slot) != 0 }
  } by {
    stores_slot(planned, after, slot)
  }

  listing.has_kinds(after, goal, last)
  prove every slot in 0..list.size { reads_slot(planned, after, slot) } by {
    stores_slot(planned, after, slot)
    reads_cell(after, slot, list[slot], landing(planned, slot))
  }

  prove every slot in 0..after.system_end {
    if after.is_address(slot) { after.points_inside(slot) }
  } by {
    reads_one(planned, after, slot)
  }

  listing.reads_listing(after, goal, last)
}

spec fn is_done(planned: Plan, after: Image) -> Bool {
  is_finished(planned, after) and is_read(planned, after) and after.is_sound()
}

proof fn stays_apart(planned: Plan, after: Image, slot: Int, other: Int) {
  require pieces.are_spaced(planned.pieces, planned.splices), planned.effect.before.has_ends()
  require every piece in planned.pieces { piece.start <= piece.end }
  require reads_slot(planned, after, slot), reads_slot(planned, after, other)
  require after.overlaps(slot, other)
  claim planned.effect.before.shares_bytes()
}

proof fn stays_unshared(planned: Plan, after: Image) {
  require is_done(planned, after), not planned.effect.before.shares_bytes()
  claim not after.shares_bytes()

  prove every slot in 0..after.system_end {
    every other in 0..after.system_end { not after.overlaps(slot, other) }
  } by {
    if after.overlaps(slot, other) { stays_apart(planned, after, slot, other) }
  }
}

proof fn reads_kept(planned: Plan, after: Image, origin: Int, slot: Int) {
  before = planned.effect.before

  require is_done(planned, after), before.is_address(origin)
  require planned.effect.fates.get(origin) == :kept(slot)

  claim after.is_address(slot) and is_kept(before, planned.pieces, origin)
  claim after.target(slot) == before.target(origin) + shift_of(before, planned.pieces, origin)
  claim after.value_end(slot) - after.target(slot)
    == before.value_end(origin) - before.target(origin)

  effect.kept_agrees(planned.effect, origin, slot)
  reads_one(planned, after, slot)
}

proof fn reads_splice(planned: Plan, after: Image, index: Int) {
  require is_done(planned, after), 0 <= index < planned.splices.size

  splice = planned.splices[index]

  require splice.value is not none

  claim after.is_address(splice.slot) and after.target(splice.slot) == destination(planned, index)
  claim after.value_end(splice.slot) == after.target(splice.slot) + splice.new_size()

  splice_has_room(planned, index)
  reads_one(planned, after, splice.slot)
}

// If nothing is removed, the lowest value is the first splice's, unless one under that is kept.
proof fn finds_data_start(planned: Plan, after: Image, loose: Int) {
  require is_done(planned, after), planned.effect.is_tight(loose)
  claim planned.data_start <= after.data_start() <= planned.data_start + loose

  (change, before) = (planned.effect, planned.effect.before)
  pieces_land_inside(planned)
  if after.lowest_slot() is some(slot) { reads_one(planned, after, slot) }
  if planned.splices.size > 0 and planned.splices[0].start <= before.data_start() + loose {
    prove planned.splices[0].is_for(change)
    reads_splice(planned, after, 0)
  } else {
    lowest_is_kept(planned, after, loose)
  }
}

proof fn lowest_is_kept(planned: Plan, after: Image, loose: Int) {
  (change, before) = (planned.effect, planned.effect.before)

  require is_done(planned, after), change.is_tight(loose)
  require planned.splices.size == 0 or planned.splices[0].start > before.data_start() + loose

  claim after.data_start() == planned.data_start

  pieces_land_inside(planned)
  prove every splice in planned.splices { splice.start > before.data_start() + loose }
  prove every at in change.places { at > before.data_start() + loose } by {
    unfold are_wanted(planned.splices, change)
  }

  if after.lowest_slot() is some(slot) { reads_one(planned, after, slot) }
  if before.lowest_slot() is some(origin) {
    prove not change.frees(origin)
    if change.fates[origin] is :kept(slot) {
      reads_kept(planned, after, origin, slot)
      prove index_near(planned.pieces, before.target(origin)) == 0
      kept_in_piece(planned, origin)
    }
  } else {
    stays_empty(planned, after)
  }
}

proof fn stays_empty(planned: Plan, after: Image) {
  (change, before) = (planned.effect, planned.effect.before)

  require is_done(planned, after), before.lowest_slot() is none
  require change.places.is_empty(), change.cells.size == change.fates.size

  claim after.data_start() == planned.data_start

  prove every splice in planned.splices { splice.is_for(change) } by {
    unfold are_wanted(planned.splices, change)
  }

  if planned.splices.size > 0 { effect.freed_is_address(change, planned.splices[0].old_slot) }
  prove planned.splices.size == 0 and pieces.growth_from(planned.splices, 0) == 0
  if after.lowest_slot() is some(slot) { reads_one(planned, after, slot) }
}

// The highest piece doesn't move.
proof fn spares_the_top(planned: Plan, after: Image, line: Int) {
  require is_done(planned, after), planned.effect.is_under(line)
  claim planned.effect.keeps_from(after, line)

  (before, count) = (planned.effect.before, planned.splices.size)
  last = planned.pieces[count]
  prove last.is_under(planned.splices, count, before)
  if count > 0 { prove planned.splices[count - 1].is_for(planned.effect) }

  prove last.start <= line
  prove every origin, fate in planned.effect.fates {
    if fate is :kept(slot) and before.is_address(origin) and before.target(origin) >= line {
      after.get(slot) == before.get(origin)
    }
  } by {
    if fate is :kept(slot) and before.is_address(origin) {
      reads_kept(planned, after, origin, slot)
      kept_in_piece(planned, origin)
    }
  }
}

proof fn is_edited(planned: Plan, memory: [u8], goal: Listing) {
  (change, before) = (planned.effect, planned.effect.before)

  require can_write(planned), change.leads_to(goal)
  require has_written(planned, memory, planned.numbers.size, planned.splices.size)

  claim change.turns(walk(memory, planned.stack, planned.base + planned.start))
  claim listing_of(walk(memory, planned.stack, planned.base + planned.start)) == goal

  after = Image {
    ..before,
    memory,
    start: planned.start,
    arguments_end: goal.arguments.size + 1,
    environment_end: goal.environment_end(),
    system_end: goal.system_end(),
  }

  reads_goal(planned, after, goal)
  image.is_walked(after, planned.stack)
  if not before.shares_bytes() { stays_unshared(planned, after) }
  prove effect.is_refitted(before, after, change.added_size())
  prove every loose in 0..memory.size + 1 {
    if change.is_tight(loose) { effect.is_resized(before, after, change.added_size(), loose) }
  } by {
    finds_data_start(planned, after, loose)
  }

  prove every line in 0..memory.size + 1 {
    if change.is_under(line) { change.keeps_from(after, line) }
  } by {
    spares_the_top(planned, after, line)
  }
}
