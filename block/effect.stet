// What an edit is meant to do to a block, and what it means to have done that.

part proofs/effect

import ./bytes { differs_only }
import ./cells { Cell, cell_at, string_cell }
import ./image { Image }
import ./listing { cells_in, string_cells, total }

// What becomes of an old slot. A dropped one leaves its bytes in the data, and the last two don't.
pub spec type Fate = kept(Int) | dropped | replaced | removed

// Where a new slot's word comes from: an old slot, a number, or the address of new bytes.
pub spec type Source = old_slot(Int) | number | bytes

pub spec data Effect {
  before: Image,
  fates: [Fate] = [],      // One for each old slot.
  cells: [Cell] = [],      // One for each new slot.
  sources: [Source] = [],  // One for each new slot.
  places: [Int] = [],      // The offsets where bytes are added, and none are freed.
  growth: Int = 0,         // How many bytes the data gains.
  left: Int = 0,           // How many bytes the dropped slots led to.
}

// Each of these is the effect after one more step.

pub spec fn Effect.keeping(self, end: Int) -> Effect {
  (slots, shift) = (range_list(@fates.size, end), @cells.size - @fates.size)
  Effect {
    ..self,
    fates: @fates + slots.map(slot => Fate.kept(slot + shift)),
    cells: @cells + slots.map(slot => cell_at(@before, slot)),
    sources: @sources + slots.map(slot => Source.old_slot(slot)),
  }
}

pub spec fn Effect.dropping(self) -> Effect {
  Effect { ..self, fates: @fates + [:dropped], left: @left + cell_at(@before, @fates.size).size() }
}

spec fn Effect.freeing(self, fate: Fate) -> Effect {
  Effect { ..self, fates: @fates + [fate], growth: @growth - cell_at(@before, @fates.size).size() }
}

pub spec fn Effect.writing(self, cell: Cell) -> Effect {
  Effect {
    ..self,
    cells: @cells + [cell],
    sources: @sources + [if cell.kind == :number { Source.number } else { Source.bytes }],
    growth: @growth + cell.size(),
  }
}

// A cell that has no bytes stands for no value at all.
pub spec fn Effect.replacing(self, cell: Cell) -> Effect {
  if cell.kind == :number { @freeing(:removed) } else { @freeing(:replaced).writing(cell) }
}

pub spec fn Effect.adding(self, cell: Cell, at: Int) -> Effect {
  Effect { ..@writing(cell), places: @places + [at] }
}

pub spec fn Effect.adding_strings(self, strings: [[u8]], at: Int) -> Effect {
  claim result.before == @before and result.fates == @fates and result.left == @left
  claim result.cells == @cells + string_cells(strings)
  claim result.places == @places + strings.map(_ => at)

  last = strings.last() else return self
  @adding_strings(strings[..strings.size - 1], at).adding(string_cell(last), at)
}

// The old slots and the new ones agree on which are kept, and the rest refer to the block's data.
pub spec fn Effect.is_consistent(self) -> Bool {
  opaque

  claim if result {
    @before.is_sound() and @fates.size <= @before.system_end + 2 and @sources.size == @cells.size
  }

  @before.is_sound()
    and @fates.size <= @before.system_end + 2
    and @sources.size == @cells.size
    and @growth == total(@cells) - total(cells_in(@before)[..@fates.size]) + @left
    and (every slot, fate in @fates {
      if fate is :kept(to) { @sources.get(to) == :old_slot(slot) }
    })
    and (every to, source in @sources {
      if source is :old_slot(slot) {
        @fates.get(slot) == :kept(to) and @cells[to] == cell_at(@before, slot)
      }
    })
    and (every slot in 0..@fates.size {
      if @frees(slot) { @before.is_address(slot) }
    })
    and every at in @places { @before.data_start() <= at <= @before.memory.size }
}

pub spec fn Effect.is_complete(self) -> Bool { @fates.size == @before.system_end + 2 }

pub spec fn Effect.frees(self, slot: Int) -> Bool {
  0 <= slot < @fates.size and @fates[slot] is :replaced | :removed
}

pub spec fn Effect.freed(self) -> Int { @fates.count(fate => fate is :replaced | :removed) }

// The edit would free or split bytes that another value needs.
pub spec fn Effect.is_tangled(self) -> Bool {
  (any slot in 0..@fates.size { @frees(slot) and @before.is_shared(slot) })
    or any at in @places { @before.is_inside_value(at) }
}

// How many bytes the data and the tables gain.
pub spec fn Effect.added_size(self) -> Int {
  @growth + @before.word.times(@cells.size - @fates.size)
}

// The block is still sound, and has gained `more` bytes. Values that had their own bytes still do,
// it has no new gap over its tables, and the memory under it is untouched. Up to `loose` of the
// bytes that it keeps may now lie under the lowest address, where `used_size` leaves them out.
pub spec fn is_resized(before: Image, after: Image, more: Int, loose: Int) -> Bool {
  padding = after.memory.size - after.start - (before.used_size() + more)
  after.is_sound()
    and 0 <= before.used_size() + more - after.used_size() <= loose
    and (before.shares_bytes() or not after.shares_bytes())
    and 0 <= padding
    and (padding < 16 or (more == 0 and after.start == before.start))
    and differs_only(before.memory, after.memory, min(before.start, after.start), after.memory.size)
}

// No byte from the offset `line` up has changed, and nor has any address that leads there. The new
// slots, if there are any, begin at `first_new`.
pub spec fn keeps_from(before: Image, after: Image, first_new: Int, line: Int) -> Bool {
  added = after.system_end - before.system_end
  differs_only(before.memory, after.memory, 0, line) and every slot in 0..before.system_end {
    if before.is_address(slot) and before.target(slot) >= line {
      after.get(if slot < first_new { slot } else { slot + added }) == before.get(slot)
    }
  }
}
