// What a draft is meant to do to a block, and what it means to have done that. Only claims and
// proofs use this, and none of it runs.

part proofs/effect

import ./bytes { differs_only }
import ./cells { Cell, cell_at, string_cell }
import ./image { Image }
import ./listing { Listing, cells_in, last_word, string_cells, total }

// What becomes of an old slot. A dropped one leaves its bytes in the data, and the last two don't.
pub spec type Fate = kept(Int) | dropped | replaced | removed

// Where a new slot's word comes from: an old slot, a number, or the address of new bytes.
pub spec type Source = old_slot(Int) | number | bytes

pub spec data Effect {
  before: Image,
  fates: [Fate] = [],      // One for each old slot.
  cells: [Cell] = [],      // One for each new slot.
  sources: [Source] = [],  // One for each new slot.
  places: [Int] = [],      // The offsets where bytes are added, and none are freed.
  growth: Int = 0,         // How many bytes the data gains.
  left: Int = 0,           // How many bytes the dropped slots led to.
}

// Each of these is the effect after one more step.

pub spec fn Effect.keeping(self, end: Int) -> Effect {
  opaque

  claim result.before == @before and result.fates.size == max(end, @fates.size)
  claim result.places == @places and result.growth == @growth and result.left == @left
  claim result.cells.size - @cells.size == result.fates.size - @fates.size
  claim every slot, fate in result.fates {
    fate == if slot < @fates.size { @fates[slot] } else { :kept(slot + @cells.size - @fates.size) }
  }

  claim if @fates.size <= end <= @before.system_end + 2 {
    result.cells == @cells + cells_in(@before)[@fates.size..end]
  }

  (slots, shift) = (range_list(@fates.size, end), @cells.size - @fates.size)
  Effect {
    ..self,
    fates: @fates + slots.map(slot => Fate.kept(slot + shift)),
    cells: @cells + slots.map(slot => cell_at(@before, slot)),
    sources: @sources + slots.map(slot => Source.old_slot(slot)),
  }
}

pub spec fn Effect.dropping(self) -> Effect {
  Effect { ..self, fates: @fates + [:dropped], left: @left + cell_at(@before, @fates.size).size() }
}

spec fn Effect.freeing(self, fate: Fate) -> Effect {
  Effect { ..self, fates: @fates + [fate], growth: @growth - cell_at(@before, @fates.size).size() }
}

pub spec fn Effect.writing(self, cell: Cell) -> Effect {
  Effect {
    ..self,
    cells: @cells + [cell],
    sources: @sources + [if cell.kind == :number { Source.number } else { Source.bytes }],
    growth: @growth + cell.size(),
  }
}

pub spec fn Effect.removing(self) -> Effect { @freeing(:removed) }
pub spec fn Effect.replacing(self, cell: Cell) -> Effect { @freeing(:replaced).writing(cell) }

pub spec fn Effect.adding(self, cell: Cell, at: Int) -> Effect {
  Effect { ..@writing(cell), places: @places + [at] }
}

pub spec fn Effect.adding_strings(self, strings: [[u8]], at: Int) -> Effect {
  claim result.before == @before and result.fates == @fates and result.left == @left
  claim result.cells == @cells + string_cells(strings)
  claim result.places == @places + strings.map(_ => at)

  last = strings.last() else return self
  @adding_strings(strings[..strings.size - 1], at).adding(string_cell(last), at)
}

// The old slots and the new ones agree on which are kept, and the rest refer to the block's data.
pub spec fn Effect.is_consistent(self) -> Bool {
  opaque

  claim if result {
    @before.is_sound() and @fates.size <= @before.system_end + 2 and @sources.size == @cells.size
  }

  @before.is_sound()
    and @fates.size <= @before.system_end + 2
    and @sources.size == @cells.size
    and @growth == total(@cells) - total(cells_in(@before)[..@fates.size]) + @left
    and (every slot, fate in @fates {
      if fate is :kept(to) { @sources.get(to) == :old_slot(slot) }
    })
    and (every to, source in @sources {
      if source is :old_slot(slot) {
        @fates.get(slot) == :kept(to) and @cells[to] == cell_at(@before, slot)
      }
    })
    and (every slot in 0..@fates.size {
      if @frees(slot) { @before.is_address(slot) }
    })
    and every at in @places { @before.data_start() <= at <= @before.memory.size }
}

pub spec fn Effect.is_complete(self) -> Bool { @fates.size == @before.system_end + 2 }

pub spec fn Effect.frees(self, slot: Int) -> Bool {
  0 <= slot < @fates.size and @fates[slot] is :replaced | :removed
}

pub spec fn Effect.freed(self) -> Int { @fates.count(fate => fate is :replaced | :removed) }

// The edit would free or split bytes that another value needs.
pub spec fn Effect.is_tangled(self) -> Bool {
  (any slot in 0..@fates.size { @frees(slot) and @before.is_shared(slot) })
    or any at in @places { @before.is_inside_value(at) }
}

// How many bytes the data and the tables gain.
pub spec fn Effect.added_size(self) -> Int {
  @growth + @before.word.times(@cells.size - @fates.size)
}

// The new tables are those of a block that holds `goal`.
pub spec fn Effect.leads_to(self, goal: Listing) -> Bool {
  @cells == goal.cells(last_word(@before)) and goal.is_storable(@before.word)
}

pub spec fn Effect.turns(self, after: Image) -> Bool {
  size = @before.memory.size
  is_refitted(@before, after, @added_size())
    and (every loose in 0..size + 1 {
      if @is_tight(loose) { is_resized(@before, after, @added_size(), loose) }
    })
    and (every line in 0..size + 1 {
      if @is_under(line) { @keeps_from(after, line) }
    })
    and last_word(after) == last_word(@before)
    and every at in @before.start..after.start { after.memory.get(at) == 0 }
}

// The block is still sound, and has gained `more` bytes. Values that had their own bytes still do,
// it has no new gap over its tables, and the memory under it is untouched.
pub spec fn is_refitted(before: Image, after: Image, more: Int) -> Bool {
  padding = after.memory.size - after.start - (before.used_size() + more)
  after.is_sound()
    and (before.shares_bytes() or not after.shares_bytes())
    and 0 <= padding
    and (padding < 16 or (more == 0 and after.start == before.start))
    and differs_only(before.memory, after.memory, min(before.start, after.start), after.memory.size)
}

// Besides that, at most `loose` of the bytes that it keeps now lie under the lowest address, where
// `used_size` leaves them out.
pub spec fn is_resized(before: Image, after: Image, more: Int, loose: Int) -> Bool {
  is_refitted(before, after, more) and 0 <= before.used_size() + more - after.used_size() <= loose
}

// Nothing is removed, and some value will start within `loose` bytes of where the data does.
pub spec fn Effect.is_tight(self, loose: Int) -> Bool {
  0 <= loose
    and not @fates.has(:removed)
    and ((any at in @places { at <= @before.data_start() + loose })
      or if @before.lowest_slot() is some(slot) {
        @fates.get(slot) != :dropped
      } else {
        @places.is_empty() and @cells.size == @fates.size
      })
}

// All that the edit frees or adds is under the offset `line`.
pub spec fn Effect.is_under(self, line: Int) -> Bool {
  @before.data_start() <= line
    and (every at in @places { at <= line })
    and every slot in 0..@fates.size {
      if @frees(slot) { @before.value_end(slot) <= line }
    }
}

// No byte from the offset `line` up has changed, and nor has any kept address that leads there.
pub spec fn Effect.keeps_from(self, after: Image, line: Int) -> Bool {
  differs_only(@before.memory, after.memory, 0, line) and every slot, fate in @fates {
    if fate is :kept(to) and @before.is_address(slot) and @before.target(slot) >= line {
      after.get(to) == @before.get(slot)
    }
  }
}

// No byte from the offset `line` up has changed, and nor has any address that leads there. The new
// slots, if there are any, begin at `first_new`.
pub spec fn keeps_from(before: Image, after: Image, first_new: Int, line: Int) -> Bool {
  added = after.system_end - before.system_end
  differs_only(before.memory, after.memory, 0, line) and every slot in 0..before.system_end {
    if before.is_address(slot) and before.target(slot) >= line {
      after.get(if slot < first_new { slot } else { slot + added }) == before.get(slot)
    }
  }
}
