// What an edit is asked to do to a block, and what it means to have done that.

import ./bytes { differs_only }
import ./cells { cell_at }
import ./image { Image }

// Slots are numbered as they are before the edit.
pub data Edit { insertion: Insertion, replacements: [Replacement] }

// New strings. Their slots go just under `slot`, and their bytes just under the offset `at`.
// With `reuses_slot`, the last one takes over `slot` itself, whose old string stays in the data.
pub data Insertion { slot: Size, at: Size, strings: [[u8]], reuses_slot: Bool = false }

// A string that takes the place of an old one, whose bytes are freed.
pub data Replacement { slot: Size, string: [u8] }

pub fn Insertion.new_slots(self) -> Int {
  @strings.size - if @reuses_slot { 1 } else { 0 }
}

pub spec fn Edit.suits(self, before: Image) -> Bool {
  before.is_sound()
    and (@insertion.slot == 1 or @insertion.slot == before.environment_end)
    and is_boundary(before, @insertion.at)
    and (@insertion.at == before.data_start() or before.environment_end > 2)
    and are_replacements(before, @replacements)
    and if @insertion.reuses_slot {
      @insertion.slot == 1
        and before.arguments_end > 1
        and @insertion.at == before.value_end(1)
        and not @insertion.strings.is_empty()
        and @replacements.is_empty()
    }
}

// The offset is in the data, and can only be in the middle of a value if two of them share bytes.
pub spec fn is_boundary(found: Image, at: Int) -> Bool {
  found.data_start() <= at <= found.memory.size and every slot in 0..found.system_end {
    if found.is_address(slot) and found.target(slot) < at < found.value_end(slot) {
      found.shares_bytes()
    }
  }
}

// They're for arguments or variables, in order, and no slot has two.
pub spec fn are_replacements(found: Image, list: [Replacement]) -> Bool {
  (every each in list {
    0 < each.slot < found.environment_end
      and each.slot != found.arguments_end
      and not each.string.has(0)
  })
    and every j in 0..list.size {
      every i in 0..j { list[i].slot < list[j].slot }
    }
}

// The edit would replace or split bytes that another value needs.
pub spec fn Edit.is_tangled(self, before: Image) -> Bool {
  before.shares_bytes()
    and ((any each in @replacements { before.is_shared(each.slot) })
      or (not @insertion.strings.is_empty() and before.is_inside_value(@insertion.at)))
}

pub spec fn Edit.replaces(self, slot: Int) -> Bool {
  any each in @replacements { each.slot == slot }
}

// The slot gets a new string, whether or not its old one is freed.
pub spec fn Edit.overwrites(self, slot: Int) -> Bool {
  @replaces(slot) or (@insertion.reuses_slot and slot == @insertion.slot)
}

pub spec fn Edit.new_slot(self, slot: Int) -> Int {
  if slot < @insertion.slot { slot } else { slot + @insertion.new_slots() }
}

pub spec fn Edit.old_slot(self, slot: Int) -> Int {
  if slot < @insertion.slot { slot } else { slot - @insertion.new_slots() }
}

// How many bytes the data gains.
pub spec fn Edit.growth(self, before: Image) -> Int {
  replaced_growth(before, @replacements) + @insertion.strings.sum(string => string.size + 1)
}

// How many bytes the data and the tables gain.
pub spec fn Edit.added_size(self, before: Image) -> Int {
  @growth(before) + before.word.times(@insertion.new_slots())
}

pub spec fn replaced_growth(before: Image, list: [Replacement]) -> Int {
  list.sum(each => each.string.size - before.string(each.slot).size)
}

// The most bytes that can be left under the lowest address, when a slot lets go of its string.
pub spec fn Edit.loose_size(self, before: Image) -> Int {
  is_lowest = before.target(@insertion.slot) == before.data_start()
  if @insertion.reuses_slot and is_lowest { @insertion.at - before.data_start() } else { 0 }
}

pub spec fn Edit.turns(self, before: Image, after: Image) -> Bool {
  is_resized(before, after, @added_size(before), @loose_size(before))
    and @has_cells(before, after)
    and every line in 0..before.memory.size + 1 {
      if @is_under(before, line) { keeps_from(before, after, @insertion.slot, line) }
    }
}

// The block is still sound, and has gained `more` bytes. Values that had their own bytes still do,
// it has no new gap over its tables, and the memory under it is untouched. Up to `loose` of the
// bytes that it keeps may now lie under the lowest address, where `used_size` leaves them out.
pub spec fn is_resized(before: Image, after: Image, more: Int, loose: Int) -> Bool {
  padding = after.memory.size - after.start - (before.used_size() + more)
  after.is_sound()
    and 0 <= before.used_size() + more - after.used_size() <= loose
    and (before.shares_bytes() or not after.shares_bytes())
    and 0 <= padding
    and (padding < 16 or (more == 0 and after.start == before.start))
    and differs_only(before.memory, after.memory, min(before.start, after.start), after.memory.size)
}

// The edit's strings are in their slots, and each other slot stands for what it did before.
pub spec fn Edit.has_cells(self, before: Image, after: Image) -> Bool {
  after.arguments_end == @new_slot(before.arguments_end)
    and after.environment_end == @new_slot(before.environment_end)
    and after.system_end == @new_slot(before.system_end)
    and (every index, string in @insertion.strings {
      after.string(@insertion.slot + index) == string
    })
    and (every each in @replacements { after.string(@new_slot(each.slot)) == each.string })
    and every slot in 1..before.system_end {
      @overwrites(slot) or cell_at(after, @new_slot(slot)) == cell_at(before, slot)
    }
}

// All that the edit replaces or adds is under the offset `line`.
pub spec fn Edit.is_under(self, before: Image, line: Int) -> Bool {
  before.data_start() <= line
    and (@insertion.strings.is_empty() or @insertion.at <= line)
    and every each in @replacements { before.value_end(each.slot) <= line }
}

// No byte from the offset `line` up has changed, and nor has any address that leads there. The new
// slots, if there are any, begin at `first_new`.
pub spec fn keeps_from(before: Image, after: Image, first_new: Int, line: Int) -> Bool {
  added = after.system_end - before.system_end
  differs_only(before.memory, after.memory, 0, line) and every slot in 0..before.system_end {
    if before.is_address(slot) and before.target(slot) >= line {
      after.get(if slot < first_new { slot } else { slot + added }) == before.get(slot)
    }
  }
}
