// What an edit is asked to do to a block, and what it means to have done that.

import ./bytes { differs_only, is_moved }
import ./cells { cell_at }
import ./image { Image }
import ./layout { are_strings }

// Slots are numbered as they are before the edit.
pub data Edit { insertion: Insertion, replacements: [Replacement] }

// New strings. Their slots go just under `slot`, and their bytes just under the offset `at`.
pub data Insertion { slot: Size, at: Size, strings: [[u8]] }
pub data Replacement { slot: Size, string: [u8] }

pub spec fn Edit.suits(self, before: Image) -> Bool {
  before.is_sound()
    and (@insertion.slot == 1 or @insertion.slot == before.environment_end)
    and is_boundary(before, @insertion.at)
    and (@insertion.at == before.data_start() or before.environment_end > 2)
    and are_strings(@insertion.strings)
    and are_replacements(before, @replacements)
}

// The offset is in the data, and can only be in the middle of a value if two of them share bytes.
pub spec fn is_boundary(found: Image, at: Int) -> Bool {
  found.data_start() <= at <= found.memory.size and every slot in 0..found.system_end {
    if found.is_address(slot) and found.target(slot) < at < found.value_end(slot) {
      found.shares_bytes()
    }
  }
}

// They're for arguments or variables, in order, and no slot has two.
pub spec fn are_replacements(found: Image, list: [Replacement]) -> Bool {
  (every each in list {
    0 < each.slot < found.environment_end
      and each.slot != found.arguments_end
      and not each.string.has(0)
  })
    and every j in 0..list.size {
      every i in 0..j { list[i].slot < list[j].slot }
    }
}

pub spec fn Edit.replaces(self, slot: Int) -> Bool {
  any each in @replacements { each.slot == slot }
}

pub spec fn Edit.new_slot(self, slot: Int) -> Int {
  if slot < @insertion.slot { slot } else { slot + @insertion.strings.size }
}

// How many bytes the data gains.
pub spec fn Edit.growth(self, before: Image) -> Int {
  replaced_growth(before, @replacements) + @insertion.strings.sum(string => string.size + 1)
}

// How many bytes the data and the tables gain.
pub spec fn Edit.added_size(self, before: Image) -> Int {
  @growth(before) + before.word.times(@insertion.strings.size)
}

pub spec fn replaced_growth(before: Image, list: [Replacement]) -> Int {
  list.sum(each => each.string.size - before.string(each.slot).size)
}
