// Finds where an edit cuts the data.

part proofs/splicing

import ./bytes { zero_from }
import ./image { Image }
import ./problem { Problem }
import ./edits { Edit, Insertion, Replacement, replaced_growth }
import ./tables { Tables }

// Puts a string in place of the bytes from `start` to `end`. `slot` is its slot after the edit.
pub data Splice { start: Size, end: Size, string: [u8], slot: Size }

pub spec fn Splice.growth(self) -> Int { @string.size + 1 - (@end - @start) }

pub spec fn Splice.is_for(self, before: Image, change: Edit, each: Replacement) -> Bool {
  @start < @end
    and @start == before.target(each.slot)
    and @slot == change.new_slot(each.slot)
    and @string == each.string
}

pub spec fn Splice.is_added(self, insertion: Insertion) -> Bool {
  @start == @end
    and @start == insertion.at
    and insertion.strings.get(@slot - insertion.slot) == @string
}

// There's one splice for each string that the edit has, and no other.
pub spec fn are_wanted(splices: [Splice], before: Image, change: Edit) -> Bool {
  opaque

  (every splice in splices {
    splice.is_added(change.insertion)
      or any each in change.replacements { splice.is_for(before, change, each) }
  })
    and (every each in change.replacements {
      any splice in splices { splice.is_for(before, change, each) }
    })
    and (every index in 0..change.insertion.strings.size {
      has_slot(splices, change.insertion.slot + index)
    })
    and have_own_slots(splices)
}

pub spec fn has_slot(splices: [Splice], slot: Int) -> Bool {
  any splice in splices { splice.slot == slot }
}

pub spec fn have_own_slots(splices: [Splice]) -> Bool {
  every j in 0..splices.size {
    every i in 0..j { splices[i].slot != splices[j].slot }
  }
}

// Each is in the data, under the next, and either removes nothing or a whole string.
pub spec fn are_in_order(splices: [Splice], before: Image) -> Bool {
  (every splice in splices {
    before.data_start() <= splice.start <= splice.end <= before.memory.size
      and splice.end == splice.real_end(before.memory)
  })
    and every j in 0..splices.size {
      every i in 0..j { splices[i].end <= splices[j].start }
    }
}

pub spec fn Splice.real_end(self, memory: [u8]) -> Int {
  if @start < @end { zero_from(memory, @start) + 1 } else { @start }
}

// Returns the edit's splices, from the lowest to the highest.
pub fn locate(tables: Tables, change: Edit) -> List<Splice> fails Problem {
  from change

  spec before = tables.image()
  proved require change.suits(before)
  claim if succeeds {
    are_wanted(result, before, change) and are_in_order(result, before)
  }

  claim if succeeds {
    result.sum(splice => splice.growth()) == change.growth(before)
  }

  claim if fails { fails :shared_bytes and change.is_tangled(before) }

  var splices = list_splices(tables, change)
  spec listed = splices
  splices.sort_by(splice => (splice.start, splice.end))
  spec sorted = splices
  proof sorting_keeps(listed, sorted, before, change)
  proof clash_is_shared(sorted, before, change)
  find_ends(tables.memory, edit splices)
  proof ending_keeps(sorted, splices, before, change)
  splices
}

// An old string has at least its zero, so each is given one byte for now.
fn list_splices(tables: Tables, change: Edit) -> List<Splice> {
  from change

  spec before = tables.image()
  proved require change.suits(before)
  claim are_drafts(result, before, change)

  Insertion { slot: first_new, at, strings, .. } = change.insertion
  var splices = List<Splice>()
  for index, Replacement { slot, string } in change.replacements {
    invariant splices.size == index and are_listed(splices, before, change)
    invariant real_growth(splices, tables.memory)
      == replaced_growth(before, change.replacements[..index])

    start = tables.target(slot)
    new_slot = if slot < first_new { slot } else { slot + change.insertion.new_slots() }
    splices.push(Splice { start, end: start + 1, string, slot: new_slot })
  }

  for index, string in strings {
    splices.push(Splice { start: at, end: at, string, slot: first_new + index })
  }

  proof listed_are_wanted(splices, before, change)
  splices
}

// Each search stops at the next splice, so slots that share a long string don't each scan it.
fn find_ends(memory: [u8], edit splices: [Splice]) fails Problem {
  proved require are_sorted(splices) and every splice in splices { splice.is_draft(memory) }
  claim if succeeds { have_ends(old splices, splices, memory, 0) }
  claim if fails {
    fails :shared_bytes and any index in 0..splices.size { clashes(old splices, memory, index) }
  }

  var limit = memory.size
  for index in reverse 0..splices.size {
    // Each splice that's done ends where its string does, and under the next one.
    invariant have_ends(old splices, splices, memory, index)
    invariant limit == if index == splices.size { memory.size } else { (old splices)[index].start }

    start = splices[index].start
    if start < splices[index].end {
      splices[index].end += (memory[start..limit].find(0) else fail :shared_bytes)
    }

    limit = start
  }
}
