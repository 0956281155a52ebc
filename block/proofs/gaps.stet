part of gaps

import ../cells

// One of the first `slots` slots leads to a string that starts at this offset.
spec fn starts_string(found: Image, slots: Int, at: Int) -> Bool {
  any slot in 0..slots { found.kind(slot) == :string and found.target(slot) == at }
}

spec fn in_string(found: Image, at: Int) -> Bool {
  opaque

  any slot in 0..found.system_end { found.kind(slot) == :string and found.covers(slot, at) }
}

spec fn in_random(found: Image, slots: Int, at: Int) -> Bool {
  any slot in 0..slots { found.kind(slot) == :random and found.covers(slot, at) }
}

// The byte under this offset is in a string, and doesn't end it.
spec fn runs_into(found: Image, at: Int) -> Bool {
  in_string(found, at - 1) and found.memory.get(at - 1) != 0
}

proof fn follows_strings(found: Image, at: Int) {
  require found.is_sound()
  claim in_string(found, at) == (starts_string(found, found.system_end, at) or runs_into(found, at))
}

proof fn reads_the_same(before: Image, memory: [u8], stack: Stack) {
  require before.is_sound(), are_cleared(before, memory)
  require before.word == stack.word, before.base + memory.size == stack.top
  claim is_swept(before, walk(memory, stack, before.base + before.start))

  after = Image { ..before, memory }
  prove every slot in 0..before.system_end + 2 { after.get(slot) == before.get(slot) }

  prove every slot in 0..before.system_end + 2 { is_same_value(before, after, slot) } by {
    keeps_value(before, after, slot)
  }

  covers_the_same(before, after)
  image.is_walked(after, stack)
  listing.lists_cells(before)
  listing.reads_listing(after, listing_of(before), last_word(before))
}

spec fn is_same_value(before: Image, after: Image, slot: Int) -> Bool {
  after.kind(slot) == before.kind(slot)
    and cells.cell_at(after, slot) == cells.cell_at(before, slot)
    and if before.is_address(slot) { after.value_end(slot) == before.value_end(slot) }
}

proof fn keeps_value(before: Image, after: Image, slot: Int) {
  require before.is_sound(), are_cleared(before, after.memory)
  require after == Image { ..before, memory: after.memory }
  require after.get(slot) == before.get(slot), after.kind(slot) == before.kind(slot)
  claim is_same_value(before, after, slot)
}

proof fn covers_the_same(before: Image, after: Image) {
  require after.system_end == before.system_end
  require every slot in 0..before.system_end {
    after.is_address(slot) == before.is_address(slot)
      and if before.is_address(slot) {
        after.target(slot) == before.target(slot)
          and after.value_end(slot) == before.value_end(slot)
      }
  }

  claim after.shares_bytes() == before.shares_bytes()
  claim every at in 0..after.memory.size { after.holds_byte(at) == before.holds_byte(at) }
}
