// Removes and sets variables and system values, in one edit.

part proofs/revising

import ./applying { carry_out }
import ./draft { Draft }
import ./effect { is_refitted }
import ./gaps { clear_gaps }
import ./image { Image, walk }
import ./layout { SystemValue }
import ./listing { Listing, last_word, listing_of }
import ./moving { move_all }
import ./patterns { are_patterns, check_patterns, is_bad_pattern, is_removed }
import ./planning { plan }
import ./problem { Problem }
import ./tables { scan_to_edit }
import ./tags { edit_system, remaining, with_values }
import ./variables { are_assignments, edit_variables, is_assigned, survivors, with_variables }
import ./words { Stack, Word }

// A pattern is a whole name, or a prefix and then `*`. The strings are borrowed.
pub data Revision {
  remove: List<[u8]> = [],       // Patterns for the variables to remove.
  keep: List<[u8]> = [],         // Patterns for those that stay even so.
  assignments: List<[u8]> = [],  // Each is of the form NAME=value.
  remove_tags: List<u64> = [],
  system: List<SystemValue> = [],  // The system values to set.
}

pub spec fn Revision.is_valid(self, word: Word) -> Bool {
  are_patterns(@remove)
    and are_patterns(@keep)
    and are_assignments(@assignments)
    and not @remove_tags.has(0)
    and tags.are_storable(word, @system)
}

// What the block holds afterward. The removals come first, and the settings second.
spec fn Revision.goal(self, before: Image) -> Listing {
  Listing {
    arguments: before.arguments(),
    environment: with_variables(survivors(before.environment(), @remove, @keep), @assignments),
    system: with_values(remaining(before.system(), @remove_tags), @system),
  }
}

pub spec fn Revision.added_size(self, before: Image) -> Int {
  opaque

  @goal(before).size(before.word) - listing_of(before).size(before.word) + @shared_size(before)
}

spec fn Revision.shared_size(self, before: Image) -> Int {
  tags.shared_size(before, @remove_tags, @system, before.system().size)
}

// The slot is that of a variable that's removed or replaced.
spec fn Revision.names_variable(self, before: Image, slot: Int) -> Bool {
  (before.is_variable(slot) and is_removed(before.string(slot), @remove, @keep))
    or is_assigned(before, @assignments, slot)
}

// The slot has the address of a system value that's removed or replaced.
spec fn Revision.names_value(self, before: Image, slot: Int) -> Bool {
  before.is_address(slot) and tags.is_removed_or_set(before, @remove_tags, @system, slot)
}

spec fn Revision.frees(self, before: Image, slot: Int) -> Bool {
  @names_variable(before, slot) or (@names_value(before, slot) and not before.is_shared(slot))
}

spec fn Revision.adds_variables(self, before: Image) -> Bool {
  not variables.added(survivors(before.environment(), @remove, @keep), @assignments).is_empty()
}

spec fn Revision.adds_bytes(self, before: Image) -> Bool {
  tags.adds_bytes(before, @remove_tags, @system)
}

// A variable that's removed or replaced shares its bytes, or the new ones would split a value.
pub spec fn Revision.is_tangled(self, before: Image) -> Bool {
  (any slot in 0..before.system_end { @names_variable(before, slot) and before.is_shared(slot) })
    or (@adds_variables(before) and before.is_inside_value(before.strings_end()))
}

pub spec fn Revision.is_made(self, before: Image, after: Image) -> Bool {
  listing_of(after) == @goal(before)
    and is_refitted(before, after, @added_size(before))
    and every line in before.data_start()..before.memory.size + 1 {
      if @is_under(before, line) { keeps_values_from(before, after, line) }
    }
}

// From the offset `line` up, each byte is as it was, or else it's in no value and has been cleared.
spec fn keeps_values_from(before: Image, after: Image, line: Int) -> Bool {
  every at in line..before.memory.size {
    after.memory.get(at) == before.memory.get(at)
      or (after.memory.get(at) == 0 and not after.holds_byte(at))
  }
}

// Each value that's freed is under the offset `line`, and so is the place for any new one.
spec fn Revision.is_under(self, before: Image, line: Int) -> Bool {
  (not @adds_variables(before) or before.strings_end() <= line)
    and (not @adds_bytes(before) or before.values_end() <= line)
    and every slot in 0..before.system_end {
      if @frees(before, slot) { before.value_end(slot) <= line }
    }
}

// It covers all of the old block and all of the new one. The listing decides each word of the
// tables that isn't an address, apart from the last.
pub spec fn leaves_no_trace(before: Image, after: Image) -> Bool {
  last_word(after) == last_word(before)
    and every at in min(before.start, after.start)..before.memory.size {
      after.memory.get(at) == 0 or after.start <= at < after.tables_end() or after.holds_byte(at)
    }
}

// Returns the new stack pointer.
pub fn revise(edit memory: [u8], stack: Stack, pointer: u64, revision: Revision) -> u64
    fails Problem {
  require memory.size <= stack.top
  proved require stack.is_addressable() and pointer % 16 == 0

  spec before = walk(old memory, stack, pointer)
  spec is_valid = before.is_editable() and revision.is_valid(stack.word)
  spec fits = before.has_room_for(revision.added_size(before))
  claim if succeeds { revision.is_made(before, walk(memory, stack, result)) }
  claim if succeeds { leaves_no_trace(before, walk(memory, stack, result)) }

  claim if succeeds {
    is_valid and fits and not revision.is_tangled(before) and result % 16 == 0
  }

  claim if fails and is_valid {
    (fails :no_room(_) and not fits)
      or (fails :shared_bytes and before.shares_bytes() and revision.is_tangled(before))
  }

  claim if fails :no_room(_) | :shared_bytes { is_valid }
  claim if fails :not_a_pattern(at) { is_bad_pattern(at, revision.remove, revision.keep) }
  claim if fails :not_an_assignment(at) { variables.lacks_name(revision.assignments, at) }
  claim if before.is_sound() and before.may_hide_values() { fails :broken_tables }
  claim if fails { memory == old memory }
  claim move_all.calls.size <= 1

  tables = scan_to_edit(memory, stack, pointer)
  check_patterns(revision.remove, revision.keep)
  var draft = Draft(tables)
  edit_variables(edit draft, tables, revision.assignments, revision.remove, revision.keep)
  spec first = draft.effect
  edit_system(edit draft, tables, revision.remove_tags, revision.system)
  spec second = draft.effect
  draft.keep_until(tables.system_end + 2)
  proof draws_revision(first, second, draft.effect, revision)
  proof asks_for_revision(draft.effect, revision)
  planned = plan(stack, tables, draft)
  moved = carry_out(edit memory, planned, proof_only(revision.goal(before)))
  spec edited = walk(memory, stack, moved)
  clear_gaps(edit memory, stack, moved)
  proof gets_revision(planned.effect, edited, walk(memory, stack, moved), revision)
  moved
}
