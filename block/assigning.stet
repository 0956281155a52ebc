// Makes a plain list of assignments, as one edit. Unlike a revision, it keeps a gap's bytes.

part proofs/assigning

import ./applying { carry_out }
import ./draft { Draft }
import ./effect { is_resized, keeps_from }
import ./image { Image, walk }
import ./layout { strings_size }
import ./listing { Listing, listing_of }
import ./moving { move_all }
import ./names { name_of }
import ./planning { plan }
import ./problem { Problem }
import ./tables { scan_to_edit }
import ./variables { are_assignments, edit_variables, latest, with_variables }
import ./words { Stack }

pub spec fn variables_size(before: Image, assignments: [[u8]]) -> Int {
  opaque

  strings_size(before.word, with_variables(before.environment(), assignments))
    - strings_size(before.word, before.environment())
}

// A variable that's replaced shares its bytes, or the new ones would split a value.
pub spec fn tangles_variables(before: Image, assignments: [[u8]]) -> Bool {
  (any slot in before.arguments_end + 1..before.environment_end {
    latest(assignments, name_of(before.string(slot))) is not none and before.is_shared(slot)
  })
    or (not variables.added(before.environment(), assignments).is_empty()
      and before.is_inside_value(before.strings_end()))
}

pub spec fn has_variables(before: Image, after: Image, assignments: [[u8]]) -> Bool {
  after.arguments() == before.arguments()
    and after.environment() == with_variables(before.environment(), assignments)
    and after.system() == before.system()
    and is_resized(before, after, variables_size(before, assignments), 0)
    and every line in before.data_start()..before.memory.size + 1 {
      if are_assigned_under(before, assignments, line) {
        keeps_from(before, after, before.environment_end, line)
      }
    }
}

// Each variable that's replaced is under the offset `line`, and so is the place for any new one.
pub spec fn are_assigned_under(before: Image, assignments: [[u8]], line: Int) -> Bool {
  (variables.added(before.environment(), assignments).is_empty() or before.strings_end() <= line)
    and every slot in before.arguments_end + 1..before.environment_end {
      latest(assignments, name_of(before.string(slot))) is none or before.value_end(slot) <= line
    }
}

// Returns the new stack pointer.
pub fn set_variables(edit memory: [u8], stack: Stack, pointer: u64, assignments: [[u8]]) -> u64
    fails Problem {
  require memory.size <= stack.top
  proved require stack.is_addressable() and pointer % 16 == 0

  spec before = walk(old memory, stack, pointer)
  spec is_valid = before.is_editable() and are_assignments(assignments)
  spec fits = before.has_room_for(variables_size(before, assignments))
  claim if succeeds {
    has_variables(before, walk(memory, stack, result), assignments)
  }

  claim if succeeds { is_valid and fits and result % 16 == 0 }
  claim if fails and is_valid {
    (fails :no_room(_) and not fits)
      or (fails :shared_bytes and before.shares_bytes() and tangles_variables(before, assignments))
  }

  claim if fails :not_an_assignment(at) { variables.lacks_name(assignments, at) }
  claim if before.is_sound() and before.may_hide_values() { fails :broken_tables }
  claim if fails { memory == old memory }
  claim move_all.calls.size <= 1

  tables = scan_to_edit(memory, stack, pointer)
  var draft = Draft(tables)
  edit_variables(edit draft, tables, assignments)
  spec drawn = draft.effect
  draft.keep_until(tables.system_end + 2)
  proof draws_variables(drawn, draft.effect, assignments)
  proof asks_for_variables(draft.effect, assignments)
  planned = plan(stack, tables, draft)
  moved = carry_out(edit memory, planned, proof_only(variables_goal(before, assignments)))
  proof gets_variables(planned.effect, walk(memory, stack, moved), assignments)
  moved
}
