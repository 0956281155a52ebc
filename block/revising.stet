// Removes and sets variables and system values, in one edit.

import ./applying { carry_out }
import ./edits { Edit }
import ./layout { SystemValue }
import ./listing
import ./patterns { check_patterns }
import ./planning { plan }
import ./problem { Problem }
import ./tables { scan }
import ./tags { edit_system }
import ./variables { edit_variables }
import ./words { Stack }

// A pattern is a whole name, or a prefix and then `*`. The strings are borrowed.
pub data Revision {
  remove: List<[u8]> = [],       // Patterns for the variables to remove.
  keep: List<[u8]> = [],         // Patterns for those that stay even so.
  assignments: List<[u8]> = [],  // Each is of the form NAME=value.
  remove_tags: List<u64> = [],
  system: List<SystemValue> = [],  // The system values to set.
}

// Returns the new stack pointer.
pub fn revise(edit memory: [u8], stack: Stack, pointer: u64, revision: Revision) -> u64
    fails Problem {
  require memory.size <= stack.top
  proved require stack.is_addressable() and pointer % 16 == 0

  tables = scan(memory, stack, pointer)
  check_patterns(revision.remove, revision.keep)
  var change = Edit(tables)
  edit_variables(edit change, tables, revision.assignments, revision.remove, revision.keep)
  edit_system(edit change, tables, revision.remove_tags, revision.system)
  change.keep_until(tables.system_end + 2)
  carry_out(
    edit memory,
    plan(stack, tables, change),
    proof_only(listing.listing_of(tables.image())),
  )
}
