// Edits a block in place.

import ./applying { carry_out }
import ./planning { Plan, plan }
import ./problem { Problem }
import ./revision { Edit, Insertion, Replacement }
import ./tables { scan }
import ./variables { find_matches }
import ./words { Stack, Word, store_string, store_word }

// Returns the new stack pointer.
pub fn insert_launcher(
  edit memory: [u8],
  stack: Stack,
  pointer: u64,
  launcher: [[u8]],
  program: [u8]?,
) -> u64 fails Problem {
  proved require stack.is_addressable()

  tables = scan(memory, stack, pointer)
  if launcher.any(string => string.has(0)) or (program is some(path) and path.has(0)) {
    fail :zero_byte_in_string
  }

  count = tables.arguments_end - 1
  var strings = copy launcher, replacements = List<Replacement>()
  if program is some(string) {
    if count == 0 {
      strings.push(string)
    } else {
      replacements.push(Replacement { slot: 1, string })
    }
  }

  insertion = Insertion { slot: 1, at: tables.strings_start(), strings }
  planned = plan(stack, tables, Edit { insertion, replacements })
  carry_out(edit memory, planned)
  planned.base + u64(planned.start)
}

// Returns the new stack pointer.
pub fn set_variables(edit memory: [u8], stack: Stack, pointer: u64, assignments: [[u8]]) -> u64
    fails Problem {
  proved require stack.is_addressable()

  tables = scan(memory, stack, pointer)
  matches = find_matches(tables, assignments)
  insertion = Insertion {
    slot: tables.environment_end,
    at: tables.strings_end(),
    strings: matches.additions,
  }

  planned = plan(stack, tables, Edit { insertion, replacements: matches.replacements })
  carry_out(edit memory, planned)
  planned.base + u64(planned.start)
}
