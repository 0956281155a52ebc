// Matches assignments such as "LANG=C" with the variables of a block.

import ./problem { Problem }
import ./revision { Replacement }
import ./tables { Tables }

pub data Matches { replacements: List<Replacement> = [], additions: List<[u8]> = [] }

type Wanted { assignment: [u8], is_found: Bool = false }

// A name that the block has twice is replaced in both places, since programs differ in which they
// read. If a name is assigned twice, its last value counts.
pub fn find_matches(tables: Tables, assignments: [[u8]]) -> Matches fails Problem {
  from assignments

  var by_name = Map<[u8], Wanted>(), longest = 0
  for index, assignment in assignments {
    if assignment.has(0) { fail :zero_byte_in_string }
    (name, value) = assignment.cut('=')
    if name.is_empty() or value is none { fail :not_an_assignment(index) }
    by_name[name] = Wanted { assignment }
    longest = max(longest, name.size)
  }

  var matches = Matches {}
  for slot in tables.arguments_end + 1..tables.environment_end {
    // This may run on into the next string, but then the name has a zero in it and matches nothing.
    front = tables.memory[tables.target(slot)..].first_items(longest + 1)
    name_size = front.find('=') else continue
    edit wanted = by_name.get(front[..name_size]) else continue
    wanted.is_found = true
    matches.replacements.push(Replacement { slot, string: wanted.assignment })
  }

  for _, wanted in by_name {
    if not wanted.is_found { matches.additions.push(wanted.assignment) }
  }

  matches
}
