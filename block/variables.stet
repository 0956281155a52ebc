// Drafts the part of an edit that removes, replaces and adds variables. A list of assignments and a
// revision both use it.

part proofs/variables

import ./bytes { string_at }
import ./draft { Draft }
import ./effect { Effect }
import ./image { Image }
import ./layout { are_strings, check_string }
import ./listing { cells_in, string_cells }
import ./names { NameFinder, name_of }
import ./patterns { are_patterns, find_removed, is_removed }
import ./problem { Problem }
import ./tables { Tables }

pub spec fn are_assignments(strings: [[u8]]) -> Bool {
  every string in strings { name_of(string).size > 0 and not string.has(0) }
}

pub spec fn lacks_name(strings: [[u8]], index: Int) -> Bool {
  strings.get(index) is some(string) and name_of(string).is_empty()
}

// The variables after the assignments have been made.
pub spec fn with_variables(environment: [[u8]], assignments: [[u8]]) -> [[u8]] {
  environment.map(variable => updated(variable, assignments)) + added(environment, assignments)
}

pub spec fn updated(variable: [u8], assignments: [[u8]]) -> [u8] {
  latest(assignments, name_of(variable)) else variable
}

pub spec fn added(environment: [[u8]], assignments: [[u8]]) -> [[u8]] {
  added_for(names_in(assignments), environment, assignments)
}

spec fn added_for(names: [[u8]], environment: [[u8]], assignments: [[u8]]) -> [[u8]] {
  names
    .filter(name => not has_variable(environment, name))
    .map(name => latest(assignments, name) else [])
}

spec fn has_variable(environment: [[u8]], name: [u8]) -> Bool {
  any variable in environment { name_of(variable) == name }
}

pub spec fn latest(assignments: [[u8]], name: [u8]) -> [u8]? {
  claim if result is some(found) { assignments.has(found) and name_of(found) == name }

  last = assignments.last() else return none
  if name_of(last) == name { last } else { latest(assignments[..assignments.size - 1], name) }
}

// Each name once, in the order that they were first given.
spec fn names_in(assignments: [[u8]]) -> [[u8]] {
  last = assignments.last() else return []
  earlier = assignments[..assignments.size - 1]
  names_in(earlier) + if latest(earlier, name_of(last)) is none { [name_of(last)] } else { [] }
}

pub spec fn survivors(environment: [[u8]], remove: [[u8]], keep: [[u8]]) -> [[u8]] {
  opaque

  environment.filter(variable => not is_removed(variable, remove, keep))
}

pub spec fn is_assigned(before: Image, assignments: [[u8]], slot: Int) -> Bool {
  before.is_variable(slot) and latest(assignments, name_of(before.string(slot))) is not none
}

// The last assignment to a name, and whether a variable that stays has that name.
type Wanted { assignment: [u8], is_found: Bool = false }

// Draws up an edit as far as the end of the variables. `remove` and `keep` are patterns.
pub fn edit_variables(
  edit draft: Draft,
  tables: Tables,
  assignments: [[u8]],
  remove: [[u8]] = [],
  keep: [[u8]] = [],
) fails Problem {
  from assignments

  spec before = tables.image()
  proved require draft.is_valid() and draft.effect == Effect { before }
  proved require are_patterns(remove) and are_patterns(keep)
  claim if succeeds {
    draft.is_valid()
      and draft.effect.before == before
      and draft.old_slots == before.environment_end
      and edits_variables(draft.effect, assignments, remove, keep)
  }

  claim succeeds == are_assignments(assignments)
  claim if fails { fails :zero_byte_in_string | :not_an_assignment(_) }
  claim if fails :not_an_assignment(at) { lacks_name(assignments, at) }

  var by_name = index_by_name(assignments)
  edit_existing(edit draft, tables, edit by_name, remove, keep, proof_only(assignments))
  missing = by_name.values().filter(wanted => not wanted.is_found).map(wanted => wanted.assignment)
  proof adds_variables(draft.effect, by_name, assignments, remove, keep, missing)
  draft.add_strings(missing, tables.strings_end())
}

// Removes and replaces the variables that the block has. A name that it has twice is replaced in
// both places, since programs differ in which they read.
inline fn edit_existing(
  edit draft: Draft,
  tables: Tables,
  edit by_name: Map<[u8], Wanted>,
  remove: [[u8]],
  keep: [[u8]],
  assignments: ProofOnly<[[u8]]>,
) {
  from by_name

  spec before = tables.image()
  proved require draft.is_valid() and draft.effect == Effect { before }
  proved require are_patterns(remove) and are_patterns(keep) and is_index(by_name, assignments, [])
  claim draft.is_valid() and draft.effect.before == before
  claim draft.old_slots == before.environment_end
  claim has_reached(draft.effect, by_name, assignments, remove, keep)

  // Most edits remove nothing, and knowing that saves them a lookup in the set for each variable.
  has_removals = not remove.is_empty()
  removed = find_removed(tables, remove, keep)
  var finder = NameFinder(by_name, tables.memory, tables.data_start)
  proof keeps_arguments(draft.effect, by_name, assignments, remove, keep)
  for slot in tables.arguments_end + 1..tables.environment_end {
    // The variables that stay as they are join the draft later, a whole run at a time.
    invariant draft.is_valid() and draft.effect.before == before and draft.old_slots <= slot
    invariant has_reached(draft.effect.keeping(slot), by_name, assignments, remove, keep)
    invariant finder.is_for(by_name.keys(), tables.memory, tables.data_start)

    spec (was, old_index) = (draft.effect, by_name)
    if has_removals and removed.has(slot) {
      draft.keep_until(slot)
      draft.remove(tables)
    } else if finder.find(by_name, tables.target(slot)) is some(position) {
      edit wanted = by_name.value_at(position)
      wanted.is_found = true
      draft.keep_until(slot)
      draft.replace(tables, :string(wanted.assignment))
    }

    proof passes_variable(was, draft.effect, slot, old_index, by_name, assignments, remove, keep)
  }

  draft.keep_until(tables.environment_end)
}

// If a name is assigned twice, its last value counts.
fn index_by_name(assignments: [[u8]]) -> Map<[u8], Wanted> fails Problem {
  claim succeeds == are_assignments(assignments)
  claim if succeeds { is_index(result, assignments, []) }
  claim if fails { fails :zero_byte_in_string | :not_an_assignment(_) }
  claim if fails :not_an_assignment(at) { lacks_name(assignments, at) }

  var by_name = Map<[u8], Wanted>()
  for index, assignment in assignments {
    invariant are_assignments(assignments[..index]) and is_index(by_name, assignments[..index], [])

    check_string(assignment)
    name = assignment[..assignment.find('=') else 0]
    prove name == name_of(assignment) and not name.has(0)
    if name.is_empty() { fail :not_an_assignment(index) }
    by_name[name] = Wanted { assignment }
  }

  by_name
}
