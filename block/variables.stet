// Matches assignments such as "LANG=C" with the variables of a block.

part proofs/variables

import ./bytes { string_at }
import ./draft { Draft }
import ./effect { Effect }
import ./image { Image }
import ./layout { are_strings, check_string }
import ./listing { cells_in, string_cells }
import ./names { NameFinder, name_of }
import ./patterns { are_patterns, find_removed, is_removed }
import ./problem { Problem }
import ./tables { Tables }

pub spec fn are_assignments(strings: [[u8]]) -> Bool {
  every string in strings { name_of(string).size > 0 and not string.has(0) }
}

pub spec fn lacks_name(strings: [[u8]], index: Int) -> Bool {
  strings.get(index) is some(string) and name_of(string).is_empty()
}

// The variables after the assignments have been made.
pub spec fn with_variables(environment: [[u8]], assignments: [[u8]]) -> [[u8]] {
  environment.map(variable => updated(variable, assignments)) + added(environment, assignments)
}

pub spec fn updated(variable: [u8], assignments: [[u8]]) -> [u8] {
  latest(assignments, name_of(variable)) else variable
}

pub spec fn added(environment: [[u8]], assignments: [[u8]]) -> [[u8]] {
  added_for(names_in(assignments), environment, assignments)
}

spec fn added_for(names: [[u8]], environment: [[u8]], assignments: [[u8]]) -> [[u8]] {
  names
    .filter(name => not has_name(environment, name))
    .map(name => latest(assignments, name) else [])
}

spec fn has_name(environment: [[u8]], name: [u8]) -> Bool {
  any variable in environment { name_of(variable) == name }
}

pub spec fn latest(assignments: [[u8]], name: [u8]) -> [u8]? {
  claim if result is some(found) { assignments.has(found) and name_of(found) == name }

  last = assignments.last() else return none
  if name_of(last) == name { last } else { latest(assignments[..assignments.size - 1], name) }
}

// Each name once, in the order that they were first given.
spec fn names_in(assignments: [[u8]]) -> [[u8]] {
  last = assignments.last() else return []
  earlier = assignments[..assignments.size - 1]
  names_in(earlier) + if latest(earlier, name_of(last)) is none { [name_of(last)] } else { [] }
}

pub spec fn survivors(environment: [[u8]], remove: [[u8]], keep: [[u8]]) -> [[u8]] {
  opaque

  environment.filter(variable => not is_removed(variable, remove, keep))
}

pub spec fn is_assigned(before: Image, assignments: [[u8]], slot: Int) -> Bool {
  before.is_variable(slot) and latest(assignments, name_of(before.string(slot))) is not none
}

type Wanted { assignment: [u8], is_found: Bool = false }

// Draws up an edit as far as the end of the variables. A name that the block has twice is replaced
// in both places, since programs differ in which they read. If a name is assigned twice, its last
// value counts.
pub fn edit_variables(
  edit draft: Draft,
  tables: Tables,
  assignments: [[u8]],
  remove: [[u8]] = [],
  keep: [[u8]] = [],
) fails Problem {
  from assignments

  spec before = tables.image()
  proved require draft.is_valid() and draft.effect == Effect { before }
  proved require are_patterns(remove) and are_patterns(keep)
  claim if succeeds {
    draft.is_valid()
      and draft.effect.before == before
      and draft.old_slots == before.environment_end
      and edits_variables(draft.effect, assignments, remove, keep)
  }

  claim succeeds == are_assignments(assignments)
  claim if fails { fails :zero_byte_in_string | :not_an_assignment(_) }
  claim if fails :not_an_assignment(at) { lacks_name(assignments, at) }

  var by_name = index_by_name(assignments)
  removed = find_removed(tables, remove, keep)
  var finder = NameFinder(by_name, tables.memory, tables.data_start)
  first = tables.arguments_end + 1
  proof keeps_arguments(draft.effect, assignments, remove, keep)
  for slot in first..tables.environment_end {
    invariant is_index(
      by_name,
      assignments,
      survivors(before.environment()[..slot - first], remove, keep),
    )
    invariant draft.is_valid() and draft.effect.before == before and draft.old_slots <= slot
    invariant has_edited(draft.effect.keeping(slot), assignments, remove, keep)
    invariant finder.is_for(by_name.keys(), tables.memory, tables.data_start)

    spec was = by_name
    spec so_far = draft.effect.keeping(slot)
    proof effect.keeps_on(draft.effect, slot, slot + 1)
    proof edits_one_more(so_far, assignments, remove, keep)
    prove before.environment()[slot - first] == before.string(slot)
    prove before.kind(slot) == :string
    if not remove.is_empty() and removed.has(slot) {
      draft.keep_until(slot)
      draft.remove(tables)
      proof effect.keeps_none(draft.effect)
    } else if finder.find(by_name, tables.target(slot)) is some(position) {
      edit wanted = by_name.value_at(position)
      wanted.is_found = true
      draft.keep_until(slot)
      draft.replace(tables, :string(wanted.assignment))
      proof effect.keeps_none(draft.effect)
      prove latest(assignments, name_of(before.string(slot))) == wanted.assignment
      prove is_marked(was, by_name, name_of(before.string(slot)))
    } else {
      proof lacks_key(by_name, assignments, name_of(before.string(slot)))
      prove is_marked(was, by_name, name_of(before.string(slot)))
    }

    prove draft.effect.keeping(slot + 1) == next_effect(so_far, assignments, remove, keep)
    proof marks_name(was, by_name, assignments, before.environment(), slot - first, remove, keep)
  }

  prove before.environment()[..tables.environment_end - first] == before.environment()
  proof lists_added(by_name, assignments, survivors(before.environment(), remove, keep))
  additions =
    by_name.values().filter(wanted => not wanted.is_found).map(wanted => wanted.assignment)
  prove additions == added(survivors(before.environment(), remove, keep), assignments)
  draft.keep_until(tables.environment_end)
  proof image.ends_are_boundaries(before)
  proof adds_variables(draft.effect, assignments, remove, keep, additions)
  spec so_far = draft.effect
  draft.add_strings(additions, tables.strings_end())
  prove draft.effect == so_far.adding_strings(additions, before.strings_end())
  prove edits_variables(draft.effect, assignments, remove, keep)
}

fn index_by_name(assignments: [[u8]]) -> Map<[u8], Wanted> fails Problem {
  claim succeeds == are_assignments(assignments)
  claim if succeeds { is_index(result, assignments, []) }
  claim if fails { fails :zero_byte_in_string | :not_an_assignment(_) }
  claim if fails :not_an_assignment(at) { lacks_name(assignments, at) }

  var by_name = Map<[u8], Wanted>()
  for index, assignment in assignments {
    invariant are_assignments(assignments[..index]) and is_index(by_name, assignments[..index], [])

    check_string(assignment)
    name = assignment[..assignment.find('=') else 0]
    prove name == name_of(assignment) and not name.has(0)
    if name.is_empty() { fail :not_an_assignment(index) }
    by_name[name] = Wanted { assignment }
  }

  by_name
}
