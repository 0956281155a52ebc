part of variables

import ../cells { number_cell, string_cell }
import ../effect { Fate }

// The edit has dealt with the slots up to the end of the variables, and has added the new ones.
pub spec fn edits_variables(
  effect: Effect,
  assignments: [[u8]],
  remove: [[u8]],
  keep: [[u8]],
) -> Bool {
  opaque

  before = effect.before
  left = survivors(before.environment(), remove, keep)
  before.is_sound()
    and effect.fates.size == before.environment_end
    and have_fates(effect, assignments, remove, keep)
    and effect.places == added(left, assignments).map(_ => before.strings_end())
    and effect.cells
      == cells_in(before)[..before.arguments_end + 1]
        + string_cells(with_variables(left, assignments))
}

pub spec fn have_fates(effect: Effect, assignments: [[u8]], remove: [[u8]], keep: [[u8]]) -> Bool {
  before = effect.before
  effect.left == 0 and every slot, fate in effect.fates {
    if before.is_variable(slot) and is_removed(before.string(slot), remove, keep) {
      fate == :removed
    } else if is_assigned(before, assignments, slot) {
      fate == :replaced
    } else {
      fate is :kept(to) and (to == slot or not remove.is_empty())
    }
  }
}

// The same, for the variables that it has come to so far.
spec fn has_edited(effect: Effect, assignments: [[u8]], remove: [[u8]], keep: [[u8]]) -> Bool {
  opaque

  before = effect.before
  first = before.arguments_end + 1
  before.is_sound()
    and first <= effect.fates.size <= before.environment_end
    and have_fates(effect, assignments, remove, keep)
    and effect.places.is_empty()
    and (effect.cells.size == effect.fates.size or not remove.is_empty())
    and effect.cells
      == cells_in(before)[..first] + string_cells(
        survivors(before.environment()[..effect.fates.size - first], remove, keep)
          .map(variable => updated(variable, assignments))
      )
}

// Besides that, the names of those that stay have been marked.
spec fn has_reached(
  effect: Effect,
  by_name: Map<[u8], Wanted>,
  assignments: [[u8]],
  remove: [[u8]],
  keep: [[u8]],
) -> Bool {
  environment = effect.before.environment()
  done = effect.fates.size - effect.before.arguments_end - 1
  has_edited(effect, assignments, remove, keep)
    and 0 <= done <= environment.size
    and is_index(by_name, assignments, survivors(environment[..done], remove, keep))
}

proof fn keeps_arguments(
  effect: Effect,
  by_name: Map<[u8], Wanted>,
  assignments: [[u8]],
  remove: [[u8]],
  keep: [[u8]],
) {
  require effect == Effect { before: effect.before }, effect.before.is_sound()
  require is_index(by_name, assignments, [])

  now = effect.keeping(effect.before.arguments_end + 1)
  claim has_reached(now, by_name, assignments, remove, keep)
}

// One pass of `edit_existing` has taken the effect from `was` to `now`.
proof fn passes_variable(
  was: Effect,
  now: Effect,
  slot: Int,
  old_index: Map<[u8], Wanted>,
  by_name: Map<[u8], Wanted>,
  assignments: [[u8]],
  remove: [[u8]],
  keep: [[u8]],
) {
  (before, so_far) = (was.before, was.keeping(slot))
  variable = before.string(slot)

  require was.fates.size <= slot, before.is_variable(slot)
  require has_reached(so_far, old_index, assignments, remove, keep)
  require if is_removed(variable, remove, keep) {
    now == so_far.removing() and identical(by_name, old_index)
  } else {
    is_marked(old_index, by_name, name_of(variable))
      and if old_index.get(name_of(variable)) is some(wanted) {
        now == so_far.replacing(string_cell(wanted.assignment))
      } else {
        now == was
      }
  }

  claim has_reached(now.keeping(slot + 1), by_name, assignments, remove, keep)

  done = slot - before.arguments_end - 1
  effect.keeps_on(was, slot, slot + 1)
  effect.keeps_none(now)
  prove now.keeping(slot + 1) == next_effect(so_far, assignments, remove, keep)
  edits_one_more(so_far, assignments, remove, keep)
  marks_name(old_index, by_name, assignments, before.environment(), done, remove, keep)
}

// The effect once the next variable has been dealt with.
spec fn next_effect(was: Effect, assignments: [[u8]], remove: [[u8]], keep: [[u8]]) -> Effect {
  opaque

  variable = was.before.string(was.fates.size)
  if is_removed(variable, remove, keep) { return was.removing() }
  assignment = latest(assignments, name_of(variable)) else return was.keeping(was.fates.size + 1)
  was.replacing(string_cell(assignment))
}

proof fn edits_one_more(was: Effect, assignments: [[u8]], remove: [[u8]], keep: [[u8]]) {
  (before, slot) = (was.before, was.fates.size)

  require has_edited(was, assignments, remove, keep), slot < before.environment_end

  now = next_effect(was, assignments, remove, keep)
  claim has_edited(now, assignments, remove, keep)

  variable = before.string(slot)
  done = slot - before.arguments_end - 1
  survives_one_more(before.environment(), done, remove, keep)
  earlier =
    survivors(before.environment()[..done], remove, keep).map(each => updated(each, assignments))
  prove string_cells(earlier + [updated(variable, assignments)])
    == string_cells(earlier) + [string_cell(updated(variable, assignments))]
  prove have_fates(now, assignments, remove, keep)
}

proof fn survives_one_more(environment: [[u8]], done: Int, remove: [[u8]], keep: [[u8]]) {
  require 0 <= done < environment.size

  earlier = survivors(environment[..done], remove, keep)
  claim survivors(environment[..done + 1], remove, keep)
    == if is_removed(environment[done], remove, keep) {
      earlier
    } else {
      earlier + [environment[done]]
    }
}

proof fn adds_variables(
  was: Effect,
  by_name: Map<[u8], Wanted>,
  assignments: [[u8]],
  remove: [[u8]],
  keep: [[u8]],
  new: [[u8]],
) {
  before = was.before

  require has_reached(was, by_name, assignments, remove, keep)
  require was.fates.size == before.environment_end
  require new
    == by_name.values().filter(wanted => not wanted.is_found).map(wanted => wanted.assignment)

  now = was.adding_strings(new, before.strings_end())
  claim edits_variables(now, assignments, remove, keep)
  claim before.data_start() <= before.strings_end() <= before.memory.size

  left = survivors(before.environment(), remove, keep)
  image.ends_are_boundaries(before)
  lists_added(by_name, assignments, left)
  prove string_cells(with_variables(left, assignments))
    == string_cells(left.map(variable => updated(variable, assignments)))
      + string_cells(added(left, assignments))
}

pub proof fn none_is_removed(environment: [[u8]], keep: [[u8]]) {
  claim survivors(environment, [], keep) == environment
}

pub proof fn stay_strings(environment: [[u8]], assignments: [[u8]]) {
  require are_strings(environment), are_assignments(assignments)
  claim are_strings(with_variables(environment, assignments))
}

// Each name has its last assignment, and is marked if one of the variables in `seen` has it.
spec fn is_index(by_name: Map<[u8], Wanted>, assignments: [[u8]], seen: [[u8]]) -> Bool {
  by_name.keys() == names_in(assignments)
    and (every assignment in assignments { by_name.has(name_of(assignment)) })
    and every name, wanted in by_name {
      name.size > 0
        and not name.has(0)
        and latest(assignments, name) == wanted.assignment
        and wanted.is_found == has_variable(seen, name)
    }
}

spec fn is_marked(was: Map<[u8], Wanted>, by_name: Map<[u8], Wanted>, name: [u8]) -> Bool {
  by_name.keys() == was.keys() and every key, wanted in by_name {
    was.get(key) is some(earlier)
      and wanted.assignment == earlier.assignment
      and wanted.is_found == (earlier.is_found or key == name)
  }
}

proof fn marks_name(
  was: Map<[u8], Wanted>,
  by_name: Map<[u8], Wanted>,
  assignments: [[u8]],
  environment: [[u8]],
  done: Int,
  remove: [[u8]],
  keep: [[u8]],
) {
  require 0 <= done < environment.size
  require is_index(was, assignments, survivors(environment[..done], remove, keep))
  require if is_removed(environment[done], remove, keep) {
    identical(by_name, was)
  } else {
    is_marked(was, by_name, name_of(environment[done]))
  }

  claim is_index(by_name, assignments, survivors(environment[..done + 1], remove, keep))

  survives_one_more(environment, done, remove, keep)
}

proof fn lists_added(by_name: Map<[u8], Wanted>, assignments: [[u8]], environment: [[u8]]) {
  require is_index(by_name, assignments, environment)
  claim by_name.values().filter(wanted => not wanted.is_found).map(wanted => wanted.assignment)
    == added(environment, assignments)

  lists_added_for(by_name.keys(), by_name.values(), assignments, environment)
}

proof fn lists_added_for(names: [[u8]], list: [Wanted], assignments: [[u8]], environment: [[u8]]) {
  require names.size == list.size and every index, wanted in list {
    latest(assignments, names[index]) == wanted.assignment
      and wanted.is_found == has_variable(environment, names[index])
  }

  claim list.filter(wanted => not wanted.is_found).map(wanted => wanted.assignment)
    == added_for(names, environment, assignments)

  if list.size > 0 {
    lists_added_for(names[..list.size - 1], list[..list.size - 1], assignments, environment)
  }
}
