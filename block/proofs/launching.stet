part of launching

import ../cells { number_cell, string_cell }
import ../effect { Effect }
import ../listing { cells_in, last_word, string_cells }

// What both drafts begin with: the new count, and the launcher's strings at the offset `at`.
spec fn launched(before: Image, launcher: [[u8]], program: [u8]?, at: Int) -> Effect {
  count = number_cell(with_launcher(before.arguments(), launcher, program).size)
  Effect { before }.dropping().writing(count).adding_strings(launcher, at)
}

// What `draft_launcher` draws up.
spec fn usual_effect(before: Image, launcher: [[u8]], program: [u8]?) -> Effect {
  (at, end) = (before.strings_start(), before.system_end + 2)
  front = launched(before, launcher, program, at)
  path = program else return front.keeping(end)
  if before.arguments_end > 1 {
    front.replacing(string_cell(path)).keeping(end)
  } else {
    front.adding(string_cell(path), at).keeping(end)
  }
}

// What `draft_above_first` draws up.
spec fn above_effect(before: Image, launcher: [[u8]], path: [u8]) -> Effect {
  (at, end) = (before.value_end(1), before.system_end + 2)
  launched(before, launcher, path, at).dropping().adding(string_cell(path), at).keeping(end)
}

spec fn launcher_goal(before: Image, launcher: [[u8]], program: [u8]?) -> Listing {
  Listing { ..listing_of(before), arguments: with_launcher(before.arguments(), launcher, program) }
}

// The edit is either of the two. Only the second leaves any bytes behind.
spec fn is_launcher_edit(change: Effect, launcher: [[u8]], program: [u8]?) -> Bool {
  opaque

  before = change.before
  (is_replaced, is_above) = (replaces_first(before, program), change.left > 0)
  added = before.arguments_end - 1 - with_launcher(before.arguments(), launcher, program).size
  at = if is_above { before.value_end(1) } else { before.strings_start() }
  change.is_consistent()
    and change.is_complete()
    and change.cells == launcher_goal(before, launcher, program).cells(last_word(before))
    and (change.left == 0 or (is_replaced and change.left == before.string(1).size + 1))
    and (every place in change.places { place == at })
    and change.places.is_empty()
      == (launcher.is_empty() and (program is none or (is_replaced and not is_above)))
    and every slot, fate in change.fates {
      fate
        == if slot == 0 or (slot == 1 and is_above) {
          :dropped
        } else if slot == 1 and is_replaced {
          :replaced
        } else {
          :kept(slot - added)
        }
    }
}

proof fn draws_launcher(change: Effect, launcher: [[u8]], program: [u8]?) {
  before = change.before

  require change.is_consistent()
  require change == usual_effect(before, launcher, program)
    or (before.arguments_end > 1
      and program is some(path)
      and change == above_effect(before, launcher, path))

  claim is_launcher_edit(change, launcher, program)

  arguments = with_launcher(before.arguments(), launcher, program)
  front = with_launcher([], launcher, program)
  first_kept = if replaces_first(before, program) { 2 } else { 1 }
  list = cells_in(before)
  listing.with_arguments(before, arguments)
  prove change.cells == [number_cell(arguments.size)] + string_cells(front) + list[first_kept..]
  prove arguments == front + before.arguments()[first_kept - 1..]
  prove string_cells(arguments) == string_cells(front) + list[first_kept..before.arguments_end]
  prove change.cells == launcher_goal(before, launcher, program).cells(last_word(before))
}

// An edit that would free a shared first argument is tangled, and smaller than one that keeps it.
proof fn asks_for_launcher(change: Effect, launcher: [[u8]], program: [u8]?) {
  before = change.before

  require is_launcher_edit(change, launcher, program)
  require change.left == 0 or change.left == kept_size(before, program)

  wrongly_freed = kept_size(before, program) - change.left
  claim change.is_tangled() == (wrongly_freed > 0 or splits_value(before, launcher, program))
  claim if change.is_tangled() { before.shares_bytes() }
  claim change.added_size() + wrongly_freed == launcher_size(before, launcher, program) by {
    effect.finds_size(change, launcher_goal(before, launcher, program))
  }

  claim if is_launcher(launcher, program) {
    change.leads_to(launcher_goal(before, launcher, program))
  }

  listing.lists_cells(before)
  image.ends_are_boundaries(before)
  if replaces_first(before, program) {
    image.shares_at_ends(before, 1)
    prove change.frees(1) == (change.left == 0)
  }

  if not change.places.is_empty() { prove change.places.has(change.places[0]) }
}

proof fn gets_launcher(change: Effect, after: Image, launcher: [[u8]], program: [u8]?) {
  before = change.before

  require is_launcher_edit(change, launcher, program)
  require change.left == kept_size(before, program)
  require change.turns(after), listing_of(after) == launcher_goal(before, launcher, program)

  claim has_launcher(before, after, launcher, program)

  asks_for_launcher(change, launcher, program)
  unfold is_launcher_edit(change, launcher, program)
  listing.lists_cells(before)
  listing.lists_cells(after)
  if change.left > 0 { cells.finds_cell(before, 1) }
  if not change.places.is_empty() { prove change.places.has(change.places[0]) }
  loose = if before.target(1) == before.data_start() { kept_size(before, program) } else { 0 }
  prove change.is_tight(loose) and 0 <= loose <= before.memory.size

  line = launcher_end(before, program)
  prove change.is_under(line) and 0 <= line <= before.memory.size
  prove keeps_from(before, after, 1, line)
}
