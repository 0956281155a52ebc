part of launching

import ../cells { number_cell, string_cell }
import ../effect { Effect }
import ../listing { cells_in, last_word, string_cells }

// What `launcher_edit` draws up.
spec fn launcher_effect(
  before: Image,
  launcher: [[u8]],
  program: [u8]?,
  keeps_first: Bool,
) -> Effect {
  at = if keeps_first { before.value_end(1) } else { before.strings_start() }
  count = number_cell(with_launcher(before.arguments(), launcher, program).size)
  launched = Effect { before }.dropping().writing(count).adding_strings(launcher, at)
  path = program else return launched.keeping(before.system_end + 2)
  named = if keeps_first {
    launched.dropping().adding(string_cell(path), at)
  } else if before.arguments_end > 1 {
    launched.replacing(string_cell(path))
  } else {
    launched.adding(string_cell(path), at)
  }

  named.keeping(before.system_end + 2)
}

spec fn launcher_goal(before: Image, launcher: [[u8]], program: [u8]?) -> Listing {
  Listing { ..listing_of(before), arguments: with_launcher(before.arguments(), launcher, program) }
}

spec fn is_launcher_edit(
  change: Effect,
  launcher: [[u8]],
  program: [u8]?,
  keeps_first: Bool,
) -> Bool {
  opaque

  before = change.before
  is_replaced = replaces_first(before, program)
  added = before.arguments_end - 1 - with_launcher(before.arguments(), launcher, program).size
  at = if keeps_first { before.value_end(1) } else { before.strings_start() }
  change.is_consistent()
    and change.is_complete()
    and change.cells == launcher_goal(before, launcher, program).cells(last_word(before))
    and change.left == (if keeps_first { before.string(1).size + 1 } else { 0 })
    and (every place in change.places { place == at })
    and change.places.is_empty()
      == (launcher.is_empty() and (program is none or (is_replaced and not keeps_first)))
    and every slot, fate in change.fates {
      fate
        == if slot == 0 or (slot == 1 and keeps_first) {
          :dropped
        } else if slot == 1 and is_replaced {
          :replaced
        } else {
          :kept(slot - added)
        }
    }
}

proof fn draws_launcher(change: Effect, launcher: [[u8]], program: [u8]?, keeps_first: Bool) {
  before = change.before

  require change.is_consistent(), change == launcher_effect(before, launcher, program, keeps_first)
  require if keeps_first { replaces_first(before, program) }

  claim is_launcher_edit(change, launcher, program, keeps_first)

  arguments = with_launcher(before.arguments(), launcher, program)
  front = with_launcher([], launcher, program)
  first_kept = if replaces_first(before, program) { 2 } else { 1 }
  list = cells_in(before)
  listing.with_arguments(before, arguments)
  prove change.cells == [number_cell(arguments.size)] + string_cells(front) + list[first_kept..]
  prove arguments == front + before.arguments()[first_kept - 1..]
  prove string_cells(arguments) == string_cells(front) + list[first_kept..before.arguments_end]
  prove change.cells == launcher_goal(before, launcher, program).cells(last_word(before))
  unfold is_launcher_edit(change, launcher, program, keeps_first)
}

// An edit that would free a shared first argument is tangled, and smaller than one that keeps it.
proof fn asks_for_launcher(change: Effect, launcher: [[u8]], program: [u8]?, keeps_first: Bool) {
  before = change.before

  require is_launcher_edit(change, launcher, program, keeps_first)
  require if keeps_first { kept_size(before, program) > 0 }

  wrongly_freed = if keeps_first { 0 } else { kept_size(before, program) }
  claim change.is_tangled() == (wrongly_freed > 0 or splits_value(before, launcher, program))
  claim if change.is_tangled() { before.shares_bytes() }
  claim change.added_size() + wrongly_freed == launcher_size(before, launcher, program) by {
    effect.finds_size(change, launcher_goal(before, launcher, program))
  }

  claim if is_launcher(launcher, program) {
    change.leads_to(launcher_goal(before, launcher, program))
  }

  listing.lists_cells(before)
  image.ends_are_boundaries(before)
  if replaces_first(before, program) {
    image.shares_at_ends(before, 1)
    prove change.frees(1) == not keeps_first
  }

  if not change.places.is_empty() { prove change.places.has(change.places[0]) }
}

proof fn gets_launcher(
  change: Effect,
  after: Image,
  launcher: [[u8]],
  program: [u8]?,
  keeps_first: Bool,
) {
  before = change.before

  require is_launcher_edit(change, launcher, program, keeps_first)
  require keeps_first == (kept_size(before, program) > 0)
  require change.turns(after), listing_of(after) == launcher_goal(before, launcher, program)

  claim has_launcher(before, after, launcher, program)

  asks_for_launcher(change, launcher, program, keeps_first)
  unfold is_launcher_edit(change, launcher, program, keeps_first)
  listing.lists_cells(before)
  listing.lists_cells(after)
  if keeps_first { cells.finds_cell(before, 1) }
  if not change.places.is_empty() { prove change.places.has(change.places[0]) }
  loose = if before.target(1) == before.data_start() { kept_size(before, program) } else { 0 }
  prove change.is_tight(loose) and 0 <= loose <= before.memory.size

  line = launcher_end(before, program)
  prove change.is_under(line) and 0 <= line <= before.memory.size
  prove keeps_from(before, after, 1, line)
}
