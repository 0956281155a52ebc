part of assigning

import ../effect { Effect }
import ../listing { last_word }

spec fn variables_goal(before: Image, assignments: [[u8]]) -> Listing {
  Listing { ..listing_of(before), environment: with_variables(before.environment(), assignments) }
}

spec fn is_variables_edit(change: Effect, assignments: [[u8]]) -> Bool {
  opaque

  before = change.before
  additions = variables.added(before.environment(), assignments)
  change.is_consistent()
    and change.is_complete()
    and change.leads_to(variables_goal(before, assignments))
    and change.left == 0
    and change.places == additions.map(_ => before.strings_end())
    and change.cells.size == change.fates.size + additions.size
    and every slot, fate in change.fates {
      fate
        == if slot >= before.environment_end {
          :kept(slot + additions.size)
        } else if variables.is_assigned(before, assignments, slot) {
          :replaced
        } else {
          :kept(slot)
        }
    }
}

proof fn draws_variables(drawn: Effect, change: Effect, assignments: [[u8]]) {
  before = drawn.before

  require variables.edits_variables(drawn, assignments, [], []), are_assignments(assignments)
  require change.is_consistent(), change == drawn.keeping(before.system_end + 2)

  claim is_variables_edit(change, assignments)

  environment = with_variables(before.environment(), assignments)
  variables.none_is_removed(before.environment(), [])
  unfold variables.edits_variables(drawn, assignments, [], [])
  listing.lists_cells(before)
  listing.with_rest(before, environment, before.system())
  variables.stay_strings(before.environment(), assignments)
  prove change.cells == variables_goal(before, assignments).cells(last_word(before))
}

proof fn asks_for_variables(change: Effect, assignments: [[u8]]) {
  before = change.before

  require is_variables_edit(change, assignments)

  claim change.leads_to(variables_goal(before, assignments))
  claim if change.is_tangled() {
    before.shares_bytes() and tangles_variables(before, assignments)
  }

  claim change.added_size() == variables_size(before, assignments) by {
    effect.finds_size(change, variables_goal(before, assignments))
  }

  unfold is_variables_edit(change, assignments)
}

proof fn gets_variables(change: Effect, after: Image, assignments: [[u8]]) {
  before = change.before

  require is_variables_edit(change, assignments)
  require change.turns(after), listing_of(after) == variables_goal(before, assignments)

  claim has_variables(before, after, assignments)

  asks_for_variables(change, assignments)
  unfold is_variables_edit(change, assignments)
  listing.lists_cells(before)
  listing.lists_cells(after)
  if not change.places.is_empty() { prove change.places.has(change.places[0]) }
  prove change.is_tight(0)
  prove every line in before.data_start()..before.memory.size + 1 {
    if are_assigned_under(before, assignments, line) {
      keeps_from(before, after, before.environment_end, line)
    }
  } by {
    prove change.is_under(line)
    prove change.keeps_from(after, line)
  }
}
