part of revising

import ../effect { Effect }
import ../listing { last_word }
import ../tags { edits_system }
import ../variables { edits_variables }

spec fn is_revising(change: Effect, revision: Revision) -> Bool {
  opaque

  before = change.before
  change.is_consistent()
    and change.is_complete()
    and change.leads_to(revision.goal(before))
    and change.left == revision.shared_size(before)
    and (every slot in 0..change.fates.size { change.frees(slot) == revision.frees(before, slot) })
    and (if revision.adds_variables(before) { change.places.has(before.strings_end()) })
    and every at in change.places {
      (at == before.strings_end() and revision.adds_variables(before))
        or (at == before.values_end() and revision.adds_bytes(before))
    }
}

proof fn draws_revision(first: Effect, second: Effect, change: Effect, revision: Revision) {
  before = first.before
  (remove, keep, assignments) = (revision.remove, revision.keep, revision.assignments)
  (remove_tags, system) = (revision.remove_tags, revision.system)

  require revision.is_valid(before.word), edits_variables(first, assignments, remove, keep)
  require edits_system(second, first, remove_tags, system)
  require change.is_consistent(), change == second.keeping(before.system_end + 2)

  claim is_revising(change, revision) and change.before == before

  (goal, left) = (revision.goal(before), survivors(before.environment(), remove, keep))
  listing.lists_cells(before)
  listing.with_rest(before, goal.environment, goal.system)
  prove layout.are_strings(left)
  variables.stay_strings(left, assignments)
  tags.stay_entries(before.word, before.system(), remove_tags, system)
  prove change.leads_to(goal)

  if revision.adds_variables(before) { prove change.places[0] == before.strings_end() }
}

proof fn asks_for_revision(change: Effect, revision: Revision) {
  before = change.before

  require is_revising(change, revision)

  claim change.leads_to(revision.goal(before))
  claim change.is_tangled() == revision.is_tangled(before)
  claim if change.is_tangled() { before.shares_bytes() }
  claim change.added_size() == revision.added_size(before) by {
    effect.finds_size(change, revision.goal(before))
  }

  unfold is_revising(change, revision)
  image.ends_are_boundaries(before)
  prove not before.is_inside_value(before.values_end())
}

proof fn gets_revision(change: Effect, edited: Image, after: Image, revision: Revision) {
  before = change.before

  require is_revising(change, revision)
  require change.turns(edited), listing_of(edited) == revision.goal(before)
  require gaps.is_swept(edited, after)

  claim revision.is_made(before, after) and leaves_no_trace(before, after)

  asks_for_revision(change, revision)
  prove every line in before.data_start()..before.memory.size + 1 {
    if revision.is_under(before, line) { keeps_values_from(before, after, line) }
  } by {
    prove change.is_under(line)
  }
}
