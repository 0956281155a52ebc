part of splices

spec fn Splice.is_draft(self, before: Image) -> Bool {
  before.data_start() <= @start <= @end <= @start + 1
    and @real_end(before) <= before.memory.size
    and if @start < @end {
      before.is_address(@old_slot) and @start == before.target(@old_slot)
    }
}

spec fn real_growth(splices: [Splice], before: Image) -> Int {
  splices.sum(splice => splice.new_size() - (splice.real_end(before) - splice.start))
}

spec fn are_in_data(splices: [Splice], before: Image) -> Bool {
  every splice in splices { splice.is_draft(before) }
}

pub spec fn are_drafts(splices: [Splice], effect: Effect) -> Bool {
  opaque

  are_wanted(splices, effect)
    and are_in_data(splices, effect.before)
    and real_growth(splices, effect.before) == effect.growth
}

pub proof fn stay_drafts(splices: [Splice], was: Effect, now: Effect) {
  require are_drafts(splices, was), now.extends(was)
  require now.places == was.places, now.growth == was.growth
  require every slot in was.fates.size..now.fates.size { not now.frees(slot) }
  require every slot in was.sources.size..now.sources.size { now.sources[slot] != :bytes }
  claim are_drafts(splices, now)
}

pub proof fn adds_draft(splices: [Splice], splice: Splice, was: Effect, now: Effect) {
  before = was.before

  require are_drafts(splices, was), was.is_consistent(), now.extends(was)
  require splice.old_slot == was.fates.size, splice.slot == was.cells.size
  require if splice.start == splice.end {
    splice.cell() is some(cell)
      and now == was.adding(cell, splice.start)
      and before.data_start() <= splice.start <= before.memory.size
  } else {
    now == (if splice.cell() is some(cell) { was.replacing(cell) } else { was.removing() })
      and before.is_address(splice.old_slot)
      and splice.start == before.target(splice.old_slot)
      and splice.end == splice.start + 1
  }

  claim are_drafts(splices + [splice], now)

  all = splices + [splice]
  if splice.start < splice.end { cells.finds_cell(before, splice.old_slot) }
  prove splice.is_for(now) and splice.is_draft(before) and all[splices.size] == splice
  prove every index, each in splices {
    all[index] == each and each.is_for(now) and each.is_apart_from(splice)
  }

  prove are_wanted(all, now)
}

spec fn are_sorted(splices: [Splice]) -> Bool {
  every j in 0..splices.size {
    every i in 0..j {
      splices[i].start < splices[j].start
        or (splices[i].start == splices[j].start and splices[i].end <= splices[j].end)
    }
  }
}

proof fn sorting_keeps(listed: [Splice], sorted: [Splice], effect: Effect) {
  require are_drafts(listed, effect), is_permutation(sorted, listed)
  claim are_drafts(sorted, effect) and are_in_data(sorted, effect.before)
}

// The value that this splice removes runs into the next splice.
spec fn clashes(splices: [Splice], before: Image, index: Int) -> Bool {
  0 <= index < splices.size - 1 and splices[index].real_end(before) > splices[index + 1].start
}

proof fn clash_is_shared(splices: [Splice], effect: Effect) {
  require effect.before.is_sound(), are_drafts(splices, effect), are_sorted(splices)
  claim every index in 0..splices.size {
    if clashes(splices, effect.before, index) { effect.is_tangled() }
  } by {
    (lower, higher) = (splices[index], splices[index + 1])
    unfold are_wanted(splices, effect)
    image.overlap_is_shared(effect.before, lower.old_slot, higher.old_slot)
  }
}

// The splices from `first` on have been given their real ends.
spec fn have_ends(drafts: [Splice], splices: [Splice], before: Image, first: Int) -> Bool {
  splices.size == drafts.size and every index, splice in splices {
    draft = drafts[index]
    splice == Splice { ..draft, end: splice.end }
      and if index < first {
        splice.end == draft.end
      } else {
        splice.end == draft.real_end(before) and not clashes(drafts, before, index)
      }
  }
}

proof fn ending_keeps(drafts: [Splice], splices: [Splice], effect: Effect) {
  before = effect.before

  require are_drafts(drafts, effect), are_sorted(drafts), have_ends(drafts, splices, before, 0)

  claim are_wanted(splices, effect) and are_in_order(splices, before)
  claim splices.sum(splice => splice.growth()) == effect.growth by {
    prove splices.map(splice => splice.growth())
      == drafts.map(splice => splice.new_size() - (splice.real_end(before) - splice.start))
  }
}
