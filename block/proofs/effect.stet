part of effect

// Later steps only add to the lists.
pub spec fn Effect.extends(self, was: Effect) -> Bool {
  @before == was.before
    and was.fates.is_prefix_of(@fates)
    and was.cells.is_prefix_of(@cells)
    and was.sources.is_prefix_of(@sources)
    and was.places.is_prefix_of(@places)
}

pub proof fn kept_agrees(effect: Effect, slot: Int, to: Int) {
  require effect.is_consistent()
  require effect.fates.get(slot) == :kept(to) or effect.sources.get(to) == :old_slot(slot)
  claim effect.fates.get(slot) == :kept(to) and effect.sources.get(to) == :old_slot(slot)
  claim effect.cells.get(to) == cell_at(effect.before, slot)
}

pub proof fn freed_is_address(effect: Effect, slot: Int) {
  require effect.is_consistent()
  claim if effect.frees(slot) { effect.before.is_address(slot) }
}

pub proof fn keeping_is_consistent(was: Effect, end: Int) {
  require was.is_consistent(), was.fates.size <= end <= was.before.system_end + 2

  now = was.keeping(end)
  claim now.is_consistent() and now.extends(was) and now.freed() == was.freed()
}

pub proof fn dropping_is_consistent(was: Effect) {
  require was.is_consistent(), was.fates.size < was.before.system_end

  now = was.dropping()
  claim now.is_consistent() and now.extends(was) and now.freed() == was.freed()
}

pub proof fn writing_is_consistent(was: Effect, cell: Cell) {
  require was.is_consistent()

  now = was.writing(cell)
  claim now.is_consistent() and now.extends(was)
}

pub proof fn freeing_is_consistent(was: Effect, cell: Cell?) {
  require was.is_consistent(), was.before.is_address(was.fates.size)

  now = if cell is some(new) { was.replacing(new) } else { was.removing() }
  claim now.is_consistent() and now.extends(was) and now.freed() == was.freed() + 1

  prove was.removing().is_consistent()
}

pub proof fn adding_is_consistent(was: Effect, cell: Cell, at: Int) {
  require was.is_consistent(), was.before.data_start() <= at <= was.before.memory.size

  now = was.adding(cell, at)
  claim now.is_consistent() and now.extends(was)
}

pub proof fn keeps_none(effect: Effect) { claim effect.keeping(effect.fates.size) == effect }

pub proof fn keeps_on(effect: Effect, middle: Int, end: Int) {
  require effect.fates.size <= middle <= end
  claim effect.keeping(middle).keeping(end) == effect.keeping(end)
}

pub proof fn finds_size(effect: Effect, goal: Listing) {
  (before, word) = (effect.before, effect.before.word)

  require effect.is_consistent(),
    effect.is_complete(),
    effect.cells == goal.cells(last_word(before))

  claim effect.added_size() == goal.size(word) - listing.listing_of(before).size(word) + effect.left

  listing.lists_cells(before)
  listing.weighs(goal, word, last_word(before))
  listing.weighs(listing.listing_of(before), word, last_word(before))
  prove cells_in(before)[..effect.fates.size] == cells_in(before)
}
