part of repairs

spec fn can_search(pieces: [Piece], before: Image) -> Bool {
  pieces.size > 0
    and pieces[pieces.size - 1].end == before.memory.size
    and (every piece in pieces {
      piece.start <= piece.strings_end <= piece.end and piece.has_strings_end(before.memory)
    })
    and every j in 0..pieces.size {
      every i in 0..j { pieces[i].end <= pieces[j].start }
    }
}

// The pieces leave out each freed value, and cut no other unless it shares its bytes.
pub spec fn are_cut_for(pieces: [Piece], effect: Effect) -> Bool {
  before = effect.before
  can_search(pieces, before) and every slot in 0..effect.fates.size {
    if effect.frees(slot) {
      is_lost(before, pieces, slot)
    } else {
      not is_lost(before, pieces, slot) or effect.is_tangled()
    }
  }
}

pub spec fn are_cuts(pieces: [Piece], splices: [Splice], effect: Effect) -> Bool {
  effect.is_consistent()
    and effect.is_complete()
    and are_wanted(splices, effect)
    and are_in_order(splices, effect.before)
    and are_placed(pieces, splices, effect.before)
    and are_spaced(pieces, splices)
}

pub proof fn cuts_what_is_asked(pieces: [Piece], splices: [Splice], effect: Effect) {
  require are_cuts(pieces, splices, effect)
  claim are_cut_for(pieces, effect)

  prove every slot in 0..effect.fates.size {
    if is_lost(effect.before, pieces, slot) { effect.frees(slot) or effect.is_tangled() }
  } by {
    lost_is_shared(pieces, splices, effect, slot)
  }
}

proof fn lost_is_shared(pieces: [Piece], splices: [Splice], effect: Effect, slot: Int) {
  before = effect.before

  require are_cuts(pieces, splices, effect), is_lost(before, pieces, slot)

  claim effect.frees(slot) or effect.is_tangled()

  // The value either starts in a splice or runs into one.
  near = index_near(pieces, before.target(slot))
  at = if before.target(slot) < pieces[near].start { near - 1 } else { near }
  overlap_is_shared(before, slot, splices[at].old_slot)
}

// If only the freed slots are lost, the splices cut no other value.
pub proof fn is_untangled(pieces: [Piece], splices: [Splice], effect: Effect) {
  before = effect.before

  require are_cuts(pieces, splices, effect)
  require every slot in 0..before.system_end { is_lost(before, pieces, slot) == effect.frees(slot) }

  claim not effect.is_tangled()

  unfold are_wanted(splices, effect)
  prove every index in 0..splices.size {
    every slot in 0..before.system_end { is_clear_of(before, slot, splices[index]) }
  } by {
    stays_clear(pieces, splices, effect, slot, index)
  }
}

// The slot's value lies on one side of the splice, unless the splice is what frees it.
spec fn is_clear_of(before: Image, slot: Int, splice: Splice) -> Bool {
  not before.is_address(slot)
    or before.value_end(slot) <= splice.start
    or splice.end <= before.target(slot)
    or splice.frees(slot)
}

proof fn stays_clear(pieces: [Piece], splices: [Splice], effect: Effect, slot: Int, index: Int) {
  require are_cuts(pieces, splices, effect), 0 <= index < splices.size
  require is_lost(effect.before, pieces, slot) == effect.frees(slot)
  claim is_clear_of(effect.before, slot, splices[index])
}

spec fn lost_under(before: Image, pieces: [Piece], end: Int) -> Int {
  claim 0 <= result <= max(end, 0)

  if end <= 0 { return 0 }
  lost_under(before, pieces, end - 1) + if is_lost(before, pieces, end - 1) { 1 } else { 0 }
}

// Each freed slot is lost, so a count is enough to tell whether any other is.
proof fn counts_lost(pieces: [Piece], effect: Effect, end: Int) {
  before = effect.before

  require 0 <= end <= effect.fates.size
  require every slot in 0..end {
    if effect.frees(slot) { is_lost(before, pieces, slot) }
  }

  decreases end

  freed = effect.fates[..end].count(fate => fate is :replaced | :removed)
  claim lost_under(before, pieces, end) >= freed
  claim (lost_under(before, pieces, end) == freed) == every slot in 0..end {
    if is_lost(before, pieces, slot) { effect.frees(slot) }
  }

  if end > 0 { counts_lost(pieces, effect, end - 1) }
}

// The survey has dealt with the slots under `end`.
spec fn Survey.covers(self, before: Image, pieces: [Piece], end: Int) -> Bool {
  are_repairs(@repairs, before, pieces, end) and @lost == lost_under(before, pieces, end)
}

spec fn Survey.has_added(self, was: Survey, start: Size, end: Size, shift: Int) -> Bool {
  @lost == was.lost
    and @repairs
      == if shift == 0 { was.repairs } else { was.repairs + [Span { start, end, shift }] }
}

proof fn passes_over(survey: Survey, before: Image, pieces: [Piece], slot: Int) {
  require 0 <= slot, survey.covers(before, pieces, slot), not before.is_address(slot)
  claim survey.covers(before, pieces, slot + 1)
}

spec fn move_together(before: Image, pieces: [Piece], start: Int, end: Int, shift: Int) -> Bool {
  every slot in start..end {
    is_kept(before, pieces, slot) and shift_of(before, pieces, slot) == shift
  }
}

proof fn adds_run(
  was: Survey,
  survey: Survey,
  before: Image,
  pieces: [Piece],
  start: Size,
  end: Size,
  shift: Int,
) {
  require start <= end, was.covers(before, pieces, start), survey.has_added(was, start, end, shift)
  require move_together(before, pieces, start, end, shift)
  claim survey.covers(before, pieces, end)
}

proof fn strings_are_kept(before: Image, pieces: [Piece], index: Int, start: Int, end: Int) {
  require can_search(pieces, before), 0 <= index < pieces.size
  require every slot in start..end {
    before.kind(slot) == :string
      and pieces[index].start <= before.target(slot) < pieces[index].strings_end
  }

  claim move_together(before, pieces, start, end, pieces[index].shift)
}

proof fn string_is_lost(before: Image, pieces: [Piece], slot: Int) {
  require can_search(pieces, before), before.kind(slot) == :string
  require pieces.get(index_near(pieces, before.target(slot))) is some(piece)
    and not (piece.start <= before.target(slot) < piece.strings_end)
  claim is_lost(before, pieces, slot)
}
