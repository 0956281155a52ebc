// A splice is one cut in a block's data, where a value is freed, added or replaced. This puts a
// draft's splices in order, and finds where each freed value ends.

part proofs/splices

import ./cells { Cell }
import ./draft { Value }
import ./effect { Effect }
import ./image { Image }
import ./problem { Problem }
import ./tables { Tables }

// Puts a value in place of the bytes from `start` to `end`. If there are any, `old_slot` leads to
// them. If there's a value, `slot` leads to it after the edit.
pub data Splice { start: Size, end: Size, value: Value?, old_slot: Size, slot: Size }

pub inline fn Splice.new_size(self) -> Int {
  if @value is some(value) { value.size() } else { 0 }
}

pub spec fn Splice.cell(self) -> Cell? {
  if @value is some(value) { value.cell() } else { none }
}

pub spec fn Splice.growth(self) -> Int { @new_size() - (@end - @start) }
pub spec fn Splice.frees(self, slot: Int) -> Bool { @start < @end and @old_slot == slot }
pub spec fn Splice.fills(self, slot: Int) -> Bool { @value is not none and @slot == slot }

pub spec fn Splice.is_for(self, effect: Effect) -> Bool {
  (if @start < @end {
    effect.frees(@old_slot)
      and @start == effect.before.target(@old_slot)
      and (@value is none) == (effect.fates[@old_slot] == :removed)
  } else {
    @value is not none and effect.places.has(@start)
  })
    and if @value is not none {
      effect.sources.get(@slot) == :bytes and effect.cells.get(@slot) == @cell()
    }
}

// There's one splice for each value that the edit frees or writes, and no other.
pub spec fn are_wanted(splices: [Splice], effect: Effect) -> Bool {
  opaque

  (every splice in splices { splice.is_for(effect) })
    and (every slot in 0..effect.fates.size {
      if effect.frees(slot) {
        any splice in splices { splice.frees(slot) }
      }
    })
    and (every slot, source in effect.sources {
      if source == :bytes {
        any splice in splices { splice.fills(slot) }
      }
    })
    and (every at in effect.places {
      any splice in splices { splice.start == at and splice.end == at }
    })
    and have_own_slots(splices)
}

pub spec fn have_own_slots(splices: [Splice]) -> Bool {
  every j in 0..splices.size {
    every i in 0..j { splices[i].is_apart_from(splices[j]) }
  }
}

spec fn Splice.is_apart_from(self, other: Splice) -> Bool {
  not (@frees(other.old_slot) and other.frees(@old_slot))
    and not (@fills(other.slot) and other.fills(@slot))
}

// Each is in the data, under the next, and either removes nothing or a whole value.
pub spec fn are_in_order(splices: [Splice], before: Image) -> Bool {
  (every splice in splices {
    before.data_start() <= splice.start <= splice.end <= before.memory.size
      and splice.end == splice.real_end(before)
  })
    and every j in 0..splices.size {
      every i in 0..j { splices[i].end <= splices[j].start }
    }
}

pub spec fn Splice.real_end(self, before: Image) -> Int {
  if @start < @end { before.value_end(@old_slot) } else { @start }
}

// Returns the edit's splices, from the lowest to the highest.
pub fn locate(tables: Tables, take drafts: List<Splice>, effect: ProofOnly<Effect>) -> List<Splice>
    fails Problem {
  from drafts

  spec before = tables.image()
  proved require effect.before == before and are_drafts(drafts, effect)
  claim if succeeds { are_wanted(result, effect) and are_in_order(result, before) }

  claim if succeeds { result.sum(splice => splice.growth()) == effect.growth }

  claim if fails { fails :shared_bytes and effect.is_tangled() }

  // The sort is stable, so values that are added at one offset lie in the order of their slots.
  var splices = drafts
  splices.sort_by(splice => (splice.start, splice.end))
  spec sorted = splices
  proof sorting_keeps(old drafts, sorted, effect)
  proof clash_is_shared(sorted, effect)
  find_ends(tables, edit splices)
  proof ending_keeps(sorted, splices, effect)
  splices
}

// Each search stops at the next splice, so slots that share a long string don't each scan it.
fn find_ends(tables: Tables, edit splices: [Splice]) fails Problem {
  spec before = tables.image()
  proved require are_sorted(splices) and are_in_data(splices, before)
  claim if succeeds { have_ends(old splices, splices, before, 0) }
  claim if fails {
    fails :shared_bytes and any index in 0..splices.size { clashes(old splices, before, index) }
  }

  top = tables.memory.size
  var limit = top
  for index in reverse 0..splices.size {
    // Each splice that's done ends where its value does, and under the next one.
    invariant have_ends(old splices, splices, before, index)
    invariant limit == if index == splices.size { top } else { (old splices)[index].start }

    Splice { start, end, old_slot, .. } = splices[index]
    if start < end {
      splices[index].end = tables.end_under(old_slot, limit) else fail :shared_bytes
    }

    limit = start
  }
}
