part of splicing

spec fn Splice.is_draft(self, memory: [u8]) -> Bool {
  @start <= @end <= @start + 1 and @real_end(memory) <= memory.size
}

spec fn real_growth(splices: [Splice], memory: [u8]) -> Int {
  splices.sum(splice => splice.string.size + 1 - (splice.real_end(memory) - splice.start))
}

spec fn are_in_data(splices: [Splice], before: Image) -> Bool {
  every splice in splices {
    before.data_start() <= splice.start and splice.is_draft(before.memory)
  }
}

spec fn are_drafts(splices: [Splice], before: Image, change: Edit) -> Bool {
  are_wanted(splices, before, change)
    and are_in_data(splices, before)
    and real_growth(splices, before.memory) == change.growth(before)
}

spec fn are_listed(splices: [Splice], before: Image, change: Edit) -> Bool {
  are_in_data(splices, before) and every index, splice in splices {
    if index < change.replacements.size {
      splice.is_for(before, change, change.replacements[index])
    } else {
      splice.is_added(change.insertion)
        and splice.slot == change.insertion.slot + index - change.replacements.size
    }
  }
}

proof fn listed_are_wanted(splices: [Splice], before: Image, change: Edit) {
  require change.suits(before), are_listed(splices, before, change)
  require splices.size == change.replacements.size + change.insertion.strings.size
  claim are_wanted(splices, before, change)

  prove every index in 0..change.insertion.strings.size {
    has_slot(splices, change.insertion.slot + index)
  } by {
    prove splices[change.replacements.size + index].slot == change.insertion.slot + index
  }
}

spec fn are_sorted(splices: [Splice]) -> Bool {
  every j in 0..splices.size {
    every i in 0..j {
      splices[i].start < splices[j].start
        or (splices[i].start == splices[j].start and splices[i].end <= splices[j].end)
    }
  }
}

proof fn sorting_keeps(listed: [Splice], sorted: [Splice], before: Image, change: Edit) {
  require are_drafts(listed, before, change), is_permutation(sorted, listed)
  claim are_drafts(sorted, before, change)
}

// The string that this splice removes runs into the next splice.
spec fn clashes(splices: [Splice], memory: [u8], index: Int) -> Bool {
  0 <= index < splices.size - 1 and splices[index].real_end(memory) > splices[index + 1].start
}

proof fn clash_is_shared(splices: [Splice], before: Image, change: Edit) {
  require change.suits(before), are_drafts(splices, before, change), are_sorted(splices)
  claim every index in 0..splices.size {
    if clashes(splices, before.memory, index) { change.is_tangled(before) }
  } by {
    (lower, higher) = (splices[index], splices[index + 1])
    if change.replacements.first_where(each => lower.is_for(before, change, each)) is some(first) {
      prove before.is_address(first.slot) and before.value_end(first.slot) > higher.start
      if change.replacements.first_where(each => higher.is_for(before, change, each))
          is some(second) {
        image.overlap_is_shared(before, first.slot, second.slot)
      }
    }
  }
}

// The splices from `first` on have been given their real ends.
spec fn have_ends(drafts: [Splice], splices: [Splice], memory: [u8], first: Int) -> Bool {
  splices.size == drafts.size and every index, splice in splices {
    draft = drafts[index]
    splice.start == draft.start
      and splice.string == draft.string
      and splice.slot == draft.slot
      and if index < first {
        splice.end == draft.end
      } else {
        splice.end == draft.real_end(memory) and not clashes(drafts, memory, index)
      }
  }
}

proof fn ending_keeps(drafts: [Splice], splices: [Splice], before: Image, change: Edit) {
  require are_drafts(drafts, before, change),
    are_sorted(drafts),
    have_ends(drafts, splices, before.memory, 0)
  claim are_wanted(splices, before, change) and are_in_order(splices, before)
  claim splices.sum(splice => splice.growth()) == change.growth(before) by {
    prove splices.map(splice => splice.growth()) == drafts.map(
      splice => splice.string.size + 1 - (splice.real_end(before.memory) - splice.start)
    )
  }
}
