part of tags

import ../cells { cell_at, number_cell }
import ../listing { are_entries, entry_cell, entry_cells, is_entry }

// The edit went on from `first`, has dealt with the system values, and has added the new ones.
pub spec fn edits_system(
  effect: Effect,
  first: Effect,
  remove_tags: [u64],
  values: [SystemValue],
) -> Bool {
  opaque

  before = effect.before
  effect.fates.size == before.system_end
    and follows(effect, first, remove_tags, values)
    and effect.left == first.left + shared_size(before, remove_tags, values, before.system().size)
    and effect.cells
      == first.cells
        + [number_cell(0)]
        + entry_cells(with_values(remaining(before.system(), remove_tags), values))
}

pub spec fn follows(
  effect: Effect,
  first: Effect,
  remove_tags: [u64],
  values: [SystemValue],
) -> Bool {
  before = effect.before
  before == first.before
    and before.is_sound()
    and first.fates.size == before.environment_end
    and first.fates.is_prefix_of(effect.fates)
    and (every slot in first.fates.size..effect.fates.size {
      is_changed = before.is_address(slot) and is_removed_or_set(before, remove_tags, values, slot)
      effect.frees(slot) == (is_changed and not before.is_shared(slot))
        and if before.is_address(slot) and effect.fates[slot] == :dropped { is_changed }
    })
    and first.places.is_prefix_of(effect.places)
    and every index in first.places.size..effect.places.size {
      effect.places[index] == before.values_end() and adds_bytes(before, remove_tags, values)
    }
}

// The same, for the first `count` entries, and then these new values.
spec fn has_edited(
  effect: Effect,
  first: Effect,
  remove_tags: [u64],
  values: [SystemValue],
  count: Int,
  new: [SystemValue],
) -> Bool {
  opaque

  before = effect.before
  0 <= count <= before.system().size
    and effect.fates.size == before.environment_end + 1 + 2 * count
    and follows(effect, first, remove_tags, values)
    and effect.left == first.left + shared_size(before, remove_tags, values, count)
    and effect.cells
      == first.cells
        + [number_cell(0)]
        + entry_cells(
          remaining(before.system()[..count], remove_tags).map(entry => updated(entry, values))
            + new.map(value => entry_of(value))
        )
}

// Besides that, the tags of those that stay have been marked.
spec fn has_reached(
  effect: Effect,
  first: Effect,
  by_tag: Map<u64, Wanted>,
  remove_tags: [u64],
  values: [SystemValue],
  count: Int,
) -> Bool {
  system = first.before.system()
  effect.before == first.before
    and 0 <= count <= system.size
    and has_edited(effect, first, remove_tags, values, count, [])
    and is_index(by_tag, values, remaining(system[..count], remove_tags))
}

proof fn keeps_zero(
  first: Effect,
  by_tag: Map<u64, Wanted>,
  remove_tags: [u64],
  values: [SystemValue],
) {
  require first.before.is_sound(), first.fates.size == first.before.environment_end
  require is_index(by_tag, values, [])
  claim has_reached(first.keeping(first.fates.size + 1), first, by_tag, remove_tags, values, 0)
}

spec fn tag_slot(before: Image, index: Int) -> Int { before.environment_end + 1 + 2 * index }

// The extents have been found, if any value with bytes is removed or set.
spec fn has_extents(
  extents: Extents,
  before: Image,
  remove_tags: [u64],
  values: [SystemValue],
) -> Bool {
  extents.are_of(before)
    or ((every tag in remove_tags { not holds_address(tag) })
      and every value in values { value is :number(_, _) })
}

spec fn can_edit_entry(draft: Draft, before: Image, extents: Extents, slot: Int) -> Bool {
  draft.is_valid()
    and draft.effect.before == before
    and draft.old_slots <= slot
    and before.environment_end < slot < before.system_end
    and (slot - before.environment_end) % 2 == 1
    and if before.is_address(slot + 1) { extents.are_of(before) }
}

spec fn can_put(before: Image, value: SystemValue, at: Int) -> Bool {
  value is :number(_, _) or before.data_start() <= at <= before.memory.size
}

spec fn is_unshared(before: Image, slot: Int) -> Bool {
  before.is_address(slot) and not before.is_shared(slot)
}

// The tag decides whether a value has bytes, so an entry has some just if its replacement does.
proof fn finds_entry(
  by_tag: Map<u64, Wanted>,
  extents: Extents,
  before: Image,
  index: Int,
  remove_tags: [u64],
  values: [SystemValue],
) {
  require before.is_sound(), 0 <= index < before.system().size
  require are_storable(before.word, values), has_extents(extents, before, remove_tags, values)
  require is_index(by_tag, values, remaining(before.system()[..index], remove_tags))

  slot = tag_slot(before, index)
  (tag, has_bytes) = (before.get(slot), before.is_address(slot + 1))
  claim if has_bytes and (has_tag(remove_tags, tag) or by_tag.has(u64(tag))) {
    extents.are_of(before)
  }

  claim if by_tag.get(u64(tag)) is some(wanted) { has_bytes == (wanted.value is not :number(_, _)) }

  if by_tag.get(u64(tag)) is some(wanted) {
    prove latest_value(values, tag) == wanted.value and is_storable_value(before.word, wanted.value)
  }
}

// Each of these is the effect after one more step.

spec fn putting(was: Effect, value: SystemValue, at: Int) -> Effect {
  cell = entry_cell(entry_of(value))
  if value is :number(_, _) { was.writing(cell) } else { was.adding(cell, at) }
}

spec fn removing_entry(was: Effect) -> Effect {
  if is_unshared(was.before, was.fates.size + 1) {
    was.dropping().removing()
  } else {
    was.dropping().dropping()
  }
}

spec fn replacing_value(was: Effect, value: SystemValue) -> Effect {
  if is_unshared(was.before, was.fates.size) {
    was.replacing(entry_cell(entry_of(value)))
  } else {
    putting(was.dropping(), value, was.before.values_end())
  }
}

spec fn adding_entries(was: Effect, values: [SystemValue], at: Int) -> Effect {
  claim result.before == was.before and result.fates == was.fates

  last = values.last() else return was
  earlier = adding_entries(was, values[..values.size - 1], at)
  putting(earlier.writing(number_cell(entry_of(last).tag)), last, at)
}

// The effect once the next entry has been dealt with.
spec fn next_effect(was: Effect, remove_tags: [u64], values: [SystemValue]) -> Effect {
  opaque

  (before, slot) = (was.before, was.fates.size)
  if has_tag(remove_tags, before.get(slot)) { return removing_entry(was) }
  value = latest_value(values, before.get(slot)) else return was.keeping(slot + 2)
  replacing_value(was.keeping(slot + 1), value)
}

// One pass of `edit_existing` has taken the effect from `was` to `now`.
proof fn passes_entry(
  was: Effect,
  now: Effect,
  first: Effect,
  index: Int,
  old_index: Map<u64, Wanted>,
  by_tag: Map<u64, Wanted>,
  remove_tags: [u64],
  values: [SystemValue],
) {
  (before, slot) = (was.before, tag_slot(was.before, index))
  (so_far, tag) = (was.keeping(slot), before.get(slot))

  require was.fates.size <= slot, index < before.system().size, are_storable(before.word, values)
  require has_reached(so_far, first, old_index, remove_tags, values, index)
  require if has_tag(remove_tags, tag) {
    now == removing_entry(so_far) and identical(by_tag, old_index)
  } else {
    is_marked(old_index, by_tag, tag)
      and if old_index.get(u64(tag)) is some(wanted) {
        now == replacing_value(was.keeping(slot + 1), wanted.value)
      } else {
        now == was
      }
  }

  claim has_reached(now.keeping(slot + 2), first, by_tag, remove_tags, values, index + 1)

  effect.keeps_on(was, slot, slot + 1)
  effect.keeps_on(was, slot, slot + 2)
  effect.keeps_none(now)
  prove now.keeping(slot + 2) == next_effect(so_far, remove_tags, values)
  edits_one_more(so_far, first, remove_tags, values, index)
  marks_tag(old_index, by_tag, values, before.system(), index, remove_tags)
}

proof fn one_more_entry(system: [Entry], entry: Entry) {
  claim entry_cells(system + [entry])
    == entry_cells(system) + [number_cell(entry.tag), entry_cell(entry)]
}

proof fn remains_one_more(system: [Entry], done: Int, remove_tags: [u64]) {
  require 0 <= done < system.size

  earlier = remaining(system[..done], remove_tags)
  claim remaining(system[..done + 1], remove_tags)
    == if has_tag(remove_tags, system[done].tag) { earlier } else { earlier + [system[done]] }
}

proof fn edits_one_more(
  was: Effect,
  first: Effect,
  remove_tags: [u64],
  values: [SystemValue],
  count: Int,
) {
  (before, slot) = (was.before, was.fates.size)

  require has_edited(was, first, remove_tags, values, count, []), count < before.system().size
  require are_storable(before.word, values)

  now = next_effect(was, remove_tags, values)
  claim has_edited(now, first, remove_tags, values, count + 1, [])

  unfold has_edited(was, first, remove_tags, values, count, [])
  unfold next_effect(was, remove_tags, values)
  entry = before.system()[count]
  prove entry.tag == before.get(slot) and cell_at(before, slot) == number_cell(entry.tag)
  prove cell_at(before, slot + 1) == entry_cell(entry)
  cells = listing.cells_in(before)
  prove cells[slot..slot + 2] == [number_cell(entry.tag), entry_cell(entry)]
  prove cells[slot..slot + 1] == [number_cell(entry.tag)]
  if latest_value(values, entry.tag) is some(value) {
    prove before.is_address(slot + 1) == (value is not :number(_, _))
    if before.is_shared(slot + 1) and not has_tag(remove_tags, entry.tag) {
      prove adds_bytes(before, remove_tags, values)
    }
  }

  prove follows(now, first, remove_tags, values)
  prove now.left == first.left + shared_size(before, remove_tags, values, count + 1) by {
    unfold shared_size(before, remove_tags, values, count + 1)
  }

  remains_one_more(before.system(), count, remove_tags)
  earlier = remaining(before.system()[..count], remove_tags).map(each => updated(each, values))
  later = remaining(before.system()[..count + 1], remove_tags).map(each => updated(each, values))
  prove later
    == if has_tag(remove_tags, entry.tag) { earlier } else { earlier + [updated(entry, values)] }
  one_more_entry(earlier, updated(entry, values))
  prove now.cells == first.cells + [number_cell(0)] + entry_cells(later)
  unfold has_edited(now, first, remove_tags, values, count + 1, [])
}

proof fn adds_one_more(
  was: Effect,
  first: Effect,
  remove_tags: [u64],
  values: [SystemValue],
  new: [SystemValue],
  index: Int,
) {
  (before, count) = (was.before, was.before.system().size)

  require new == new_values(remaining(before.system(), remove_tags), values), 0 <= index < new.size
  require has_edited(was, first, remove_tags, values, count, new[..index])

  entry = entry_of(new[index])
  now = putting(was.writing(number_cell(entry.tag)), new[index], before.values_end())
  claim has_edited(now, first, remove_tags, values, count, new[..index + 1])

  unfold has_edited(was, first, remove_tags, values, count, new[..index])
  prove follows(now, first, remove_tags, values)
}

proof fn adds_first_few(
  was: Effect,
  first: Effect,
  remove_tags: [u64],
  values: [SystemValue],
  new: [SystemValue],
  at: Int,
  done: Int,
) {
  (before, count) = (was.before, was.before.system().size)

  require new == new_values(remaining(before.system(), remove_tags), values), 0 <= done <= new.size
  require has_edited(was, first, remove_tags, values, count, [])
  require every value in new { value is :number(_, _) or at == before.values_end() }
  decreases done

  now = adding_entries(was, new[..done], at)
  claim has_edited(now, first, remove_tags, values, count, new[..done])

  if done > 0 {
    adds_first_few(was, first, remove_tags, values, new, at, done - 1)
    adds_one_more(
      adding_entries(was, new[..done - 1], at),
      first,
      remove_tags,
      values,
      new,
      done - 1,
    )
  }
}

proof fn adds_missing(
  was: Effect,
  first: Effect,
  by_tag: Map<u64, Wanted>,
  remove_tags: [u64],
  values: [SystemValue],
  new: [SystemValue],
  extents: Extents,
) {
  (before, system, at) = (was.before, was.before.system(), extents.highest_end)

  require has_reached(was, first, by_tag, remove_tags, values, system.size)
  require new == by_tag.values().filter(wanted => not wanted.is_found).map(wanted => wanted.value)
  require before.is_sound(), has_extents(extents, before, remove_tags, values)

  claim edits_system(adding_entries(was, new, at), first, remove_tags, values)
  claim every value in new { can_put(before, value, at) }

  lists_new(by_tag.keys(), by_tag.values(), values, remaining(system, remove_tags))
  adds_first_few(was, first, remove_tags, values, new, at, new.size)
}

pub proof fn stay_entries(word: Word, system: [Entry], remove_tags: [u64], values: [SystemValue]) {
  require are_entries(word, system), are_storable(word, values)
  claim are_entries(word, with_values(remaining(system, remove_tags), values))

  prove every value in values { is_entry(word, entry_of(value)) }
}

// Each tag has its last value, and is marked if one of the entries in `seen` has it.
spec fn is_index(by_tag: Map<u64, Wanted>, values: [SystemValue], seen: [Entry]) -> Bool {
  by_tag.keys() == tags_in(values)
    and (every value in values { by_tag.has(tag_of(value)) })
    and every tag, wanted in by_tag {
      latest_value(values, tag) == wanted.value and wanted.is_found == has_entry(seen, tag)
    }
}

spec fn is_marked(was: Map<u64, Wanted>, by_tag: Map<u64, Wanted>, tag: Int) -> Bool {
  by_tag.keys() == was.keys() and every key, wanted in by_tag {
    was.get(key) is some(earlier)
      and wanted.value == earlier.value
      and wanted.is_found == (earlier.is_found or key == tag)
  }
}

proof fn marks_tag(
  was: Map<u64, Wanted>,
  by_tag: Map<u64, Wanted>,
  values: [SystemValue],
  system: [Entry],
  done: Int,
  remove_tags: [u64],
) {
  require 0 <= done < system.size, is_index(was, values, remaining(system[..done], remove_tags))
  require if has_tag(remove_tags, system[done].tag) {
    identical(by_tag, was)
  } else {
    is_marked(was, by_tag, system[done].tag)
  }

  claim is_index(by_tag, values, remaining(system[..done + 1], remove_tags))

  remains_one_more(system, done, remove_tags)
}

proof fn lists_new(tags: [u64], list: [Wanted], values: [SystemValue], system: [Entry]) {
  require tags.size == list.size and every index, wanted in list {
    latest_value(values, tags[index]) == wanted.value
      and wanted.is_found == has_entry(system, tags[index])
  }

  claim list.filter(wanted => not wanted.is_found).map(wanted => wanted.value)
    == new_values_for(tags, system, values)

  if list.size > 0 {
    lists_new(tags[..list.size - 1], list[..list.size - 1], values, system)
  }
}
