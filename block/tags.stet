// Matches tags and system values with the entries of a block.

part proofs/tags

import ./draft { Draft, Value }
import ./effect { Effect }
import ./extents { Extents }
import ./image { Entry, Image, entry_of }
import ./layout { SystemValue, check_value, end_tag, holds_address, is_storable_value, tag_of }
import ./problem { Problem }
import ./tables { Tables }
import ./words { Word }

pub spec fn are_storable(word: Word, values: [SystemValue]) -> Bool {
  every value in values { is_storable_value(word, value) }
}

pub spec fn has_tag(tags: [u64], tag: Int) -> Bool {
  any each in tags { each == tag }
}

pub spec fn remaining(system: [Entry], remove: [u64]) -> [Entry] {
  system.filter(entry => not has_tag(remove, entry.tag))
}

// The entries after the values have been set.
pub spec fn with_values(system: [Entry], values: [SystemValue]) -> [Entry] {
  system.map(entry => updated(entry, values))
    + new_values(system, values).map(value => entry_of(value))
}

spec fn updated(entry: Entry, values: [SystemValue]) -> Entry {
  if latest_value(values, entry.tag) is some(value) { entry_of(value) } else { entry }
}

spec fn new_values(system: [Entry], values: [SystemValue]) -> [SystemValue] {
  new_values_for(tags_in(values), system, values)
}

spec fn new_values_for(tags: [u64], system: [Entry], values: [SystemValue]) -> [SystemValue] {
  claim every value in result { values.has(value) }

  tag = tags.last() else return []
  earlier = new_values_for(tags[..tags.size - 1], system, values)
  if not has_entry(system, tag) and latest_value(values, tag) is some(value) {
    earlier + [value]
  } else {
    earlier
  }
}

spec fn has_entry(system: [Entry], tag: Int) -> Bool {
  any entry in system { entry.tag == tag }
}

spec fn latest_value(values: [SystemValue], tag: Int) -> SystemValue? {
  claim if result is some(found) { values.has(found) and entry_of(found).tag == tag }

  last = values.last() else return none
  if entry_of(last).tag == tag { last } else { latest_value(values[..values.size - 1], tag) }
}

// Each tag once, in the order that they were first given.
spec fn tags_in(values: [SystemValue]) -> [u64] {
  last = values.last() else return []
  (earlier, tag) = (values[..values.size - 1], tag_of(last))
  tags_in(earlier) + if latest_value(earlier, tag) is none { [tag] } else { [] }
}

// The slot has the value of an entry that's removed or set.
pub spec fn is_named(before: Image, remove: [u64], values: [SystemValue], slot: Int) -> Bool {
  tag = before.get(slot - 1)
  slot > before.environment_end and (has_tag(remove, tag) or latest_value(values, tag) is not none)
}

// The old bytes that stay because they're shared, for the first `count` entries.
pub spec fn shared_size(before: Image, remove: [u64], values: [SystemValue], count: Int) -> Int {
  opaque

  if count <= 0 { return 0 }
  slot = before.environment_end + 2 * count
  stays = is_named(before, remove, values, slot) and before.is_shared(slot)
  shared_size(before, remove, values, count - 1)
    + if stays { cell_at(before, slot).size() } else { 0 }
}

// Some bytes go above the highest value, for a new tag or in place of a shared value.
pub spec fn adds_bytes(before: Image, remove: [u64], values: [SystemValue]) -> Bool {
  opaque

  (any value in new_values(remaining(before.system(), remove), values) {
    value is not :number(_, _)
  })
    or any slot in before.environment_end..before.system_end {
      before.is_shared(slot)
        and is_named(before, [], values, slot)
        and not has_tag(remove, before.get(slot - 1))
    }
}

type Wanted { value: SystemValue, is_found: Bool = false }

// Draws up an edit as far as the end of the system values.
pub fn edit_system(edit draft: Draft, tables: Tables, remove: [u64], values: [SystemValue])
    fails Problem {
  from values

  spec before = tables.image()
  proved require draft.is_valid() and draft.effect.before == before
  proved require draft.old_slots == before.environment_end
  claim succeeds == (not remove.has(0) and are_storable(before.word, values))
  claim if succeeds {
    draft.is_valid()
      and draft.effect.before == before
      and draft.old_slots == before.system_end
      and edits_system(draft.effect, (old draft).effect, remove, values)
  }

  claim if fails {
    fails :zero_byte_in_string | :reserved_tag(_) | :wider_than_word(_)
  }

  if remove.has(end_tag) { fail :reserved_tag(end_tag) }
  var by_tag = index_by_tag(tables.word, values)
  removed = Set.of(remove)

  // Finding the extents reads every string, which an edit of numbers has no need to do.
  has_bytes = remove.any(holds_address) or values.any(value => value is not :number(_, _))
  extents = if has_bytes { Extents(tables) } else { Extents {} }
  spec first = draft.effect
  proof keeps_zero(first, remove, values)
  for index in 0..(tables.system_end - tables.environment_end) / 2 {
    invariant is_index(by_tag, values, remaining(before.system()[..index], remove))
    invariant draft.is_valid() and draft.effect.before == before
    invariant draft.old_slots <= before.environment_end + 1 + 2 * index
    invariant has_edited(
      draft.effect.keeping(before.environment_end + 1 + 2 * index),
      first,
      remove,
      values,
      index,
      [],
    )

    slot = tables.environment_end + 1 + 2 * index
    tag = tables.get(slot)
    spec (was, so_far) = (by_tag, draft.effect.keeping(slot))
    proof effect.keeps_on(draft.effect, slot, slot + 1)
    proof effect.keeps_on(draft.effect, slot, slot + 2)
    proof edits_one_more(so_far, first, remove, values, index)
    prove before.system()[index].tag == tag and removed.has(tag) == has_tag(remove, tag)
    prove holds_address(tag) == before.is_address(slot + 1)
    has_own_bytes = holds_address(tag) and not extents.shared.has(slot + 1)
    if removed.has(tag) {
      draft.keep_until(slot)
      draft.drop()
      if has_own_bytes { draft.remove(tables) } else { draft.drop() }
      proof effect.keeps_none(draft.effect)
    } else if edit by_tag.get(tag) is some(wanted) {
      prove latest_value(values, tag) == wanted.value
        and is_storable_value(before.word, wanted.value)
      wanted.is_found = true
      draft.keep_until(slot + 1)
      if has_own_bytes and bytes_of(wanted.value) is some(bytes) {
        draft.replace(tables, bytes)
      } else {
        draft.drop()
        add_value(edit draft, wanted.value, extents.highest_end)
      }

      proof effect.keeps_none(draft.effect)
      prove is_marked(was, by_tag, tag)
    } else {
      prove latest_value(values, tag) is none
      prove is_marked(was, by_tag, tag)
    }

    prove draft.effect.keeping(slot + 2) == next_effect(so_far, remove, values)
    proof marks_tag(was, by_tag, values, before.system(), index, remove)
  }

  draft.keep_until(tables.system_end)
  prove before.system()[..before.system().size] == before.system()
  proof lists_new(by_tag.keys(), by_tag.values(), values, remaining(before.system(), remove))
  new = by_tag.values().filter(wanted => not wanted.is_found).map(wanted => wanted.value)
  prove new == new_values(remaining(before.system(), remove), values)
  for index, value in new {
    invariant draft.is_valid()
      and draft.effect.before == before
      and draft.old_slots == before.system_end
    invariant has_edited(draft.effect, first, remove, values, before.system().size, new[..index])

    proof adds_one_more(draft.effect, first, remove, values, new, index)
    prove values.has(value)
    draft.add_number(tag_of(value))
    add_value(edit draft, value, extents.highest_end)
  }

  prove new[..new.size] == new
  proof has_edited_all(draft.effect, first, remove, values)
}

fn index_by_tag(word: Word, values: [SystemValue]) -> Map<u64, Wanted> fails Problem {
  claim succeeds == are_storable(word, values)
  claim if succeeds { is_index(result, values, []) }
  claim if fails {
    fails :zero_byte_in_string | :reserved_tag(_) | :wider_than_word(_)
  }

  var by_tag = Map<u64, Wanted>()
  for index, value in values {
    invariant are_storable(word, values[..index]) and is_index(by_tag, values[..index], [])

    check_value(word, value)
    by_tag[tag_of(value)] = Wanted { value }
  }

  by_tag
}

fn add_value(edit draft: Draft, take value: SystemValue, at: Size) {
  spec before = (old draft).effect.before
  proved require draft.is_valid()
  proved require value is :number(_, _) or before.data_start() <= at <= before.memory.size
  claim draft.is_valid() and draft.effect == putting((old draft).effect, old value, at)

  if value is :number(_, number) {
    draft.add_number(number)
  } else if bytes_of(value) is some(bytes) {
    draft.add(bytes, at)
  }
}

// A number has none.
fn bytes_of(take value: SystemValue) -> Value? {
  claim (result is none) == (old value is :number(_, _))
  claim if result is some(bytes) { bytes.cell() == entry_cell(entry_of(old value)) }

  match value {
    :number(_, _) => none
    :platform(string) | :base_platform(string) | :executable(string) => :string(string)
    :random(random) => :random(random)
  }
}
