// Drafts the part of a revision that removes, replaces and adds system values.

part proofs/tags

import ./draft { Draft, Value }
import ./effect { Effect }
import ./extents { Extents }
import ./image { Entry, Image, entry_of }
import ./layout { SystemValue, check_value, end_tag, holds_address, is_storable_value, tag_of }
import ./problem { Problem }
import ./tables { Tables }
import ./words { Word }

pub spec fn are_storable(word: Word, values: [SystemValue]) -> Bool {
  every value in values { is_storable_value(word, value) }
}

pub spec fn has_tag(tags: [u64], tag: Int) -> Bool {
  any each in tags { each == tag }
}

pub spec fn remaining(system: [Entry], remove_tags: [u64]) -> [Entry] {
  system.filter(entry => not has_tag(remove_tags, entry.tag))
}

// The entries after the values have been set.
pub spec fn with_values(system: [Entry], values: [SystemValue]) -> [Entry] {
  system.map(entry => updated(entry, values))
    + new_values(system, values).map(value => entry_of(value))
}

spec fn updated(entry: Entry, values: [SystemValue]) -> Entry {
  if latest_value(values, entry.tag) is some(value) { entry_of(value) } else { entry }
}

spec fn new_values(system: [Entry], values: [SystemValue]) -> [SystemValue] {
  new_values_for(tags_in(values), system, values)
}

spec fn new_values_for(tags: [u64], system: [Entry], values: [SystemValue]) -> [SystemValue] {
  claim every value in result { values.has(value) }

  tag = tags.last() else return []
  earlier = new_values_for(tags[..tags.size - 1], system, values)
  if not has_entry(system, tag) and latest_value(values, tag) is some(value) {
    earlier + [value]
  } else {
    earlier
  }
}

spec fn has_entry(system: [Entry], tag: Int) -> Bool {
  any entry in system { entry.tag == tag }
}

spec fn latest_value(values: [SystemValue], tag: Int) -> SystemValue? {
  claim if result is some(found) { values.has(found) and entry_of(found).tag == tag }

  last = values.last() else return none
  if entry_of(last).tag == tag { last } else { latest_value(values[..values.size - 1], tag) }
}

// Each tag once, in the order that they were first given.
spec fn tags_in(values: [SystemValue]) -> [u64] {
  last = values.last() else return []
  (earlier, tag) = (values[..values.size - 1], tag_of(last))
  tags_in(earlier) + if latest_value(earlier, tag) is none { [tag] } else { [] }
}

// The slot has the value of an entry that's removed or set.
pub spec fn is_removed_or_set(
  before: Image,
  remove_tags: [u64],
  values: [SystemValue],
  slot: Int,
) -> Bool {
  tag = before.get(slot - 1)
  slot > before.environment_end
    and (has_tag(remove_tags, tag) or latest_value(values, tag) is not none)
}

// The old bytes that stay because they're shared, for the first `count` entries.
pub spec fn shared_size(
  before: Image,
  remove_tags: [u64],
  values: [SystemValue],
  count: Int,
) -> Int {
  opaque

  if count <= 0 { return 0 }
  slot = before.environment_end + 2 * count
  stays = is_removed_or_set(before, remove_tags, values, slot) and before.is_shared(slot)
  shared_size(before, remove_tags, values, count - 1)
    + if stays { cell_at(before, slot).size() } else { 0 }
}

// Some bytes go above the highest value, for a new tag or in place of a shared value.
pub spec fn adds_bytes(before: Image, remove_tags: [u64], values: [SystemValue]) -> Bool {
  opaque

  (any value in new_values(remaining(before.system(), remove_tags), values) {
    value is not :number(_, _)
  })
    or any slot in before.environment_end..before.system_end {
      before.is_shared(slot)
        and is_removed_or_set(before, [], values, slot)
        and not has_tag(remove_tags, before.get(slot - 1))
    }
}

// The last value that's given for a tag, and whether an entry that stays has that tag.
type Wanted { value: SystemValue, is_found: Bool = false }

// Draws up an edit as far as the end of the system values.
pub fn edit_system(edit draft: Draft, tables: Tables, remove_tags: [u64], values: [SystemValue])
    fails Problem {
  from values

  spec before = tables.image()
  proved require draft.is_valid() and draft.effect.before == before
  proved require draft.old_slots == before.environment_end
  claim succeeds == (not remove_tags.has(0) and are_storable(before.word, values))
  claim if succeeds {
    draft.is_valid()
      and draft.effect.before == before
      and draft.old_slots == before.system_end
      and edits_system(draft.effect, (old draft).effect, remove_tags, values)
  }

  claim if fails {
    fails :zero_byte_in_string | :reserved_tag(_) | :wider_than_word(_)
  }

  if remove_tags.has(end_tag) { fail :reserved_tag(end_tag) }
  var by_tag = index_by_tag(tables.word, values)

  // Finding the extents reads every string, which an edit of numbers has no need to do.
  has_bytes = remove_tags.any(holds_address) or values.any(value => value is not :number(_, _))
  extents = if has_bytes { Extents(tables) } else { Extents {} }

  edit_existing(edit draft, tables, extents, edit by_tag, remove_tags, proof_only(values))
  missing = by_tag.values().filter(wanted => not wanted.is_found).map(wanted => wanted.value)
  proof adds_missing(
    draft.effect,
    (old draft).effect,
    by_tag,
    remove_tags,
    values,
    missing,
    extents,
  )
  add_entries(edit draft, missing, extents.highest_end)
}

// If a tag is set twice, its last value counts.
fn index_by_tag(word: Word, values: [SystemValue]) -> Map<u64, Wanted> fails Problem {
  claim succeeds == are_storable(word, values)
  claim if succeeds { is_index(result, values, []) }
  claim if fails {
    fails :zero_byte_in_string | :reserved_tag(_) | :wider_than_word(_)
  }

  var by_tag = Map<u64, Wanted>()
  for index, value in values {
    invariant are_storable(word, values[..index]) and is_index(by_tag, values[..index], [])

    check_value(word, value)
    by_tag[tag_of(value)] = Wanted { value }
  }

  by_tag
}

// Removes and replaces the entries that the block has.
inline fn edit_existing(
  edit draft: Draft,
  tables: Tables,
  extents: Extents,
  edit by_tag: Map<u64, Wanted>,
  remove_tags: [u64],
  values: ProofOnly<[SystemValue]>,
) {
  from by_tag

  spec before = tables.image()
  spec first = (old draft).effect
  proved require draft.is_valid() and draft.effect.before == before
  proved require draft.old_slots == before.environment_end and is_index(by_tag, values, [])
  proved require are_storable(before.word, values)
    and has_extents(extents, before, remove_tags, values)
  claim draft.is_valid() and draft.effect.before == before and draft.old_slots == before.system_end
  claim has_reached(draft.effect, first, by_tag, remove_tags, values, before.system().size)

  removed = Set.of(remove_tags)
  proof keeps_zero(first, by_tag, remove_tags, values)
  for index in 0..(tables.system_end - tables.environment_end) / 2 {
    // The entries that stay as they are join the draft later, a whole run at a time.
    invariant draft.is_valid() and draft.effect.before == before
    invariant draft.old_slots <= tag_slot(before, index)
    invariant has_reached(
      draft.effect.keeping(tag_slot(before, index)),
      first,
      by_tag,
      remove_tags,
      values,
      index,
    )

    spec (was, old_index) = (draft.effect, by_tag)
    slot = tables.environment_end + 1 + 2 * index
    tag = tables.get(slot)
    proof finds_entry(old_index, extents, before, index, remove_tags, values)

    // This keeps the proof quick.
    prove removed.has(tag) == has_tag(remove_tags, tag)
    if removed.has(tag) {
      remove_entry(edit draft, tables, extents, slot)
    } else if edit by_tag.get(tag) is some(wanted) {
      wanted.is_found = true
      replace_entry(edit draft, tables, extents, slot, wanted.value)
    }

    proof passes_entry(was, draft.effect, first, index, old_index, by_tag, remove_tags, values)
  }

  draft.keep_until(tables.system_end)
}

// The entry's tag is in `slot`. Its bytes are freed, unless another address leads to them.
inline fn remove_entry(edit draft: Draft, tables: Tables, extents: Extents, slot: Size) {
  proved require can_edit_entry(draft, tables.image(), extents, slot)
  claim draft.is_valid() and draft.effect == removing_entry((old draft).effect.keeping(slot))

  draft.keep_until(slot)
  draft.drop()
  if has_own_bytes(tables, extents, slot) { draft.remove(tables) } else { draft.drop() }
}

// New bytes take the place of the old ones, or go above the highest value if those have to stay.
inline fn replace_entry(
  edit draft: Draft,
  tables: Tables,
  extents: Extents,
  slot: Size,
  take value: SystemValue,
) {
  spec before = tables.image()
  proved require can_edit_entry(draft, before, extents, slot)
  proved require before.is_address(slot + 1) == (value is not :number(_, _))
  claim draft.is_valid()
  claim draft.effect == replacing_value((old draft).effect.keeping(slot + 1), old value)

  draft.keep_until(slot + 1)
  if has_own_bytes(tables, extents, slot) and bytes_of(value) is some(bytes) {
    draft.replace(tables, bytes)
  } else {
    draft.drop()
    add_value(edit draft, value, extents.highest_end)
  }
}

inline fn has_own_bytes(tables: Tables, extents: Extents, slot: Size) -> Bool {
  proved require slot < tables.system_end

  holds_address(tables.get(slot)) and not extents.shared.has(slot + 1)
}

// Any bytes that they have go just under the offset `at`.
fn add_entries(edit draft: Draft, take values: List<SystemValue>, at: Size) {
  spec before = (old draft).effect.before
  proved require draft.is_valid()
  proved require every value in values { can_put(before, value, at) }
  claim draft.is_valid() and draft.effect == adding_entries((old draft).effect, old values, at)

  for index, value in values {
    invariant draft.effect == adding_entries((old draft).effect, values[..index], at)

    draft.add_number(tag_of(value))
    add_value(edit draft, value, at)
  }
}

fn add_value(edit draft: Draft, take value: SystemValue, at: Size) {
  spec before = (old draft).effect.before
  proved require draft.is_valid() and can_put(before, value, at)
  claim draft.is_valid() and draft.effect == putting((old draft).effect, old value, at)

  if value is :number(_, number) {
    draft.add_number(number)
  } else if bytes_of(value) is some(bytes) {
    draft.add(bytes, at)
  }
}

// A number has none.
fn bytes_of(take value: SystemValue) -> Value? {
  claim (result is none) == (old value is :number(_, _))
  claim if result is some(bytes) { bytes.cell() == entry_cell(entry_of(old value)) }

  match value {
    :number(_, _) => none
    :platform(string) | :base_platform(string) | :executable(string) => :string(string)
    :random(random) => :random(random)
  }
}
