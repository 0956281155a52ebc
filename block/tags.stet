// Matches tags and system values with the entries of a block.

import ./edits { Edit, Value }
import ./extents { Extents }
import ./layout { SystemValue, check_value, end_tag, holds_address, tag_of }
import ./problem { Problem }
import ./tables { Tables }
import ./words { Word }

type Wanted { value: SystemValue, is_found: Bool = false }

// Draws up an edit as far as the end of the system values.
pub fn edit_system(edit change: Edit, tables: Tables, remove: [u64], values: [SystemValue])
    fails Problem {
  from values

  if remove.has(end_tag) { fail :reserved_tag(end_tag) }
  var by_tag = index_by_tag(tables.word, values)
  removed = Set.of(remove)

  // Finding the extents reads every string, which an edit of numbers has no need to do.
  has_bytes = remove.any(holds_address) or values.any(value => value is not :number(_, _))
  extents = if has_bytes { Extents(tables) } else { Extents {} }
  for index in 0..(tables.system_end - tables.environment_end) / 2 {
    slot = tables.environment_end + 1 + 2 * index
    tag = tables.get(slot)
    has_own_bytes = holds_address(tag) and not extents.shared.has(slot + 1)
    if removed.has(tag) {
      change.keep_until(slot)
      change.drop()
      if has_own_bytes { change.replace(tables, :nothing) } else { change.drop() }
    } else if edit by_tag.get(tag) is some(wanted) {
      wanted.is_found = true
      change.keep_until(slot + 1)
      if has_own_bytes {
        change.replace(tables, bytes_of(wanted.value))
      } else {
        change.drop()
        add_value(edit change, wanted.value, extents.highest_end)
      }
    }
  }

  change.keep_until(tables.system_end)
  for value in by_tag.values().filter(wanted => not wanted.is_found).map(wanted => wanted.value) {
    change.add_number(tag_of(value))
    add_value(edit change, value, extents.highest_end)
  }
}

fn index_by_tag(word: Word, values: [SystemValue]) -> Map<u64, Wanted> fails Problem {
  var by_tag = Map<u64, Wanted>()
  for value in values {
    check_value(word, value)
    by_tag[tag_of(value)] = Wanted { value }
  }

  by_tag
}

fn add_value(edit change: Edit, take value: SystemValue, at: Size) {
  if value is :number(_, number) {
    change.add_number(number)
  } else {
    change.add(bytes_of(value), at)
  }
}

fn bytes_of(take value: SystemValue) -> Value {
  match value {
    :number(_, _) => :nothing
    :platform(string) | :base_platform(string) | :executable(string) => :string(string)
    :random(random) => :random(random)
  }
}
