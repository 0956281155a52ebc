// Finds where a block's values lie, which decides what becomes of a system value's bytes.

part proofs/extents

import ./cells
import ./image { Image }
import ./layout
import ./strings { StringIndex }
import ./tables { Tables }

pub data Extents {
  // The slots of the system values that share bytes with another address.
  shared: Set<Int> = Set(),
  highest_end: Size = 0,  // The offset after the highest value, or where one would go.
}

pub spec fn Extents.are_of(self, found: Image) -> Bool {
  @highest_end == found.values_end() and every slot in found.environment_end..found.system_end {
    if found.is_address(slot) { @shared.has(slot) == found.is_shared(slot) }
  }
}

type Extent { slot: Size, start: Size, end: Size }

pub fn Extents.new(tables: Tables) -> Extents {
  spec found = tables.image()
  claim result.are_of(found)

  values = list_values(tables)
  var starts = values.map(value => value.start), ends = values.map(value => value.end)
  spec (all_starts, all_ends) = (starts, ends)
  starts.sort()
  ends.sort()

  // The values that overlap one are those that start before its end, less those that end by its
  // start. It's among them itself.
  var shared = Set<Int>()
  for index, value in values {
    invariant every at, each in values {
      shared.has(each.slot)
        == (at < index and each.slot >= tables.environment_end and found.is_shared(each.slot))
    }

    if value.slot < tables.environment_end { continue }
    started = starts.partition_point(at => at < value.end)
    ended = ends.partition_point(at => at <= value.start)
    proof counts_under(all_starts, starts, value.end, started)
    proof counts_under(all_ends, ends, value.start + 1, ended)
    proof counts_overlaps(values, value)
    proof finds_overlap(values, found, index)
    if started - ended > 1 { shared.add(value.slot) }
  }

  prove every at, value in values { all_ends[at] == value.end and ends.has(value.end) }
  prove (ends.last() else tables.data_start) == found.values_end()
  Extents { shared, highest_end: ends.last() else tables.data_start }
}

fn list_values(tables: Tables) -> List<Extent> {
  claim are_values(result, tables.image(), tables.system_end)

  strings = StringIndex(tables.memory, tables.data_start, 0)
  var values = List<Extent>()
  for slot in 0..tables.system_end {
    if not tables.is_address(slot) { continue }
    start = tables.target(slot)
    size = if tables.is_random(slot) { layout.random_size } else { strings.string(start).size + 1 }
    values.push(Extent { slot, start, end: start + size })
  }

  values
}
