// Finds where a block's values lie, which decides what becomes of a system value's bytes.

import ./layout
import ./strings { StringIndex }
import ./tables { Tables }

pub data Extents {
  // The slots of the system values that share bytes with another address.
  shared: Set<Int> = Set(),
  highest_end: Size = 0,  // The offset after the highest value, or where one would go.
}

type Extent { slot: Size, start: Size, end: Size }

pub fn Extents.new(tables: Tables) -> Extents {
  values = list_values(tables)
  var starts = values.map(value => value.start), ends = values.map(value => value.end)
  starts.sort()
  ends.sort()

  // The values that overlap one are those that start before its end, less those that end by its
  // start. It's among them itself.
  var shared = Set<Int>()
  for Extent { slot, start, end } in values {
    if slot < tables.environment_end { continue }
    overlapping = starts.partition_point(at => at < end) - ends.partition_point(at => at <= start)
    if overlapping > 1 { shared.add(slot) }
  }

  Extents { shared, highest_end: ends.last() else tables.data_start }
}

fn list_values(tables: Tables) -> List<Extent> {
  strings = StringIndex(tables.memory, tables.data_start, 0)
  var values = List<Extent>()
  for slot in 0..tables.system_end {
    if not tables.is_address(slot) { continue }
    start = tables.target(slot)
    size = if tables.is_random(slot) { layout.random_size } else { strings.string(start).size + 1 }
    values.push(Extent { slot, start, end: start + size })
  }

  values
}
