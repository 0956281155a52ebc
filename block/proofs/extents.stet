part of extents

// The list has each value whose slot is under `end`, once.
spec fn are_values(list: [Extent], found: Image, end: Int) -> Bool {
  (every each in list {
    each.slot < end
      and found.is_address(each.slot)
      and each.start == found.target(each.slot)
      and each.start < each.end
      and each.end == found.value_end(each.slot)
  })
    and (every slot in 0..end {
      if found.is_address(slot) {
        any each in list { each.slot == slot }
      }
    })
    and every j in 0..list.size {
      every i in 0..j { list[i].slot < list[j].slot }
    }
}

spec fn Extent.meets(self, other: Extent) -> Bool { @start < other.end and other.start < @end }

// `count` is where a sorted list's numbers reach the limit.
spec fn is_rank(count: Int, numbers: [Size], limit: Int) -> Bool {
  0 <= count <= numbers.size
    and every index, number in numbers { (number < limit) == (index < count) }
}

proof fn counts_under(numbers: [Size], sorted: [Size], limit: Int, count: Int) {
  require is_permutation(sorted, numbers), is_rank(count, sorted, limit)
  claim numbers.count(number => number < limit) == count

  prove sorted[..count].count(number => number < limit) == count
}

proof fn counts_overlaps(list: [Extent], one: Extent) {
  require one.start < one.end, every each in list { each.start < each.end }
  claim list.map(each => each.start).count(at => at < one.end)
      - list.map(each => each.end).count(at => at < one.start + 1)
    == list.count(each => each.meets(one))
}

proof fn finds_overlap(list: [Extent], found: Image, index: Int) {
  require found.has_ends(), are_values(list, found, found.system_end), 0 <= index < list.size

  one = list[index]
  claim (list.count(each => each.meets(one)) > 1) == found.is_shared(one.slot)

  others = list.without(index)
  prove list.count(each => each.meets(one)) == others.count(each => each.meets(one)) + 1
  if others.find_where(each => each.meets(one)) is some(at) {
    prove found.overlaps(one.slot, others[at].slot)
  }
}
