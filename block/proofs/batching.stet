part of batching

// The batches hold the arguments before `end`, and none has room for the one that follows it.
spec fn Budget.are_closed(self, arguments: [[u8]], batches: [[[u8]]], end: Int, most: Int) -> Bool {
  0 <= end <= arguments.size
    and joined(batches) == arguments[..end]
    and @all_fit(batches, most)
    and @are_full(batches, most)
    and if batches.last() is some(last) and arguments.get(end) is some(next) {
      not @fits(last + [next], batches.size, most)
    }
}

// Each can be stored, and would fit by itself in the roomiest batch.
spec fn Budget.are_usable(self, arguments: [[u8]]) -> Bool {
  every argument in arguments {
    not argument.has(0) and argument.size + 1 + @word.size <= @spare
  }
}

// Besides that, there's a reason why no more batches follow.
spec fn Budget.is_filled(self, arguments: [[u8]], batches: [[[u8]]], end: Int, most: Int) -> Bool {
  @are_closed(arguments, batches, end, most)
    and @are_usable(arguments[..end])
    and batches.size <= min(most, end)
    and (end == arguments.size
      or batches.size == most
      or not @fits(arguments[end..end + 1], batches.size + 1, most))
}

proof fn closes_batch(
  budget: Budget,
  arguments: [[u8]],
  batches: [[[u8]]],
  start: Int,
  end: Int,
  most: Int,
) {
  require budget.are_closed(arguments, batches, start, most), start < end <= arguments.size
  require budget.fits(arguments[start..end], batches.size + 1, most)
  require end == arguments.size
    or not budget.fits(arguments[start..end + 1], batches.size + 1, most)
  claim budget.are_closed(arguments, batches + [arguments[start..end]], end, most)
}

spec fn Budget.needs_digits(self, arguments: [[u8]], count: Int) -> Bool {
  opaque

  every other: [[[u8]]] {
    if @can_divide(arguments, other) { count <= digits(other.size) }
  }
}

// How many arguments the first `count` batches hold.
spec fn reach(batches: [[[u8]]], count: Int) -> Int {
  joined(batches[..count.clamp(0, batches.size)]).size
}

spec fn Budget.is_ahead(self, arguments: [[u8]], count: Int, end: Int) -> Bool {
  opaque

  every other: [[[u8]]] {
    if @can_divide(arguments, other) { reach(other, count) <= end }
  }
}

proof fn digits_grow(low: Int, high: Int) {
  require low <= high
  claim digits(low) <= digits(high)

  if low >= 10 { digits_grow(low / 10, high / 10) }
}

proof fn room_shrinks(budget: Budget, number: Int, total: Int, later: Int, longer: Int) {
  require number <= later, digits(total) <= digits(longer)
  claim budget.room(later, longer) <= budget.room(number, total)
}

proof fn needs_another_digit(budget: Budget, arguments: [[u8]], end: Int, most: Int) {
  require 9 <= most <= end < arguments.size, digits(most + 1) == digits(most) + 1
  require budget.is_ahead(arguments, most, end)

  next = 10 * most + 9
  claim digits(next + 1) == digits(next) + 1 and digits(next) <= digits(arguments.size)
  claim budget.needs_digits(arguments, digits(next))

  digits_grow(most + 1, arguments.size)
  prove every other: [[[u8]]] {
    if budget.can_divide(arguments, other) { digits(next) <= digits(other.size) }
  } by {
    digits_grow(most + 1, other.size)
  }
}

// The true total is no longer than `most`, so it leaves at least as much room. The batches are then
// a way to divide the list, so their total has all the digits that were left room for.
proof fn is_fewest(budget: Budget, arguments: [[u8]], batches: [[[u8]]], most: Int) {
  require budget.are_closed(arguments, batches, arguments.size, most), batches.size <= most
  require budget.needs_digits(arguments, digits(most))
  claim budget.can_divide(arguments, batches) and budget.are_full(batches, batches.size)
  claim budget.needs_at_least(arguments, batches.size)

  digits_grow(batches.size, most)
  prove budget.can_divide(arguments, batches)
  prove digits(batches.size) == digits(most)

  if batches.last() is some(last) {
    (earlier, start) = (batches[..batches.size - 1], arguments.size - last.size)
    gets_furthest(budget, arguments, earlier, start, most)
  }
}

// No other way to divide the list gets further with this many batches.
proof fn gets_furthest(budget: Budget, arguments: [[u8]], batches: [[[u8]]], end: Int, most: Int) {
  require budget.are_closed(arguments, batches, end, most)
  require budget.needs_digits(arguments, digits(most))
  claim budget.is_ahead(arguments, batches.size, end)
  decreases batches.size

  if batches.last() is some(last) {
    (earlier, start) = (batches[..batches.size - 1], end - last.size)
    gets_furthest(budget, arguments, earlier, start, most)
    stays_ahead(budget, arguments, earlier.size, start, end, most)
  }
}

proof fn finds_batch(batches: [[[u8]]], index: Int) {
  require 0 <= index < batches.size
  claim reach(batches, index + 1)
    == reach(batches, index) + batches[index].size
    <= joined(batches).size
  claim joined(batches)[reach(batches, index)..reach(batches, index + 1)] == batches[index]
  decreases batches.size

  if index < batches.size - 1 { finds_batch(batches[..batches.size - 1], index) }
}

proof fn part_is_smaller(word: Word, strings: [[u8]], from: Int, start: Int, end: Int, to: Int) {
  require 0 <= from <= start <= end <= to <= strings.size
  claim strings_size(word, strings[start..end]) <= strings_size(word, strings[from..to])
}

// Another way's next batch starts no later and has no more room, so it ends no later.
proof fn stays_ahead(
  budget: Budget,
  arguments: [[u8]],
  count: Int,
  start: Int,
  end: Int,
  most: Int,
) {
  require 0 <= count, 0 <= start <= end <= arguments.size
  require budget.needs_digits(arguments, digits(most)), budget.is_ahead(arguments, count, start)
  require end == arguments.size or not budget.fits(arguments[start..end + 1], count + 1, most)
  claim budget.is_ahead(arguments, count + 1, end)

  prove every other: [[[u8]]] {
    if budget.can_divide(arguments, other) { reach(other, count + 1) <= end }
  } by {
    if count < other.size {
      finds_batch(other, count)
      if end < reach(other, count + 1) {
        part_is_smaller(
          budget.word,
          arguments,
          reach(other, count),
          start,
          end + 1,
          reach(other, count + 1),
        )
      }
    }
  }
}

// An argument that's too long for this batch is too long for every later one.
proof fn is_stuck(budget: Budget, arguments: [[u8]], count: Int, at: Int, most: Int) {
  require 0 <= count <= at < arguments.size, digits(most) <= digits(arguments.size)
  require budget.needs_digits(arguments, digits(most)), budget.is_ahead(arguments, count, at)
  require not budget.fits(arguments[at..at + 1], count + 1, most)
  claim budget.cannot_divide(arguments) and budget.is_too_long(arguments, at)

  room_shrinks(budget, count + 1, most, at + 1, arguments.size)
  prove every other: [[[u8]]] { not budget.can_divide(arguments, other) } by {
    stays_stuck(budget, arguments, count, at, most, max(other.size, count))
  }
}

proof fn stays_stuck(
  budget: Budget,
  arguments: [[u8]],
  count: Int,
  at: Int,
  most: Int,
  later: Int,
) {
  require 0 <= count <= later, 0 <= at < arguments.size
  require budget.needs_digits(arguments, digits(most)), budget.is_ahead(arguments, count, at)
  require not budget.fits(arguments[at..at + 1], count + 1, most)
  claim budget.is_ahead(arguments, later, at)
  decreases later

  if count < later {
    stays_stuck(budget, arguments, count, at, most, later - 1)
    room_shrinks(budget, count + 1, most, later, most)
    stays_ahead(budget, arguments, later - 1, at, at, most)
  }
}
