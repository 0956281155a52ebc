part of budget

spec fn Budget.needs_digits(self, arguments: [[u8]], count: Int) -> Bool {
  opaque

  every other: [[[u8]]] {
    if @can_divide(arguments, other) { count <= digits(other.size) }
  }
}

// How many arguments the first `count` batches hold.
spec fn reach(batches: [[[u8]]], count: Int) -> Int {
  joined(batches[..count.clamp(0, batches.size)]).size
}

spec fn Budget.is_ahead(self, arguments: [[u8]], count: Int, end: Int) -> Bool {
  opaque

  every other: [[[u8]]] {
    if @can_divide(arguments, other) { reach(other, count) <= end }
  }
}

proof fn digits_grow(low: Int, high: Int) {
  require low <= high
  claim digits(low) <= digits(high)

  if low >= 10 { digits_grow(low / 10, high / 10) }
}

proof fn room_shrinks(budget: Budget, number: Int, total: Int, later: Int, longer: Int) {
  require number <= later, digits(total) <= digits(longer)
  claim budget.room(later, longer) <= budget.room(number, total)
}

proof fn needs_another_digit(budget: Budget, arguments: [[u8]], most: Int) {
  require 9 <= most < arguments.size, digits(most + 1) == digits(most) + 1
  require budget.needs_at_least(arguments, most + 1)

  next = 10 * most + 9
  claim digits(next + 1) == digits(next) + 1 and digits(next) <= digits(arguments.size)
  claim budget.needs_digits(arguments, digits(next))

  digits_grow(most + 1, arguments.size)
  prove every other: [[[u8]]] {
    if budget.can_divide(arguments, other) { digits(next) <= digits(other.size) }
  } by {
    digits_grow(most + 1, other.size)
  }
}

// The true total is no longer than `most`, so it leaves at least as much room.
proof fn fit_true_total(budget: Budget, batches: [[[u8]]], most: Int) {
  require batches.size <= most, budget.all_fit(batches, most)
  claim budget.all_fit(batches, batches.size) and digits(batches.size) <= digits(most)

  digits_grow(batches.size, most)
}

proof fn finds_batch(batches: [[[u8]]], index: Int) {
  require 0 <= index < batches.size
  claim reach(batches, index + 1)
    == reach(batches, index) + batches[index].size
    <= joined(batches).size
  claim joined(batches)[reach(batches, index)..reach(batches, index + 1)] == batches[index]
  decreases batches.size

  if index < batches.size - 1 { finds_batch(batches[..batches.size - 1], index) }
}

proof fn part_is_smaller(word: Word, strings: [[u8]], from: Int, start: Int, end: Int, to: Int) {
  require 0 <= from <= start <= end <= to <= strings.size
  claim strings_size(word, strings[start..end]) <= strings_size(word, strings[from..to])
}

// Another way's next batch starts no later and has no more room, so it ends no later.
proof fn stays_ahead(
  budget: Budget,
  arguments: [[u8]],
  count: Int,
  start: Int,
  end: Int,
  most: Int,
) {
  require 0 <= count, 0 <= start <= end <= arguments.size
  require budget.needs_digits(arguments, digits(most)), budget.is_ahead(arguments, count, start)
  require end == arguments.size or not budget.fits(arguments[start..end + 1], count + 1, most)
  claim budget.is_ahead(arguments, count + 1, end)

  prove every other: [[[u8]]] {
    if budget.can_divide(arguments, other) { reach(other, count + 1) <= end }
  } by {
    if count < other.size {
      finds_batch(other, count)
      if end < reach(other, count + 1) {
        part_is_smaller(
          budget.word,
          arguments,
          reach(other, count),
          start,
          end + 1,
          reach(other, count + 1),
        )
      }
    }
  }
}

// An argument that's too long for this batch is too long for every later one.
proof fn is_stuck(budget: Budget, arguments: [[u8]], count: Int, at: Int, most: Int) {
  require 0 <= count <= at < arguments.size, digits(most) <= digits(arguments.size)
  require budget.needs_digits(arguments, digits(most)), budget.is_ahead(arguments, count, at)
  require not budget.fits(arguments[at..at + 1], count + 1, most)
  claim budget.cannot_divide(arguments) and budget.is_too_long(arguments, at)

  room_shrinks(budget, count + 1, most, at + 1, arguments.size)
  prove every other: [[[u8]]] { not budget.can_divide(arguments, other) } by {
    stays_stuck(budget, arguments, count, at, most, max(other.size, count))
  }
}

proof fn stays_stuck(
  budget: Budget,
  arguments: [[u8]],
  count: Int,
  at: Int,
  most: Int,
  later: Int,
) {
  require 0 <= count <= later, 0 <= at < arguments.size
  require budget.needs_digits(arguments, digits(most)), budget.is_ahead(arguments, count, at)
  require not budget.fits(arguments[at..at + 1], count + 1, most)
  claim budget.is_ahead(arguments, later, at)
  decreases later

  if count < later {
    stays_stuck(budget, arguments, count, at, most, later - 1)
    room_shrinks(budget, count + 1, most, later, most)
    stays_ahead(budget, arguments, later - 1, at, at, most)
  }
}
