// Divides a list of arguments into batches. A numbered batch also holds its number and the total,
// which take more room the more digits they have.

part proofs/batching

import ./layout { Contents, are_strings, check_string, string_cost, strings_size, unpadded_size }
import ./problem { Problem }
import ./words { Stack, Word, alignment, fit }

// The room that each batch has for its own arguments.
pub data Budget {
  word: Word,
  spare: Size,   // In bytes, for a batch that's numbered 1/1 or has no number.
  copies: Size,  // How many variables hold the numbers.
}

// Returns how many bytes can be added to the contents, if they fit. It reads no string.
pub fn spare_room(stack: Stack, contents: Contents, available: Size) -> Size fails Problem {
  unpadded = unpadded_size(stack.word, contents)
  padded = fit(stack, unpadded, available)

  // A block can grow into its padding, and after that only by whole steps of the alignment.
  padded - unpadded + (available - padded).round_down(alignment)
}

// Divides the list into batches that have no numbers, and `spare` bytes each.
pub fn divide(arguments: [[u8]], word: Word, spare: Size) -> List<[[u8]]> fails Problem {
  claim fails == arguments.any(each => each.has(0) or each.size + 1 + word.size > spare)
  claim if fails :argument_too_long(at) {
    arguments.get(at) is some(long) and long.size + 1 + word.size > spare
  }

  claim if succeeds { joined(result) == arguments }
  claim if succeeds {
    every batch in result { batch.size > 0 and strings_size(word, batch) <= spare }
  }

  claim if succeeds {
    every i in 1..result.size { strings_size(word, result[i - 1] + [result[i][0]]) > spare }
  }

  (batches, end) = Budget { word, spare, copies: 0 }.fill(arguments, arguments.size)
  if end < arguments.size { fail :argument_too_long(end) }
  batches
}

// The total isn't known until the list is divided, so this tries one digit for it, then two, and so
// on. A longer total leaves less room, so it never makes fewer batches.
pub fn Budget.divide_numbered(self, arguments: [[u8]]) -> List<[[u8]]> fails Problem {
  from arguments

  claim if succeeds {
    are_strings(arguments)
      and @can_divide(arguments, result)
      and @are_full(result, result.size)
      and @needs_at_least(arguments, result.size)
  }

  claim if fails { fails :zero_byte_in_string | :argument_too_long(_) }
  claim if fails :zero_byte_in_string { not are_strings(arguments) }
  claim if fails :argument_too_long(at) {
    @cannot_divide(arguments) and @is_too_long(arguments, at) and @blames_first(arguments, at)
  }

  var most = 9
  loop {
    // `most` is all nines, and no way to divide the list has a total with fewer digits.
    invariant 9 <= most and digits(most + 1) == digits(most) + 1
    invariant @needs_digits(arguments, digits(most)) and digits(most) <= digits(arguments.size)
    decreases max(arguments.size - most, 0)

    (batches, end) = @fill(arguments, most)
    proof gets_furthest(self, arguments, batches, end, most)
    if end == arguments.size {
      proof is_fewest(self, arguments, batches, most)
      return batches
    }

    if batches.size < most {
      proof is_stuck(self, arguments, batches.size, end, most)
      fail :argument_too_long(@blame(arguments, end))
    }

    proof needs_another_digit(self, arguments, end, most)
    most = 10 * most + 9
  }
}

// The argument at `stuck` may only lack room because later ones make the numbers longer. So one
// that fits in no batch at all is blamed first.
fn Budget.blame(self, arguments: [[u8]], stuck: Size) -> Int {
  proved require @is_too_long(arguments, stuck)
  claim @is_too_long(arguments, result) and @blames_first(arguments, result)

  arguments.find_where(argument => string_cost(@word, argument) > @spare) else stuck
}

// Fills one batch after another, each with room for a total of `most`, and reads each argument
// once. It stops early if that many aren't enough, or at an argument that doesn't fit by itself.
// Returns the batches, and the index of the first argument that's in none.
inline fn Budget.fill(self, arguments: [[u8]], most: Size) -> (List<[[u8]]>, Size) fails Problem {
  from arguments

  proved require most > 0 or arguments.is_empty()
  claim if succeeds { @is_filled(arguments, result.0, result.1, most) }
  claim if fails { fails :zero_byte_in_string and not are_strings(arguments) }

  var batches = List<[[u8]]>(), start = 0, end = arguments.size, left = @for_batch(1, most)
  for index, argument in arguments {
    // The closed batches hold the arguments before `start`, and the open one has the rest so far.
    invariant batches.size <= start <= index and @are_closed(arguments, batches, start, most)
    invariant @are_usable(arguments[..index]) and (batches.size < most or arguments.is_empty())
    invariant left == @room(batches.size + 1, most) - strings_size(@word, arguments[start..index])
    invariant start == index or left >= 0

    check_string(argument)
    cost = string_cost(@word, argument)
    left -= cost
    if left < 0 {
      // The argument has to begin the next batch, which has no more room than this one.
      proof room_shrinks(self, batches.size + 1, most, batches.size + 2, most)
      left = @for_batch(batches.size + 2, most) - cost
      if left < 0 or batches.size + 1 == most {
        end = index
        break
      }

      proof closes_batch(self, arguments, batches, start, index, most)
      batches.push(arguments[start..index])
      start = index
    }
  }

  if start < end {
    proof closes_batch(self, arguments, batches, start, end, most)
    batches.push(arguments[start..end])
  }

  (batches, end)
}

inline fn Budget.for_batch(self, number: Int, total: Int) -> Int {
  proved require number >= 0 and total >= 0
  claim result == @room(number, total)

  // Counting digits takes longer than filling a short batch.
  if @copies == 0 { return @spare }
  @spare - @copies * (digit_count(number) + digit_count(total) - 2)
}

fn digit_count(number: Int) -> Int {
  proved require number >= 0
  claim result == digits(number) and result <= 20

  "{number}".size
}

// The claims are written in terms of these.

// The batches' arguments, one batch after another.
pub spec fn joined(batches: [[[u8]]]) -> [[u8]] {
  last = batches.last() else return []
  joined(batches[..batches.size - 1]) + last
}

pub spec fn digits(number: Int) -> Int {
  claim result >= 1
  claim if number >= 0 { result == decimal(number).size }

  if number < 10 { 1 } else { digits(number / 10) + 1 }
}

pub spec fn Budget.room(self, number: Int, total: Int) -> Int {
  @spare - @copies * (digits(number) + digits(total) - 2)
}

pub spec fn Budget.fits(self, batch: [[u8]], number: Int, total: Int) -> Bool {
  strings_size(@word, batch) <= @room(number, total)
}

pub spec fn Budget.all_fit(self, batches: [[[u8]]], total: Int) -> Bool {
  every index, batch in batches { batch.size > 0 and @fits(batch, index + 1, total) }
}

pub spec fn Budget.are_full(self, batches: [[[u8]]], total: Int) -> Bool {
  every i in 1..batches.size {
    batches[i].first() is some(next) and not @fits(batches[i - 1] + [next], i, total)
  }
}

// Whether this is a way to divide the list, full or not.
pub spec fn Budget.can_divide(self, arguments: [[u8]], batches: [[[u8]]]) -> Bool {
  joined(batches) == arguments and @all_fit(batches, batches.size)
}

pub spec fn Budget.cannot_divide(self, arguments: [[u8]]) -> Bool {
  opaque

  every other: [[[u8]]] { not @can_divide(arguments, other) }
}

pub spec fn Budget.needs_at_least(self, arguments: [[u8]], count: Int) -> Bool {
  opaque

  every other: [[[u8]]] {
    if @can_divide(arguments, other) { count <= other.size }
  }
}

// The argument doesn't fit by itself beside the largest numbers that its batch could have.
pub spec fn Budget.is_too_long(self, arguments: [[u8]], at: Int) -> Bool {
  arguments.get(at) is some(argument) and not @fits([argument], at + 1, arguments.size)
}

// If any argument doesn't fit by itself in a batch numbered 1/1, `at` is the first that doesn't.
pub spec fn Budget.blames_first(self, arguments: [[u8]], at: Int) -> Bool {
  arguments.get(at) is some(blamed) and every index, argument in arguments {
    if not @fits([argument], 1, 1) { at <= index and not @fits([blamed], 1, 1) }
  }
}
