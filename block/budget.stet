// Divides a list into batches that each hold their number and the total, which take more room the
// more digits they have.

part proofs/budget

import ./batching { joined }
import ./layout { are_strings, check_string, strings_size }
import ./problem { Problem }
import ./words { Word }

// A batch numbered 1/1 has `spare` bytes for its arguments, and `copies` of the variable.
pub data Budget { word: Word, spare: Size, copies: Size }

fn Budget.for_batch(self, number: Int, total: Int) -> Int {
  proved require number >= 0 and total >= 0
  claim result == @room(number, total)

  @spare - @copies * (digit_count(number) + digit_count(total) - 2)
}

fn digit_count(number: Int) -> Int {
  proved require number >= 0
  claim result == digits(number) and result <= 20

  "{number}".size
}

// The total isn't known until the list is divided, so this tries one digit for it, then two, and so
// on. A longer total leaves less room, so it never makes fewer batches.
pub fn Budget.divide(self, arguments: [[u8]]) -> List<[[u8]]> fails Problem {
  from arguments

  claim if succeeds {
    are_strings(arguments)
      and @can_divide(arguments, result)
      and @are_full(result, result.size)
      and @needs_at_least(arguments, result.size)
  }

  claim if fails { fails :zero_byte_in_string | :argument_too_long(_) }
  claim if fails :zero_byte_in_string { not are_strings(arguments) }
  claim if fails :argument_too_long(at) {
    @cannot_divide(arguments) and @is_too_long(arguments, at) and @blames_first(arguments, at)
  }

  var most = 9
  loop {
    // `most` is all nines, and no way to divide the list has a total with fewer digits.
    invariant 9 <= most and digits(most + 1) == digits(most) + 1
    invariant @needs_digits(arguments, digits(most)) and digits(most) <= digits(arguments.size)
    decreases max(arguments.size - most, 0)

    if @divide_into(arguments, most) is some(batches) {
      // They're a way to divide the list, so their total has all the digits that were left room
      // for.
      proof fit_true_total(self, batches, most)
      prove @can_divide(arguments, batches)
      prove digits(batches.size) == digits(most) by {
        unfold @needs_digits(arguments, digits(most))
      }

      return batches
    }

    proof needs_another_digit(self, arguments, most)
    most = 10 * most + 9
  }
}

// Leaves room for a total of `most`, and returns none if that many batches aren't enough.
fn Budget.divide_into(self, arguments: [[u8]], most: Int) -> List<[[u8]]>? fails Problem {
  from arguments

  proved require most >= 0 and digits(most) <= digits(arguments.size)
  proved require @needs_digits(arguments, digits(most))
  claim if succeeds {
    if result is some(batches) {
      are_strings(arguments)
        and batches.size <= most
        and joined(batches) == arguments
        and @all_fit(batches, most)
        and @are_full(batches, most)
        and @needs_at_least(arguments, batches.size)
    } else {
      most < arguments.size and @needs_at_least(arguments, most + 1)
    }
  }

  claim if fails { fails :zero_byte_in_string | :argument_too_long(_) }
  claim if fails :zero_byte_in_string { not are_strings(arguments) }
  claim if fails :argument_too_long(at) {
    @cannot_divide(arguments) and @is_too_long(arguments, at) and @blames_first(arguments, at)
  }

  var batches = List<[[u8]]>(), start = 0
  while start < arguments.size {
    invariant joined(batches) == arguments[..start] and are_strings(arguments[..start])
    invariant if batches.last() is some(last) and arguments.get(start) is some(next) {
      not @fits(last + [next], batches.size, most)
    }

    // No other way to divide the list has got further with this many batches.
    invariant @is_ahead(arguments, batches.size, start) and @needs_at_least(arguments, batches.size)
    decreases arguments.size - start

    if batches.size == most { return none }
    end = batch_end(arguments, start, @word, @for_batch(batches.size + 1, most))
    if end == start {
      proof is_stuck(self, arguments, batches.size, start, most)
      fail :argument_too_long(@blame(arguments, start))
    }

    proof stays_ahead(self, arguments, batches.size, start, end, most)
    batches.push(arguments[start..end])
    start = end
  }

  batches
}

// The argument at `stuck` may only lack room because later ones make the numbers longer. So one
// that fits in no batch at all is blamed first.
fn Budget.blame(self, arguments: [[u8]], stuck: Size) -> Int {
  proved require @is_too_long(arguments, stuck)
  claim @is_too_long(arguments, result) and @blames_first(arguments, result)

  arguments.find_where(argument => argument.size + 1 + @word.size > @spare) else stuck
}

// Returns the index of the first argument from `start` on that there's no room left for.
fn batch_end(arguments: [[u8]], start: Size, word: Word, room: Int) -> Size fails Problem {
  proved require start <= arguments.size and room <= 1 << 56
  claim if succeeds {
    start <= result <= arguments.size
      and are_strings(arguments[start..result])
      and (result == start or strings_size(word, arguments[start..result]) <= room)
      and (result == arguments.size or strings_size(word, arguments[start..result + 1]) > room)
  }

  claim if fails { fails :zero_byte_in_string and not are_strings(arguments) }

  var used = 0
  for index in start..arguments.size {
    invariant used == strings_size(word, arguments[start..index])
      and (index == start or used <= room)

    check_string(arguments[index])
    used += arguments[index].size + 1 + word.size
    if used > room { return index }
  }

  arguments.size
}

// The claims are written in terms of these.

pub spec fn digits(number: Int) -> Int {
  claim result >= 1
  claim if number >= 0 { result == decimal(number).size }

  if number < 10 { 1 } else { digits(number / 10) + 1 }
}

pub spec fn Budget.room(self, number: Int, total: Int) -> Int {
  @spare - @copies * (digits(number) + digits(total) - 2)
}

pub spec fn Budget.fits(self, batch: [[u8]], number: Int, total: Int) -> Bool {
  strings_size(@word, batch) <= @room(number, total)
}

pub spec fn Budget.all_fit(self, batches: [[[u8]]], total: Int) -> Bool {
  every index, batch in batches { batch.size > 0 and @fits(batch, index + 1, total) }
}

pub spec fn Budget.are_full(self, batches: [[[u8]]], total: Int) -> Bool {
  every i in 1..batches.size {
    batches[i].first() is some(next) and not @fits(batches[i - 1] + [next], i, total)
  }
}

// Whether this is a way to divide the list, full or not.
pub spec fn Budget.can_divide(self, arguments: [[u8]], batches: [[[u8]]]) -> Bool {
  joined(batches) == arguments and @all_fit(batches, batches.size)
}

pub spec fn Budget.cannot_divide(self, arguments: [[u8]]) -> Bool {
  opaque

  every other: [[[u8]]] { not @can_divide(arguments, other) }
}

pub spec fn Budget.needs_at_least(self, arguments: [[u8]], count: Int) -> Bool {
  opaque

  every other: [[[u8]]] {
    if @can_divide(arguments, other) { count <= other.size }
  }
}

// The argument doesn't fit by itself beside the largest numbers that its batch could have.
pub spec fn Budget.is_too_long(self, arguments: [[u8]], at: Int) -> Bool {
  arguments.get(at) is some(argument) and not @fits([argument], at + 1, arguments.size)
}

// If any argument doesn't fit by itself in a batch numbered 1/1, `at` is the first that doesn't.
pub spec fn Budget.blames_first(self, arguments: [[u8]], at: Int) -> Bool {
  arguments.get(at) is some(blamed) and every index, argument in arguments {
    if not @fits([argument], 1, 1) { at <= index and not @fits([blamed], 1, 1) }
  }
}
