// Divides a list of arguments into batches.

import ./layout { Contents, check_string, strings_size, unpadded_size }
import ./problem { Problem }
import ./words { Stack, Word, alignment, fit }

// The batches' arguments, one batch after another.
pub spec fn joined(batches: [[[u8]]]) -> [[u8]] {
  last = batches.last() else return []
  joined(batches[..batches.size - 1]) + last
}

// Returns how many bytes can be added to the contents, if they fit. It reads no string.
pub fn spare_room(stack: Stack, contents: Contents, available: Size) -> Size fails Problem {
  unpadded = unpadded_size(stack.word, contents)
  padded = fit(stack, unpadded, available)

  // A block can grow into its padding, and after that only by whole steps of the alignment.
  padded - unpadded + (available - padded).round_down(alignment)
}

// `budget` is how many bytes one batch's strings and addresses may take.
pub fn divide(arguments: [[u8]], word: Word, budget: Size) -> List<[[u8]]> fails Problem {
  claim fails == arguments.any(each => each.has(0) or each.size + 1 + word.size > budget)
  claim if fails :argument_too_long(at) {
    arguments.get(at) is some(long) and long.size + 1 + word.size > budget
  }

  claim if succeeds { joined(result) == arguments }
  claim if succeeds {
    every batch in result { batch.size > 0 and strings_size(word, batch) <= budget }
  }

  claim if succeeds {
    every i in 1..result.size { strings_size(word, result[i - 1] + [result[i][0]]) > budget }
  }

  var batches = List<[[u8]]>(), start = 0, used = 0
  for index, argument in arguments {
    // The closed batches hold the arguments before `start`, and the open one has the rest so far.
    invariant 0 <= start <= index and joined(batches) == arguments[..start]
    invariant used == strings_size(word, arguments[start..index]) and used <= budget

    // A batch is only closed by an argument that didn't fit, which then begins the next one.
    invariant every i in 1..batches.size {
      strings_size(word, batches[i - 1] + [batches[i][0]]) > budget
    }

    invariant if batches.last() is some(last) {
      strings_size(word, last + [arguments[start]]) > budget
    }

    check_string(argument)
    size = argument.size + 1 + word.size
    if used + size > budget {
      if size > budget { fail :argument_too_long(index) }
      batches.push(arguments[start..index])
      start = index
      used = 0
    }

    used += size
  }

  if start < arguments.size { batches.push(arguments[start..]) }
  batches
}
