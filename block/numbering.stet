// Divides arguments into batches that each have a variable such as BATCH=2/3. The variable takes
// room, and how much depends on the digits of both numbers.

import ./batching { spare_room }
import ./layout { Contents, check_storable, check_string, unpadded_size }
import ./problem { Problem }
import ./strings { stretch }
import ./words { Stack, Word, padded_size }

// Contents only borrow their strings, so a batch owns its assignment and lends it to them.
pub type NumberedBatch { common: read Contents, arguments: [[u8]], assignment: List<u8> }

// Returns the common contents with the batch's arguments added, and its variable set.
pub fn NumberedBatch.contents(self) -> Contents {
  Contents {
    arguments: @common.arguments + @arguments,
    environment: assign(@common.environment, @assignment),
    system: @common.system,
  }
}

pub fn check_name(name: [u8]) fails Problem {
  check_string(name)
  if name.is_empty() or name.has('=') { fail :not_a_name }
}

pub fn number_batches(
  stack: Stack,
  available: Size,
  common: Contents,
  arguments: [[u8]],
  name: [u8],
) -> List<NumberedBatch> fails Problem {
  from common, arguments

  fits_as_given = padded_size(stack, unpadded_size(stack.word, common)) <= available
  if fits_as_given and arguments.is_empty() {
    check_storable(stack.word, common)
    return []
  }

  shortest = assignment_for(name, 1, 1)

  // Comparing a long name with any number of overlapping variables would take quadratic time. But
  // each takes at least the room of the bytes that are compared, whether it's replaced or not.
  if name.size > stretch {
    fronts = common.environment.map(variable => variable.first_items(shortest.size))
    _ = spare_room(stack, Contents { ..common, environment: fronts }, available)
  }

  smallest = Contents { ..common, environment: assign(common.environment, shortest) }
  spare = spare_room(stack, smallest, available)

  // The values that are replaced may overlap and add up to any size, so they're only read if they
  // fit.
  if fits_as_given {
    check_storable(stack.word, common)
  } else {
    check_storable(stack.word, smallest)
  }

  copies = max(common.environment.count(variable => is_named(variable, name)), 1)
  batches = divide(arguments, Budget { word: stack.word, spare, copies })
  List.filled_by(batches.size, index => NumberedBatch {
    common,
    arguments: batches[index],
    assignment: assignment_for(name, index + 1, batches.size),
  })
}

fn assignment_for(name: [u8], number: Size, total: Size) -> List<u8> {
  concat([name, "={number}/{total}"])
}

fn assign(environment: [[u8]], assignment: [u8]) -> List<[u8]> {
  name = assignment[..assignment.find_or_end('=')]
  var assigned = environment.map(each => if is_named(each, name) { assignment } else { each })
  if not environment.any(each => is_named(each, name)) { assigned.push(assignment) }
  assigned
}

// It reads no more of the variable than the name and its `=`.
fn is_named(variable: [u8], name: [u8]) -> Bool {
  variable.get(name.size) == '=' and variable.starts_with(name)
}

// A batch numbered 1/1 has `spare` bytes for its arguments, and `copies` of the variable.
data Budget { word: Word, spare: Size, copies: Size }

fn Budget.for_batch(self, number: Size, total: Size) -> Int {
  @spare - @copies * (digit_count(number) + digit_count(total) - 2)
}

fn digit_count(number: Size) -> Int { "{number}".size }

// The total isn't known until the list is divided, so this tries one digit for it, then two, and so
// on. A longer total leaves less room, so it never makes fewer batches.
fn divide(arguments: [[u8]], budget: Budget) -> List<[[u8]]> fails Problem {
  var most = 9
  loop {
    if divide_into(arguments, budget, most) is some(batches) { return batches }
    most = 10 * most + 9
  }
}

// Leaves room for a total of `most`, and returns none if that many batches aren't enough.
fn divide_into(arguments: [[u8]], budget: Budget, most: Size) -> List<[[u8]]>? fails Problem {
  var batches = List<[[u8]]>(), start = 0
  while start < arguments.size {
    if batches.size == most { return none }
    end = batch_end(arguments, start, budget.word, budget.for_batch(batches.size + 1, most))
    if end == start { fail :argument_too_long(start) }
    batches.push(arguments[start..end])
    start = end
  }

  batches
}

// Returns the index of the first argument from `start` on that there's no room left for.
fn batch_end(arguments: [[u8]], start: Size, word: Word, room: Int) -> Size fails Problem {
  var used = 0
  for index in start..arguments.size {
    check_string(arguments[index])
    used += arguments[index].size + 1 + word.size
    if used > room { return index }
  }

  arguments.size
}
