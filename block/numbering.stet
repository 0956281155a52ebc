// Gives each batch a variable such as BATCH=2/3, and works out the room that it leaves.

part proofs/numbering

import ./batching { Budget, digits, joined, spare_room }
import ./layout {
  Contents, are_strings, check_storable, check_string, contents_size, is_storable, strings_size,
  unpadded_size,
}
import ./names { name_of }
import ./problem { Problem }
import ./strings { stretch }
import ./variables { with_variables }
import ./words { Stack, Word, padded_size }

// Contents only borrow their strings, so a batch owns its assignment and lends it to them.
pub type NumberedBatch {
  common: read Contents,
  pub readonly arguments: [[u8]],  // Just its own.
  assignment: List<u8>,
}

// Returns the common contents with the batch's arguments added, and its variable set.
pub fn NumberedBatch.contents(self) -> Contents {
  claim @gives(result)
  claim never panics
  claim terminates

  Contents {
    arguments: @common.arguments + @arguments,
    environment: assign(@common.environment, @assignment),
    system: @common.system,
  }
}

pub fn check_name(name: [u8]) fails Problem {
  check_string(name)
  if name.is_empty() or name.has('=') { fail :not_a_name }
}

pub fn fits_as_given(stack: Stack, available: Size, common: Contents) -> Bool {
  padded_size(stack, unpadded_size(stack.word, common)) <= available
}

// Checks the common contents, and measures them with the variable set.
pub fn budget_for(stack: Stack, available: Size, common: Contents, name: [u8]) -> Budget
    fails Problem {
  proved require is_name(name)
  spec fits = numbered_size(stack, common, name, 1, 1, []) <= available
  claim if succeeds { is_budget(result, stack, available, common, name) }
  claim if succeeds { is_storable_numbered(stack.word, common, name) }
  claim if fits and is_storable(stack.word, common) { succeeds }
  claim (fails :no_room(_)) == not fits
  claim if fails {
    fails :no_room(_) | :zero_byte_in_string | :reserved_tag(_) | :wider_than_word(_)
  }

  shortest = assignment_for(name, 1, 1)
  proof is_assignment(common, name, 1, 1)

  // Comparing a long name with any number of overlapping variables would take quadratic time. But
  // each takes at least the room of the bytes that are compared, whether it's replaced or not.
  if name.size > stretch {
    fronts = common.environment.map(variable => variable.first_items(shortest.size))
    proof fronts_are_smaller(stack.word, common.environment, fronts, name, shortest)
    _ = spare_room(stack, Contents { ..common, environment: fronts }, available)
  }

  smallest = Contents { ..common, environment: assign(common.environment, shortest) }
  spare = spare_room(stack, smallest, available)

  // The values that are replaced can add up to any size, so they're only read if they fit.
  if fits_as_given(stack, available, common) {
    check_storable(stack.word, common)
  } else {
    check_storable(stack.word, smallest)
  }

  copies = max(common.environment.count(variable => is_named(variable, name)), 1)
  Budget { word: stack.word, spare, copies }
}

pub fn number_each(
  common: Contents,
  take batches: List<[[u8]]>,
  name: [u8],
) -> List<NumberedBatch> {
  from common, batches

  claim result.map(batch => batch.arguments) == old batches
  claim every index, batch in result { batch.is_numbered(common, name, index + 1, result.size) }

  List.filled_by(batches.size, index => NumberedBatch {
    common,
    arguments: batches[index],
    assignment: assignment_for(name, index + 1, batches.size),
  })
}

fn assignment_for(name: [u8], number: Size, total: Size) -> List<u8> {
  claim result == numbering(name, number, total)

  concat([name, "={number}/{total}"])
}

fn assign(environment: [[u8]], assignment: [u8]) -> List<[u8]> {
  claim result == assigned(environment, assignment[..assignment.find_or_end('=')], assignment)

  name = assignment[..assignment.find_or_end('=')]
  var after = environment.map(each => if is_named(each, name) { assignment } else { each })
  if not environment.any(each => is_named(each, name)) { after.push(assignment) }
  after
}

// It reads no more of the variable than the name and its `=`.
fn is_named(variable: [u8], name: [u8]) -> Bool {
  claim result == has_name(variable, name)

  variable.get(name.size) == '=' and variable.starts_with(name)
}

// The claims are written in terms of these.

pub spec fn is_name(name: [u8]) -> Bool { name.size > 0 and not name.has('=') and not name.has(0) }

spec fn numbering(name: [u8], number: Int, total: Int) -> [u8] {
  name + ['='] + signed_decimal(number) + ['/'] + signed_decimal(total)
}

// The variables of batch `number` of `total`, which are what `set_variables` would leave.
pub spec fn numbered_variables(common: Contents, name: [u8], number: Int, total: Int) -> [[u8]] {
  opaque

  with_variables(common.environment, [numbering(name, number, total)])
}

// The size of that batch's block, with its padding.
pub spec fn numbered_size(
  stack: Stack,
  common: Contents,
  name: [u8],
  number: Int,
  total: Int,
  batch: [[u8]],
) -> Int {
  size = contents_size(stack.word, common)
    - strings_size(stack.word, common.environment)
    + strings_size(stack.word, numbered_variables(common, name, number, total))
    + strings_size(stack.word, batch)

  size + (stack.top - size).floor_mod(16)
}

// Whether this is a way to make numbered batches of the list, full or not.
pub spec fn is_division(
  stack: Stack,
  most: Int,
  common: Contents,
  arguments: [[u8]],
  name: [u8],
  batches: [[[u8]]],
) -> Bool {
  joined(batches) == arguments and every index, batch in batches {
    batch.size > 0 and numbered_size(stack, common, name, index + 1, batches.size, batch) <= most
  }
}
