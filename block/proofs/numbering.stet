part of numbering

spec fn has_name(variable: [u8], name: [u8]) -> Bool {
  variable.get(name.size) == '=' and name.is_prefix_of(variable)
}

spec fn replaced(environment: [[u8]], name: [u8], assignment: [u8]) -> [[u8]] {
  environment.map(each => if has_name(each, name) { assignment } else { each })
}

spec fn assigned(environment: [[u8]], name: [u8], assignment: [u8]) -> [[u8]] {
  replaced(environment, name, assignment)
    + if environment.any(each => has_name(each, name)) { [] } else { [assignment] }
}

spec fn count_named(environment: [[u8]], name: [u8]) -> Int {
  environment.count(each => has_name(each, name))
}

pub spec fn NumberedBatch.is_numbered(
  self,
  common: Contents,
  name: [u8],
  number: Int,
  total: Int,
) -> Bool {
  @common == common and @assignment == numbering(name, number, total)
}

pub spec fn NumberedBatch.gives(self, contents: Contents) -> Bool {
  opaque

  contents.arguments == @common.arguments + @arguments
    and contents.environment
      == assigned(@common.environment, @assignment[..@assignment.find_or_end('=')], @assignment)
    and contents.system == @common.system
}

// The budget lets a batch have just the arguments that its block has room for.
pub spec fn is_budget(
  budget: Budget,
  stack: Stack,
  most: Int,
  common: Contents,
  name: [u8],
) -> Bool {
  is_name(name)
    and budget.word == stack.word
    and budget.copies == max(count_named(common.environment, name), 1)
    and budget.spare
      == most - (most - stack.top).floor_mod(16) - unpadded(stack.word, common, name, 1, 1)
}

spec fn unpadded(word: Word, common: Contents, name: [u8], number: Int, total: Int) -> Int {
  contents_size(word, common)
    - strings_size(word, common.environment)
    + strings_size(word, numbered_variables(common, name, number, total))
}

// Everything can be stored, apart perhaps from the variables that are replaced.
pub spec fn is_storable_numbered(word: Word, common: Contents, name: [u8]) -> Bool {
  are_strings(common.arguments)
    and (every variable in common.environment { has_name(variable, name) or not variable.has(0) })
    and every value in common.system { layout.is_storable_value(word, value) }
}

proof fn is_assignment(common: Contents, name: [u8], number: Int, total: Int) {
  require is_name(name), number >= 0, total >= 0

  assignment = numbering(name, number, total)
  claim assignment[..assignment.find_or_end('=')] == name and not assignment.has(0)
  claim assignment.size == name.size + 2 + digits(number) + digits(total)
  claim numbered_variables(common, name, number, total)
    == assigned(common.environment, name, assignment)

  sets_one(common.environment, name, assignment)
}

proof fn sets_one(environment: [[u8]], name: [u8], assignment: [u8]) {
  require is_name(name), name_of(assignment) == name
  claim with_variables(environment, [assignment]) == assigned(environment, name, assignment)

  prove every variable in environment {
    has_name(variable, name) == (name_of(variable) == name)
      and variables.updated(variable, [assignment])
        == if has_name(variable, name) { assignment } else { variable }
  }
}

proof fn replacing_grows(word: Word, environment: [[u8]], name: [u8], short: [u8], long: [u8]) {
  claim strings_size(word, replaced(environment, name, long))
    == strings_size(word, replaced(environment, name, short))
      + count_named(environment, name) * (long.size - short.size)
  decreases environment.size

  if environment.last() is some(last) {
    earlier = environment[..environment.size - 1]
    replacing_grows(word, earlier, name, short, long)
  }
}

// Each digit beyond those of 1/1 takes a byte in each copy of the variable.
proof fn digits_take_room(word: Word, common: Contents, name: [u8], number: Int, total: Int) {
  require is_name(name), number >= 0, total >= 0
  claim unpadded(word, common, name, number, total)
    == unpadded(word, common, name, 1, 1)
      + max(count_named(common.environment, name), 1) * (digits(number) + digits(total) - 2)

  is_assignment(common, name, 1, 1)
  is_assignment(common, name, number, total)
  replacing_grows(
    word,
    common.environment,
    name,
    numbering(name, 1, 1),
    numbering(name, number, total),
  )
}

proof fn fronts_are_smaller(
  word: Word,
  environment: [[u8]],
  fronts: [[u8]],
  name: [u8],
  assignment: [u8],
) {
  require fronts.size == environment.size
  require every index, front in fronts {
    front.size <= min(environment[index].size, assignment.size)
  }

  claim strings_size(word, fronts) <= strings_size(word, replaced(environment, name, assignment))
  decreases environment.size

  if environment.last() is some(last) {
    earlier = environment[..environment.size - 1]
    fronts_are_smaller(word, earlier, fronts[..earlier.size], name, assignment)
  }
}

proof fn one_fits_alike(
  budget: Budget,
  stack: Stack,
  most: Int,
  common: Contents,
  name: [u8],
  number: Int,
  total: Int,
  batch: [[u8]],
) {
  require is_budget(budget, stack, most, common, name), number >= 0, total >= 0
  claim budget.fits(batch, number, total)
    == (numbered_size(stack, common, name, number, total, batch) <= most)

  digits_take_room(stack.word, common, name, number, total)
}

pub proof fn fits_alike(budget: Budget, stack: Stack, most: Int, common: Contents, name: [u8]) {
  require is_budget(budget, stack, most, common, name)
  claim every number: Size, total: Size, batch: [[u8]] {
    budget.fits(batch, number, total)
      == (numbered_size(stack, common, name, number, total, batch) <= most)
  } by {
    one_fits_alike(budget, stack, most, common, name, number, total, batch)
  }
}

pub proof fn same_divisions(
  budget: Budget,
  stack: Stack,
  most: Int,
  common: Contents,
  arguments: [[u8]],
  name: [u8],
) {
  require is_budget(budget, stack, most, common, name)
  claim every other: [[[u8]]] {
    is_division(stack, most, common, arguments, name, other) == budget.can_divide(arguments, other)
  } by {
    prove every index, batch in other {
      budget.fits(batch, index + 1, other.size)
        == (numbered_size(stack, common, name, index + 1, other.size, batch) <= most)
    } by {
      one_fits_alike(budget, stack, most, common, name, index + 1, other.size, batch)
    }
  }
}

pub proof fn smallest_fits(
  stack: Stack,
  most: Int,
  common: Contents,
  arguments: [[u8]],
  name: [u8],
) {
  require is_name(name)
  claim every other: [[[u8]]] {
    if is_division(stack, most, common, arguments, name, other) and not arguments.is_empty() {
      numbered_size(stack, common, name, 1, 1, []) <= most
    }
  } by {
    digits_take_room(stack.word, common, name, 1, other.size)
  }
}

proof fn has_contents(
  batch: NumberedBatch,
  word: Word,
  common: Contents,
  name: [u8],
  number: Int,
  total: Int,
) {
  require is_name(name), number >= 0, total >= 0, batch.is_numbered(common, name, number, total)
  require is_storable_numbered(word, common, name), are_strings(batch.arguments)
  claim every found: Contents {
    if batch.gives(found) {
      found.arguments == common.arguments + batch.arguments
        and found.environment == numbered_variables(common, name, number, total)
        and found.system == common.system
        and is_storable(word, found)
        and contents_size(word, found)
          == unpadded(word, common, name, number, total) + strings_size(word, batch.arguments)
    }
  }

  is_assignment(common, name, number, total)
}

proof fn strings_stay(batches: [[[u8]]]) {
  require are_strings(joined(batches))
  claim every batch in batches { are_strings(batch) }
  decreases batches.size

  if not batches.is_empty() { strings_stay(batches[..batches.size - 1]) }
}

pub proof fn have_contents(batches: [NumberedBatch], word: Word, common: Contents, name: [u8]) {
  lists = batches.map(batch => batch.arguments)

  require is_name(name), is_storable_numbered(word, common, name), are_strings(joined(lists))
  require every index, batch in batches { batch.is_numbered(common, name, index + 1, batches.size) }

  claim every index, batch in batches {
    batch.contents().arguments == common.arguments + batch.arguments
      and batch.contents().environment == numbered_variables(common, name, index + 1, batches.size)
      and batch.contents().system == common.system
      and is_storable(word, batch.contents())
      and contents_size(word, batch.contents())
        == unpadded(word, common, name, index + 1, batches.size)
          + strings_size(word, batch.arguments)
  } by {
    strings_stay(lists)
    has_contents(batch, word, common, name, index + 1, batches.size)
  }
}

pub proof fn have_no_room(
  batches: [NumberedBatch],
  budget: Budget,
  stack: Stack,
  most: Int,
  common: Contents,
  name: [u8],
) {
  lists = batches.map(batch => batch.arguments)

  require is_budget(budget, stack, most, common, name), budget.are_full(lists, batches.size)

  claim every i in 1..batches.size {
    batches[i].arguments.first() is some(next)
      and unpadded(stack.word, common, name, i, batches.size)
          + strings_size(stack.word, batches[i - 1].arguments)
          + strings_size(stack.word, [next])
        > most - (most - stack.top).floor_mod(16)
  } by {
    prove lists[i] == batches[i].arguments and lists[i - 1] == batches[i - 1].arguments
    digits_take_room(stack.word, common, name, i, batches.size)
  }
}
