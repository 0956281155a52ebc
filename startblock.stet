// Builds and revises the block that a new process finds at the top of its stack, as System V and
// Linux lay it out. Words are little-endian.
//
//   top      ->
//               a word of zeros                         |
//               the bytes of the system values          | the data
//               the environment strings                 |
//               the argument strings                    |
//               up to 15 bytes of padding
//               (tag, value) pairs, and then (0, 0)     |
//               each variable's address, and then 0     | the tables
//               each argument's address, and then 0     |
//   pointer  -> the number of arguments                 |
//
// Calls work in place on the caller's `memory`, which is the bytes that lie just under the top. Its
// size is the most that the block may take. The top of block/planning.stet says how an edit works.

pub module

// A process can write to its own block, and a panic here would take the whole runtime down.
must only panic explicitly

import ./block/assigning { has_variables, variables_size }
import ./block/batching { divide, joined, spare_room }
import ./block/image { walk }
import ./block/launching { has_launcher, is_launcher, launcher_size }
import ./block/layout {
  are_strings, check_storable, contents_size, is_storable, strings_size, unpadded_size,
}
import ./block/moving { move_all }
import ./block/numbering {
  budget_for, check_name, fits_as_given, is_division, is_name, number_each, numbered_size,
  numbered_variables,
}
import ./block/patterns
import ./block/problem
import ./block/revising
import ./block/tables { scan }
import ./block/variables { are_assignments }
import ./block/words { fit, padded_size, room }
import ./block/writing { write_block }

pub type Word = words.Word
pub type Stack = words.Stack
pub type Contents = layout.Contents
pub type SystemValue = layout.SystemValue
pub type Revision = revising.Revision
pub type NumberedBatch = numbering.NumberedBatch
pub type Problem = problem.Problem
pub type PatternIndex = problem.PatternIndex
pub type Shortage = problem.Shortage

// Only claims use these. They describe what a process finds in its memory.
pub type Image = image.Image
pub type Kind = image.Kind
pub type Entry = image.Entry

// Where a block is. The process starts with `pointer` in its stack register. It can't be copied,
// since an edit through one copy would leave the other pointing at the wrong bytes.
pub unique type Block { pub readonly stack: Stack, pub readonly pointer: u64 }
  claim @pointer % 16 == 0 and 0 <= @stack.top - @pointer <= 1 << 56

// Returns the number of bytes from the stack pointer to the top.
pub fn Block.size(self) -> Size { Int(@stack.top - @pointer) }

// Returns the size of the block that `build` would make.
pub fn size_of(stack: Stack, contents: Contents) -> Int fails Problem {
  claim succeeds == is_valid(stack, contents)
  claim if succeeds { result == block_size(stack, contents, []) }
  claim never panics except [layout.too_many_bytes]
  claim before layout.too_many_bytes() { contents_size(stack.word, contents) > 1 << 62 }
  claim terminates

  words.check_top(stack)
  check_storable(stack.word, contents)
  unpadded = unpadded_size(stack.word, contents)
  if unpadded == layout.too_large { layout.too_many_bytes() }
  padded_size(stack, unpadded)
}

// Writes a block at the end of `memory`, and leaves the bytes under it alone.
pub fn build(edit memory: [u8], stack: Stack, contents: Contents) -> Block fails Problem {
  // The process finds what was given, and every address points inside the block.
  claim if succeeds {
    result.stack == stack and result.image(memory).holds(contents)
  }

  claim if succeeds { not result.image(memory).shares_bytes() }
  claim if succeeds {
    result.image(memory).used_size() == contents_size(stack.word, contents)
  }

  claim if succeeds {
    stack.top - result.pointer == block_size(stack, contents, [])
  }

  claim if succeeds {
    memory.starts_with((old memory)[..memory.size - result.size()])
  }

  spec fits = block_size(stack, contents, []) <= min(old memory.size, stack.top)
  claim succeeds == (is_valid(stack, contents) and fits)
  claim (fails :no_room(_)) == (stack.is_addressable() and not fits)
  claim if fails { memory == old memory }

  // Strings that overlap can add up to any size, so those that can't fit mustn't be read.
  claim if not fits { layout.check_string never called }
  claim never panics
  claim terminates

  available = room(stack, memory.size)
  unpadded = unpadded_size(stack.word, contents)
  size = fit(stack, unpadded, available)
  check_storable(stack.word, contents)
  pointer = stack.top - u64(size)
  (base, start) = (stack.top - u64(available), available - size)
  edit usable = memory.last_items(available)
  write_block(edit usable, base, start, stack.word, contents, size - unpadded)
  proof image.is_walked(writing.laid_out(usable, stack.word, base, start, contents), stack)
  Block { stack, pointer }
}

// Takes up a block that's already in `memory`, whoever built it, and checks its addresses.
pub fn open(memory: [u8], stack: Stack, pointer: u64) -> Block fails Problem {
  claim succeeds == (pointer % 16 == 0 and image_at(memory, stack, pointer).is_sound())
  claim if succeeds { result.stack == stack and result.pointer == pointer }
  claim if fails :bad_address(bad) { image_at(memory, stack, pointer).has_bad_address(bad) }
  claim never panics
  claim terminates

  if pointer % words.alignment != 0 { fail :bad_stack_pointer }
  _ = scan(memory.last_items(room(stack, memory.size)), stack, pointer)
  Block { stack, pointer }
}

// Returns what the block holds. The strings are borrowed from `memory`.
pub fn Block.contents(self, memory: [u8]) -> Contents fails Problem {
  from memory

  claim succeeds == @image(memory).is_sound()
  claim if succeeds { @image(memory).holds(result) }
  claim never panics
  claim terminates

  scan(memory.last_items(room(@stack, memory.size)), @stack, @pointer).contents()
}

// Puts a launcher's arguments before the others, which stay where they are. If `program` is given,
// it replaces the old first argument, as a script's path does when its interpreter is started. The
// old string is freed, unless another address leads to it, and then it stays under the new ones.
pub fn Block.insert_launcher(edit self, edit memory: [u8], launcher: [[u8]], program: [u8]? = none)
    fails Problem {
  spec before = (old self).image(old memory)
  spec can_edit = before.is_editable() and is_launcher(launcher, program)
  spec fits = before.has_room_for(launcher_size(before, launcher, program))

  // Only the arguments change, every address points inside, and nothing above the new ones moves.
  claim if succeeds {
    @stack == old @stack and has_launcher(before, @image(memory), launcher, program)
  }

  claim if succeeds {
    can_edit and fits and not launching.splits_value(before, launcher, program)
  }

  claim if fails and can_edit {
    (fails :no_room(_) and not fits)
      or (fails :shared_bytes
        and before.shares_bytes()
        and launching.splits_value(before, launcher, program))
  }

  claim if before.is_sound() and before.may_hide_values() { fails :broken_tables }
  claim if fails { memory == old memory and identical(self, old self) }
  claim move_all.calls.size <= 1  // It moves no byte twice.
  claim never panics
  claim terminates

  edit usable = memory.last_items(room(@stack, memory.size))
  @pointer = launching.insert_launcher(edit usable, @stack, @pointer, launcher, program)
}

// Applies assignments of the form NAME=value, all of them or none. Each replaces the variables of
// its name, or is added at the end if there are none. A value of the same length moves nothing.
pub fn Block.set_variables(edit self, edit memory: [u8], assignments: [[u8]]) fails Problem {
  spec before = (old self).image(old memory)
  spec can_edit = before.is_editable() and are_assignments(assignments)
  spec fits = before.has_room_for(variables_size(before, assignments))

  // Only those variables change, every address points inside, and nothing above them moves.
  claim if succeeds {
    @stack == old @stack and has_variables(before, @image(memory), assignments)
  }

  claim if succeeds { can_edit and fits }
  claim if fails and can_edit {
    (fails :no_room(_) and not fits)
      or (fails :shared_bytes
        and before.shares_bytes()
        and assigning.tangles_variables(before, assignments))
  }

  claim if fails :not_an_assignment(at) { variables.lacks_name(assignments, at) }
  claim if before.is_sound() and before.may_hide_values() { fails :broken_tables }
  claim if fails { memory == old memory and identical(self, old self) }
  claim move_all.calls.size <= 1  // It moves no byte twice.
  claim never panics
  claim terminates

  edit usable = memory.last_items(room(@stack, memory.size))
  @pointer = assigning.set_variables(edit usable, @stack, @pointer, assignments)
}

// Removes and sets variables and system values, all of them or none. The block then reads as if the
// removals came first, and only that result has to fit. It leaves nothing above the tables but
// zeros and the values that the block now holds.
pub fn Block.revise(edit self, edit memory: [u8], revision: Revision) fails Problem {
  spec before = (old self).image(old memory)
  spec can_edit = before.is_editable() and revision.is_valid(before.word)
  spec fits = before.has_room_for(revision.added_size(before))

  // Only what it names changes, every address points inside, and no value above the changes moves.
  claim if succeeds {
    @stack == old @stack and revision.is_made(before, @image(memory))
  }

  claim if succeeds { revising.leaves_no_trace(before, @image(memory)) }
  claim succeeds == (can_edit and fits and not revision.is_tangled(before))
  claim if fails and can_edit {
    (fails :no_room(_) and not fits)
      or (fails :shared_bytes and before.shares_bytes() and revision.is_tangled(before))
  }

  claim if fails :no_room(_) | :shared_bytes { can_edit }
  claim if fails :not_a_pattern(at) { patterns.is_bad_pattern(at, revision.remove, revision.keep) }
  claim if fails :not_an_assignment(at) { variables.lacks_name(revision.assignments, at) }
  claim if before.is_sound() and before.may_hide_values() { fails :broken_tables }
  claim if fails { memory == old memory and identical(self, old self) }
  claim move_all.calls.size <= 1  // It moves no byte twice.
  claim never panics
  claim terminates

  edit usable = memory.last_items(room(@stack, memory.size))
  @pointer = revising.revise(edit usable, @stack, @pointer, revision)
}

// Divides `arguments` into batches. A block of the `common` contents, with one batch added to its
// arguments, takes at most `limit` bytes.
pub fn batches(stack: Stack, limit: Size, common: Contents, arguments: [[u8]]) -> List<[[u8]]>
    fails Problem {
  from arguments

  spec most = min(limit, stack.top)

  claim succeeds
    == (is_valid(stack, common)
      and are_strings(arguments)
      and block_size(stack, common, []) <= most
      and every argument in arguments { block_size(stack, common, [argument]) <= most })

  // It only fails for want of room if some argument can't fit even by itself.
  claim if fails :no_room(_) { block_size(stack, common, []) > most }
  claim if fails :argument_too_long(index) {
    arguments.get(index) is some(argument) and block_size(stack, common, [argument]) > most
  }

  claim if succeeds { joined(result) == arguments }
  claim if succeeds {
    every batch in result { batch.size > 0 and block_size(stack, common, batch) <= most }
  }

  // No batch has room for the argument that follows it.
  claim if succeeds {
    every i in 1..result.size {
      block_size(stack, common, result[i - 1] + [result[i][0]]) > most
    }
  }

  // As in `build`, common contents that can't fit aren't read.
  claim if block_size(stack, common, []) > most { layout.check_string never called }
  claim never panics
  claim terminates

  spare = spare_room(stack, common, room(stack, limit))
  check_storable(stack.word, common)
  divide(arguments, stack.word, spare)
}

// Divides `arguments` as `batches` does, and sets the variable `name` in each batch to its number
// and the total, as in BATCH=2/3. A block of a batch's `contents()` takes at most `limit` bytes.
pub fn numbered_batches(
  stack: Stack,
  limit: Size,
  common: Contents,
  arguments: [[u8]],
  name: [u8],
) -> List<NumberedBatch> fails Problem {
  from common, arguments

  spec most = min(limit, stack.top)
  spec can_store = is_name(name) and is_valid(stack, common) and are_strings(arguments)

  // Each has its number and the true total, and the rest of the common contents as they were given.
  claim if succeeds {
    every index, batch in result {
      batch.contents().arguments == common.arguments + batch.arguments
        and batch.contents().environment == numbered_variables(common, name, index + 1, result.size)
        and batch.contents().system == common.system
    }
  }

  claim if succeeds { joined(result.map(batch => batch.arguments)) == arguments }

  // `build` accepts each one, and none has room for the argument that follows it.
  claim if succeeds {
    every batch in result {
      batch.arguments.size > 0
        and is_valid(stack, batch.contents())
        and block_size(stack, batch.contents(), []) <= most
    }
  }

  claim if succeeds {
    every i in 1..result.size {
      block_size(stack, result[i - 1].contents(), [result[i].arguments[0]]) > most
    }
  }

  // A list that can be divided in any way isn't refused, and no way makes fewer batches.
  claim if can_store and not arguments.is_empty() {
    every other: [[[u8]]] {
      if is_division(stack, most, common, arguments, name, other) {
        succeeds and result.size <= other.size
      }
    }
  }

  claim if can_store and arguments.is_empty() and block_size(stack, common, []) <= most { succeeds }
  claim if not is_name(name) { fails :zero_byte_in_string | :not_a_name }
  claim if fails :not_a_name { name.is_empty() or name.has('=') }
  claim if fails :no_room(_) { numbered_size(stack, common, name, 1, 1, []) > most }
  claim if fails :argument_too_long(index) {
    arguments.get(index) is some(argument)
      and numbered_size(stack, common, name, index + 1, arguments.size, [argument]) > most
  }

  // If any argument is too long even for batch 1 of 1, the first of those is the one that's blamed.
  claim if fails :argument_too_long(index) {
    every at, argument in arguments {
      if numbered_size(stack, common, name, 1, 1, [argument]) > most {
        index <= at and numbered_size(stack, common, name, 1, 1, [arguments[index]]) > most
      }
    }
  }

  // As in `build`, common contents that can't fit aren't checked.
  claim if fails :no_room(_) { layout.check_storable never called }
  claim never panics
  claim terminates

  check_name(name)
  available = room(stack, limit)

  // An empty list sets no variable, so it needs no room for one.
  if arguments.is_empty() and fits_as_given(stack, available, common) {
    check_storable(stack.word, common)
    return []
  }

  proof numbering.smallest_fits(stack, most, common, arguments, name)
  budget = budget_for(stack, available, common, name)
  proof numbering.fits_alike(budget, stack, most, common, name)
  proof numbering.same_divisions(budget, stack, most, common, arguments, name)
  numbered = number_each(common, budget.divide_numbered(arguments), name)
  proof numbering.have_contents(numbered, stack.word, common, name)
  proof numbering.have_no_room(numbered, budget, stack, most, common, name)
  numbered
}

pub spec fn Block.image(self, memory: [u8]) -> Image { image_at(memory, @stack, @pointer) }

// What a process would find, if it started with this stack pointer.
pub spec fn image_at(memory: [u8], stack: Stack, pointer: Int) -> Image {
  walk(memory[max(memory.size - stack.top, 0)..], stack, pointer)
}

// The top is within a word's reach, no string has a zero byte, and each number can be stored.
pub spec fn is_valid(stack: Stack, contents: Contents) -> Bool {
  stack.is_addressable() and is_storable(stack.word, contents)
}

// The distance from the top to the highest aligned address that leaves room for the contents and
// some more arguments.
pub spec fn block_size(stack: Stack, contents: Contents, more: [[u8]]) -> Int {
  lowest = stack.top - contents_size(stack.word, contents) - strings_size(stack.word, more)
  stack.top - (lowest - lowest.floor_mod(16))
}
