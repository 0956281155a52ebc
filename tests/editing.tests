// Tests of series of edits, and of edits to blocks that this package didn't build.

import startblock { Block, Contents, Stack, Word, build, open, size_of }
import ./plain
import ./samples { AnyContents, AnyStack, AnyString, borrowed, litter, littered, typical }

// With so few names, steps often assign the same one.
type Name = a | ab | b | home | lang
type Assignment { name: Name, value: AnyString }
type Step = launch(List<AnyString>) | run_script(List<AnyString>, AnyString) | set(List<Assignment>)

fn spelled(assignments: [Assignment]) -> List<List<u8>> {
  assignments.map(each => concat([each.name.name, "=", each.value]))
}

fn take_step(edit block: Block, edit memory: [u8], step: Step) {
  match step {
    :launch(launcher) => block.insert_launcher(edit memory, borrowed(launcher))
    :run_script(launcher, path) => block.insert_launcher(edit memory, borrowed(launcher), path)
    :set(assignments) => {
      strings = spelled(assignments)
      block.set_variables(edit memory, strings.map(string => string[..]))
    }
  }
}

// Returns the plain version's block for the contents after a step.
fn plain_step(stack: Stack, contents: Contents, step: Step) -> List<u8> {
  match step {
    :launch(launcher) => plain.block(stack, plain.with_launcher(contents, borrowed(launcher), none))
    :run_script(launcher, path) => {
      plain.block(stack, plain.with_launcher(contents, borrowed(launcher), path))
    }
    :set(assignments) => {
      strings = spelled(assignments)
      plain.block(stack, plain.with_variables(contents, strings.map(string => string[..])))
    }
  }
}

test "each edit gives the plain version's block if that fits, and else changes nothing" (
  place: AnyStack,
  sample: AnyContents,
  variables: List<Assignment>,
  spare: u8,
  steps: List<Step>,
) {
  stack = place.stack()
  strings = spelled(variables)
  var contents = sample.contents()
  for string in strings { contents.environment.push(string) }
  var memory = littered(size_of(stack, contents) + 4 * Int(spare))
  var block = build(edit memory, stack, contents), deepest = block.size()
  expect points_inside(block, memory)
  for step in steps {
    before = (memory, block.pointer)
    expected = plain_step(stack, block.contents(memory), step)
    if expected.size > memory.size {
      expect take_step(edit block, edit memory, step) fails :no_room(_)
      expect (memory, block.pointer) == before
    } else {
      take_step(edit block, edit memory, step)
      deepest = max(deepest, expected.size)
      freed = List.filled(deepest - expected.size, u8(0))
      expect memory == littered(memory.size - deepest) + freed + expected
      expect block.size() == expected.size
    }

    expect points_inside(block, memory)
  }
}

// Walks the tables as startup code does, and says whether each address is between them and the top.
fn points_inside(block: Block, memory: [u8]) -> Bool {
  size = block.stack.word.size
  words = memory.last_items(block.size()).chunks(size).map(bytes => bytes.load_le64_padded())
  var addresses = copy words[1..1 + Int(words[0])]
  var at = addresses.size + 2
  while words[at] != 0 {
    addresses.push(words[at])
    at += 1
  }

  at += 1
  while words[at] != 0 {
    if words[at] is 15 | 24 | 25 | 31 { addresses.push(words[at + 1]) }
    at += 2
  }

  tables_end = block.pointer + u64((at + 2) * size)
  addresses.all(address => tables_end <= address < block.stack.top)
}

// A block whose addresses lead anywhere in this data, in any order, with a gap under it.
const tangled_data = "a=1\0home=/lab=2\0\0b=lang=C\0plain\0ab=\0sixteen or more bytes\0"

type Spot = Int where 0 <= it < tangled_data.size
type RandomSpot = Int where 0 <= it <= tangled_data.size - 16
type Spots = List<Spot> where it.size <= 6
type Tangle { arguments: Spots, environment: Spots, executable: Spot, random: RandomSpot, gap: u8 }

// Returns the memory and the stack pointer.
fn Tangle.laid_out(self, stack: Stack, spare: Int) -> (List<u8>, u64) {
  data = stack.top - u64(tangled_data.size)
  var words: List<u64> = [u64(@arguments.size)]
  for spots in [@arguments, @environment] {
    words.extend(spots.map(spot => data + u64(spot)))
    words.push(0)
  }

  words.extend([31, data + u64(@executable), 9, data, 25, data + u64(@random), 0, 0])
  tables = plain.encode_words(stack, words)
  pointer = (data - @gap - u64(tables.size)).round_down(16)
  gap = littered(Int(data - pointer) - tables.size)
  (concat([littered(spare), tables, gap, tangled_data]), pointer)
}

// Returns false if the step was refused because of shared bytes, or for want of room.
fn check_step(edit block: Block, edit memory: List<u8>, step: Step) -> Bool {
  before = (memory, block.pointer)
  expected = plain_step(block.stack, block.contents(memory), step)
  take_step(edit block, edit memory, step) catch problem {
    expect problem is :shared_bytes | :no_room(_)
    expect (memory, block.pointer) == before
    return false
  }

  expect plain.block(block.stack, block.contents(memory)) == expected
  expect points_inside(block, memory)
  true
}

test "however tangled a block is, an edit alters only what it names" (
  place: AnyStack,
  tangle: Tangle,
  steps: List<Step>,
) {
  (bytes, pointer) = tangle.laid_out(place.stack(), 500)
  var memory = bytes
  var block = open(memory, place.stack(), pointer)
  for step in steps { _ = check_step(edit block, edit memory, step) }
}

test "an edit is refused just when another value shares the bytes that it replaces" {
  stack = Stack { word: each(Word.all), top: 0x1000 }
  spot = each(0..24)

  // "ab=2" has the bytes from 11 to 15, and is the end of a string that starts at 4.
  apart = Tangle { arguments: [26], environment: [11, 0], executable: 40, random: 40, gap: 0 }
  (tangle, is_shared) = each(
    (Tangle { ..apart, arguments: [26, spot] }, 4 <= spot <= 15),
    (Tangle { ..apart, environment: [spot, 11] }, 4 <= spot <= 15),
    (Tangle { ..apart, executable: spot }, 4 <= spot <= 15),
    (Tangle { ..apart, random: spot }, spot <= 15),
    (Tangle { ..apart, environment: [32], random: spot }, spot > 16),
  )

  (bytes, pointer) = tangle.laid_out(stack, 100)
  var memory = bytes
  var block = open(memory, stack, pointer)
  step = Step.set([Assignment { name: :ab, value: copy "longer".bytes }])
  expect check_step(edit block, edit memory, step) == not is_shared
}

test "a process that scribbles on its block can't make an edit go wrong" {
  stack = Stack { word: each(Word.all), top: 0x1000 }
  var memory = littered(400)
  var block = build(edit memory, stack, typical())
  memory[memory.size - 1 - each(0..block.size())] = each(0, 0xf0)
  step = each(
    Step.run_script([copy "sh".bytes], copy "x".bytes),
    Step.set([Assignment { name: :a, value: [] }]),
  )

  before = copy memory
  _ = block.contents(memory) catch _ {
    expect take_step(edit block, edit memory, step) fails :broken_tables | :bad_address(_)
    expect memory == before
    return
  }

  _ = check_step(edit block, edit memory, step)
}
