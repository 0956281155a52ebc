// Tests of edits to blocks that this package didn't build.

import startblock { Block, Problem, Revision, Shortage, Stack, Word, build }
import ./blocks { ByHand, points_inside }
import ./calls { Call, make, plain_contents, refusal }
import ./plain
import ./plain_edit { Outcome }
import ./samples { AnyStack, litter, littered, typical }
import ./steps { AnyRevision, Assignment, Step, spelled }

fn plain_outcome(block: Block, memory: [u8], call: Call) -> Outcome {
  parsed = plain_edit.parse(block.stack, memory.last_items(block.size()))
  if parsed.may_hide_values() { return :refused(:broken_tables) }
  match call {
    :launch(launcher) => parsed.with_launcher(launcher, none)
    :run_script(launcher, path) => parsed.with_launcher(launcher, path)
    :set(assignments) => {
      after = plain.with_variables(block.contents(memory), assignments)
      parsed.with_environment(after.environment, assignments)
    }
    :revise(revision) => parsed.revised(revision)
  }
}

// Makes the call with a byte too little memory, and then with just enough. Returns the problem, if
// it was refused for anything but room.
fn check_call(edit block: Block, edit memory: List<u8>, call: Call) -> Problem? {
  expected = match plain_outcome(block, memory, call) {
    :edited(bytes) => bytes
    :refused(problem) => {
      expect refusal(edit block, edit memory, call) == problem
      return problem
    }
  }

  rebuilt = plain.block(block.stack, plain_contents(block.contents(memory), call))
  growth = expected.size - block.size()
  memory = copy memory.last_items(block.size())
  if growth > 0 {
    memory = littered(growth - 1) + memory
    shortage = Shortage { needed: expected.size, available: memory.size }
    expect refusal(edit block, edit memory, call) == :no_room(shortage)
    memory = littered(1) + memory
  }

  make(edit block, edit memory, call)
  expect memory == List.filled(max(-growth, 0), u8(0)) + expected
  expect block.size() == expected.size
  expect plain.block(block.stack, block.contents(memory)) == rebuilt
  expect points_inside(block, memory)
  none
}

// A block whose values share no bytes, but lie in any order, with gaps among them.
type Kind = argument | variable | executable | random | number
type Gap = List<u8> where it.size <= 3
type Item { kind: Kind, text: Assignment, gap: Gap, rank: u8 }

fn scattered(stack: Stack, items: [Item], gap: u8, filler: u8) -> ByHand {
  var data = List<u8>(), placed = List<(Item, u64)>()
  for item in items {
    bytes = if item.kind == :random { littered(16) } else { spelled([item.text])[0] + [0] }
    data = concat([bytes, item.gap, data])
    placed.push((item, stack.top - u64(data.size)))
  }

  var arguments = List<u64>(), variables = List<u64>(), system = List<u64>()
  for (item, address) in placed.sorted_by(each => each.0.rank) {
    match item.kind {
      :argument => arguments.push(address)
      :variable => variables.push(address)
      :executable => system.extend([31, address])
      :random => system.extend([25, address])
      :number => system.extend([9, address])  // No address leads to its bytes, so they're a gap.
    }
  }

  var words: List<u64> = [u64(arguments.size)]
  words += arguments + [0] + variables + [0] + system + [0, 0]
  with_tables(stack, words, gap, filler, data)
}

// Puts the tables at least `gap` bytes under the data.
fn with_tables(stack: Stack, tables: [u64], gap: u8, filler: u8, data: [u8]) -> ByHand {
  pointer = (stack.top - u64(data.size + gap + tables.size * stack.word.size)).round_down(16)
  ByHand { stack, pointer, tables, data, filler }
}

test "an edit of a scattered block is refused only for room, or if it may hide system values" (
  place: AnyStack,
  items: List<Item>,
  gap: u8,
  steps: List<Step>,
) {
  filler = each(litter, 0)
  var (block, memory) = scattered(place.stack(), items, gap, filler).opened()
  for step in steps {
    has_none = block.contents(memory).system.is_empty()
    problem = step.lend(call => check_call(edit block, edit memory, call))
    expect problem is none or (problem == :broken_tables and has_none)
  }
}

// A block whose addresses lead anywhere in this data, in any order, with a gap under it.
const tangled_data = "a=1\0home=/lab=2\0\0b=lang=C\0plain\0ab=\0sixteen or more bytes\0"

type Spot = Int where 0 <= it < tangled_data.size
type RandomSpot = Int where 0 <= it <= tangled_data.size - 16
type Spots = List<Spot> where it.size <= 6
type Tangle { arguments: Spots, environment: Spots, executable: Spot, random: RandomSpot, gap: u8 }

fn Tangle.laid_out(self, stack: Stack) -> ByHand {
  data = stack.top - u64(tangled_data.size)
  var words: List<u64> = [u64(@arguments.size)]
  for spots in [@arguments, @environment] {
    words.extend(spots.map(spot => data + u64(spot)))
    words.push(0)
  }

  words.extend([31, data + u64(@executable), 9, data, 25, data + u64(@random), 0, 0])
  with_tables(stack, words, @gap, litter, tangled_data)
}

test "however tangled a block is, an edit alters only what it names" (
  place: AnyStack,
  tangle: Tangle,
  steps: List<Step>,
) {
  var (block, memory) = tangle.laid_out(place.stack()).opened()
  for step in steps {
    _ = step.lend(call => check_call(edit block, edit memory, call))
  }
}

test "a revision of a scattered or tangled block gives the plain version's bytes" (
  place: AnyStack,
  items: List<Item>,
  tangle: Tangle,
  revision: AnyRevision,
) {
  stack = place.stack()
  layout = each(
    scattered(stack, items, tangle.gap, litter),
    scattered(stack, items, tangle.gap, 0),
    tangle.laid_out(stack),
  )

  var (block, memory) = layout.opened()
  _ = Step.revise(revision).lend(call => check_call(edit block, edit memory, call))
}

fn shared_if(is_shared: Bool) -> Problem? {
  if is_shared { :shared_bytes } else { none }
}

test "an assignment is refused just when another value shares the bytes that it replaces" {
  stack = Stack { word: each(Word.all), top: 0x1000 }
  spot = each(0..24)

  // "ab=2" has the bytes from 11 to 15, and is the end of a string that starts at 4.
  apart = Tangle { arguments: [26], environment: [11, 0], executable: 40, random: 40, gap: 0 }
  (tangle, is_shared) = each(
    (Tangle { ..apart, arguments: [26, spot] }, 4 <= spot <= 15),
    (Tangle { ..apart, environment: [spot, 11] }, 4 <= spot <= 15),
    (Tangle { ..apart, executable: spot }, 4 <= spot <= 15),
    (Tangle { ..apart, random: spot }, spot <= 15),
    (Tangle { ..apart, environment: [32], random: spot }, spot > 16),
  )

  var (block, memory) = tangle.laid_out(stack).opened()
  expect check_call(edit block, edit memory, :set(["ab=longer"])) == shared_if(is_shared)
}

test "whatever shares the first argument, a program is refused just when it would split a value" {
  stack = Stack { word: each(Word.all), top: 0x1000 }
  spot = each(0..24)

  // Both first arguments end at 16. One is a whole string, and the other is the end of that string.
  // No address leads under them, unless the spot does.
  first: Spot = each(4, 11)
  apart = Tangle { arguments: [first], environment: [32], executable: 40, random: 40, gap: 0 }
  (tangle, would_split) = each(
    (Tangle { ..apart, arguments: [first, spot] }, false),
    (Tangle { ..apart, environment: [spot] }, false),
    (Tangle { ..apart, executable: spot }, false),
    (Tangle { ..apart, random: spot }, 0 < spot < 16),
  )

  var (block, memory) = tangle.laid_out(stack).opened()
  call = Call.run_script(each([], ["sh"]), "/srv/job")
  expect check_call(edit block, edit memory, call) == shared_if(would_split)
}

test "a process that scribbles on its block can't make an edit go wrong" {
  stack = Stack { word: each(Word.all), top: 0x1000 }
  var memory = littered(400)
  var block = build(edit memory, stack, typical())
  memory[memory.size - 1 - each(0..block.size())] = each(0, 0xf0)
  call = each<Call>(
    :run_script(["sh"], "x"),
    :set(["a="]),
    :revise(Revision { remove: ["*"], remove_tags: [25], system: [:executable("x")] }),
  )

  _ = block.contents(memory) catch _ {
    expect refusal(edit block, edit memory, call) is :broken_tables | :bad_address(_)
    return
  }

  _ = check_call(edit block, edit memory, call)
}
