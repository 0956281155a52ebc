// Tests of series of edits to blocks that this package built.

import startblock { build, size_of }
import ./blocks { points_inside }
import ./samples { AnyContents, AnyStack, littered }
import ./steps { Assignment, Step, plain_step, spelled, take_step }

test "each edit gives the plain version's block if that fits, and else changes nothing" (
  place: AnyStack,
  sample: AnyContents,
  variables: List<Assignment>,
  spare: u8,
  steps: List<Step>,
) {
  stack = place.stack()
  strings = spelled(variables)
  var contents = sample.contents()
  for string in strings { contents.environment.push(string) }
  var memory = littered(size_of(stack, contents) + 4 * Int(spare))
  var block = build(edit memory, stack, contents), deepest = block.size()
  expect points_inside(block, memory)
  for step in steps {
    before = (memory, block.pointer)
    expected = plain_step(stack, block.contents(memory), step)
    if expected.size > memory.size {
      expect take_step(edit block, edit memory, step) fails :no_room(_)
      expect (memory, block.pointer) == before
    } else {
      take_step(edit block, edit memory, step)
      deepest = max(deepest, expected.size)
      freed = List.filled(deepest - expected.size, u8(0))
      expect memory == littered(memory.size - deepest) + freed + expected
      expect block.size() == expected.size
    }

    expect points_inside(block, memory)
  }
}
