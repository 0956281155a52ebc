// Tests of series of edits to blocks that this package built.

import startblock { build, size_of }
import ./blocks { points_inside }
import ./calls { make, plain_contents, refusal }
import ./plain
import ./samples { AnyContents, AnyStack, littered }
import ./steps { Assignment, Step, spelled }

test "each edit gives the plain version's block if that fits, and else changes nothing" (
  place: AnyStack,
  sample: AnyContents,
  variables: List<Assignment>,
  spare: u8,
  steps: List<Step>,
) {
  stack = place.stack()
  strings = spelled(variables)
  var contents = sample.contents()
  for string in strings { contents.environment.push(string) }
  var memory = littered(size_of(stack, contents) + 4 * Int(spare))
  var block = build(edit memory, stack, contents), deepest = block.size()
  expect points_inside(block, memory)
  for step in steps {
    expected = step.lend(call => plain.block(stack, plain_contents(block.contents(memory), call)))
    if expected.size > memory.size {
      expect step.lend(call => refusal(edit block, edit memory, call)) is :no_room(_)
    } else {
      step.lend(call => make(edit block, edit memory, call))
      deepest = max(deepest, expected.size)
      freed = List.filled(deepest - expected.size, u8(0))
      expect memory == littered(memory.size - deepest) + freed + expected
      expect block.size() == expected.size
    }

    expect points_inside(block, memory)
  }
}
