// Holds a call to any of the three edits as a value, so that one helper can serve them all.

import startblock { Block, Contents, Problem, Revision, Stack, build }
import ./plain
import ./samples { littered }

pub type Call =
  | launch(List<[u8]>)
  | run_script(List<[u8]>, [u8])  // A launcher, and its `program:`.
  | set(List<[u8]>)
  | revise(Revision)

pub fn make(edit block: Block, edit memory: [u8], call: Call) {
  match call {
    :launch(launcher) => block.insert_launcher(edit memory, launcher)
    :run_script(launcher, path) => block.insert_launcher(edit memory, launcher, path)
    :set(assignments) => block.set_variables(edit memory, assignments)
    :revise(revision) => block.revise(edit memory, revision)
  }
}

// Expects the call to be refused and to change nothing, and returns why it was.
pub fn refusal(edit block: Block, edit memory: [u8], call: Call) -> Problem {
  (bytes, pointer) = (copy memory, block.pointer)
  make(edit block, edit memory, call) catch problem {
    expect memory == bytes and block.pointer == pointer
    return problem
  }

  panic("the edit should have been refused")
}

// Returns the contents that the plain version leaves after the call.
pub fn plain_contents(contents: Contents, call: Call) -> Contents {
  match call {
    :launch(launcher) => plain.with_launcher(contents, launcher, none)
    :run_script(launcher, path) => plain.with_launcher(contents, launcher, path)
    :set(assignments) => plain.with_variables(contents, assignments)
    :revise(revision) => plain.revised(contents, revision)
  }
}

// Makes the call on a block with these variables, and returns those that it then has. Both lists
// have spaces between their strings. It expects the bytes that a new block would have.
pub fn environment_after(environment: Str, call: Call) -> Text {
  stack = Stack { word: :bits64, top: 0x1000 }
  contents = Contents { arguments: ["A=argument"], environment: split(environment) }
  var memory = littered(400)
  var block = build(edit memory, stack, contents)
  old_size = block.size()
  make(edit block, edit memory, call)

  found = block.contents(memory).environment
  expected = plain.block(stack, Contents { ..contents, environment: found })
  freed = List.filled(max(old_size - expected.size, 0), u8(0))
  expect memory == littered(memory.size - freed.size - expected.size) + freed + expected
  found.map(variable => variable.utf8_lossy()).join(" ")
}

pub fn split(strings: Str) -> List<[u8]> { strings.bytes.words().list() }
