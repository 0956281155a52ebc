// Holds a call to any of the three edits as a value, so that one helper can serve them all.

import startblock { Block, Contents, Problem, Revision }
import ./plain

pub type Call =
  | launch(List<[u8]>)
  | run_script(List<[u8]>, [u8])  // A launcher, and its `program:`.
  | set(List<[u8]>)
  | revise(Revision)

pub fn make(edit block: Block, edit memory: [u8], call: Call) {
  match call {
    :launch(launcher) => block.insert_launcher(edit memory, launcher)
    :run_script(launcher, path) => block.insert_launcher(edit memory, launcher, path)
    :set(assignments) => block.set_variables(edit memory, assignments)
    :revise(revision) => block.revise(edit memory, revision)
  }
}

// Expects the call to be refused and to change nothing, and returns why it was.
pub fn refusal(edit block: Block, edit memory: [u8], call: Call) -> Problem {
  (bytes, pointer) = (copy memory, block.pointer)
  make(edit block, edit memory, call) catch problem {
    expect memory == bytes and block.pointer == pointer
    return problem
  }

  panic("the edit should have been refused")
}

// Returns the contents that the plain version leaves after the call.
pub fn plain_contents(contents: Contents, call: Call) -> Contents {
  match call {
    :launch(launcher) => plain.with_launcher(contents, launcher, none)
    :run_script(launcher, path) => plain.with_launcher(contents, launcher, path)
    :set(assignments) => plain.with_variables(contents, assignments)
    :revise(revision) => plain.revised(contents, revision)
  }
}
