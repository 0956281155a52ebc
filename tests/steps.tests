// The edits that tests generate, and how to make one.

import startblock { Block, Contents, Revision, Stack }
import ./plain
import ./samples { AnyString, AnyValue, borrowed }

// With so few names, steps often assign the same one.
pub type Name = a | ab | b | home | lang
pub data Assignment { name: Name, value: AnyString }

pub type Step =
  | launch(List<AnyString>)
  | run_script(List<AnyString>, AnyString)
  | set(List<Assignment>)
  | revise(AnyRevision)

pub type Pattern = whole(Name) | prefix(Name) | everything

// Entries of a block often have these tags, and values that are set often have the first two.
pub type Tag = u64 where it is 1 | 9 | 15 | 24 | 25 | 31
pub type Few<T> = List<T> where it.size <= 4

pub data AnyRevision {
  remove: Few<Pattern>,
  keep: Pattern?,
  assignments: Few<Assignment>,
  remove_tags: Few<Tag>,
  system: Few<AnyValue>,
}

// A revision only borrows its strings, so it's lent to a function.
pub fn AnyRevision.lend<T: Owned, E>(self, borrower: fn(Revision) -> T fails E) -> T fails E {
  remove = @remove.map(pattern => pattern.spelled())
  keep: List<Text> = if @keep is some(pattern) { [pattern.spelled()] } else { [] }
  assignments = spelled(@assignments)
  borrower(Revision {
    remove: remove.map(text => text.bytes),
    keep: keep.map(text => text.bytes),
    assignments: assignments.map(string => string[..]),
    remove_tags: @remove_tags.map(tag => u64(tag)),
    system: @system.map(each => each.value()),
  })
}

fn Pattern.spelled(self) -> Text {
  match self {
    :whole(name) => name.name
    :prefix(name) => "{name.name}*"
    :everything => "*"
  }
}

pub fn spelled(assignments: [Assignment]) -> List<List<u8>> {
  assignments.map(each => concat([each.name.name, "=", each.value]))
}

pub fn take_step(edit block: Block, edit memory: [u8], step: Step) {
  match step {
    :launch(launcher) => block.insert_launcher(edit memory, borrowed(launcher))
    :run_script(launcher, path) => block.insert_launcher(edit memory, borrowed(launcher), path)
    :set(assignments) => {
      strings = spelled(assignments)
      block.set_variables(edit memory, strings.map(string => string[..]))
    }
    :revise(sample) => sample.lend(revision => block.revise(edit memory, revision))
  }
}

// Returns the plain version's block for the contents after a step.
pub fn plain_step(stack: Stack, contents: Contents, step: Step) -> List<u8> {
  match step {
    :launch(launcher) => plain.block(stack, plain.with_launcher(contents, borrowed(launcher), none))
    :run_script(launcher, path) => {
      plain.block(stack, plain.with_launcher(contents, borrowed(launcher), path))
    }
    :set(assignments) => {
      strings = spelled(assignments)
      plain.block(stack, plain.with_variables(contents, strings.map(string => string[..])))
    }
    :revise(sample) =>
      sample.lend(revision => plain.block(stack, plain.revised(contents, revision)))
  }
}
