// The edits that tests generate.

import startblock { Revision }
import ./calls { Call }
import ./samples { AnyString, AnyValue, borrowed }

// With so few names, steps often assign the same one.
pub type Name = a | ab | b | home | lang
pub data Assignment { name: Name, value: AnyString }

pub type Step =
  | launch(List<AnyString>)
  | run_script(List<AnyString>, AnyString)
  | set(List<Assignment>)
  | revise(AnyRevision)

pub type Pattern = whole(Name) | prefix(Name) | everything

// Entries of a block often have these tags, and values that are set often have the first two.
pub type Tag = u64 where it is 1 | 9 | 15 | 24 | 25 | 31
pub type Few<T> = List<T> where it.size <= 4

pub data AnyRevision {
  remove: Few<Pattern>,
  keep: Pattern?,
  assignments: Few<Assignment>,
  remove_tags: Few<Tag>,
  system: Few<AnyValue>,
}

// A call only borrows its strings, so a step owns them, and lends its call to a function.
pub fn Step.lend<T: Owned, E>(self, borrower: fn(Call) -> T fails E) -> T fails E {
  match self {
    :launch(launcher) => borrower(:launch(borrowed(launcher)))
    :run_script(launcher, path) => borrower(:run_script(borrowed(launcher), path))
    :set(assignments) => {
      strings = spelled(assignments)
      borrower(:set(strings.map(string => string[..])))
    }
    :revise(sample) => {
      remove = sample.remove.map(pattern => pattern.spelled())
      keep: List<Text> = if sample.keep is some(pattern) { [pattern.spelled()] } else { [] }
      strings = spelled(sample.assignments)
      borrower(:revise(Revision {
        remove: remove.map(text => text.bytes),
        keep: keep.map(text => text.bytes),
        assignments: strings.map(string => string[..]),
        remove_tags: sample.remove_tags.map(tag => u64(tag)),
        system: sample.system.map(each => each.value()),
      }))
    }
  }
}

fn Pattern.spelled(self) -> Text {
  match self {
    :whole(name) => name.name
    :prefix(name) => "{name.name}*"
    :everything => "*"
  }
}

pub fn spelled(assignments: [Assignment]) -> List<List<u8>> {
  assignments.map(each => concat([each.name.name, "=", each.value]))
}
