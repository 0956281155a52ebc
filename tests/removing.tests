// Tests of the variables that a revision removes.

import startblock { Contents, Problem, Revision, Stack, Word, build, size_of }
import ./blocks { built }
import ./calls { environment_after, refusal, split }
import ./samples { littered, typical }

fn after_revising(environment: Str, remove: Str, keep: Str, assignments: Str) -> Text {
  revision = Revision { remove: split(remove), keep: split(keep), assignments: split(assignments) }
  environment_after(environment, :revise(revision))
}

test after_revising {
  "A=1 AB=2 A =x A*B=3 A=4", "A", "", ""   => "AB=2 =x A*B=3"
  "A=1 AB=2 A =x A*B=3 A=4", "A*", "", ""  => "=x"
  "A=1 AB=2 A =x A*B=3 A=4", "*", "", ""   => ""
  "A=1 A*=2 A*B=3 *=4", "A*", "", ""       => "*=4"
  "BA=1 B=A AB", "A ABC*", "", ""          => "BA=1 B=A AB"
  "A=1 AB=2 ABC=3 B=4", "A* B", "AB C", "" => "AB=2"
  "A=1 B=2", "A B", "*", ""                => "A=1 B=2"
  "A=1 B=2", "", "A", ""                   => "A=1 B=2"
  "A=1 B=2", "A", "", "A=3"                => "B=2 A=3"
  "A=1 B=2", "*", "A", "C=3 B=4 A=5"       => "A=5 C=3 B=4"
  "A B=2", "B", "", "A=1"                  => "A A=1"
  "", "*", "", "A=1"                       => "A=1"
}

test "a long pattern is matched as a short one is" {
  name = "N".repeat(each(4095, 4096, 4097, 9000))
  (whole, other, longer) = ("{name}=1", "{name[1..]}M=1", "{name}N=1")
  stack = Stack { word: each(Word.all), top: 0x10_0000 }
  var memory = littered(80_000)
  var block = build(edit memory, stack, Contents { environment: [name, whole, other, longer] })
  (prefix, kept) = ("{name}*", "{name}N")
  block.revise(edit memory, Revision { remove: [prefix], keep: [kept] })
  expect block.contents(memory).environment == [other, longer]
}

test "a bad pattern or assignment is refused before a lack of room, and nothing is removed" {
  stack = Stack { word: each(Word.all), top: 0x1000 }
  var memory = littered(size_of(stack, typical()))
  var block = build(edit memory, stack, typical())
  long = "B={"x".repeat(100)}"
  large = Revision { remove: ["HOME"], assignments: [long] }
  (revision, expected) = each<(Revision, Problem)>(
    (Revision { ..large, remove: ["A", "B="] }, :not_a_pattern(:remove(1))),
    (Revision { ..large, remove: [""] }, :not_a_pattern(:remove(0))),
    (Revision { ..large, keep: ["A", "B", "=*"] }, :not_a_pattern(:keep(2))),
    (Revision { ..large, remove: [], keep: [""] }, :not_a_pattern(:keep(0))),
    (Revision { ..large, remove: ["A", "**"] }, :not_a_pattern(:remove(1))),
    (Revision { ..large, keep: ["B*A"] }, :not_a_pattern(:keep(0))),
    (Revision { ..large, remove: ["A\0"] }, :zero_byte_in_string),
    (Revision { ..large, keep: ["\0*"] }, :zero_byte_in_string),
    (Revision { ..large, assignments: [long, "C"] }, :not_an_assignment(1)),
    (Revision { ..large, assignments: [long, "C=\0"] }, :zero_byte_in_string),
  )

  expect refusal(edit block, edit memory, :revise(revision)) == expected
  expect refusal(edit block, edit memory, :revise(large)) is :no_room(_)
}

test "a pattern with a star that isn't last is refused" {
  contents = Contents { arguments: ["job"], environment: ["AWS_A_TOKEN=hunter2", "A*B=1"] }
  var (block, memory) = built(contents)
  (revision, expected) = each<(Revision, Problem)>(
    (Revision { remove: ["LD_*", "*_TOKEN"] }, :not_a_pattern(:remove(1))),
    (Revision { remove: ["*"], keep: ["A**"] }, :not_a_pattern(:keep(0))),
    (Revision { remove: ["A*B"] }, :not_a_pattern(:remove(0))),
  )

  expect refusal(edit block, edit memory, :revise(revision)) == expected

  block.revise(edit memory, Revision { remove: ["A*"] })
  expect block.contents(memory).environment.is_empty()
}

// Matches as a shell does, where any star stands for any bytes.
fn shell_matches(pattern: [u8], name: [u8]) -> Bool {
  first = pattern.first() else return name.is_empty()
  if first != '*' {
    return name.first() == first and shell_matches(pattern[1..], name[1..])
  }

  shell_matches(pattern[1..], name) or (not name.is_empty() and shell_matches(pattern, name[1..]))
}

test "a pattern that's accepted removes or keeps just what it would match in a shell" {
  var pattern = ""
  for _ in 0..each(1..=4) { pattern.add(each("A", "B", "*")) }
  names = split("A B AA AB BA BB ABA BAB AABB * A* *B A*B")
  variables = names.map(name => concat([name, "=1"]))
  var (block, memory) = built(Contents { environment: variables.map(variable => variable[..]) })
  (revision, keeps) = each(
    (Revision { remove: [pattern] }, false),
    (Revision { remove: ["*"], keep: [pattern] }, true),
  )

  block.revise(edit memory, revision) catch :not_a_pattern(_) {
    expect pattern.trim_suffix("*").has('*')
    return
  }

  expect block.contents(memory).environment.map(variable => variable.cut('=').0)
    == names.filter(name => shell_matches(pattern, name) == keeps)
}
