import startblock { Contents, Stack, Word, build, size_of }
import ./calls { environment_after, refusal, split }
import ./plain
import ./samples { littered, typical }

fn after_setting(environment: Str, assignments: Str) -> Text {
  environment_after(environment, :set(split(assignments)))
}

test after_setting {
  "A=1 B=22 C=3", "C=long B=" => "A=1 B= C=long"
  "A=1", "C=3 A=x=y B=2"      => "A=x=y C=3 B=2"
  "", "A=1"                   => "A=1"
  "A=1", ""                   => "A=1"
  "A=1 B=2 A=3", "A=44"       => "A=44 B=2 A=44"
  "A=1", "B=1 A=2 B=3 A=4"    => "A=4 B=3"
  "AB=1 a=2", "A=3"           => "AB=1 a=2 A=3"
  "A =1", "A=2"               => "A =1 A=2"
}

test "if one assignment is refused, none is made" {
  stack = Stack { word: each(Word.all), top: 0x1000 }
  var memory = littered(size_of(stack, typical()))
  var block = build(edit memory, stack, typical())
  expect refusal(edit block, edit memory, :set(["HOME=/", "LANG={"x".repeat(21)}"])) is :no_room(_)
  expect refusal(edit block, edit memory, :set(["HOME=/", "LANG"])) == :not_an_assignment(1)
  expect refusal(edit block, edit memory, :set(["HOME=/", "=C"])) == :not_an_assignment(1)
  expect refusal(edit block, edit memory, :set(["HOME=\0", "HOME=/"])) == :zero_byte_in_string
}

test "in a full stack, one variable can grow by what a later one gives up" {
  stack = Stack { word: each(Word.all), top: 0x1000 }
  long = "x".repeat(40)
  (long_a, long_b) = ("A={long}", "B={long}")
  contents = Contents { environment: ["A=", "KEPT=1", long_b] }
  var memory = littered(size_of(stack, contents))
  var block = build(edit memory, stack, contents)
  block.set_variables(edit memory, [long_a, "B="])
  expect memory == plain.block(stack, Contents { environment: [long_a, "KEPT=1", "B="] })
}

test "nothing is left of a value that was replaced" {
  secret = "TOKEN={"hush".repeat(each(1..20))}"
  var memory = littered(400)
  stack = Stack { word: each(Word.all), top: 0x1000 }
  var block = build(edit memory, stack, Contents { environment: [secret] })
  block.set_variables(edit memory, ["TOKEN="])
  expect not memory.contains("hush")
}

test "a long name is matched as a short one is" {
  name = "N".repeat(each(4095, 4096, 4097, 8192, 9000))
  (other, longer) = ("{name[1..]}M=1", "{name}N=1")
  (was, now, new) = ("{name}=1", "{name}=22", "{name[1..]}O=3")
  contents = Contents { environment: [name, was, other, "A=1", longer, was, name] }
  stack = Stack { word: each(Word.all), top: 0x10_0000 }
  var memory = littered(80_000)
  var block = build(edit memory, stack, contents)
  block.set_variables(edit memory, [new, now, "A=4"])
  expect block.contents(memory).environment == [name, now, other, "A=4", longer, now, name, new]
}
