// Tests of blocks that read as having no system values, which may just be hidden.

import startblock { Block, Contents, Problem, Revision, SystemValue, Word, build, open, size_of }
import ./blocks { ByHand, built }
import ./calls { Call, refusal }
import ./samples { AnyContents, AnyStack, littered }
import ./steps { Step }

// Removes a variable as the C library's unsetenv does, by moving each later address down a slot.
fn unset(block: Block, edit memory: [u8], index: Int) {
  size = block.stack.word.size
  found = block.contents(memory)
  (first, count) = (found.arguments.size + 2, found.environment.size)
  edit tables = memory.last_items(block.size())
  for at in (first + index) * size..(first + count) * size { tables[at] = tables[at + size] }
}

// Each edit is tried with good input, with none, with bad input and with too much.
fn refuses_every_edit(edit block: Block, edit memory: List<u8>, problem: Problem) {
  long = "A={"x".repeat(memory.size)}"
  lists: List<List<[u8]>> = [["nice"], ["A=1"], ["*"], [], ["X"], ["\0"], [long]]
  for strings in lists {
    calls: List<Call> = [
      :launch(strings),
      if strings.first() is some(path) { :run_script([], path) } else { :launch([]) },
      :set(strings),
      :revise(Revision { remove: strings }),
      :revise(Revision { assignments: strings }),
    ]

    for call in calls { expect refusal(edit block, edit memory, call) == problem }
  }

  expect refusal(edit block, edit memory, :revise(Revision { remove_tags: [0] })) == problem
}

test "after unsetenv, a block can be read but not edited" {
  (word, pointer) = each<(Word, u64)>((:bits64, 3936), (:bits32, 4000))
  contents = Contents {
    arguments: ["app"],
    environment: ["HOME=/h", "TOKEN=hunter2", "LANG=C"],
    system: [:number(6, 4096), :platform("x86_64")],
  }

  var (original, memory) = built(contents, word)
  expect original.pointer == pointer
  unset(original, edit memory, 1)
  var environment: List<[u8]> = ["HOME=/h", "LANG=C"]
  if each(false, true) {
    unset(original, edit memory, 0)
    environment = ["LANG=C"]
  }

  var block = open(memory, original.stack, pointer)
  expect block.contents(memory) == Contents { arguments: ["app"], environment }
  refuses_every_edit(edit block, edit memory, :broken_tables)
}

test "an edit through an old stack pointer doesn't wipe the block" {
  token = "TOKEN={"x".repeat(56)}"
  contents = Contents {
    arguments: ["app", "-v"],
    environment: ["A=1", token],
    system: [:number(6, 4096)],
  }

  var (first, memory) = built(contents)
  var second = open(memory, first.stack, first.pointer)
  second.set_variables(edit memory, ["TOKEN="])
  expect first.pointer == 3920 and second.pointer == 3968
  refuses_every_edit(edit first, edit memory, :broken_tables)
  expect second.contents(memory) == Contents { ..contents, environment: ["A=1", "TOKEN="] }
}

test "a block that was built with no system values can be edited" {
  var (block, memory) = built(Contents { arguments: ["app"], environment: ["A=1"] })
  expect block.pointer == 4016
  block.set_variables(edit memory, ["B=2"])
  expect block.pointer == 4000
}

test "a block that has a system value can be edited, whatever its padding holds" {
  contents = Contents { arguments: ["app"], environment: ["A=1"], system: [:number(6, 4096)] }
  var (block, memory) = built(contents)
  expect block.pointer == 4000
  memory.last_items(4096 - 4072)[..8].fill(255)
  block.set_variables(edit memory, ["B=2"])
  expect block.pointer == 3984
}

test "no edit erases the system values that unsetting variables has hidden" (
  place: AnyStack,
  sample: AnyContents,
  choices: List<Size>,
  step: Step,
) {
  var contents = sample.contents()
  contents.environment.push("A=1")
  if contents.system.is_empty() { contents.system.push(:number(6, 4096)) }
  var memory = littered(size_of(place.stack(), contents) + 4096)
  var block = build(edit memory, place.stack(), contents)
  for choice in choices + [0] {
    count = block.contents(memory).environment.size
    if count > 0 { unset(block, edit memory, choice % count) }
  }

  expect step.lend(call => refusal(edit block, edit memory, call)) == :broken_tables
}

test "with no system values, any byte but zero under the lowest address stops an edit" {
  word = each(Word.all)
  (contents, slots, data_size) = each(
    (Contents {}, 3, 0),
    (Contents { arguments: ["app"] }, 4, 4 + word.size),
    (Contents { environment: ["A=1"] }, 4, 4 + word.size),
  )

  var (block, memory) = built(contents, word)

  // The first word after the variables' table is left out, as it would then be a system value's
  // tag.
  at = each((slots + 1) * word.size..block.size() - data_size)
  memory.last_items(block.size())[at] = 1
  expect block.contents(memory) == contents
  refuses_every_edit(edit block, edit memory, :broken_tables)
}

test "with no system values, a gap over the lowest address doesn't stop an edit" {
  var (block, memory) = built(Contents { arguments: ["app"] }, each(Word.all))
  memory[memory.size - 1] = 1
  block.set_variables(edit memory, ["A=1"])
  expect memory.last() == 1
}

test "a bad address is reported before system values that may be hidden" {
  contents = Contents { arguments: ["app"], environment: ["A=1"], system: [:number(6, 4096)] }
  var (block, memory) = built(contents)
  unset(block, edit memory, 0)
  memory.last_items(block.size()).store_le64(8, 5000)
  refuses_every_edit(edit block, edit memory, :bad_address(5000))
}

test "clearing the first variable's address leaves what reads as a system value, so edits go on" {
  system: List<SystemValue> = [:number(6, 4096)]
  contents = Contents { arguments: ["app"], environment: ["A=1", "B=2"], system }
  var (block, memory) = built(contents)
  expect block.pointer == 3984
  memory.last_items(block.size()).store_le64(3 * 8, 0)  // environ[0] = NULL
  expect block.contents(memory)
    == Contents { arguments: ["app"], system: [:number(4084, 0), :number(6, 4096)] }

  block.set_variables(edit memory, ["C=3"])
  expect block.pointer == 3984 and memory.contains("A=1") and memory.contains("B=2")
  block.revise(edit memory, Revision {})
  expect not memory.contains("A=1") and not memory.contains("B=2")
}

test "removing every tag keeps the tables' last word, which stops later edits if it isn't zero" {
  var (block, memory) = built(Contents { arguments: ["app"], system: [:number(6, 4096)] })
  expect block.pointer == 4016
  memory.last_items(4096 - 4072).store_le64(0, 1)
  block.revise(edit memory, Revision { remove_tags: [6] })
  expect block.pointer == 4032
  expect refusal(edit block, edit memory, :set(["A=1"])) == :broken_tables
}

test "a first argument's front that's kept under the lowest address stops later edits" {
  var (block, memory) = ByHand {
    pointer: 4016,
    tables: [2, 4084, 4085, 0, 0, 0, 0],
    data: concat(["job\0", [u8(0); 8]]),
    filler: 0,
  }.opened(512)

  block.insert_launcher(edit memory, [], program: "run")
  expect block.pointer == 4016 and block.contents(memory) == Contents { arguments: ["run", "ob"] }
  expect refusal(edit block, edit memory, :set(["A=1"])) == :broken_tables
}
