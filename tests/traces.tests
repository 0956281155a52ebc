// Tests that a revision leaves nothing above the tables but zeros and what the block holds.

import startblock { Block, Contents, Revision, Stack, build, size_of }
import ./blocks { ByHand, built, has_tables }
import ./calls { make }
import ./plain
import ./samples { AnyContents, AnyStack, littered }
import ./steps { AnyRevision, Step }

// A program has cut the first variable at its colon, as strtok does. The pointer is 3968.
fn cut_login() -> (Block, List<u8>) {
  (block, memory) = built(Contents {
    arguments: ["app"],
    environment: ["LOGIN=bob:hunter2", "LANG=C"],
    system: [:number(6, 4096)],
  })

  (block, memory.replace("bob:", "bob\0"))
}

test "removing every variable erases the part of one that a program cut off" {
  var (block, memory) = cut_login()
  block.revise(edit memory, Revision { remove: ["*"] })
  expect block.pointer == 4000
  expect memory.last_items(block.size() - 8 * 8).filter(byte => byte != 0) == "app".bytes
}

test "so does a revision that's empty, or sets the variable" {
  var (block, memory) = cut_login()
  (revision, login) =
    each((Revision {}, "LOGIN=bob"), (Revision { assignments: ["LOGIN=eve"] }, "LOGIN=eve"))

  block.revise(edit memory, revision)
  expect block.pointer == 3968 and block.contents(memory).environment == [login, "LANG=C"]
  expect not memory.contains("hunter2")
}

test "a plain list of assignments leaves the part that was cut off" {
  var (block, memory) = cut_login()
  expected = memory.replace("bob", "eve")
  block.set_variables(edit memory, ["LOGIN=eve"])
  expect memory == expected and memory.contains("hunter2")
}

// Tags 15 and 24 both lead to "secret", at 4081.
fn shared_secret() -> (Block, List<u8>) {
  ByHand {
    pointer: 3984,
    tables: [1, 4077, 0, 0, 15, 4081, 24, 4081, 0, 0],
    data: concat(["job\0secret\0", [u8(0); 8]]),
    filler: 0,
  }.opened(512)
}

test "a string that two tags shared is erased once both are removed, and still takes its room" {
  var (block, memory) = shared_secret()
  block.revise(edit memory, Revision { remove_tags: [15, 24] })
  expect block.pointer == 4016 and has_tables(block, memory, [1, 4077, 0, 0, 0, 0])
  expect memory.last_items(4096 - 4081).all(byte => byte == 0)
  block.set_variables(edit memory, ["A=1"])
  expect block.contents(memory) == Contents { arguments: ["job"], environment: ["A=1"] }
}

test "it stays while one of the tags does" {
  var (block, memory) = shared_secret()
  block.revise(edit memory, Revision { remove_tags: [15] })
  expect block.pointer == 4000 and block.contents(memory).system == [:base_platform("secret")]
}

test "memory that's used again keeps an older block's strings, even after a revision" {
  path = "PATH={"p".repeat(60)}"
  login = Contents { arguments: ["login", "--password=hunter2"], environment: [path] }
  var (older, memory) = built(login)
  var block = build(edit memory, older.stack, Contents { arguments: ["ls"] })
  expect older.pointer == 3920 and block.pointer == 4032
  expect memory.last_items(4096 - 4014).starts_with("hunter2")
  block.revise(edit memory, Revision {})
  expect memory.last_items(4096 - 4014).starts_with("hunter2")
}

test "however a process has cut its strings, a revision leaves only the bytes of what's read back" (
  place: AnyStack,
  sample: AnyContents,
  cuts: List<Size>,
  revision: AnyRevision,
) {
  stack = place.stack()
  var contents = sample.contents()
  contents.environment.push("LOGIN=bob:hunter2")
  contents.system.push(:number(6, 4096))

  // A revision may lengthen every value and add eight more, each by less than 64 bytes.
  spare = 64 * (contents.environment.size + contents.system.size + 8)
  var memory = littered(size_of(stack, contents) + spare)
  var block = build(edit memory, stack, contents)
  data_size = block.size() - tables_size(stack, contents)
  for cut in cuts { memory.last_items(data_size)[cut % data_size] = 0 }

  Step.revise(revision).lend(call => make(edit block, edit memory, call))
  found = block.contents(memory)
  fresh = plain.block(stack, found)
  expect traces(stack, found, memory.last_items(block.size())) == traces(stack, found, fresh)
}

fn tables_size(stack: Stack, contents: Contents) -> Int {
  stack.word.size
    * (contents.arguments.size + contents.environment.size + 2 * contents.system.size + 5)
}

// Returns the bytes above a block's tables that aren't zero, in order of their value.
fn traces(stack: Stack, contents: Contents, block: [u8]) -> List<u8> {
  block[tables_size(stack, contents)..].filter(byte => byte != 0).sorted()
}
