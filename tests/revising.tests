// Worked examples of revisions, with the addresses that they lead to.

import startblock { Block, Contents, Problem, Revision, Shortage, Word }
import ./blocks { ByHand, built, has_tables, loaded }
import ./calls { refusal }
import ./plain

// With 64-bit words, its pointer is 3872.
fn job(size: Int = 256, word: Word = :bits64) -> (Block, List<u8>) {
  contents = Contents {
    arguments: ["job", "-v"],
    environment: ["PATH=/bin", "LD_PRELOAD=x.so", "KEY=hunter2", "LD_DEBUG=all"],
    system: [:number(23, 0), :number(9, 4198400), :executable("/srv/job")],
  }

  built(contents, word, size)
}

test "a privileged process loses the loader's variables and a secret" {
  (word, pointer, first, path, executable) = each<(Word, u64, u64, u64, u64)>(
    (:bits64, 3936, 4062, 4069, 4079),
    (:bits32, 4000, 4066, 4073, 4083),
  )

  var (block, memory) = job(word: word)
  block.revise(edit memory, Revision { remove: ["LD_*", "KEY"], system: [:number(23, 1)] })
  expect block.pointer == pointer
  expect has_tables(block, memory, [
    2,
    first,
    first + 4,
    0,
    path,
    0,
    23,
    1,
    9,
    4198400,
    31,
    executable,
    0,
    0,
  ])
  expect block.contents(memory).environment == ["PATH=/bin"]
  expect memory[..memory.size - block.size()].all(byte => byte == 0)
}

test "all but some variables are removed, and one that's removed and assigned goes last" {
  var (block, memory) = job()
  revision = Revision {
    remove: ["*"],
    keep: ["PATH", "LD_D*"],
    assignments: ["TZ=UTC", "KEY=new", "PATH=/usr/bin"],
  }

  block.revise(edit memory, revision)
  expect block.pointer == 3888
  expect has_tables(block, memory, [2, 4030, 4034, 0, 4037, 4051, 4064, 4071, 0])
  expect block.contents(memory).environment
    == ["PATH=/usr/bin", "LD_DEBUG=all", "TZ=UTC", "KEY=new"]
}

test "the room that a removal frees can be used in the same revision" {
  var (block, memory) = job(224)
  (fitting, too_long) = ("TOKEN={"x".repeat(18)}", "TOKEN={"x".repeat(19)}")
  revision = Revision { remove: ["KEY"], assignments: [too_long] }
  shortage = Shortage { needed: 240, available: 224 }
  expect refusal(edit block, edit memory, :revise(revision)) == :no_room(shortage)
  expect block.pointer == 3872

  block.revise(edit memory, Revision { remove: ["KEY"], assignments: [fitting] })
  expect block.pointer == 3872 and has_tables(block, memory, [2, 4008])
}

test "tags are removed, replaced and added, and a tag's last value counts" {
  var (block, memory) = job()
  revision = Revision {
    remove_tags: [9, 7],
    system: [:platform("i686"), :executable("/bin/sh"), :platform("x86_64")],
  }

  block.revise(edit memory, revision)
  expect block.pointer == 3872
  expect memory[32 + 9 * 8..].starts_with(plain.encode_words(block.stack, [
    23, 0, 31, 4073, 15, 4081, 0, 0,
  ]))
  expect block.contents(memory).system
    == [:number(23, 0), :executable("/bin/sh"), :platform("x86_64")]
}

test "setting a number changes that one word" {
  var (block, memory) = job()
  var expected = copy memory
  expected.store_le64(32 + 12 * 8, 5)
  block.revise(edit memory, Revision { system: [:number(9, 5)] })
  expect memory == expected and block.pointer == 3872
}

test "a system value's bytes stay if an argument shares them, and its new ones go above the highest value" {
  var (block, memory) = loaded(256)
  block.revise(edit memory, Revision { system: [:executable("/srv/job"), :random([255; 16])] })
  expect block.pointer == 3936
  expect has_tables(block, memory, [2, 4068, 4072, 0, 4075, 0, 25, 4046, 31, 4079, 0, 0])
  expect memory.ends_with(concat([
    [u8(255); 16],
    [u8(0); 6],
    "job\0-v\0A=1\0/srv/job\0",
    [u8(0); 8],
  ]))
  expect not memory.contains("01") and not memory.contains("ef")
}

test "removing a shared system value moves none of the data, and clears only the gap" {
  var (block, memory) = loaded(256)
  expected = memory.replace("ld.so", "\0\0\0\0\0")
  block.revise(edit memory, Revision { remove_tags: [31] })
  expect block.pointer == 3968
  expect has_tables(block, memory, [2, 4077, 4081, 0, 4084, 0, 25, 4055, 0, 0])
  expect memory.last_items(4096 - 4055) == expected.last_items(4096 - 4055)
}

test "a variable that AT_EXECFN points to can't be removed, even along with it" {
  var (block, memory) = loaded(256, executable: 4084)
  revision = Revision { remove: ["A"], remove_tags: each([], [31]) }
  expect refusal(edit block, edit memory, :revise(revision)) == :shared_bytes
  expect block.pointer == 3952
}

test "a gap that ends up lowest counts toward one revision's size, and is padding to the next" {
  var (block, memory) = loaded(256)
  block.revise(edit memory, Revision { remove_tags: [25], assignments: ["A=12345678901"] })
  expect block.pointer == 3968 and not memory.contains("ld.so")
  block.revise(edit memory, Revision {})
  expect block.pointer == 3968
  block.revise(edit memory, Revision { assignments: ["A=123456789012"] })
  expect block.pointer == 3984
}

test "a bad tag or system value is refused before a lack of room, even if it's set again" {
  var (block, memory) = job(160, :bits32)
  long = "x".repeat(100)
  large = Revision { remove: ["KEY"], system: [:platform(long)] }
  with_zero = long + "\0"
  (revision, expected) = each<(Revision, Problem)>(
    (Revision { ..large, remove_tags: [9, 0] }, :reserved_tag(0)),
    (Revision { ..large, system: large.system + [:number(0, 1)] }, :reserved_tag(0)),
    (Revision { ..large, system: large.system + [:number(31, 1)] }, :reserved_tag(31)),
    (Revision { ..large, system: large.system + [:number(1 << 32, 1)] }, :wider_than_word(1 << 32)),
    (Revision { ..large, system: [:number(9, 1 << 32), :number(9, 1)] }, :wider_than_word(9)),
    (Revision { ..large, system: [:platform(with_zero)] }, :zero_byte_in_string),
    (Revision { ..large, system: [:platform("\0"), :platform(long)] }, :zero_byte_in_string),
  )

  expect refusal(edit block, edit memory, :revise(revision)) == expected
  expect refusal(edit block, edit memory, :revise(large)) is :no_room(_)
}

test "a tag that's wider than a word is absent" {
  var (block, memory) = job(word: :bits32)
  before = (memory, block.pointer)
  block.revise(edit memory, Revision { remove_tags: [(1 << 32) + 9, 1 << 32] })
  expect (memory, block.pointer) == before
}

test "bad input is reported before shared bytes, and those before a lack of room" {
  var (block, memory) = ByHand {
    pointer: 4000,
    tables: [1, 4080, 0, 4084, 0, 31, 4084, 0, 0],
    data: concat(["job\0A=1\0", [u8(0); 8]]),
    filler: 0,
  }.opened()

  long = "B={"x".repeat(100)}"
  large = Revision { assignments: [long] }
  tangled = Revision { ..large, remove: ["A"] }
  (revision, expected) = each<(Revision, Problem)>(
    (large, :no_room(Shortage { needed: 208, available: 96 })),
    (tangled, :shared_bytes),
    (Revision { ..tangled, assignments: [long, "X"] }, :not_an_assignment(1)),
    (Revision { ..tangled, remove_tags: [0] }, :reserved_tag(0)),
    (Revision { ..tangled, keep: [""] }, :not_a_pattern(:keep(0))),
  )

  expect refusal(edit block, edit memory, :revise(revision)) == expected
}
