// Revises large blocks that a process has arranged to be slow. Each call takes a fraction of a
// second, and would take minutes if it read a long string or pattern once for each address.

import startblock { Contents, Revision, SystemValue, build, open, size_of }
import ./common { copies, long_size, promptly, stack }

const count = 1_000_000

fn main() {
  for stride in [0, 1, -1] {
    promptly("patterns, with variables {stride} apart", () => match_in_one_long_string(stride))
    promptly("system values {stride} apart", () => revise_in_one_long_string(stride))
  }

  promptly("copies of a tag", () => set_many_entries())
}

// Each variable nearly matches long patterns, or matches them and is kept by another.
fn match_in_one_long_string(stride: Int) {
  long = "x".repeat(long_size)
  contents = Contents { arguments: [long], environment: copies("", count) }
  var memory = List.filled(size_of(stack, contents), u8(0))
  var block = build(edit memory, stack, contents)
  middle = Int(memory.load_le32(4)) + long_size / 2
  for index in 0..count {
    memory.store_le32(4 * (3 + index), u32(middle + stride * index))
  }

  before = copy memory
  front = "x".repeat(long_size / 8)
  (prefix, near_prefix, near_name) = ("{front}*", "{front}y*", "y{front}")
  steps = List.filled_by(2000, size => "{"x".repeat(size)}z*")
  var near: List<[u8]> = [near_prefix, near_name]
  near += steps.map(step => step.bytes)
  block.revise(edit memory, Revision { remove: near })
  block.revise(edit memory, Revision { remove: ["*"], keep: [prefix] })
  if memory.last_items(long_size) != before.last_items(long_size) or block.size() != memory.size {
    panic("no variable should have been removed")
  }

  block.revise(edit memory, Revision { remove: [prefix] }) catch :shared_bytes { return }
  panic("the revision should have been refused")
}

// Every entry has the same tag, and shares the argument's bytes.
fn revise_in_one_long_string(stride: Int) {
  long = "x".repeat(long_size)
  contents = Contents {
    arguments: [long],
    system: copies("", count).map(name => SystemValue.platform(name)),
  }

  var memory = List.filled(size_of(stack, contents) + 2 * count, u8(0))
  var block = build(edit memory, stack, contents)
  tables = memory.size - block.size()
  middle = Int(memory.load_le32(tables + 4)) + long_size / 2
  for index in 0..count {
    memory.store_le32(tables + 4 * (5 + 2 * index), u32(middle + stride * index))
  }

  var removed = copy memory
  var other = open(removed, stack, block.pointer)
  other.revise(edit removed, Revision { remove_tags: [15] })
  if other.contents(removed) != Contents { arguments: [long] } { panic("an entry is left") }

  block.revise(edit memory, Revision { system: [:platform("a")] })
  found = block.contents(memory)
  if found.arguments != contents.arguments
      or found.system.count(value => value == :platform("a")) != count {
    panic("an entry wasn't replaced")
  }
}

fn set_many_entries() {
  contents = Contents { system: copies("", count).map(name => SystemValue.platform(name)) }
  var memory = List.filled(size_of(stack, contents), u8(0))
  var block = build(edit memory, stack, contents)
  long = "x".repeat(long_size)
  block.revise(edit memory, Revision { system: [:platform(long)] }) catch :no_room(_) { return }
  panic("the revision should have been refused")
}
