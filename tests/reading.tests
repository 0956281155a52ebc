import startblock { Contents, Stack, Word, build, open, size_of }
import ./blocks { ByHand }
import ./samples { AnyContents, AnyStack, littered, typical }

test "a block reads back as it was built" (place: AnyStack, sample: AnyContents, spare: u8) {
  stack = place.stack()
  var memory = littered(size_of(stack, sample.contents()) + spare)
  built = build(edit memory, stack, sample.contents())
  expect open(memory, stack, built.pointer).contents(memory) == sample.contents()
}

const small = Stack { word: :bits32, top: 0x140 }

// Returns the 64 bytes from address 0x100, with the tables at the bottom and the data at the top.
fn small_memory(tables: [u64], data: [u8]) -> List<u8> {
  ByHand { stack: small, pointer: 0x100, tables, data }.memory()
}

test "strings can be in any order, and can share their bytes" {
  memory = small_memory([2, 0x13d, 0x134, 0, 0, 31, 0x138, 0, 0], "-la\0/bin/ls\0")
  expect open(memory, small, 0x100).contents(memory)
    == Contents { arguments: ["ls", "-la"], system: [:executable("/bin/ls")] }
}

test "a stack pointer that's misaligned or outside the memory is refused" {
  memory = List.filled(64, u8(0))
  expect open(memory, small, each(0x104, 0xf0, 0x150)) fails :bad_stack_pointer
}

test "tables that don't end are refused" {
  unended: List<List<u64>> = [[0xffff_ffff], [15], [1, 0x13f], [0, 0], [0, 0, 0], [0, 0, 0, 6, 0]]
  for tables in unended {
    expect open(small_memory(tables, ""), small, 0x100) fails :broken_tables
  }

  expect open(littered(64), small, 0x140) fails :broken_tables
}

test "an address that isn't inside the data is refused" {
  address = u64(each(0x20, 0x100, 0x117, 0x140, 0xffff_ffff))
  places: List<List<u64>> = [
    [1, address, 0, 0, 0, 0],
    [0, 0, address, 0, 0, 0],
    [1, 0x13f, 0, 0, each(15, 24, 25, 31), address, 0, 0],
  ]

  for tables in places {
    expect open(small_memory(tables, "\0"), small, 0x100) fails :bad_address(_)
  }
}

test "a value that runs past the top is refused" {
  expect open(small_memory([1, 0x13e, 0, 0, 0, 0], "ab"), small, 0x100) fails :bad_address(0x13e)
  expect open(small_memory([0, 0, 0, 25, 0x131, 0, 0], ""), small, 0x100) fails :bad_address(0x131)
  expect open(small_memory([0, 0, 0, 25, 0x130, 0, 0], ""), small, 0x100) succeeds
}
