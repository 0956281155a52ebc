// Tests on a block that Linux built for a 32-bit process. Unlike this package, it puts some system
// values under the arguments, with a gap above them.

import startblock { Block, Revision, Stack }
import ./blocks { dumped }
import ./plain

const dump = """
  00000003 ffffdfd7 ffffdfde ffffdfe2 00000000 ffffdfe6 ffffdfea 00000000
  00000020 f7ffcd20 00000021 f7ffb000 00000033 00002eb0 00000010 1f8bfbff
  00000006 00001000 00000011 00000064 00000003 08048034 00000004 00000020
  00000005 00000005 00000007 00000000 00000008 00000000 00000009 08049000
  0000000b 00000000 0000000c 00000000 0000000d 00000000 0000000e 00000000
  00000017 00000000 00000019 ffffdfbb 0000001a 00000002 0000001f ffffdff1
  0000000f ffffdfcb 0000001b 0000001c 0000001c 00000020 00000000 00000000
  00000000 00000000 b4000000 79a3f850 e55aa2d7 58821278 69702b09 00363836
  00000000 2e000000 6d75642f 6e6f0070 77740065 3d41006f 414c0031 433d474e
  642f2e00 00706d75 00000000 00000000
  """

fn kernel_block(spare: Int) -> (Block, List<u8>) {
  dumped(Stack { word: :bits32, top: 0xffff_e000 }, 0xffff_ded0, dump, spare)
}

test "the kernel's block can be read" {
  (block, memory) = kernel_block(0)
  found = block.contents(memory)
  expect found.arguments == ["./dump", "one", "two"] and found.environment == ["A=1", "LANG=C"]
  expect found.system.size == 23 and found.system[4] == :number(6, 4096)
  expect found.system[17] is :random(bytes) and bytes[0] == 0xb4 and bytes[15] == 0x70
  expect found.system[19] == :executable("./dump") and found.system[20] == :platform("i686")
}

test "the kernel's block can be edited, and its strings stay back to back" {
  var (block, memory) = kernel_block(100)
  original = copy memory
  before = block.contents(original)
  block.insert_launcher(edit memory, ["sh"], program: "script")
  block.set_variables(edit memory, ["A=123", "NEW=yes"])
  expect block.contents(memory)
    == plain.with_variables(plain.with_launcher(before, ["sh"], "script"), ["A=123", "NEW=yes"])

  expect memory.contains("sh\0script\0one\0two\0A=123\0LANG=C\0NEW=yes\0./dump\0")
}

test "a value of the same length changes no other byte" {
  var (block, memory) = kernel_block(0)
  expected = memory.replace("A=1", "A=2")
  block.set_variables(edit memory, ["A=2"])
  expect memory == expected
}

test "a launcher shifts the system values that lie under the arguments" {
  var (block, memory) = kernel_block(100)
  original = copy memory
  block.insert_launcher(edit memory, ["sh"])
  expect memory.find_bytes("i686") is some(at) and original.find_bytes("i686") == at + 3
  expect memory.find_bytes("./dump\0one") == original.find_bytes("./dump\0one")
}

test "the kernel's block can be prepared for a privileged process" {
  var (block, memory) = kernel_block(100)
  original = copy memory
  before = block.contents(original)
  revision = Revision {
    remove: ["LANG"],
    system: [:number(23, 1), :number(9, 0x804_a000), :executable("/bin/su"), :random([1; 16])],
  }

  block.revise(edit memory, revision)
  expect block.contents(memory) == plain.revised(before, revision)
  expect memory.ends_with("./dump\0one\0two\0A=1\0/bin/su\0\0\0\0\0\0\0\0\0")
  expect not memory.contains("LANG") and not memory.has(0xb4)
}
