// Tests on the block that the C library's loader leaves, where AT_EXECFN is the first argument.

import startblock { Block, Contents, Revision, Shortage, Stack }
import ./blocks { dumped, has_tables, loaded, loaded_random }
import ./calls { refusal }
import ./plain

fn contents_with(arguments: [[u8]], executable: [u8]) -> Contents {
  var random = [u8(0); 16]
  random.copy_from(loaded_random)
  Contents { arguments, environment: ["A=1"], system: [:random(random), :executable(executable)] }
}

test "the old first argument is kept, under the new ones, for an address that leads into it" {
  (address, moved, name) = each((u64(4077), u64(4065), "job"), (u64(4078), u64(4066), "ob"))
  var (block, memory) = loaded(160, executable: address)
  block.insert_launcher(edit memory, ["sh"], program: "/srv/job")
  expect block.pointer == 3936
  expect has_tables(block, memory, [3, 4069, 4072, 4081, 0, 4084, 0, 25, 4043, 31, moved, 0, 0])
  expect block.contents(memory) == contents_with(["sh", "/srv/job", "-v"], name)
  expect memory.ends_with("ld.so\0job\0sh\0/srv/job\0-v\0A=1\0\0\0\0\0\0\0\0\0")
}

test "the string that's kept counts toward the block's size" {
  var (block, memory) = loaded(159)
  shortage = Shortage { needed: 160, available: 159 }
  expect refusal(edit block, edit memory, :run_script(["sh"], "/srv/job")) == :no_room(shortage)
  expect block.pointer == 3952
}

test "the next program frees the first argument, which no longer shares anything" {
  var (block, memory) = loaded(256)
  block.insert_launcher(edit memory, ["sh"], program: "/srv/job")
  block.insert_launcher(edit memory, ["env"], program: "/bin/sh")
  expect block.pointer == 3920
  expect has_tables(block, memory, [4, 4060, 4064, 4072, 4081, 0, 4084, 0, 25, 4034, 31, 4056])
  expect block.contents(memory) == contents_with(["env", "/bin/sh", "/srv/job", "-v"], "job")
}

test "a program of the same length still leaves the old string to AT_EXECFN" {
  var (block, memory) = loaded(256)
  block.insert_launcher(edit memory, [], program: "run")
  expect block.pointer == 3952
  expect has_tables(block, memory, [2, 4077, 4081, 0, 4084, 0, 25, 4051, 31, 4073, 0, 0])
  expect block.contents(memory) == contents_with(["run", "-v"], "job")
}

test "the old first argument is kept with 32-bit words too" {
  var (block, memory) = loaded(256, :bits32)
  block.insert_launcher(edit memory, ["sh"], program: "/srv/job")
  expect block.pointer == 3984
  expect has_tables(block, memory, [3, 4073, 4076, 4085, 0, 4088, 0, 25, 4047, 31, 4069, 0, 0])
  expect block.contents(memory) == contents_with(["sh", "/srv/job", "-v"], "job")
}

test "a program is refused if the random bytes run across the end of the first argument" {
  var (block, memory) = loaded(256, random: 4070)
  expect refusal(edit block, edit memory, :run_script(["sh"], "/srv/job")) == :shared_bytes
  expect block.pointer == 3952
}

test "a variable that AT_EXECFN points to can't be replaced" {
  var (block, memory) = loaded(256, executable: 4084)
  expect refusal(edit block, edit memory, :set(["A=22"])) == :shared_bytes
  expect block.pointer == 3952
}

// What glibc 2.36 left for `./ld.so ./job -v`, on x86-64.
const dump = """
  2 7ffdbcb86fe3 7ffdbcb86fe9 0 7ffdbcb86fec 0
  21 7f74cfc2c000 33 2eb0 10 1f8bfbff 6 1000 11 64 3 7f74cfc21040 4 38 5 d 7 0 8 0 9 7f74cfc220a0
  b 0 c 0 d 0 e 0 17 0 19 7ffdbcb86fb9 1a 2 1f 7ffdbcb86fe3 f 7ffdbcb86fc9 1b 1c 1c 20 0 0
  0 7b3de383580eca00 07b3c5a1e2e098b4 0034365f363878ab 0 2e646c2f2e000000 626f6a2f2e006f73
  00313d4100762d00 006f732e646c2f2e 0
  """

fn real_block() -> (Block, List<u8>) {
  dumped(Stack { word: :bits64, top: 0x7ffd_bcb8_7000 }, 0x7ffd_bcb8_6e10, dump, 4096)
}

test "a real loader's block takes an interpreter, and AT_EXECFN still names the old path" {
  var (block, memory) = real_block()
  original = copy memory
  before = block.contents(original)
  expect before.arguments == ["./job", "-v"] and before.system.has(:executable("./job"))

  block.insert_launcher(edit memory, ["/bin/sh", "-e"], program: "/srv/job")
  arguments: List<[u8]> = ["/bin/sh", "-e", "/srv/job", "-v"]
  expect block.contents(memory) == Contents { ..before, arguments }
  expect memory.contains("./ld.so\0./job\0/bin/sh\0-e\0/srv/job\0-v\0A=1\0./ld.so\0")
}

test "a real loader's block takes a new AT_EXECFN, and its first argument stays" {
  var (block, memory) = real_block()
  original = copy memory
  revision = Revision { remove: ["*"], system: [:number(23, 1), :executable("/srv/job")] }
  expected = plain.revised(block.contents(original), revision)

  block.revise(edit memory, revision)
  expect block.contents(memory) == expected
  expect memory.ends_with(concat([[u8(0); 8], "./job\0-v\0/srv/job\0", [u8(0); 16]]))
  expect not memory.contains("ld.so")
}
