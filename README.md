# startblock
Builds and revises the block of arguments, environment strings and system values that a new process finds at the top of its stack. The layout is System V's, as on Linux, with little-endian words of 32 or 64 bits. It's drawn at the top of startblock.stet.

Add the package with `stet add DIR local/startblock`, where DIR is this folder.

```stet
import local/startblock { Contents, Stack }

fn main() {
  stack = Stack { word: :bits64, top: 0x7fff_ffff_f000 }
  contents = Contents {
    arguments: ["backup", "-v"],
    environment: ["LANG=C"],
    system: [:number(6, 4096), :platform("x86_64")],
  }

  var memory = List.filled(4096, u8(0))  // The process's bytes that lie just under the top.
  var block = startblock.build(edit memory, stack, contents)
  block.insert_launcher(edit memory, ["nice", "-n", "19"])
  block.set_variables(edit memory, ["LANG=en_GB", "TZ=UTC"])
  Console.print("start with the stack at 0x{block.pointer.hex(1)}")  // 0x7fffffffef40

  for batch in startblock.batches(stack, 160, contents, ["a.log", "b.log", "c.log"]) {
    Console.print("a batch of {batch.size}")  // 2, and then 1
  }
}
```

demo/main.stet is a longer example. Build it with `stet build demo/main.stet -o tmp/demo`.

| Call | What it does |
|-|-|
| `build(edit memory, stack, contents)` | Writes a block at the end of `memory`, whose size is the limit. |
| `size_of(stack, contents)` | Returns the bytes that such a block takes. |
| `open(memory, stack, pointer)` | Checks and takes up an existing block, such as a kernel's. |
| `block.contents(memory)` | Reads a block back, without copying its strings. |
| `block.insert_launcher(edit memory, launcher)` | Puts arguments before the others. With `program:`, it also replaces the old first one, as `#!` does. |
| `block.set_variables(edit memory, assignments)` | Replaces variables, and adds those that are missing. |
| `batches(stack, limit, common, arguments)` | Divides arguments so that each batch fits in `limit` bytes, along with the `common` contents. |

Strings are bytes, so they needn't be UTF-8. To pass a `List<Text>`, write `texts.map(text => text.bytes)`. A call that's refused fails with a `Problem` (block/problem.stet).

Edits work in place, and keep the strings back to back. A launcher moves only the tables. A value of the same length moves nothing, and one of another length shifts what's under it, once, however many variables are set.

For 50,000 arguments in 1.9 MB, bench/main.stet measured about 0.4 ms to build, 0.2 ms to batch, and 0.02 to 0.08 ms to set a variable.

## What's proved
- A block's stack pointer is a multiple of 16, after every call.
- A build or an edit that's refused, for any reason, leaves the memory and the stack pointer as they were.
- The batches that are returned have every argument once, in order, and none is empty. Each makes a block that's within the limit, and that would be over it with the next argument.
- `build`, `size_of` and `batches` agree on a block's size. `build` writes nothing under the block. It and `batches` report a lack of room only if the block would be too large.

## What's only tested
- The bytes of a block: that it holds what was given, and that every stored address points inside it. Builds and series of edits are compared with a plain version. A C program is also started on an edited block, and a block from Linux is read and edited.
- That an edit is refused just when it doesn't fit, and how little it moves.
- The other reasons for a refusal, such as a zero byte in a string.
- That a damaged block can't cause a panic. Each read and edit first checks the block's tables and addresses, and indexes and sums that aren't proved are checked at run time.
