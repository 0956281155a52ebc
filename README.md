# startblock
Builds and revises the block of arguments, environment strings and system values that a new process finds at the top of its stack. The layout is System V's, as on Linux, with little-endian words of 32 or 64 bits. It's drawn at the top of startblock.stet.

Add the package with `stet add DIR local/startblock`, where DIR is this folder.

```stet
import local/startblock { Contents, Stack }

fn main() {
  stack = Stack { word: :bits64, top: 0x7fff_ffff_f000 }
  contents = Contents {
    arguments: ["backup", "-v"],
    environment: ["LANG=C"],
    system: [:number(6, 4096), :platform("x86_64")],
  }

  var memory = List.filled(4096, u8(0))  // The process's bytes that lie just under the top.
  var block = startblock.build(edit memory, stack, contents)
  block.insert_launcher(edit memory, ["nice", "-n", "19"])
  block.set_variables(edit memory, ["LANG=en_GB", "TZ=UTC"])
  Console.print("start with the stack at 0x{block.pointer.hex(1)}")  // 0x7fffffffef40

  for batch in startblock.batches(stack, 160, contents, ["a.log", "b.log", "c.log"]) {
    Console.print("a batch of {batch.size}")  // 2, and then 1
  }
}
```

demo/main.stet is a longer example. Build it with `stet build demo/main.stet -o tmp/demo`.

| Call | What it does |
|-|-|
| `build(edit memory, stack, contents)` | Writes a block at the end of `memory`, whose size is the limit. |
| `size_of(stack, contents)` | Returns the bytes that such a block takes. |
| `open(memory, stack, pointer)` | Checks and takes up an existing block, such as a kernel's. |
| `block.contents(memory)` | Reads a block back, without copying its strings. |
| `block.insert_launcher(edit memory, launcher)` | Puts arguments before the others. With `program:`, it also replaces the old first one, as `#!` does. |
| `block.set_variables(edit memory, assignments)` | Replaces variables, and adds those that are missing. |
| `batches(stack, limit, common, arguments)` | Divides arguments so that each batch fits in `limit` bytes, along with the `common` contents. |

Strings are bytes, so they needn't be UTF-8. To pass a `List<Text>`, write `texts.map(text => text.bytes)`. A call that's refused fails with a `Problem` (block/problem.stet).

Edits work in place, and keep the strings back to back. A launcher moves the tables, and any values under the first argument. `build` puts none there, but Linux puts the random bytes and the platform there. A value of the same length moves nothing, and one of another length shifts what's under it, once, however many variables are set.

**An edit may erase what's just above the tables.** The bytes between them and the lowest stored address are padding, and any edit that succeeds may clear them, even an empty one. Only the arguments, the variables and tags 15, 24, 25 and 31 count as stored addresses, so don't keep data there under another tag.

`program:` frees the old first argument, unless another address leads to any of its bytes or to its closing zero. The C library's loader leaves such a block when it's run by name, with AT_EXECFN at the first argument. The old string is then kept, and counts toward the block's size. The new strings end where it ended, and it lies directly under them, outside a process title.

For 50,000 arguments in 1.9 MB, bench/main.stet measured about 0.4 ms to build, 0.2 ms to batch, and 0.02 to 0.08 ms to set a variable.

A process can point any number of addresses at one long string. `contents` reads at most 4 KB for each, so 262,136 arguments that share a string of 1 MB take about 20 ms. `set_variables` also reads about 4 KB of each variable at most. It reads a longer name only if you assign one of just that length, and then once, however many addresses lead to it.

The strings from such a block overlap, and add up to far more than the block. `build` and `insert_launcher` refuse a list that can't fit without reading it, and `batches` does so for its common contents. But `size_of`, the arguments to batch and the assignments to set have no limit on their total, so each is read in full. Add up a process's string sizes before you pass them there, or copy them.

## What's proved
These hold for both word sizes, and for any bytes in the memory. The claims are in startblock.stet. They're written in terms of block/image.stet, which walks the tables as startup code does. A block is *sound* if its tables end inside the memory, and every stored address leads to a whole string or value between the tables and the top.

- **Alignment.** A block's stack pointer is a multiple of 16, after every call.
- **Building.** `build` makes a sound block that holds just what was given, and writes nothing under it. It succeeds just when the contents can be stored and fit. `build`, `size_of` and `batches` agree on a block's size.
- **Reading.** `open` accepts just the blocks that are sound and aligned. `contents` reads any of those, and returns what the process would find.
- **Editing.** After an edit, the block is sound. It has the launcher or the variables that were asked for, and every other argument, variable and system value is as it was, whatever bytes it shared with the first argument. Apart from padding, its size changes by just that of the strings and their addresses, and a first argument that's shared still counts.
- **Refusing an edit.** An edit of a sound block, with valid strings, is only refused if it doesn't fit, if its new strings would split a value, or if it would replace a variable whose bytes a second address leads to. Values that share bytes elsewhere in the block don't stop it. A launcher or a program that would split a value is always refused. `build` never makes values share bytes, and nor does an edit in a block where none did.
- **A refusal changes nothing.** A build or an edit that's refused, for any reason, leaves the memory and the stack pointer as they were.
- **Moving little.** An edit changes no byte above the highest string that it replaces or adds, and no address that leads there. The function that shifts bytes runs at most once in an edit, and shifts no byte twice. That no other code shifts any isn't proved.
- **Batches.** They have every argument once, in order, and none is empty. Each makes a block that's within the limit, and that would be over it with the next argument. `batches` succeeds just when everything can be stored, the common contents fit, and each argument fits beside them.
- **What's blamed.** The index in `:argument_too_long` or `:not_an_assignment`, and the address in `open`'s `:bad_address`, is one that's really at fault.
- **Size comes first.** If the contents don't fit, `build` checks no string for a zero byte. Nor does `batches`, if its common contents don't fit.
- **No panic.** Given enough heap, every call ends, and only `size_of` can panic, for contents of more than 2^62 bytes.

## What's only tested
- That block/image.stet is the layout that real systems use. A C program is started on an edited 64-bit block, and a 32-bit block from Linux and a 64-bit one from glibc's loader are read and edited.
- The order of the strings in memory, including the place of a first argument that's kept, and the bytes that no address leads to: that the padding, the closing word and whatever an edit frees are zeros, and that another builder's gaps and the rest of a kept argument keep their bytes. Builds and series of edits are compared with plain versions, byte for byte.
- That a string under a change stays put if the changes above it cancel out, as with a value of the same length.
- That `set_variables` always refuses to replace or split shared bytes. Its claims allow it to succeed if all the other values stay as they were.
- Which `Problem` an invalid input or a damaged block gets, and the other numbers in a `Problem`.
- How long a call takes. test/large.stet and test/hostile.stet use sizes at which quadratic work would take minutes.
