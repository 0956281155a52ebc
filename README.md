# startblock
Builds and revises the block of arguments, environment strings and system values that a new process finds at the top of its stack. The layout is System V's, as on Linux, with little-endian words of 32 or 64 bits. It's drawn at the top of startblock.stet.

Add the package with `stet add DIR local/startblock`, where DIR is this folder.

```stet
import local/startblock { Contents, Stack }

fn main() {
  stack = Stack { word: :bits64, top: 0x7fff_ffff_f000 }
  contents = Contents {
    arguments: ["backup", "-v"],
    environment: ["LANG=C"],
    system: [:number(6, 4096), :platform("x86_64")],
  }

  var memory = List.filled(4096, u8(0))  // The process's bytes that lie just under the top.
  var block = startblock.build(edit memory, stack, contents)
  block.insert_launcher(edit memory, ["nice", "-n", "19"])
  block.set_variables(edit memory, ["LANG=en_GB", "TZ=UTC"])
  Console.print("start with the stack at 0x{block.pointer.hex(1)}")  // 0x7fffffffef40

  for batch in startblock.batches(stack, 160, contents, ["a.log", "b.log", "c.log"]) {
    Console.print("a batch of {batch.size}")  // 2, and then 1
  }
}
```

demo/main.stet is a longer example. Build it with `stet build demo/main.stet -o tmp/demo`.

| Call | What it does |
|-|-|
| `build(edit memory, stack, contents)` | Writes a block at the end of `memory`, whose size is the limit. |
| `size_of(stack, contents)` | Returns the bytes that such a block takes. |
| `open(memory, stack, pointer)` | Checks and takes up an existing block, such as a kernel's. |
| `block.contents(memory)` | Reads a block back, without copying its strings. |
| `block.insert_launcher(edit memory, launcher)` | Puts arguments before the others. With `program:`, it also replaces the old first one, as `#!` does. |
| `block.set_variables(edit memory, assignments)` | Replaces variables, and adds those that are missing. |
| `block.revise(edit memory, revision)` | Removes and sets variables and system values, in one edit that leaves no trace of the old ones. |
| `batches(stack, limit, common, arguments)` | Divides arguments so that each batch fits in `limit` bytes, along with the `common` contents. |
| `numbered_batches(stack, limit, common, arguments, name)` | Divides them too, and sets a variable in each batch to its number, as in `BATCH=2/3`. |

Strings are bytes, so they needn't be UTF-8. To pass a `List<Text>`, write `texts.map(text => text.bytes)`. A call that's refused fails with a `Problem` (block/problem.stet).

Edits work in place, and keep the strings back to back. A launcher moves the tables, and any values under the first argument. `build` puts none there, but Linux puts the random bytes and the platform there. A value of the same length moves nothing, and one of another length shifts what's under it, once, however many variables are set.

**An edit may erase what's just above the tables.** The bytes between them and the lowest stored address are padding, and any edit that succeeds may clear them, even an empty one. Only the arguments, the variables and tags 15, 24, 25 and 31 count as stored addresses, so don't keep data there under another tag. A revision also clears every other byte above the tables that no stored address leads to.

**A block whose system values may be hidden can't be edited.** After `unsetenv`, or through an old stack pointer, a block can read as having none. If it does, every byte from the end of its variables' table up to its lowest stored address, or up to the top if there's none, must be zero. Otherwise each edit is refused with `:broken_tables`, though `open` and `contents` still work. Damage that still reads as system values, as `environ[0] = NULL` can leave, isn't noticed, and an edit may then erase the real ones.

`program:` frees the old first argument, unless another address leads to any of its bytes or to its closing zero. The C library's loader leaves such a block when it's run by name, with AT_EXECFN at the first argument. The old string is then kept, and counts toward the block's size. The new strings end where it ended, and it lies directly under them, outside a process title.

For 50,000 arguments in 1.9 MB, bench/main.stet measured about 0.4 ms to build, 0.2 ms to batch (0.3 ms with numbers), 0.02 to 0.08 ms to set a variable, and 1.7 ms for a revision that sets AT_EXECFN.

A process can point any number of addresses at one long string. `contents` reads at most 4 KB for each, so 262,136 arguments that share a string of 1 MB take about 20 ms. `set_variables` also reads about 4 KB of each variable at most. It reads a longer name only if you assign one of just that length, and then once, however many addresses lead to it.

The strings from such a block overlap, and add up to far more than the block. `build` and `insert_launcher` refuse a list that can't fit without reading it, and `batches` does so for its common contents. But `size_of`, the arguments to batch and the assignments to set have no limit on their total, so each is read in full. Add up a process's string sizes before you pass them there, or copy them.

## Numbered batches
This builds a block for each batch, and tells its process which one it is:

```stet
import local/startblock { Contents, Stack }

fn main() {
  stack = Stack { word: :bits64, top: 0x7fff_ffff_f000 }
  common = Contents { arguments: ["tar", "-r"], environment: ["LANG=C"] }
  files: List<[u8]> = ["a.log", "b.log", "c.log", "d.log", "e.log"]

  var memory = List.filled(144, u8(0))
  for batch in startblock.numbered_batches(stack, memory.size, common, files, "BATCH") {
    block = startblock.build(edit memory, stack, batch.contents())
    found = block.contents(memory)
    Console.print((found.environment + found.arguments).map(each => each.utf8_lossy()).join(" "))
  }
}
```
```text
LANG=C BATCH=1/3 tar -r a.log b.log
LANG=C BATCH=2/3 tar -r c.log d.log
LANG=C BATCH=3/3 tar -r e.log
```

`batch.contents()` is the whole contents, and `batch.arguments` is just the batch's own. Each batch holds its own `NAME=2/3`, and borrows the rest. The variable replaces every common one of its name, in its place, or else goes last. It counts toward the limit, so there may be more batches than `batches` would make. A name that's empty or has `=` is refused with `:not_a_name`.

The arguments are read at most once for each digit of the total. Making a million batches takes about 0.1 s. If the common contents can't fit, only the start of each variable is read, to compare it with the name.

## Revisions
This prepares a privileged process:

```stet
import local/startblock { Block, Revision }

fn prepare(edit block: Block, edit memory: [u8], entry: u64, path: [u8], random: [u8; 16]) {
  block.revise(edit memory, Revision {
    remove: ["LD_*", "GLIBC_TUNABLES", "RUNTIME_*"],
    keep: ["RUNTIME_VERSION"],
    assignments: ["PATH=/usr/bin"],
    remove_tags: [2],  // AT_EXECFD
    system: [
      :number(23, 1),     // AT_SECURE
      :number(9, entry),  // AT_ENTRY
      :executable(path),
      :random(random),
    ],
  })
}
```

Each list is optional. A pattern is a whole name, or a prefix and then `*`, so `remove: ["*"]` leaves only what `keep` matches. One with a `*` anywhere else, such as `*_TOKEN`, is refused with `:not_a_pattern`. A revised block reads as if the removals came first and the settings second, and only that result has to fit. NOTES.md has the exact rules.

**A revision leaves nothing above the tables but zeros and the values that the block now holds,** even if it's empty. So it erases another builder's gaps, the rest of a string that `strtok` has cut, and a shared system value's old bytes, unless a value that stays has them too. They all still count toward the block's size. A copy under the old stack pointer may stay. A variable that shares its bytes can't be removed, and the revision is refused with `:shared_bytes`.

Every revision takes time in proportion to the block's size, and a byte of heap for each byte above the tables. Matching takes time in proportion to the patterns and to the bytes from the lowest variable up, however the variables overlap. Removing 100,000 of 200,000 variables by name takes about 0.1 s. A revision's strings are all read in full, and each byte of a pattern takes some tens of bytes of heap. Naming tag 15, 24, 25 or 31 also reads up to 4 KB for each address.

## What's proved
These hold for both word sizes, and for any bytes in the memory. The claims are in startblock.stet. They're written in terms of block/image.stet, which walks the tables as startup code does.

A block is *sound* if its tables end inside the memory, and every stored address leads to a whole string or value between the tables and the top. The stored addresses are the arguments, the variables and tags 15, 24, 25 and 31. An address under any other tag is just a number, which is never checked or repaired. A *gap* is bytes above the lowest stored address that no address leads to, as another builder may leave.

- **Alignment.** A block's stack pointer is a multiple of 16, after every call.
- **Building.** `build` makes a sound block that holds just what was given, and writes nothing under it. It succeeds just when the contents can be stored and fit. `build`, `size_of` and `batches` agree on a block's size.
- **Reading.** `open` accepts just the blocks that are sound and aligned. `contents` reads any of those, and returns what the process would find.
- **Editing.** After `insert_launcher` or `set_variables`, the block is sound. It has the launcher or the variables that were asked for, and every other argument, variable and system value is as it was, whatever bytes it shared with the first argument. Apart from padding, its size changes by just that of the strings and their addresses, and a first argument that's shared still counts.
- **Revising.** After a revision, the block is sound, and reads as if the removals came first and the settings second. Everything else reads as it did, in the same order. Apart from padding, its size changes by just that of the values and their words, and a shared system value's old bytes still count.
- **No trace.** After any revision, each byte from the lower of the two stack pointers up is a zero, or part of the new tables or of a value that the block now holds. No edit changes the memory under both stack pointers, so a copy of a secret there stays.
- **Hidden system values.** If a sound block reads as having no system values, and has anything but zeros between its variables' table and its lowest stored address, or the top if there's none, every edit is refused with `:broken_tables`, whatever its input. That `unsetenv` leaves such a block is only tested.
- **Refusing an edit.** An edit of a sound block, with valid input, is only refused if it may hide system values, or for one of three other reasons: it doesn't fit, its new strings would split a value, or it would replace or remove a variable whose bytes a second address leads to. Gaps count toward what has to fit. Values that share bytes elsewhere in the block don't stop it. A revision is always refused for any of the three, and a launcher for either of the first two. A revision's invalid input is always refused, and never reported as a lack of room. `build` never makes values share bytes, and nor does an edit in a block where none did.
- **A refusal changes nothing.** A build or an edit that's refused, for any reason, leaves the memory and the stack pointer as they were.
- **Moving little.** An edit changes no byte above the highest value that it removes, replaces or adds, except that a revision clears those that are in no value. `insert_launcher` and `set_variables` change no address that leads there, which is only tested for a revision. The function that shifts bytes runs at most once in an edit, and shifts no byte twice. That no other code shifts any isn't proved.
- **Batches.** They have every argument once, in order, and none is empty. Each makes a block that's within the limit, and that would be over it with the next argument. `batches` succeeds just when everything can be stored, the common contents fit, and each argument fits beside them.
- **Numbered batches.** They too have every argument once, in order, and none is empty. Each has the common arguments and then its own, the common system values, and the variables that `set_variables` would leave after assigning its number, counted from 1, and the true total. `build` accepts each within the limit, and it would be over the limit with the next argument. A valid list isn't refused if there's any way to make numbered batches of it, and no way makes fewer. A bad name is always refused, and never reported as a lack of room.
- **What's blamed.** The index in `:not_an_assignment`, `:not_a_pattern` or `batches`' `:argument_too_long`, and the address in `open`'s `:bad_address`, is one that's really at fault. `numbered_batches` blames the first argument that wouldn't fit by itself in a batch numbered `1/1`. If there's none, it blames one that only lacks room for longer numbers. It's then only proved that the argument wouldn't fit if every argument had a batch of its own.
- **Size comes first.** If the contents don't fit, `build` checks no string for a zero byte. Nor does `batches`, if its common contents don't fit. When `numbered_batches` is refused with `:no_room`, it hasn't checked the common contents.
- **No panic.** Given enough heap, every call ends, and only `size_of` can panic, for contents of more than 2^62 bytes.

## What's only tested
- That block/image.stet is the layout that real systems use. A C program is started on an edited 64-bit block, and a 32-bit block from Linux and a 64-bit one from glibc's loader are read and edited.
- The order of the values in memory, including the place of a first argument that's kept and of a system value's new bytes, and the bytes that no address leads to: that the padding, the closing word and whatever an edit frees are zeros (beyond what's said of a revision above), and that the other two edits keep the bytes of a gap and of the rest of a kept argument. Builds and series of edits are compared with plain versions, byte for byte.
- That a string under a change stays put if the changes above it cancel out, as with a value of the same length, and that setting numbers that are already present moves nothing.
- That `set_variables` always refuses to replace or split shared bytes. Its claims allow it to succeed if all the other values stay as they were.
- Which argument is blamed when a list can't be numbered though each would fit in a batch numbered `1/1`, and that a zero byte is refused in a common variable that the number replaces.
- Which `Problem` an invalid input or a damaged block gets, and the other numbers in a `Problem`.
- How long a call takes. test/large.stet and the three test/hostile scripts use sizes at which quadratic work would take minutes.
