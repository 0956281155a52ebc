# startblock
A new process finds its arguments, environment variables and system values (the auxiliary vector) in a block at the top of its stack. This package lets a container runtime or an emulator build that block, edit it in place, and divide a long list of arguments into batches that each fit in one. The layout is Linux's, with little-endian words of 32 or 64 bits, and it's drawn at the top of startblock.stet.

## An example
Add the package with `stet add DIR local/startblock`, where DIR is this folder. This program then builds a block, edits it, and batches some files:

```stet
import local/startblock { Block, Contents, Revision, Stack }

fn main() {
  stack = Stack { word: :bits64, top: 0x7fff_ffff_f000 }
  contents = Contents {
    arguments: ["tar", "-r"],
    environment: ["LANG=C", "LD_DEBUG=all"],
    system: [:number(6, 4096)],  // AT_PAGESZ
  }

  // These are the process's bytes that lie just under the top.
  var memory = List.filled(256, u8(0))
  var block = startblock.build(edit memory, stack, contents)
  show(block, memory)

  block.insert_launcher(edit memory, ["nice"])
  block.set_variables(edit memory, ["LANG=en_GB"])
  block.revise(edit memory, Revision { remove: ["LD_*"], system: [:number(23, 1)] })  // AT_SECURE
  show(block, memory)

  files: List<[u8]> = ["a.log", "b.log", "c.log", "d.log", "e.log"]
  for batch in startblock.numbered_batches(stack, 176, contents, files, "BATCH") {
    memory.fill(0)  // Otherwise this process could find the last one's strings.
    show(startblock.build(edit memory, stack, batch.contents()), memory)
  }
}

fn show(block: Block, memory: [u8]) {
  found = block.contents(memory)
  line = (found.environment + found.arguments).map(string => string.utf8_lossy()).join(" ")
  Console.print("0x{block.pointer.hex(1)} {line}")
}
```
```text
0x7fffffffef80 LANG=C LD_DEBUG=all tar -r
0x7fffffffef70 LANG=en_GB nice tar -r
0x7fffffffef50 LANG=C LD_DEBUG=all BATCH=1/3 tar -r a.log b.log
0x7fffffffef50 LANG=C LD_DEBUG=all BATCH=2/3 tar -r c.log d.log
0x7fffffffef60 LANG=C LD_DEBUG=all BATCH=3/3 tar -r e.log
```

Strings are bytes, so they needn't be UTF-8. To pass a `List<Text>`, write `texts.map(text => text.bytes)`. A call that's refused changes nothing, and fails with a `Problem`, whose cases are explained in block/problem.stet. demo/main.stet is another example, and NOTES.md has the rules for special cases.

## Building and reading
`build(edit memory, stack, contents)` writes a block at the end of `memory`, whose size is the most that the block may take. Start the process with `block.pointer` in its stack register. `size_of(stack, contents)` says how many bytes a block would need.

`open(memory, stack, pointer)` checks and takes up a block that already exists, such as a kernel's. `block.contents(memory)` reads a block back, without copying its strings.

## Editing
Each edit works in place, repairs the stored addresses, and updates `block.pointer`.

- `block.insert_launcher(edit memory, launcher)` puts arguments before the others. With `program: path`, it also replaces the old first argument, as `#!` does.
- `block.set_variables(edit memory, assignments)` replaces variables, and adds those that are missing.
- `block.revise(edit memory, revision)` removes and sets variables and system values, and leaves no trace of the old ones in the block. Use it for secrets.

A `Revision` has five lists, which are all optional. It removes the variables that match a pattern in `remove` and none in `keep`, and the system values whose tags are in `remove_tags`. It then sets the variables in `assignments` and the values in `system`. A pattern is a whole name, or a prefix and then `*`.

## Batching
`batches(stack, limit, common, arguments)` divides the arguments so that each batch fits in `limit` bytes, along with the `common` contents. `numbered_batches` also sets a variable in each batch, as in `BATCH=2/3`. There `batch.contents()` is all that its process gets, and `batch.arguments` is just the batch's own.

`batches` reads the arguments in one pass. `numbered_batches` starts again whenever the total needs another digit, so it makes up to one pass for each digit.

## What to watch for
- **Memory that's used again keeps an older block's strings under the new pointer.** Neither `build` nor a revision clears them, so clear the memory yourself, as the example's loop over batches does.
- **An edit can take many times its block's size in heap.** In a block of 7 MB that held a million copies of `A=`, setting `A` took about 120 MB, and removing `*` took about 130 MB.
- **Only the arguments, the variables and tags 15, 24, 25 and 31 count as stored addresses.** An address under any other tag is never checked or repaired, and an edit may erase the bytes that it leads to.
- **A block whose system values may be hidden can't be edited.** That happens after `unsetenv`, or through an old stack pointer, and the edit is refused with `:broken_tables`. Damage that still reads as system values, as `environ[0] = NULL` can leave, isn't noticed, and an edit may then erase the real ones.
- **Strings from a process's block may overlap, and add up to far more than the block.** `size_of` reads all of its strings, and so do batching and setting, so add up their sizes before you pass them there.

For 50,000 arguments in 1.9 MB, bench/main.stet measured under 0.5 ms to build, batch or set a variable, and about 2 ms for a revision.

## What's proved
These hold for both word sizes, and for any bytes in the memory. The exact claims are in startblock.stet. A block is *sound* if its tables end inside the memory, and every stored address leads to a whole value between the tables and the top.

- The stack pointer is always a multiple of 16.
- `build` succeeds just when the contents can be stored and fit. It makes a sound block that holds just what was given, and has the size that `size_of` gives.
- `open` accepts just the blocks that are sound and aligned, and `contents` returns what the process would find.
- After an edit, the block is sound, it holds what was asked for, and everything else reads as it did.
- A build or an edit that's refused changes nothing. An edit of a sound block, with valid input, is only refused if it doesn't fit, if it would disturb bytes that values share, or if system values may be hidden, and in that last case it always is.
- An edit changes no byte above the highest value that it removes, replaces or adds, except that a revision clears those that are in no value. The function that shifts bytes shifts none twice.
- After a revision, each byte from the lower of the old and new pointers up is a zero, or part of the new tables or of a value that the block holds.
- Batches have every argument once, in order. Each fits the limit, and has no room for the next argument.
- Numbered batches also have the right numbers and the common contents. They're as few as possible, and a valid list isn't refused if there's any way to divide it.
- An assignment or a pattern that an edit blames is really at fault, and so is an address that `open` blames, or an argument that `batches` does. `numbered_batches` blames the first that wouldn't fit in a batch numbered `1/1`, if there is one.
- `build` and `batches` refuse contents that don't fit before they check any string for a zero byte.
- Given enough heap, every call ends, and only `size_of` can panic, for contents of more than 2^62 bytes.

## What's only tested
- Tests show that the layout in the claims is the one that real systems use. They start a C program on an edited block, and edit blocks from Linux and from glibc's loader. They also show that `unsetenv` leaves a block that's refused.
- The order of the values in memory, and the bytes that are in no value, are compared with slow, plain versions, apart from what's proved of a revision.
- Tests check that a string stays put if the changes above it cancel out, and that `set_variables` always refuses to replace or split shared bytes.
- Tests check which `Problem` an invalid input or a damaged block gets, the sizes in it, and which argument is blamed when only the longer numbers leave too little room.
- The scripts in test/ check speed, with sizes at which quadratic work would take minutes. Heap use was only measured by hand.
