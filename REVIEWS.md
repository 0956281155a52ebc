# Reviews

## 2027-01-08, at 433e692
**No bug was found.**

### What was tried
- A built caller was compared, byte for byte, with a separate model written from NOTES.md. It made 180,000 launchers, assignments and revisions, in series of six, on built, shuffled and overlapping blocks. They had both word sizes, unaligned and highest tops, little or no spare room, and names of about 4 KB. Every result and refusal agreed, and an edited block that `build` had made always equaled a fresh build.
- 5,000 lists were numbered and built, with totals of one to four digits, repeated names and tight limits. They all agreed too.
- Blocks were dumped from a real process and edited: Linux's, the C library's loader's, and those left by `unsetenv` and `setenv`.
- Times grew about in proportion up to a block of 40 MB, with 1.6 million arguments and as many variables, where no edit took much over 2 s. Two million overlapping variables that nearly match a batch's name of 4 KB took 0.5 s, and assigning 2,000 long names against a million overlapping variables took 1.1 s. Keys chosen to collide in a hash table weren't tried.
- README's examples compile when the package is added as it says, and print what it shows.

### Gaps for the owner to decide
README.md or NOTES.md allows each of these, but each could hurt a user. The worst is first.

1. **After a process calls `unsetenv`, any edit erases its system values.** Start a C program with `HOME=/h`, `TOKEN=hunter2` and `LANG=C`, and let it unset `TOKEN`. The C library leaves two zeros after the variables, and the second reads as the end of the system values. `open` accepts the block, with none of its 22 system values. `set_variables` with an empty list then succeeds, and clears the real entries, the random bytes and the platform as padding. Should a block be refused if it seems to have no system values, and its padding isn't zeros?
2. **A secret in a gap outlives `remove: ["*"]`.** In that same block, `TOKEN=hunter2` is still there after the revision succeeds. So is `--library-path /secret/lib`, in the block that the C library's loader leaves when it's given that option. Should a revision be able to clear the gaps?
3. **Numbered batches can blame an argument that isn't the trouble.** With 32-bit words, a top of 4096, a limit of 48, no common contents and the name `N`, nine arguments of `123456789` make nine batches. Add a tenth of 500 `x`, and the call fails with "the argument at index 0 doesn't fit in a batch by itself". A caller that skips the blamed argument and tries again drops a good one. Should an argument that can't fit beside any numbers be blamed first?
4. **Two system values that share bytes leave them behind, even if both are removed.** Point tags 15 and 24 at one string, `secret`, and remove both tags. The revision succeeds, and `secret` is still in the block, though no address needs it. Should it be erased?
5. **A process can make a variable impossible to remove.** Point tag 31 at the `/x` in `LD_PRELOAD=/x`. Removing `LD_*` is refused with `:shared_bytes`, even if tag 31 is removed too. The refusal is clear, but the runtime then has to build a new block. Should a value that's also being removed still count?
6. **An address under any other tag goes stale without warning.** Give tag 26 the address of the variable `A=1`, and then set `B=22`. The variable moves from 4084 to 4079, and the tag still says 4084. Should a caller be able to name more tags that hold addresses?

## 2027-01-08, a second review, at 15ec160
**No bug was found.** It looked where the first review didn't.

### What was tried
- About 4 million edits were made while the block was being damaged: stray bytes, zeros and `=`, changed counts, tags and addresses, and memory cut short. Tops lay around 2^31, 2^32, 2^53, 2^63 and 2^64. Every success read as a separate model said, every refusal changed nothing, and a damaged block got the same `Problem` from an edit as from `open`.
- After each `:no_room` that more memory could cure, the edit succeeded with exactly `needed` bytes, and was refused with one fewer.
- Development, optimized and `--no-avx512` builds gave the same bytes and messages on the first 20,000 of those blocks. JavaScript and Wasm builds compile, but weren't run.
- `env`, `bash`, `perl` and `go` were stopped as they started, had the kernel's block edited by all three calls, and then ran correctly. The first three printed the new variables, and the C library's loader showed the new system values.
- A value of about 4 GB was set and removed, with both word sizes. The contents were right, and none of it was left. Removing it took about 10 ns a byte.
- Four million variables were removed in 1.7 s, or 7.4 s with their addresses shuffled. Removing every 2nd, 16th, 256th or 4,096th was no slower. Keys weren't matched to the hash function itself, which Stet's spec says uses random bytes. Assigning long names of 4,000 different sizes against 1.6 million overlapping variables took 1.8 s.
- A batch's contents were divided again under the same name, and got just the new numbers. Passing a block's own borrowed strings to an edit of it doesn't compile.

### A small slip in README.md
It says that `numbered_batches` reads the arguments "at most once for each digit of the total". Nine arguments of 8 MB, in nine batches, took 14.9 million instructions, where `batches` took 7.9 million. So an argument that starts a batch seems to be read twice. The answers are right, and the time is still linear.

### More gaps for the owner to decide
The documents allow each of these too. The worst is first, and the first review's six are still open.

7. **An edit through an old stack pointer can erase the whole block.** With 64-bit words and a top of 4096, build `app -v` with `A=1`, a `TOKEN` of 56 bytes and tag 6. Its pointer is 3920. `open` it a second time, and set `TOKEN=` through that `Block`, whose pointer becomes 3968. The first `Block` now reads as empty, with no error. `set_variables` through it, with an empty list, succeeds and leaves every byte zero. The stale pointer is the caller's mistake, but nothing warns of it. Refusing such a block, as gap 1 asks, would cover this too.
8. **A pattern such as `*_TOKEN` is accepted, and removes nothing.** With `AWS_A_TOKEN=hunter2`, `remove: ["*_TOKEN", "AWS_*_TOKEN"]` succeeds, and the process still finds the variable. A caller who expects a shell's patterns gets no warning. Should a `*` that isn't last be refused?
9. **Two more ordinary habits of C programs defeat a revision,** as `unsetenv` does in gaps 1 and 2. Start one with `LOGIN=bob:hunter2` and `LANG=C`. After `strtok(getenv("LOGIN"), ":")`, `remove: ["*"]` succeeds and leaves `hunter2` in the block. So it does after `environ[0] = NULL`, and then the second variable's address also reads as a tag. The block seems to have 23 system values in place of 22, or just one if there was a third variable. A test for having no system values would miss these.
10. **Memory that's used again keeps the last process's strings.** Build `login --password=hunter2` with a `PATH` of 60 bytes, and then build `ls` in the same memory. The password is still there, under the new stack pointer. README's loop over numbered batches reuses its memory in this way. Should it tell the caller to clear the memory first?
11. **A process can make an edit take about 15 times its block's size in heap.** With a million copies of `A=`, in 7 MB, setting `A` or removing `*` took about 100 MB more than building the block did. README gives a figure only for patterns, and proves "no panic" only given enough heap. Should it give one for edits?
