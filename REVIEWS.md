# Reviews

## 2027-01-08, at 433e692
**No bug was found.**

### What was tried
- A built caller was compared, byte for byte, with a separate model written from NOTES.md. It made 180,000 launchers, assignments and revisions, in series of six, on built, shuffled and overlapping blocks. They had both word sizes, unaligned and highest tops, little or no spare room, and names of about 4 KB. Every result and refusal agreed, and an edited block that `build` had made always equaled a fresh build.
- 5,000 lists were numbered and built, with totals of one to four digits, repeated names and tight limits. They all agreed too.
- Blocks were dumped from a real process and edited: Linux's, the C library's loader's, and those left by `unsetenv` and `setenv`.
- Times grew about in proportion up to a block of 40 MB, with 1.6 million arguments and as many variables, where no edit took much over 2 s. Two million overlapping variables that nearly match a batch's name of 4 KB took 0.5 s, and assigning 2,000 long names against a million overlapping variables took 1.1 s. Keys chosen to collide in a hash table weren't tried.
- README's examples compile when the package is added as it says, and print what it shows.

### Gaps for the owner to decide
README.md or NOTES.md allows each of these, but each could hurt a user. The worst is first.

1. **After a process calls `unsetenv`, any edit erases its system values.** Start a C program with `HOME=/h`, `TOKEN=hunter2` and `LANG=C`, and let it unset `TOKEN`. The C library leaves two zeros after the variables, and the second reads as the end of the system values. `open` accepts the block, with none of its 22 system values. `set_variables` with an empty list then succeeds, and clears the real entries, the random bytes and the platform as padding. Should a block be refused if it seems to have no system values, and its padding isn't zeros?
2. **A secret in a gap outlives `remove: ["*"]`.** In that same block, `TOKEN=hunter2` is still there after the revision succeeds. So is `--library-path /secret/lib`, in the block that the C library's loader leaves when it's given that option. Should a revision be able to clear the gaps?
3. **Numbered batches can blame an argument that isn't the trouble.** With 32-bit words, a top of 4096, a limit of 48, no common contents and the name `N`, nine arguments of `123456789` make nine batches. Add a tenth of 500 `x`, and the call fails with "the argument at index 0 doesn't fit in a batch by itself". A caller that skips the blamed argument and tries again drops a good one. Should an argument that can't fit beside any numbers be blamed first?
4. **Two system values that share bytes leave them behind, even if both are removed.** Point tags 15 and 24 at one string, `secret`, and remove both tags. The revision succeeds, and `secret` is still in the block, though no address needs it. Should it be erased?
5. **A process can make a variable impossible to remove.** Point tag 31 at the `/x` in `LD_PRELOAD=/x`. Removing `LD_*` is refused with `:shared_bytes`, even if tag 31 is removed too. The refusal is clear, but the runtime then has to build a new block. Should a value that's also being removed still count?
6. **An address under any other tag goes stale without warning.** Give tag 26 the address of the variable `A=1`, and then set `B=22`. The variable moves from 4084 to 4079, and the tag still says 4084. Should a caller be able to name more tags that hold addresses?
