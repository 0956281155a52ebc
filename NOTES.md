# Notes

## Open questions
None.

## Rules that must always hold
1. My process finds exactly the arguments, variables and system values that I gave, where its startup code looks for them.
2. Every stored address points inside the block, and the final stack position is always aligned.
3. An edit happens whole or changes nothing, and one whose result fits isn't refused for lack of room.
4. Everything that an edit doesn't name reads as it did, whatever bytes it shared with what the edit replaced.
5. An edit moves nothing that's above the strings it changes, and moves no byte twice.
6. `program:` is refused for shared bytes only if its strings would split a value.
7. After a revision, nothing is left above the tables but zeros and what the block holds, and no trace of what it removed or replaced is left in the memory that it frees.
8. No edit erases the system values that unsetting a variable has hidden.
9. Batches contain every argument once, in order. Every batch fits, and each is as full as the limit allows.
10. Numbered batches are numbered from 1 in order, and every one gives the true number of batches. Apart from that variable, each process finds the common contents just as I gave them.
11. If any argument is too long even for a batch numbered `1/1`, no argument that's short enough is blamed.
12. Nothing that a process writes to its block can make a call panic, or take time that's quadratic in the block's size, beyond reading the strings that the caller passes in. Contents or a launcher that can't fit is refused unread, apart from finding the variables that a batch's number replaces, which decides whether it fits.

## Other rules
### Blocks
- A block never goes below address 0, however large the memory or the limit. With 32-bit words, the top is at most 2^32.
- A block has just the system values that were given, in their order. It may have no arguments, and `build` accepts an environment string that has no `=`.
- A string can't have a zero byte. `:number` refuses tag 0, the four tags that hold addresses, and a tag or a value that's wider than a word.
- Contents or a launcher that's both too large and invalid is refused with `:no_room`. But a zero byte in `program:` is reported before a lack of room.
- In another builder's block, the values may be in any order, and may share bytes.

### Every edit
- An edit leaves no hole among the strings, so one that changes length shifts those below it, and the bytes that it frees become zeros. A value of the same length moves nothing, and nor does setting a number that's already present.
- Editing a block that this package built gives the same bytes as building the new contents.
- The bytes between the tables and the lowest stored address are padding, which any edit that succeeds may clear or use, even an empty one.
- Bytes above that address that are in no value are a gap. They count toward the block's size. Any revision sets them to zero, and the other two edits keep them. Bytes that an edit leaves under the lowest address count toward that edit's size, and are padding to later ones.
- If a block reads as having no system values, every byte from the end of its variables' table up to its lowest stored address, or up to the top if there's none, must be zero. Otherwise every edit is refused with `:broken_tables`, after other damage and before any other refusal, though `open` and `contents` accept the block. An earlier edit can leave a block so: `program:` may keep a first argument's front under the lowest address, and removing every tag keeps the tables' last word, which another builder may not have cleared.
- An edit is refused with `:shared_bytes` if its new strings would split a value, or if it would replace or remove a variable whose bytes a second address also leads to. That's judged on the block as it was, so a value that's being removed still counts.

### Launchers
- If there are no arguments, `program:` is added after the launcher's.
- `program:` frees the old first argument, unless another address leads to any of its bytes or to its closing zero. It's then kept whole, and counts toward the block's size. The new strings end where it ended, and it lies directly under them.

### Setting and removing
- An assignment needs a name and an `=`.
- Setting a variable or a system value replaces every entry with its name or tag, in its place, and each gets its own bytes, which end where the old ones did. New names and tags go last, in the order that they were first given. If one is set twice, the last value counts.
- A revision reads as if its removals came first, so a name or a tag that's both removed and set goes last. Only the final result has to fit.
- A pattern that's empty, has `=`, or has a `*` that isn't last is refused with `:not_a_pattern`, so a name that has a `*` can only be matched by what comes before it. A variable with no `=` is matched by its whole string, though no assignment replaces it.
- A pattern may match nothing, and a tag to remove may be absent, or wider than a word.
- New variables go directly above the last variable or argument, and a new tag's bytes directly above the highest value and any new variables there. Both places are found before anything is removed.
- If a removed or replaced system value shares bytes with another address, even one that's also removed, all its old bytes still count toward the size, and those that are in no other value become a gap of zeros. Its new bytes go where a new tag's would, in the table's order.
- A revision refuses a bad pattern, a zero byte, a bad assignment, removing tag 0 and a bad system value, even one that's set again later. These all come before shared bytes, which come before a lack of room.

### Batches
- If the common contents don't fit, or one argument doesn't fit beside them, the whole call is refused. An empty list makes no batches, and needs no room for a batch's number.
- A batch's variable is `NAME=number/total`, in decimal with no leading zeros, and is set as any assignment is. Each batch is measured with its own value, so batch 10 may have less room than batch 9.
- The name is checked before anything else: first for a zero byte, and then for being empty or having `=`, which is `:not_a_name`.
- Numbered batches are refused with `:no_room` if the common contents don't fit with the value `1/1`. A variable that the number replaces doesn't count, since no process gets it. For a name of over 4 KB, `needed` may be just a lower bound.
- A zero byte in a variable that the number replaces is refused, unless the common contents are too large as they were given. Then the old value isn't read.
- `:argument_too_long` names the first argument that wouldn't fit by itself in a batch numbered `1/1`. If there's none, it names the first that doesn't fit beside its own batch's numbers.

### Costs
- However many addresses lead into one long string, `contents` and `set_variables` read about 4 KB for each at most. A longer name is only read if one of just that length is assigned, and then once.
- A revision takes time in proportion to the block and its patterns, and reads its own strings in full. Naming tag 15, 24, 25 or 31 also reads up to 4 KB for each address. Even an empty one takes a byte of heap for each byte above the tables, and each byte of a pattern takes some tens of bytes.
