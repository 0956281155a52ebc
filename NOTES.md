# Notes

## Open questions
None.

## Rules that must always hold
1. My process finds exactly the arguments, variables and system values that I gave, where its startup code looks for them.
2. Every stored address points inside the block, and the final stack position is always aligned.
3. An edit happens whole or changes nothing, and one whose result fits isn't refused for lack of room.
4. Everything that an edit doesn't name reads as it did, whatever bytes it shared with what the edit replaced.
5. An edit moves nothing that's above the strings it changes, and moves no byte twice.
6. `program:` is refused for shared bytes only if its strings would split a value.
7. After a revision, nothing is left above the tables but zeros and what the block holds, and no trace of what it removed or replaced is left in the memory that it frees.
8. No edit erases the system values that unsetting a variable has hidden.
9. Batches contain every argument once, in order. Every batch fits, and each is as full as the limit allows.
10. Numbered batches are numbered from 1 in order, and every one gives the true number of batches. Apart from that variable, each process finds the common contents just as I gave them.
11. If any argument is too long even for a batch numbered `1/1`, no argument that's short enough is blamed.
12. Nothing that a process writes to its block can make a call panic, or take time that's quadratic in the block's size, beyond reading the strings that the caller passes in. Contents or a launcher that can't fit is refused unread, apart from finding the variables that a batch's number replaces, which decides whether it fits.

## Other rules
- The block is Linux's: little-endian words of 4 or 8 bytes, a stack pointer that's a multiple of 16, and Linux's tags.
- An edit leaves no hole among the strings, so one that changes length shifts those below it.
- A block never goes below address 0, however large the memory or the limit. With 32-bit words, the top is at most 2^32.
- A block has just the system values that were given, in their order. It may have no arguments, and `build` accepts an environment string that has no `=`.
- Tags 15, 24, 25 and 31 hold addresses in the block, and tag 0 ends the table, so `:number` refuses them. It also refuses a tag or a value that's wider than a word. Every other tag is a number, even one such as AT_ENTRY that refers to other memory, and is never checked against the block or repaired.
- A string can't have a zero byte. An assignment needs a name and an `=`.
- Contents or a launcher that's both too large and invalid is refused with `:no_room`. But a zero byte in `program:` is reported before a lack of room.
- Setting a variable replaces every copy of that name, in its place. New names go last, in the order that they were first given. If a call assigns a name twice, the last value counts.
- Editing a block that this package built gives the same bytes as building the new contents. Bytes that an edit frees are set to zero.
- If there are no arguments, `program:` is added after the launcher's.
- A first argument that `program:` keeps is kept whole, even if only its end is shared. If that leaves its front under the lowest stored address, those bytes are padding to later edits.
- In another builder's block, the strings may be in any order. Gaps among the data count toward the block's size. Any revision sets their bytes to zero, and the other two edits keep them. The bytes between the tables and the lowest stored address are padding, which any edit that succeeds may clear or use.
- If a block reads as having no system values, every byte from the end of its variables' table up to its lowest stored address, or up to the top if there's none, must be zero. Otherwise every edit is refused with `:broken_tables`, after other damage and before any other refusal. `open` and `contents` still accept the block.
- That holds whatever left the block so, even an earlier edit: `program:` may keep a first argument's front under the lowest address, and a revision that removes every tag keeps the tables' last word, which another builder may not have cleared.
- An edit is refused with `:shared_bytes` if its new strings would split a value, or if it would replace or remove a variable whose bytes a second address also leads to. That's judged on the block as it was, so a value that's being removed still counts.
- A revision reads as if its removals came first and its settings second, so a name or a tag that's both removed and set goes last. Only the final result has to fit.
- A pattern is a whole name, or a prefix and then `*`. One with a `*` anywhere else is refused with `:not_a_pattern`, so a name that has a `*` can only be matched by what comes before it. A variable with no `=` is matched by its whole string, though no assignment replaces it.
- A variable is removed if it matches a pattern to remove and no pattern to keep. A pattern may match nothing, and a tag to remove may be absent, or wider than a word.
- Setting a system value replaces every entry with its tag, in its place, and each gets its own bytes, which end where the old ones did. New tags go last, in the order that they were first given. If a tag is set twice, the last value counts.
- New variables go directly above the last variable or argument, and a new tag's bytes directly above the highest value and any new variables there. Both places are found in the block as it was, before anything is removed.
- If a removed or replaced system value shares bytes with another address, even one that's also removed, all its old bytes still count toward the size, and those that are in no other value become a gap of zeros. Its new bytes go where a new tag's would, in the table's order.
- A gap that a revision leaves lowest counts toward that revision's size. It's padding to later edits. Setting numbers that are already present moves nothing.
- A revision refuses a bad pattern (one that's empty, has `=`, or has a `*` that isn't last), a zero byte, a bad assignment, removing tag 0 and a bad system value, even one that's set again later. These all come before shared bytes, which come before a lack of room.
- An empty list makes no batches, even if the common contents would have no room for a batch's number. If the common contents don't fit, or one argument doesn't fit beside them, the whole call is refused.
- A batch's variable is `NAME=number/total`, in decimal with no leading zeros, and is set as any assignment is. Each batch is measured with its own value, so batch 10 may have less room than batch 9.
- If a list could make either 9 full batches or 10, since a longer total takes more room, it makes 9. There are always as few numbered batches as possible.
- The name is checked before anything else: first for a zero byte, and then for being empty or having `=`, which is `:not_a_name`.
- Numbered batches are refused with `:no_room` if the common contents don't fit with the value `1/1`. A long variable that the number replaces doesn't count, since no process gets it. For a name of over 4 KB, its `needed` may be just a lower bound. A list with an argument that doesn't fit beside the numbers that its batch would have is refused with `:argument_too_long`.
- That refusal names the first argument that wouldn't fit by itself in a batch numbered `1/1`. If there's none, it names the first that doesn't fit beside its own batch's numbers.
- A zero byte in a common variable that the number replaces is refused too, unless the common contents are too large as they were given. Then the old value isn't read.
