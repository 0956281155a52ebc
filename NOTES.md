# Notes

## Open questions
- **Whose startup code?** SPEC.md names no system. The block is the System V one as Linux has it: little-endian words of 4 or 8 bytes, a stack pointer that's a multiple of 16, and Linux's tags.
- **How little is "moving little"?** The strings stay back to back and in order, since process titles and /proc/PID/cmdline rely on that. So a variable that changes length shifts the strings below it. Leaving a hole would move fewer bytes, but lose that shape and waste room.
- **Is the program's entry point a "stored address"?** No. A system value that refers to other memory, such as AT_ENTRY, is a number here, and is never checked against the block or repaired.

## Rules that must always hold
1. My process finds exactly the arguments, variables and system values that I gave, where its startup code looks for them.
2. Every stored address points inside the block.
3. The final stack position is always aligned.
4. Batches contain every argument once, in order.
5. Every batch fits, and each is as full as the limit allows.
6. An edit that cannot fit changes nothing, and one that can fit isn't refused for lack of room.
7. An edit moves nothing that's above the strings it changes, and moves no byte twice.
