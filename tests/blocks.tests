// Sets up the blocks that tests start from, and reads their tables.

import startblock { Block, Contents, Stack, Word, build, open }
import ./plain
import ./samples { litter, littered }

// Builds a block under the top 4096, in memory that's all zeros.
pub fn built(contents: Contents, word: Word = :bits64, size: Int = 512) -> (Block, List<u8>) {
  var memory = List.filled(size, u8(0))
  block = build(edit memory, Stack { word, top: 4096 }, contents)
  (block, memory)
}

// A block as another builder might leave it, which needn't be sound.
pub data ByHand {
  stack: Stack = Stack { word: :bits64, top: 4096 },
  pointer: u64,
  tables: List<u64>,
  data: List<u8>,       // It ends at the top.
  filler: u8 = litter,  // For the padding, and the memory under the block.
}

// Returns the `size` bytes under the top, or by default just the block's.
pub fn ByHand.memory(self, size: Int? = none) -> List<u8> {
  block_size = Int(@stack.top - @pointer)
  tables = plain.encode_words(@stack, @tables)
  under = List.filled((size else block_size) - block_size, @filler)
  concat([under, tables, List.filled(block_size - tables.size - @data.size, @filler), @data])
}

pub fn ByHand.opened(self, size: Int? = none) -> (Block, List<u8>) {
  memory = @memory(size)
  (open(memory, @stack, @pointer), memory)
}

// The block that the C library's loader leaves when it's run as `ld.so job -v`. It drops its own
// name from the arguments, and points AT_EXECFN at the new first one. With 64-bit words, the random
// bytes are at 4055, "job" is at 4077 and "A=1" is at 4084.
pub fn loaded(
  size: Int,
  word: Word = :bits64,
  random: u64? = none,
  executable: u64? = none,
) -> (Block, List<u8>) {
  data = concat([loaded_random, "ld.so\0job\0-v\0A=1\0", List.filled(word.size, u8(0))])
  start = u64(4096 - data.size)
  job = start + 22
  ByHand {
    stack: Stack { word, top: 4096 },
    pointer: if word == :bits64 { 3952 } else { 4000 },
    tables: [2, job, job + 4, 0, job + 7, 0, 25, random else start, 31, executable else job, 0, 0],
    data,
  }.opened(size)
}

pub const loaded_random = "0123456789abcdef"

// Opens a real block, from its words in hex, with `spare` bytes of memory under it.
pub fn dumped(stack: Stack, pointer: u64, dump: Str, spare: Int) -> (Block, List<u8>) {
  words = dump.words().map(word => word.bytes.parse_digits_u64(16) else panic("the dump is in hex"))
  memory = littered(spare) + plain.encode_words(stack, words)
  (open(memory, stack, pointer), memory)
}

pub fn has_tables(block: Block, memory: [u8], words: [u64]) -> Bool {
  memory.last_items(block.size()).starts_with(plain.encode_words(block.stack, words))
}

// Walks the tables as startup code does, and says whether each address is between them and the top.
pub fn points_inside(block: Block, memory: [u8]) -> Bool {
  size = block.stack.word.size
  words = memory.last_items(block.size()).chunks(size).map(bytes => bytes.load_le64_padded())
  var addresses = copy words[1..1 + Int(words[0])]
  var at = addresses.size + 2
  while words[at] != 0 {
    addresses.push(words[at])
    at += 1
  }

  at += 1
  while words[at] != 0 {
    if words[at] is 15 | 24 | 25 | 31 { addresses.push(words[at + 1]) }
    at += 2
  }

  tables_end = block.pointer + u64((at + 2) * size)
  addresses.all(address => tables_end <= address < block.stack.top)
}
