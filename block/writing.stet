// Lays out a new block.

part proofs/writing

import ./bytes { differs_only, is_moved, word_at }
import ./cells { Cell, cell_at, number_cell, reads_cell, stores, string_cell }
import ./image { Image, entry_of }
import ./layout {
  Contents, SystemValue, are_strings, contents_size, is_storable, is_storable_value, tag_of,
}
import ./listing {
  cells_in, entry_cell, entry_cells, has_kinds, listing_for, reads_listing, string_cells, total,
  weighs, weighs_contents,
}
import ./words { Word, store_string, store_word }

// Fills every byte of `memory` from `start` on. The memory's first byte has the address `base`.
pub fn write_block(
  edit memory: [u8],
  base: u64,
  start: Size,
  word: Word,
  contents: Contents,
  padding: Size,
) {
  proved require is_storable(word, contents) and word.reaches(base + memory.size)
  proved require start + contents_size(word, contents) + padding == memory.size

  claim is_new_block(laid_out(memory, word, base, start, contents), contents)
  claim differs_only(old memory, memory, start, memory.size)

  proof sizes_agree(word, contents)
  tables_end = start + layout.tables_size(word, contents)
  data_start = tables_end + padding
  memory[tables_end..data_start].fill(0)

  var writer = Writer { base, word, start, data_start, next_word: start, next_data: data_start }
  writer.add_number(edit memory, u64(contents.arguments.size))
  writer.add_strings(edit memory, contents.arguments)
  writer.add_number(edit memory, 0)
  writer.add_strings(edit memory, contents.environment)
  writer.add_number(edit memory, 0)
  writer.add_system_values(edit memory, contents.system)
  writer.add_number(edit memory, layout.end_tag)
  writer.add_number(edit memory, 0)
  prove writer.cells == new_cells(contents)

  spec before = memory
  store_word(edit memory, word, writer.next_data, 0)
  proof stays_written(writer, before, memory)
  proof reads_contents(laid_out(memory, word, base, start, contents), contents, data_start)
}

pub spec fn is_new_block(built: Image, contents: Contents) -> Bool {
  built.holds(contents)
    and not built.shares_bytes()
    and built.used_size() == contents_size(built.word, contents)
}

// Writes the tables and the data side by side, each upward from its own offset.
type Writer {
  base: u64,
  word: Word,
  start: Size,
  data_start: Int,
  next_word: Int,
  next_data: Int,
  cells: ProofOnly<List<Cell>> = proof_only([]),
}

inline fn Writer.add_number(edit self, edit memory: [u8], number: u64) {
  proved require @can_add(memory, [number_cell(number)]) and number <= @word.max_value
  claim @has_added(old self, old memory, memory, [number_cell(number)])

  store_word(edit memory, @word, @next_word, number)
  @next_word += @word.size
  @cells = proof_only(@cells + [number_cell(number)])
  proof adds_cell(old self, self, old memory, memory, number_cell(number))
}

inline fn Writer.add_string(edit self, edit memory: [u8], string: [u8]) {
  proved require @can_add(memory, [string_cell(string)]) and not string.has(0)
  claim @has_added(old self, old memory, memory, [string_cell(string)])

  address = @base + u64(@next_data)
  @next_data = store_string(edit memory, @next_data, string)
  store_word(edit memory, @word, @next_word, address)
  @next_word += @word.size
  @cells = proof_only(@cells + [string_cell(string)])
  proof adds_cell(old self, self, old memory, memory, string_cell(string))
}

fn Writer.add_random(edit self, edit memory: [u8], random: [u8; layout.random_size]) {
  spec cell = Cell { kind: :random, bytes: random }
  proved require @can_add(memory, [cell])
  claim @has_added(old self, old memory, memory, [cell])

  memory[@next_data..@next_data + random.size].copy_from(random)
  store_word(edit memory, @word, @next_word, @base + u64(@next_data))
  @next_data += random.size
  @next_word += @word.size
  @cells = proof_only(@cells + [cell])
  proof adds_cell(old self, self, old memory, memory, cell)
}

inline fn Writer.add_strings(edit self, edit memory: [u8], strings: [[u8]]) {
  proved require @can_add(memory, string_cells(strings)) and are_strings(strings)
  claim @has_added(old self, old memory, memory, string_cells(strings))

  for index, string in strings {
    invariant @has_added(old self, old memory, memory, string_cells(strings)[..index])

    proof one_more(string_cells(strings), index)
    @add_string(edit memory, string)
  }
}

fn Writer.add_system_values(edit self, edit memory: [u8], values: [SystemValue]) {
  spec list = entry_cells(values.map(value => entry_of(value)))
  proved require @can_add(memory, list)
  proved require every value in values { is_storable_value(@word, value) }
  claim @has_added(old self, old memory, memory, list)

  for index, value in values {
    invariant @has_added(old self, old memory, memory, list[..2 * index])

    proof two_more(list, 2 * index)
    @add_system_value(edit memory, value)
  }
}

fn Writer.add_system_value(edit self, edit memory: [u8], value: SystemValue) {
  spec pair = [number_cell(entry_of(value).tag), entry_cell(entry_of(value))]
  proved require @can_add(memory, pair) and is_storable_value(@word, value)
  claim @has_added(old self, old memory, memory, pair)

  @add_number(edit memory, tag_of(value))
  match value {
    :number(_, number) => @add_number(edit memory, number)
    :platform(name) | :base_platform(name) | :executable(name) => @add_string(edit memory, name)
    :random(random) => @add_random(edit memory, random)
  }
}
