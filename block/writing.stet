// Lays out a new block.

import ./layout { Contents, SystemValue }
import ./words { Word, store_string, store_word }

// Fills every byte of `block`, whose first byte has the address `base`. Its size has to be the
// contents' unpadded size plus `padding`.
pub fn write_block(edit block: [u8], base: u64, word: Word, contents: Contents, padding: Int) {
  tables_end = layout.tables_size(word, contents)
  block[tables_end..tables_end + padding].fill(0)
  store_word(edit block, word, 0, u64(contents.arguments.size))

  var writer = Writer { base, word, next_word: word.size, next_data: tables_end + padding }
  writer.add_strings(edit block, contents.arguments)
  writer.add_strings(edit block, contents.environment)
  for value in contents.system { writer.add_system_value(edit block, value) }
  writer.add_entry(edit block, layout.end_tag, 0)
  store_word(edit block, word, writer.next_data, 0)
}

// Writes the tables and the data side by side, each upward from its own offset.
type Writer { base: u64, word: Word, next_word: Int, next_data: Int }

fn Writer.data_address(self) -> u64 { @base + u64(@next_data) }

inline fn Writer.add_word(edit self, edit block: [u8], value: u64) {
  store_word(edit block, @word, @next_word, value)
  @next_word += @word.size
}

inline fn Writer.add_strings(edit self, edit block: [u8], strings: [[u8]]) {
  for string in strings {
    @add_word(edit block, @data_address())
    @next_data = store_string(edit block, @next_data, string)
  }

  @add_word(edit block, 0)
}

fn Writer.add_system_value(edit self, edit block: [u8], value: SystemValue) {
  match value {
    :number(tag, number) => @add_entry(edit block, tag, number)
    :platform(name) => @add_string_entry(edit block, layout.platform_tag, name)
    :base_platform(name) => @add_string_entry(edit block, layout.base_platform_tag, name)
    :executable(path) => @add_string_entry(edit block, layout.executable_tag, path)
    :random(bytes) => {
      @add_entry(edit block, layout.random_tag, @data_address())
      block[@next_data..@next_data + bytes.size].copy_from(bytes)
      @next_data += bytes.size
    }
  }
}

fn Writer.add_string_entry(edit self, edit block: [u8], tag: u64, string: [u8]) {
  @add_entry(edit block, tag, @data_address())
  @next_data = store_string(edit block, @next_data, string)
}

fn Writer.add_entry(edit self, edit block: [u8], tag: u64, value: u64) {
  @add_word(edit block, tag)
  @add_word(edit block, value)
}
