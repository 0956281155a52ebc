// Why a call was refused. A call that's refused has changed nothing.
pub type Problem =
  // The block would be larger than the memory or the limit, or would go below address 0.
  | no_room(Shortage)
  // The words have 32 bits, and the top is above 2^32.
  | top_too_high
  // A string, a pattern or a name has a zero byte.
  | zero_byte_in_string
  // Tag 0 was set or removed, or a `:number` has one of the tags that hold addresses.
  | reserved_tag(u64)
  // The `:number` with this tag has a tag or a value that's too large for a 32-bit word.
  | wider_than_word(u64)
  // The stack pointer isn't a multiple of 16, or is outside the memory.
  | bad_stack_pointer
  // This has two causes. Either the tables don't end inside the memory, where their count and zeros
  // say they should, and then every call refuses the block. Or it reads as having no system values,
  // but has more than zeros where they could be hidden, as after `unsetenv`, and then only an
  // edit refuses it.
  | broken_tables
  // This stored address doesn't lead to a whole value between the tables and the top.
  | bad_address(u64)
  // The edit would split a value, or replace or remove a variable that a second address leads into.
  | shared_bytes
  // The assignment at this index has no `=`, or no name before it.
  | not_an_assignment(Int)
  // The argument at this index doesn't fit by itself beside the common contents and any numbers.
  | argument_too_long(Int)
  // This pattern is empty, has `=`, or has a `*` that isn't last.
  | not_a_pattern(PatternIndex)
  // The name for the batches' numbers is empty, or has `=`.
  | not_a_name

// Which of a revision's lists a pattern is in, and where.
pub type PatternIndex = remove(Int) | keep(Int)

// Both are in bytes, and `needed` is the size of the whole block. But a call stops counting once
// it's past `largest_count`, and `numbered_batches` may count too little for a name of over 4 KB.
pub data Shortage { needed: Int, available: Int }

pub const largest_count = 1 << 62

Problem is Shown {
  fn text(self) -> Text {
    match self {
      :no_room(room) => "the block needs {room.needed} bytes, and there's room for {room.available}"
      :top_too_high => "the top of the stack is beyond what a word can address"
      :zero_byte_in_string => "a string has a zero byte, which would cut it short"
      :reserved_tag(0) => "tag 0 ends the table, so it can't be set or removed"
      :reserved_tag(tag) => "tag {tag} can't be used for a number"
      :wider_than_word(tag) => "the system value with tag {tag} doesn't fit in its words"
      :bad_stack_pointer => "the stack pointer isn't aligned, or isn't inside the memory"
      :broken_tables => "the block's tables don't end where they should"
      :bad_address(address) => "the value at 0x{address.hex(1)} isn't inside the block's data"
      :shared_bytes => "the edit would change bytes that another of the block's values shares"
      :not_an_assignment(index) => "the assignment at index {index} isn't of the form NAME=value"
      :argument_too_long(index) => "the argument at index {index} doesn't fit in a batch by itself"
      :not_a_pattern(position) => {
        (list, index) = match position {
          :remove(at) => ("remove", at)
          :keep(at) => ("keep", at)
        }

        "the pattern to {list} at index {index} is empty, has =, or has a * that isn't last"
      }
      :not_a_name => "the variable's name is empty or has ="
    }
  }
}
