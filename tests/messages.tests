// Tests of what a refusal says.

import startblock { Contents, Problem, Revision }
import ./blocks { built }

test "tag 0 can't be set or removed, and an address's tag can't be a number's" {
  var (block, memory) = built(Contents {})
  ends_table = "tag 0 ends the table, so it can't be set or removed"
  expect block.revise(edit memory, Revision { remove_tags: [0] }) fails problem
    and problem == :reserved_tag(0)
    and "{problem}" == ends_table

  (tag, message) = each((u64(0), ends_table), (u64(25), "tag 25 can't be used for a number"))
  expect built(Contents { system: [:number(tag, 1)] }) fails refusal
    and refusal == :reserved_tag(tag)
    and "{refusal}" == message
}

test "whichever tag is refused, the message names it and what the caller did with it" {
  var (block, memory) = built(Contents {})
  tag = u64(each(0..64))
  (revision, deeds) = each(
    (Revision { remove_tags: [tag] }, ["remove", "removal"]),
    (Revision { system: [:number(tag, 1)] }, ["set", "number"]),
  )

  block.revise(edit memory, revision) catch problem {
    expect "{problem}".contains("tag {tag} ") and deeds.any(deed => "{problem}".contains(deed))
  }
}

test "a bad pattern's message says which one it is" {
  expect "{Problem.not_a_pattern(:remove(1))}"
    == "the pattern to remove at index 1 is empty, has =, or has a * that isn't last"
  expect "{Problem.not_a_pattern(:keep(0))}"
    == "the pattern to keep at index 0 is empty, has =, or has a * that isn't last"
}

fn text_of(problem: Problem) -> Text { "{problem}" }

test text_of {
  :top_too_high         => "the top of the stack is beyond what a word can address"
  :zero_byte_in_string  => "a string has a zero byte, which would cut it short"
  :wider_than_word(9)   => "the system value with tag 9 doesn't fit in its words"
  :bad_stack_pointer    => "the stack pointer isn't aligned, or isn't inside the memory"
  :broken_tables        => "the block's tables don't end where they should"
  :bad_address(5000)    => "the value at 0x1388 isn't inside the block's data"
  :shared_bytes         => "the edit would change bytes that another of the block's values shares"
  :not_an_assignment(0) => "the assignment at index 0 isn't of the form NAME=value"
  :argument_too_long(0) => "the argument at index 0 doesn't fit in a batch by itself"
  :not_a_name           => "the variable's name is empty or has ="
}
