// Tests of what a refusal says about a tag.

import startblock { Contents, Revision }
import ./blocks { built }

test "tag 0 can't be set or removed, and an address's tag can't be a number's" {
  var (block, memory) = built(Contents {})
  ends_table = "tag 0 ends the table, so it can't be set or removed"
  expect block.revise(edit memory, Revision { remove_tags: [0] }) fails problem
    and problem == :reserved_tag(0)
    and "{problem}" == ends_table

  (tag, message) = each((u64(0), ends_table), (u64(25), "tag 25 can't be used for a number"))
  expect built(Contents { system: [:number(tag, 1)] }) fails refusal
    and refusal == :reserved_tag(tag)
    and "{refusal}" == message
}

test "whichever tag is refused, the message names it and what the caller did with it" {
  var (block, memory) = built(Contents {})
  tag = u64(each(0..64))
  (revision, deeds) = each(
    (Revision { remove_tags: [tag] }, ["remove", "removal"]),
    (Revision { system: [:number(tag, 1)] }, ["set", "number"]),
  )

  block.revise(edit memory, revision) catch problem {
    expect "{problem}".contains("tag {tag} ") and deeds.any(deed => "{problem}".contains(deed))
  }
}
