import startblock { Contents, Stack, batches, build }
import ./plain
import ./samples { AnyContents, AnyStack, AnyString, borrowed, littered }

fn followed_by(common: Contents, batch: [[u8]]) -> Contents {
  Contents { ..common, arguments: common.arguments + batch }
}

test "batches keep every argument in order, and each fits but has no room for the next" (
  place: AnyStack,
  sample: AnyContents,
  strings: List<AnyString>,
  spare: u8,
) {
  (stack, common, arguments) = (place.stack(), sample.contents(), borrowed(strings))
  limit = plain.block(stack, common).size + spare
  if arguments.any(each => plain.block(stack, followed_by(common, [each])).size > limit) {
    expect batches(stack, limit, common, arguments) fails :argument_too_long(_)
    return
  }

  var memory = littered(limit), done = List<[u8]>()
  for batch in batches(stack, limit, common, arguments) {
    expect not batch.is_empty()
    expect build(edit memory, stack, followed_by(common, batch)) succeeds
    done.extend(batch)
    if arguments.get(done.size) is some(next) {
      expect build(edit memory, stack, followed_by(common, batch + [next])) fails :no_room(_)
    }
  }

  expect done == arguments
}

const small = Stack { word: :bits32, top: 0x1000 }

// This takes 31 bytes, and each argument takes five more than its length.
fn remove() -> Contents { Contents { arguments: ["rm"] } }

test "room counts only down to an aligned address" {
  files: List<[u8]> = ["abc", "defg", "", "", "", "hi"]
  expect batches(small, each(48, 63), remove(), files) == [["abc", "defg"], ["", "", ""], ["hi"]]
  expect batches(small, 64, remove(), files) == [["abc", "defg", "", "", ""], ["hi"]]
}

test "no arguments make no batches" { expect batches(small, 32, remove(), []).is_empty() }

test "a refusal says what can't be batched" {
  expect batches(small, 31, remove(), []) fails :no_room(_)
  expect batches(small, 48, remove(), ["twelve bytes", "thirteen long"]) fails :argument_too_long(1)
  expect batches(small, 48, remove(), ["\0"]) fails :zero_byte_in_string
}

test "a batch can't pass address 0, whatever the limit" {
  expect batches(Stack { ..small, top: 48 }, 1 << 40, remove(), ["abc", "defg", ""]).size == 2
}
