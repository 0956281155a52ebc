import startblock { Contents, Stack, Word, build, size_of }
import ./calls { refusal }
import ./plain
import ./samples { AnyContents, AnyStack, AnyString, borrowed, littered, typical }

test "a launcher's block is the one that would have been built" (
  place: AnyStack,
  sample: AnyContents,
  words: List<AnyString>,
  path: AnyString?,
) {
  stack = place.stack()
  launcher = borrowed(words)
  program: [u8]? = if path is some(bytes) { bytes[..] } else { none }
  expected = plain.block(stack, plain.with_launcher(sample.contents(), launcher, program))

  // There isn't a byte to spare.
  var memory = littered(max(expected.size, size_of(stack, sample.contents())))
  var block = build(edit memory, stack, sample.contents())
  block.insert_launcher(edit memory, launcher, program)
  expect block.size() == expected.size and memory.ends_with(expected)
}

test "an interpreter gets its script's path in place of the first argument" {
  var memory = littered(400)
  var block = build(edit memory, Stack { word: each(Word.all), top: 0x1000 }, typical())
  block.insert_launcher(edit memory, ["/bin/sh", "-e"], program: "/bin/report")
  expect block.contents(memory).arguments == ["/bin/sh", "-e", "/bin/report", "", "--all"]
}

test "a launcher that's refused changes nothing" {
  stack = Stack { word: each(Word.all), top: 0x1000 + u64(each(0..16)) }
  launcher: List<[u8]> = ["/usr/bin/nice", "-n", "19"]
  var memory = littered(plain.block(stack, plain.with_launcher(typical(), launcher, none)).size - 1)
  var block = build(edit memory, stack, typical())
  expect refusal(edit block, edit memory, :launch(launcher)) is :no_room(_)
  expect refusal(edit block, edit memory, :launch(["\0"])) == :zero_byte_in_string
  expect refusal(edit block, edit memory, :run_script([], "\0")) == :zero_byte_in_string
}

test "a zero byte in the program is reported before a lack of room, and one in the launcher after" {
  stack = Stack { word: each(Word.all), top: 0x1000 }
  contents = each(typical(), Contents {})
  var memory = littered(size_of(stack, contents))
  var block = build(edit memory, stack, contents)
  long = "x".repeat(40) + "\0"
  expect refusal(edit block, edit memory, :run_script([], long.bytes)) == :zero_byte_in_string
  expect refusal(edit block, edit memory, :run_script([long], "job")) is :no_room(_)
}
