import startblock { Contents, Shortage, Stack, Word, build, size_of }
import ./plain
import ./samples { AnyContents, AnyStack, littered, typical }

test "the layout, worked by hand" {
  stack = Stack { word: :bits32, top: 0x1000 }
  contents = Contents {
    arguments: ["ls", "-l"],
    environment: ["A=b"],
    system: [:number(6, 4096), :platform("i686")],
  }

  var memory = littered(80)
  block = build(edit memory, stack, contents)
  expect block.pointer == 0xfb0 and block.size() == 80
  expect memory[..48]
    == plain.encode_words(stack, [2, 0xfed, 0xff0, 0, 0xff3, 0, 6, 4096, 15, 0xff7, 0, 0])
  expect memory[48..61].all(byte => byte == 0)
  expect memory[61..] == "ls\0-l\0A=b\0i686\0\0\0\0\0".bytes
}

test "a block matches the plain version's" (place: AnyStack, sample: AnyContents, spare: u8) {
  stack = place.stack()
  expected = plain.block(stack, sample.contents())
  var memory = littered(expected.size + spare)
  block = build(edit memory, stack, sample.contents())
  expect memory == littered(spare) + expected
  expect block.pointer == stack.top - u64(expected.size)
  expect size_of(stack, sample.contents()) == expected.size
}

test "a block that doesn't fit isn't written" {
  stack = Stack { word: each(Word.all), top: 0x1000 + u64(each(0..16)) }
  needed = plain.block(stack, typical()).size
  available = each(0, needed - 1)
  var memory = littered(available)
  _ = build(edit memory, stack, typical()) catch problem {
    expect problem == :no_room(Shortage { needed, available })
    expect memory == littered(available)
    return
  }

  panic("the block was built")
}

test "a block may reach address 0, but not pass it" {
  var memory = littered(100)
  expect build(edit memory, Stack { word: :bits64, top: 48 }, Contents {}).pointer == 0
  expect build(edit memory, Stack { word: :bits64, top: 47 }, Contents {}) fails :no_room(_)
}

test "32-bit words refuse what only 64-bit words can hold" {
  var memory = littered(100)
  too_high = Stack { word: :bits32, top: 0x1_0000_0001 }
  expect build(edit memory, too_high, Contents {}) fails :top_too_high
  expect size_of(too_high, Contents {}) fails :top_too_high

  (tag, number) = each((9, 1 << 32), (1 << 32, 9))
  wide = Contents { system: [:number(u64(tag), u64(number))] }
  expect build(edit memory, Stack { word: :bits32, top: 0x1000 }, wide) fails :wider_than_word(
    u64(tag)
  )

  stack = Stack { word: :bits64, top: 0x1000 }
  _ = build(edit memory, stack, wide)
  expect memory.ends_with(plain.block(stack, wide))
}

test "a string with a zero byte is refused wherever it is" {
  contents = each(
    Contents { arguments: ["a\0b"] },
    Contents { environment: ["A=\0"] },
    Contents { system: [:executable("\0")] },
  )

  var memory = littered(100)
  stack = Stack { word: :bits64, top: 0x1000 }
  expect build(edit memory, stack, contents) fails :zero_byte_in_string
}

test "a number can't pose as an address, or as the end of the table" {
  tag: u64 = each(0, 15, 24, 25, 31)
  contents = Contents { system: [:number(tag, 1)] }
  var memory = littered(100)
  expect build(edit memory, Stack { word: :bits64, top: 0x1000 }, contents) fails :reserved_tag(tag)
}

test "contents that are both too large and invalid are refused for their size" {
  var memory = littered(48)
  contents = Contents { arguments: ["a\0b"] }
  expect build(edit memory, Stack { word: :bits64, top: 0x1000 }, contents) fails :no_room(_)
}
