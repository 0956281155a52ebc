import startblock { Contents, NumberedBatch, Stack, Word, build, numbered_batches, size_of }
import ./plain
import ./samples { AnyContents, AnyStack, littered }

const stack = Stack { word: :bits64, top: 4096 }
const long: List<Text> = ["a", "b", "c", "d", "e"].map(letter => letter.repeat(100))

fn files() -> List<[u8]> { long.map(file => file.bytes) }

fn tar(environment: [[u8]] = ["LANG=C"], batch: [[u8]] = []) -> Contents {
  command: List<[u8]> = ["tar", "-r"]
  Contents { arguments: command + batch, environment, system: [:number(6, 4096)] }
}

fn contents_of(batches: [NumberedBatch]) -> List<Contents> { batches.map(each => each.contents()) }

fn pointers(place: Stack, limit: Int, batches: [NumberedBatch]) -> List<u64> {
  var memory = littered(limit)
  batches.map(batch => build(edit memory, place, batch.contents()).pointer)
}

test "each batch has the common contents, its own arguments and its number" {
  batches = numbered_batches(stack, 400, tar(), files(), "BATCH")
  expect contents_of(batches) == [
    tar(["LANG=C", "BATCH=1/3"], files()[..2]),
    tar(["LANG=C", "BATCH=2/3"], files()[2..4]),
    tar(["LANG=C", "BATCH=3/3"], files()[4..]),
  ]

  expect pointers(stack, 400, batches) == [3744, 3744, 3856]
}

test "a list that fits is batch 1 of 1" {
  batches = numbered_batches(stack, 1000, tar(), files(), "BATCH")
  expect contents_of(batches) == [tar(["LANG=C", "BATCH=1/1"], files())]
  expect pointers(stack, 1000, batches) == [3424]
}

test "the number replaces every variable of its name, in its place" {
  common = tar(["BATCH=7/9", "BATCHES=x", "BATCH=8/9"])
  batches = numbered_batches(stack, 400, common, files(), "BATCH")
  expect batches[1].contents() == tar(["BATCH=2/3", "BATCHES=x", "BATCH=2/3"], files()[2..4])
}

test "batches are numbered with 32-bit words" {
  narrow = Stack { ..stack, word: :bits32 }
  batches = numbered_batches(narrow, 240, tar(), files()[..4], "PART")
  expect contents_of(batches) == [
    tar(["LANG=C", "PART=1/4"], files()[0..1]),
    tar(["LANG=C", "PART=2/4"], files()[1..2]),
    tar(["LANG=C", "PART=3/4"], files()[2..3]),
    tar(["LANG=C", "PART=4/4"], files()[3..4]),
  ]

  expect pointers(narrow, 240, batches) == [3920, 3920, 3920, 3920]
}

test "no arguments make no numbered batches" {
  expect numbered_batches(stack, 400, tar(), [], "BATCH").is_empty()
}

test "the name is checked first, even if the list is empty" {
  list = files()[..each(0, 5)]
  (place, limit) = each((stack, 400), (stack, 0), (Stack { word: :bits32, top: 1 << 40 }, 400))
  expect numbered_batches(place, limit, tar(), list, each("", "A=B")) fails :not_a_name
  expect numbered_batches(place, limit, tar(), list, each("A\0", "=\0")) fails :zero_byte_in_string
}

test "an argument that fits in no numbered batch is refused" {
  huge = "x".repeat(500)
  expect numbered_batches(stack, 400, tar(), [long[0], huge], "BATCH") fails :argument_too_long(1)
}

test "the other refusals still apply" {
  list = files()[..each(0, 5)]
  high = Stack { word: :bits32, top: 1 << 40 }
  reserved = Contents { system: [:number(25, 1)] }
  expect numbered_batches(high, 400, tar(), list, "BATCH") fails :top_too_high
  expect numbered_batches(stack, 96, tar(["A=\0"]), list, "BATCH") fails :no_room(_)
  expect numbered_batches(stack, 400, reserved, list, "BATCH") fails :reserved_tag(25)
  expect numbered_batches(stack, 400, tar(), list + ["\0"], "BATCH") fails :zero_byte_in_string

  broken = tar([each("A=\0", "BATCH=\0")])
  expect numbered_batches(stack, 400, broken, list, "BATCH") fails :zero_byte_in_string
}

test "the variable needs room, unless the list is empty" {
  expect numbered_batches(stack, 112, tar(), [], "BATCH").is_empty()
  expect numbered_batches(stack, 112, tar(), [""], "BATCH") fails :no_room(room)
    and room.needed == 128
    and room.available == 112
}

test "a value that's replaced takes no room" {
  stale = "BATCH={"9".repeat(500)}"
  list = files()[..each(0, 5)]
  expect contents_of(numbered_batches(stack, 400, tar(["LANG=C", stale]), list, "BATCH"))
    == contents_of(numbered_batches(stack, 400, tar(), list, "BATCH"))
}

test "a zero byte in a value that's replaced is only found if the contents fit as they were given" {
  stale = "BATCH={"v".repeat(300)}\0"
  common = Contents { environment: [stale] }
  batches = numbered_batches(stack, 200, common, ["a"], "BATCH")
  expect contents_of(batches) == [Contents { arguments: ["a"], environment: ["BATCH=1/1"] }]
  expect pointers(stack, 200, batches) == [4016]
  expect numbered_batches(stack, 1000, common, ["a"], "BATCH") fails :zero_byte_in_string
}

test "a long name is given just the room that a short one is" {
  name = "N".repeat(each(4096, 4097, 9000))
  (stale, other, numbered) = ("{name}={"9".repeat(500)}", "{name[1..]}M=1", "{name}=1/1")
  place = Stack { ..stack, top: 0x10_0000 + u64(each(0..16)) }
  common = tar([stale, name, other, stale])
  expected = tar([numbered, name, other, numbered], [""])
  limit = size_of(place, expected)
  expect contents_of(numbered_batches(place, limit, common, [""], name)) == [expected]
  expect numbered_batches(place, limit - 32, common, [""], name) fails :no_room(_)
}

// With N=1/1 these leave 14 bytes, and an argument takes five more than its length.
fn tight(arguments: [[u8]]) -> List<NumberedBatch> {
  numbered_batches(Stack { ..stack, word: :bits32 }, 48, nothing, arguments, "N")
}

const nothing = Contents {}

fn summary(batches: [NumberedBatch]) -> Text {
  contents_of(batches)
    .map(each => "{each.environment[0].utf8_lossy()}:{each.arguments.size}")
    .join(" ")
}

fn repeated(argument: [u8], count: Int) -> List<[u8]> { List.filled_by(count, _ => argument) }

test "a list that fills nine batches makes nine, though it would also fill more" {
  expect summary(tight(repeated("ab", 18)))
    == "N=1/9:2 N=2/9:2 N=3/9:2 N=4/9:2 N=5/9:2 N=6/9:2 N=7/9:2 N=8/9:2 N=9/9:2"
}

test "a longer total takes room from every batch" {
  expect summary(tight(repeated("ab", 19))) == List.filled_by(19, i => "N={i + 1}/19:1").join(" ")
}

test "a longer number takes no room from the batches before it" {
  pair: List<[u8]> = ["a", "ab"]
  expect summary(tight(List.filled_by(20, i => pair[i % 2])))
    == "N=1/11:2 N=2/11:2 N=3/11:2 N=4/11:2 N=5/11:2 N=6/11:2 N=7/11:2 N=8/11:2 N=9/11:2 "
      + "N=10/11:1 N=11/11:1"
}

test "an argument is too long if it doesn't fit beside its own batch's numbers" {
  expect tight(repeated("123456789", 9)).size == 9
  expect tight(repeated("123456789", 10)) fails :argument_too_long(0)
  expect tight(repeated("12345678", 10)) fails :argument_too_long(9)
  expect tight(repeated("12345678", 9) + repeated("1234567", 90)).size == 99
  expect tight(repeated("1234567", 100)) fails :argument_too_long(9)
  expect tight(repeated("12345", 999)).size == 999
  expect tight(repeated("12345", 1000)) fails :argument_too_long(99)
}

test "an argument that could never fit is blamed before one that only lacks room for its numbers" {
  (long_x, long_y) = ("x".repeat(500), "y".repeat(600))
  expect tight(repeated("123456789", 9) + [long_x.bytes]) fails :argument_too_long(9)
  expect tight(repeated("123456789", 10) + [long_x.bytes, long_y.bytes]) fails :argument_too_long(
    10
  )
}

// Builds each batch, and compares what its process finds with the plain version.
fn compare_with_plain(place: Stack, limit: Int, common: Contents, arguments: [[u8]]) {
  expected = plain.numbered(place, limit, common, arguments, "N") catch problem {
    expect numbered_batches(place, limit, common, arguments, "N") fails found and found == problem
    return
  }

  batches = numbered_batches(place, limit, common, arguments, "N")
  expect batches.size == expected.size
  var memory = littered(limit)
  for index, batch in batches {
    assignment = "N={index + 1}/{expected.size}"
    whole = Contents { ..common, arguments: common.arguments + expected[index] }
    block = build(edit memory, place, batch.contents())
    expect block.contents(memory) == plain.with_variables(whole, [assignment])
  }
}

const variables: List<Text> = [
  "N=", "N=1/1", "N=a long old value", "N==", "N", "NN=1", "=N", "M=N=", "",
]

type Variable = Int where 0 <= it < 9
type Length = Int where 0 <= it < 8
type Count = Int where 0 <= it <= 30
type Spare = Int where 0 <= it < 64

test "numbered batches are those of the plain version" (
  place: AnyStack,
  sample: AnyContents,
  chosen: List<Variable>,
  lengths: [Length; 30],
  count: Count,
  spare: Spare,
) {
  common = Contents { ..sample.contents(), environment: chosen.map(at => variables[at].bytes) }
  limit = plain.block(place.stack(), plain.with_variables(common, ["N=1/1"])).size + spare
  arguments = lengths[..count].map(length => "abcdefg".bytes[..length])
  compare_with_plain(place.stack(), limit, common, arguments)
}

test "they agree around 10 and 100 batches, wherever the padding ends" {
  place = Stack { word: each(Word.all), top: 0x1000 + u64(each(0..16)) }
  common = Contents { environment: repeated("N=", each(0, 2)) }
  limit = plain.block(place, plain.with_variables(common, ["N=1/1"])).size + 16
  arguments = List.filled_by(each(11, 20, 110), i => "abcd".bytes[..i % 5])
  compare_with_plain(place, limit, common, arguments)
}

test "they blame the same argument, wherever a long one is among those that barely fit" {
  (short, longer) = ("x".repeat(each(7..=9)), "y".repeat(each(9, 10, 500)))
  var arguments = repeated(short, each(8..=12))
  arguments.insert(each(0..=arguments.size), longer)
  if each(false, true) { arguments.push(long[0]) }
  compare_with_plain(Stack { ..stack, word: :bits32 }, 48, nothing, arguments)
}
