import startblock { Contents, NumberedBatch, Stack, build, numbered_batches }
import ./samples { littered }

const stack = Stack { word: :bits64, top: 4096 }
const long: List<Text> = ["a", "b", "c", "d", "e"].map(letter => letter.repeat(100))

fn files() -> List<[u8]> { long.map(file => file.bytes) }

fn tar(environment: [[u8]] = ["LANG=C"], batch: [[u8]] = []) -> Contents {
  command: List<[u8]> = ["tar", "-r"]
  Contents { arguments: command + batch, environment, system: [:number(6, 4096)] }
}

fn contents_of(batches: [NumberedBatch]) -> List<Contents> { batches.map(each => each.contents()) }

fn pointers(place: Stack, limit: Int, batches: [NumberedBatch]) -> List<u64> {
  var memory = littered(limit)
  batches.map(batch => build(edit memory, place, batch.contents()).pointer)
}

test "each batch has the common contents, its own arguments and its number" {
  batches = numbered_batches(stack, 400, tar(), files(), "BATCH")
  expect contents_of(batches) == [
    tar(["LANG=C", "BATCH=1/3"], files()[..2]),
    tar(["LANG=C", "BATCH=2/3"], files()[2..4]),
    tar(["LANG=C", "BATCH=3/3"], files()[4..]),
  ]

  expect pointers(stack, 400, batches) == [3744, 3744, 3856]
}

test "a list that fits is batch 1 of 1" {
  batches = numbered_batches(stack, 1000, tar(), files(), "BATCH")
  expect contents_of(batches) == [tar(["LANG=C", "BATCH=1/1"], files())]
  expect pointers(stack, 1000, batches) == [3424]
}

test "the number replaces every variable of its name, in its place" {
  common = tar(["BATCH=7/9", "BATCHES=x", "BATCH=8/9"])
  batches = numbered_batches(stack, 400, common, files(), "BATCH")
  expect batches[1].contents() == tar(["BATCH=2/3", "BATCHES=x", "BATCH=2/3"], files()[2..4])
}

test "batches are numbered with 32-bit words" {
  narrow = Stack { ..stack, word: :bits32 }
  batches = numbered_batches(narrow, 240, tar(), files()[..4], "PART")
  expect contents_of(batches) == [
    tar(["LANG=C", "PART=1/4"], files()[0..1]),
    tar(["LANG=C", "PART=2/4"], files()[1..2]),
    tar(["LANG=C", "PART=3/4"], files()[2..3]),
    tar(["LANG=C", "PART=4/4"], files()[3..4]),
  ]

  expect pointers(narrow, 240, batches) == [3920, 3920, 3920, 3920]
}

test "no arguments make no numbered batches" {
  expect numbered_batches(stack, 400, tar(), [], "BATCH").is_empty()
}

test "the name is checked first, even if the list is empty" {
  list = files()[..each(0, 5)]
  (place, limit) = each((stack, 400), (stack, 0), (Stack { word: :bits32, top: 1 << 40 }, 400))
  expect numbered_batches(place, limit, tar(), list, each("", "A=B")) fails :not_a_name
  expect numbered_batches(place, limit, tar(), list, each("A\0", "=\0")) fails :zero_byte_in_string
}

test "an argument that fits in no numbered batch is refused" {
  huge = "x".repeat(500)
  expect numbered_batches(stack, 400, tar(), [long[0], huge], "BATCH") fails :argument_too_long(1)
}

test "the other refusals still apply" {
  list = files()[..each(0, 5)]
  high = Stack { word: :bits32, top: 1 << 40 }
  reserved = Contents { system: [:number(25, 1)] }
  expect numbered_batches(high, 400, tar(), list, "BATCH") fails :top_too_high
  expect numbered_batches(stack, 96, tar(["A=\0"]), list, "BATCH") fails :no_room(_)
  expect numbered_batches(stack, 400, reserved, list, "BATCH") fails :reserved_tag(25)
  expect numbered_batches(stack, 400, tar(), list + ["\0"], "BATCH") fails :zero_byte_in_string

  broken = tar([each("A=\0", "BATCH=\0")])
  expect numbered_batches(stack, 400, broken, list, "BATCH") fails :zero_byte_in_string
}

test "the variable needs room, unless the list is empty" {
  expect numbered_batches(stack, 112, tar(), [], "BATCH").is_empty()
  expect numbered_batches(stack, 112, tar(), [""], "BATCH") fails :no_room(room)
    and room.needed == 128
    and room.available == 112
}

test "a value that's replaced takes no room" {
  stale = "BATCH={"9".repeat(500)}"
  list = files()[..each(0, 5)]
  expect contents_of(numbered_batches(stack, 400, tar(["LANG=C", stale]), list, "BATCH"))
    == contents_of(numbered_batches(stack, 400, tar(), list, "BATCH"))
}
