import ../startblock { Contents, Word, build }
import ./tables { scan }

type Added = launcher | variables
type Replacement { slot: Size, string: [u8] }

// Returns the data that an edit would move, a piece at a time, with spaces for zeros.
fn moved_data(added: Added, strings: [[u8]], replacements: [Replacement]) -> List<Text> {
  stack = Stack { word: each(Word.all), top: 0x1000 }
  contents = Contents {
    arguments: ["ls", "-l"],                    // These have slots 1 and 2.
    environment: ["A=1", "B=2", "C=3", "D=4"],  // These have slots 4 to 7.
    system: [:platform("i686")],
  }

  var memory = List.filled(400, u8(0))
  block = build(edit memory, stack, contents)
  found = scan(memory, stack, block.pointer)
  (first_new, at) = match added {
    :launcher => (1, found.strings_start())
    :variables => (found.environment_end, found.strings_end())
  }

  var draft = Draft(found)
  for slot in 0..found.system_end + 2 {
    if slot == first_new { draft.add_strings(strings, at) }

    if replacements.first_where(each => each.slot == slot) is some(replacement) {
      draft.replace(found, :string(replacement.string))
    } else {
      draft.keep_until(slot + 1)
    }
  }

  planned = plan(stack, found, draft)
  moves = planned.moves.filter(move => move.shift != 0 and move.start < move.end)

  // The tables stay put unless they or the data change size.
  if strings.is_empty() and planned.data_start == found.data_start {
    expect moves.all(move => move.start >= found.data_start)
  }

  moves
    .filter(move => move.start >= found.data_start)
    .map(move => memory[move.start..move.end].replace("\0", " ").utf8_lossy())
}

fn put(slot: Size, string: [u8]) -> Replacement { Replacement { slot, string } }

test "a launcher moves no string" {
  expect moved_data(:launcher, ["nice", "-n", "19"], []) == []
  expect moved_data(:launcher, ["sh"], [put(1, "/bin/ls")]) == []
}

test "a value of the same length moves nothing" {
  expect moved_data(:variables, [], [put(5, "B=x")]) == []
}

test "a value of another length moves only what's under it, once" {
  expect moved_data(:variables, [], [put(5, "B=")]) == ["ls -l A=1 "]
  expect moved_data(:variables, [], [put(4, "A=11"), put(6, "C=33")]) == ["ls -l ", "B=2 "]
}

test "changes that cancel out move only what's between them" {
  expect moved_data(:variables, [], [put(4, "A="), put(7, "D=44")]) == ["B=2 C=3 "]
}

test "a new variable moves the strings under it in one piece, and no system value" {
  expect moved_data(:variables, ["E=5", "F=6"], []) == ["ls -l A=1 B=2 C=3 D=4 "]
}

test "a string moves once if the changes above it don't cancel out, and else not at all" {
  var replacements = List<Replacement>(), expected = ""
  added: List<[u8]> = each([], ["E="], ["E=", "F=6"])
  var growth = added.sum(string => string.size + 1)
  for index, variable in reverse ["A=1", "B=2", "C=3", "D=4"] {
    value = each("", "X=", "X=x", "X=xx")
    if value != "" {
      replacements.insert(0, put(4 + index, value))
      growth += value.size - variable.size
    } else if growth != 0 {
      expected = "{variable} {expected}"
    }
  }

  if growth != 0 { expected = "ls -l {expected}" }
  expect moved_data(:variables, added, replacements).join("") == expected
}
