// Reads and edits large blocks that a process has arranged to be slow. Each call takes a fraction
// of a second, and would take minutes if it scanned a long string once for each address.

import startblock { Contents, SystemValue, batches, build, open, size_of }
import ./common { copies, long_size, promptly, stack }

const count = 2_000_000

fn main() {
  for stride in [0, 1, -1] {
    promptly("addresses {stride} apart", () => read_one_long_string(stride))
  }

  promptly("copies of a variable", () => set_many_copies())
  promptly("a long name", () => set_long_name())
  promptly("building it again", () => rebuild())
  for route in Route.all { promptly("too much for {route}", () => pass_too_much(route)) }
  for filler in Filler.all {
    for spread in Spread.all {
      for name in Name.all {
        promptly("{filler}, {spread}, {name}", () => set_in_one_long_string(filler, spread, name))
      }
    }
  }
}

// Points each argument into the same string, `stride` bytes after the one before it.
fn read_one_long_string(stride: Int) {
  long = "x".repeat(long_size)
  contents = Contents { arguments: copies("", count), environment: ["A=1", long] }
  var memory = List.filled(size_of(stack, contents) + 64, u8(0))
  pointer = build(edit memory, stack, contents).pointer
  long_end = Int(stack.top) - 5
  for index in 0..count {
    memory.store_le32(64 + 4 * (1 + index), u32(long_end - long_size / 2 + stride * index))
  }

  var block = open(memory, stack, pointer)
  block.set_variables(edit memory, ["A=22", "B=3"])
  sizes = block.contents(memory).arguments.map(argument => argument.size)
  if sizes != List.filled_by(count, index => long_size / 2 - stride * index) {
    panic("an argument has the wrong size")
  }

  // Every other argument shares bytes with the one that this replaces.
  block.insert_launcher(edit memory, ["sh"], program: "job")
  arguments = block.contents(memory).arguments
  if arguments[..2] != ["sh", "job"]
      or arguments[2..].map(argument => argument.size) != sizes[1..] {
    panic("the program changed another argument")
  }
}

fn set_many_copies() {
  contents = Contents { environment: copies("A=", count) }
  var memory = List.filled(size_of(stack, contents), u8(0))
  var block = build(edit memory, stack, contents)
  block.set_variables(edit memory, ["A={"x".repeat(long_size)}"]) catch :no_room(_) { return }
  panic("the edit should have been refused")
}

// None of these strings has an `=`, so a search for one mustn't run on through the others.
fn set_long_name() {
  contents = Contents { environment: copies("abcdefgh", count) }
  assignment = "{"x".repeat(long_size)}=1"
  var memory = List.filled(size_of(stack, contents) + 2 * long_size, u8(0))
  var block = build(edit memory, stack, contents)
  block.set_variables(edit memory, [assignment])
  if block.contents(memory).environment != contents.environment + [assignment.bytes] {
    panic("the variable wasn't added")
  }
}

// What one long string holds, where the variables point in it, and how the name that's assigned
// compares with the first variable's.
type Filler = no_sign | sign_at_end | only_signs
type Spread = same | alternating | rising | falling
type Name = short | equal | same_size | longer

fn set_in_one_long_string(filler: Filler, spread: Spread, name: Name) {
  (variables, size) = (count / 10, 3 * long_size)  // Fewer addresses keep so many cases cheap.
  half = size / 2
  long = match filler {
    :no_sign => "x".repeat(size)
    :sign_at_end => "x".repeat(size) + "=0"
    :only_signs => "=".repeat(size)
  }

  assignment = match name {
    :short => "x".repeat(8) + "=1"
    :equal => "x".repeat(half) + "=1"
    :same_size => "x".repeat(half - 1) + "y=1"
    :longer => "x".repeat(size + 1) + "=1"
  }

  contents = Contents { arguments: [long], environment: copies("", variables) }
  var memory = List.filled(size_of(stack, contents) + 2 * size, u8(0))
  var block = build(edit memory, stack, contents)
  tables = memory.size - block.size()
  middle = Int(memory.load_le32(tables + 4)) + half
  for index in 0..variables {
    address = match spread {
      :same => middle
      :alternating => middle + index % 2
      :rising => middle + index
      :falling => middle - index
    }

    memory.store_le32(tables + 4 * (3 + index), u32(address))
  }

  should_match = filler == :sign_at_end and name == :equal
  block.set_variables(edit memory, [assignment]) catch :shared_bytes {
    if should_match { return }
    panic("no variable has that name")
  }

  if should_match { panic("the edit should have been refused") }
}

// A runtime starts a new process with what it found in an old one's block.
fn rebuild() {
  long = "x".repeat(long_size)
  contents = Contents { arguments: [long], environment: copies("", count) }
  var memory = List.filled(size_of(stack, contents), u8(0)), fresh = copy memory
  block = build(edit memory, stack, contents)
  for index in 0..count { memory.store_le32(4 * (3 + index), memory.load_le32(4)) }
  _ = build(edit fresh, stack, block.contents(memory)) catch :no_room(_) { return }
  panic("the build should have been refused")
}

// Each place where a list of strings can be too large.
type Route = arguments | environment | system | common | batched | launcher | shared_first

fn pass_too_much(route: Route) {
  long = "x".repeat(long_size)
  strings = copies(long, count)
  var memory = List.filled(2 * long_size, u8(0))
  var block = build(edit memory, stack, Contents {})
  {
    match route {
      :arguments => _ = build(edit memory, stack, Contents { arguments: strings })
      :environment => _ = build(edit memory, stack, Contents { environment: strings })
      :system => {
        system = strings.map(string => SystemValue.platform(string))
        _ = build(edit memory, stack, Contents { system })
      }
      :common => _ = batches(stack, memory.size, Contents { environment: strings }, ["a"])
      :batched => _ = batches(stack, long_size, Contents {}, strings)
      :launcher => block.insert_launcher(edit memory, strings)
      :shared_first => {
        block.insert_launcher(edit memory, ["a", "b"])
        tables = memory.size - block.size()
        memory.store_le32(tables + 8, memory.load_le32(tables + 4))
        block.insert_launcher(edit memory, strings, program: "job")
      }
    }
  } catch problem {
    if route == :batched and problem == :argument_too_long(0) { return }
    if route != :batched and problem is :no_room(_) { return }
  }

  panic("the strings should have been refused for their size")
}
