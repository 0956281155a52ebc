// Runs each call on a million arguments and 200,000 variables, where anything quadratic would hang.

import startblock { Contents, Revision, Stack, Word, batches, build, numbered_batches, size_of }

fn main() {
  files = List.filled_by(1_000_000, i => "file{i}")
  old_values = List.filled_by(200_000, i => "V{i}={"o".repeat(i % 7)}")
  new_values = List.filled_by(250_000, i => "V{i}={"n".repeat(i % 5)}")
  before = Contents { arguments: borrowed(files[1000..]), environment: borrowed(old_values) }
  after = Contents { arguments: borrowed(files), environment: borrowed(new_values) }

  for word in Word.all {
    stack = Stack { word, top: 0x1_0000_0000 }
    var memory = List.filled(size_of(stack, after), u8(0)), expected = copy memory
    var block = build(edit memory, stack, before)
    block.insert_launcher(edit memory, after.arguments[..1000])
    block.set_variables(edit memory, after.environment)
    _ = build(edit expected, stack, after)
    if memory != expected { panic("the edited block differs from a new one") }
    if block.contents(memory) != after { panic("the block doesn't read back") }

    rejoined = batches(stack, 1 << 17, Contents {}, after.arguments).flat_map(batch => batch.list())
    if rejoined != after.arguments { panic("the batches don't add up to the arguments") }
    for limit in [96, 1 << 17] { number(stack, limit, after.arguments) }
    remove_every_other(stack)
  }
}

// At the smaller limit, there are hundreds of thousands of batches.
fn number(stack: Stack, limit: Size, arguments: [[u8]]) {
  started = Clock.monotonic()
  numbered = numbered_batches(stack, limit, Contents {}, arguments, "N")
  Log.line("numbering {numbered.size} batches took {Clock.monotonic() - started}")
  var memory = List.filled(limit, u8(0)), done = List<[u8]>()
  for index, batch in numbered {
    var contents = batch.contents()
    _ = build(edit memory, stack, contents)
    if contents.environment != ["N={index + 1}/{numbered.size}"] { panic("a number is wrong") }
    done.extend(contents.arguments)
    if arguments.get(done.size) is some(next) {
      contents.arguments.push(next)
      if size_of(stack, contents) <= limit { panic("a numbered batch isn't full") }
    }
  }

  if done != arguments { panic("the numbered batches don't add up to the arguments") }
}

// Each variable is removed by its own name.
fn remove_every_other(stack: Stack) {
  variables = List.filled_by(200_000, i => "V{i}=x")
  names = List.filled_by(100_000, i => "V{2 * i}")
  rest = List.filled_by(100_000, i => "V{2 * i + 1}=x")
  var memory = List.filled(8 << 20, u8(0)), expected = copy memory
  var block = build(edit memory, stack, Contents { environment: borrowed(variables) })
  started = Clock.monotonic()
  block.revise(edit memory, Revision { remove: borrowed(names) })
  Log.line("removing 100,000 variables took {Clock.monotonic() - started}")
  pointer = build(edit expected, stack, Contents { environment: borrowed(rest) }).pointer
  if memory != expected or block.pointer != pointer {
    panic("the revised block differs from a new one")
  }
}

fn borrowed(strings: [Text]) -> List<[u8]> { strings.map(string => string.bytes) }
