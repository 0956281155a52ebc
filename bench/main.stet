// Times each call on a large block. The optional argument is the number of file names in it.

import startblock { Block, Contents, Revision, Stack, batches, build, numbered_batches, size_of }
import extra/timing

fn main() {
  count = match Env.args() {
    [] => 50_000  // These fill about 2 MB, which is Linux's usual limit.
    [number] if number.parse_digits(10) is some(n) => n
    else => panic("expected at most one argument, a count")
  }

  files = List.filled_by(count, i => "source/module{i % 97}/{"x".repeat(i % 13)}{i}.c")
  variables = List.filled_by(100, i => "VARIABLE_{i}=the value of variable {i}")
  contents = Contents {
    arguments: files.map(file => file.bytes),
    environment: variables.map(variable => variable.bytes),
    system: [:number(6, 4096), :random([7; 16]), :platform("x86_64")],
  }

  common = Contents { ..contents, arguments: ["cc"] }
  stack = Stack { word: :bits64, top: 0x7fff_ffff_f000 }
  var memory = List.filled(size_of(stack, contents) + 4096, u8(0))
  var block = build(edit memory, stack, contents), scratch = copy memory
  Console.print("The block has {count} arguments, and {block.size()} bytes.")

  once = timing.inputs([0])
  report = timing.run((edit bench) => {
    bench.time("build", once, _ => build(edit scratch, stack, contents).pointer)
    bench.time("build and launch", once, _ => launch(edit scratch, stack, contents))
    bench.time("contents", once, _ => block.contents(memory).arguments.size)
    bench.time("batches", once, _ => batches(stack, 128 * 1024, common, contents.arguments).size)
    bench.time("numbered", once, _ => number(stack, common, contents.arguments))
    bench.time("same length", timing.inputs([1, 2]), n => set(edit block, edit memory, n))
    bench.time("other length", timing.inputs([1, 1 << 60]), n => set(edit block, edit memory, n))
    bench.time("revise", timing.inputs([1, 1 << 60]), n => revise(edit block, edit memory, n))
  })

  Console.print(report.text())
}

fn launch(edit memory: [u8], stack: Stack, contents: Contents) -> u64 {
  var block = build(edit memory, stack, contents)
  block.insert_launcher(edit memory, ["nice", "-n", "19"])
  block.pointer
}

fn number(stack: Stack, common: Contents, arguments: [[u8]]) -> Int {
  numbered_batches(stack, 128 * 1024, common, arguments, "BATCH").size
}

fn set(edit block: Block, edit memory: [u8], value: Int) -> u64 {
  block.set_variables(edit memory, ["VARIABLE_50={value}"])
  block.pointer
}

fn revise(edit block: Block, edit memory: [u8], value: Int) -> u64 {
  (assignment, path) = ("KEY={value}", "/bin/{value}")
  revision = Revision {
    remove: ["LD_*", "KEY"],
    assignments: [assignment],
    system: [:number(23, 1), :executable(path)],
  }

  block.revise(edit memory, revision)
  block.pointer
}
