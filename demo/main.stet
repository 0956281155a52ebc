// A runtime prepares a process with a tiny stack, revises it, and then batches a long command.

import startblock { Block, Contents, Stack }

const stack = Stack { word: :bits32, top: 0xc000_0000 }
const stack_size = 160
const page_size_tag = 6  // AT_PAGESZ

fn main() {
  contents = Contents {
    arguments: ["backup", "-v"],
    environment: ["HOME=/root", "LANG=C"],
    system: [:number(page_size_tag, 4096), :platform("i686")],
  }

  var memory = List.filled(stack_size, u8(0))
  var block = startblock.build(edit memory, stack, contents)
  show("built", block, memory)

  // The program turns out to be a script.
  block.insert_launcher(edit memory, ["/bin/sh"], program: "/bin/backup")
  show("launcher", block, memory)

  block.set_variables(edit memory, ["LANG=en_GB", "TZ=UTC"])
  show("variables", block, memory)

  block.set_variables(edit memory, ["HOME=/", "PATH={"/bin:".repeat(20)}"]) catch problem {
    Console.print("refused: {problem}")
  }

  show("unchanged", block, memory)

  files = List.filled_by(10, number => "day-{number + 1}.log")
  arguments = files.map(file => file.bytes)
  var command = copy contents
  for batch in startblock.batches(stack, stack_size, contents, arguments) {
    command.arguments.truncate(contents.arguments.size)
    command.arguments.extend(batch)
    block = startblock.build(edit memory, stack, command)
    show("batch", block, memory)
  }
}

fn show(title: Str, block: Block, memory: [u8]) {
  found = block.contents(memory)
  line = (found.environment + found.arguments).map(string => string.utf8_lossy()).join(" ")
  Console.print("{title.pad_end(9)} 0x{block.pointer.hex(8)}  {line}")
}
