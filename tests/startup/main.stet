// Writes 4096 bytes of stack for guest.c. The lowest eight hold the stack pointer.

import io
import startblock { Contents, Revision, Stack, build }

fn main() {
  contents = Contents {
    arguments: ["report", "", "two words"],
    environment: ["HOME=/root", "KEY=hunter2", "LANG=C", "TERM=vt100"],
    system: [:number(6, 4096), :number(3000, 1), :random(['q'; 16]), :executable("report")],
  }

  var memory = List.filled(4096, u8(0xee))
  var block = build(edit memory, Stack { word: :bits64, top: 0x20_0010_0000 - 3 }, contents)
  block.insert_launcher(edit memory, ["/bin/sh", "-e"], program: "/bin/report")
  block.set_variables(edit memory, ["LANG=en_GB.UTF-8", "HOME=/", "TZ=UTC"])
  block.revise(edit memory, Revision {
    remove: ["K*"],
    remove_tags: [3000],
    system: [:random(['r'; 16]), :platform("toy"), :executable("/bin/report")],
  })

  memory.store_le64(0, block.pointer)
  io.write_stdout(memory)
}
