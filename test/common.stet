// What the hostile scripts share.

import startblock { Stack }
import tasks

pub const stack = Stack { word: :bits32, top: 0x1_0000_0000 }
pub const long_size = 8_000_000

const time_limit = 20s

// Fails if the work takes much longer than it should.
pub fn promptly<E: Copy>(title: Str, work: concurrent fn() fails E) {
  Log.line("trying {title}")
  tasks.isolated(limits: tasks.Limits { cpu: :total(time_limit) }, work)
}

// The strings are all borrowed from one.
pub fn copies(string: [u8], count: Size) -> List<[u8]> { List.filled_by(count, _ => string) }
