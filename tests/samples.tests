// Inputs that the tests share.

import startblock { Contents, Stack, SystemValue, Word }

// Memory starts out full of this, so that a byte which is missed or overwritten shows.
pub const litter: u8 = 0xee

pub fn littered(size: Int) -> List<u8> { List.filled(size, litter) }

// Contents with every kind of part.
pub fn typical() -> Contents {
  Contents {
    arguments: ["report", "", "--all"],
    environment: ["HOME=/root", "LANG=C", "TERM=vt100"],
    system: [
      :number(6, 4096),
      :random([7; 16]),
      :executable("/bin/report"),
      :platform("v7l"),
      :base_platform("v7"),
    ],
  }
}

type Region = low | middle | highest
pub data AnyStack { word: Word, region: Region, below: u8 }

pub fn AnyStack.stack(self) -> Stack {
  top: u64 = match (@region, @word) {
    (:low, _) => 0x10_0000
    (:middle, :bits32) => 0x8000_0100
    (:middle, :bits64) => 0x8000_0000_0000_0100
    (:highest, :bits32) => 0x1_0000_0000
    (:highest, :bits64) => u64.max_value()
  }

  Stack { word: @word, top: top - @below }
}

pub type AnyString = List<u8> where it.size <= 40 and not it.has(0)

type NumberTag = u32 where it != 0 and it != 15 and it != 24 and it != 25 and it != 31

pub type AnyValue =
  | number(NumberTag, u32)
  | platform(AnyString)
  | base_platform(AnyString)
  | random([u8; 16])
  | executable(AnyString)

pub fn AnyValue.value(self) -> SystemValue {
  match self {
    :number(tag, number) => :number(tag, number)
    :platform(name) => :platform(name)
    :base_platform(name) => :base_platform(name)
    :random(bytes) => :random(bytes)
    :executable(path) => :executable(path)
  }
}

pub data AnyContents {
  arguments: List<AnyString>,
  environment: List<AnyString>,
  system: List<AnyValue>,
}

pub fn AnyContents.contents(self) -> Contents {
  Contents {
    arguments: borrowed(@arguments),
    environment: borrowed(@environment),
    system: @system.map(each => each.value()),
  }
}

pub fn borrowed(strings: [AnyString]) -> List<[u8]> { strings.map(string => string[..]) }
