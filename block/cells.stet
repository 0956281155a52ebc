// A cell is what one slot of the tables stands for. The proofs of building and editing both show
// that each slot stores the right cell, and conclude from that what the process finds.

import ./bytes { bytes_at, has_string }
import ./image { Image, Kind }
import ./words

pub spec data Cell { kind: Kind, number: Int = 0, bytes: [u8] = [] }

pub spec fn number_cell(number: Int) -> Cell { Cell { kind: :number, number } }
pub spec fn string_cell(string: [u8]) -> Cell { Cell { kind: :string, bytes: string } }

// How many bytes of the data it takes.
pub spec fn Cell.size(self) -> Int {
  match @kind {
    :number => 0
    :string => @bytes.size + 1
    :random => 16
  }
}

pub spec fn cell_at(found: Image, slot: Int) -> Cell {
  at = found.target(slot)
  match found.kind(slot) {
    :number => number_cell(found.get(slot))
    :string => string_cell(found.string(slot))
    :random => Cell { kind: :random, bytes: bytes_at(found.memory, at, at + 16) }
  }
}

// The cell's bytes, if it has any, are at the offset `at`.
pub spec fn Cell.is_at(self, memory: [u8], at: Int) -> Bool {
  opaque

  match @kind {
    :number => @bytes == []
    :string => @number == 0 and has_string(memory, at, @bytes)
    :random => @number == 0 and @bytes.size == 16 and appears_at(memory, @bytes, at)
  }
}

// The word in its slot, if its bytes are at `address`.
pub spec fn Cell.word(self, address: Int) -> Int {
  if @kind == :number { @number } else { address }
}

pub spec fn stores(found: Image, slot: Int, cell: Cell, at: Int) -> Bool {
  found.get(slot) == cell.word(found.base + at) and cell.is_at(found.memory, at)
}

pub proof fn reads_cell(found: Image, slot: Int, cell: Cell, at: Int) {
  require stores(found, slot, cell, at), found.kind(slot) == cell.kind
  claim cell_at(found, slot) == cell
  claim if found.is_address(slot) {
    found.target(slot) == at and found.value_end(slot) == at + cell.size() <= found.memory.size
  }
}

pub proof fn finds_cell(found: Image, slot: Int) {
  require found.is_sound(), found.is_address(slot)
  claim cell_at(found, slot).is_at(found.memory, found.target(slot))
  claim found.target(slot) + cell_at(found, slot).size() == found.value_end(slot)
}
