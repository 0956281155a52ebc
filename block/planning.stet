// Works out all that an edit will move and write, without touching the memory. Every refusal comes
// from here or earlier, which is why a refused edit changes nothing.

import ./moving { Span }
import ./placing { Piece, place }
import ./problem { Problem }
import ./revision { Edit }
import ./splicing { Splice, locate }
import ./survey { find_repairs }
import ./tables { Tables }
import ./words { Stack, Word, fit }

pub data Plan {
  word: Word,
  base: u64,
  old_start: Size,
  old_end: Size,
  repairs: List<Span>,
  moves: List<Span>,  // From the lowest to the highest.
  splices: List<Splice>,
  pieces: List<Piece>,  // Each splice goes just above the piece with its index.
  // These are offsets after the edit.
  start: Size,
  tables_end: Size,
  data_start: Size,
}

pub fn plan(stack: Stack, tables: Tables, change: Edit) -> Plan fails Problem {
  from change

  splices = locate(tables, change)
  pieces = place(tables, splices)
  repairs = find_repairs(tables, pieces, change)

  added = change.insertion.strings.size * stack.word.size
  old_end = tables.offset(tables.system_end + 2)
  tables_size = old_end - tables.start + added
  data_start = tables.data_start + pieces[0].shift

  // Another builder may have left a wide gap over the tables. It's closed only if a size changes.
  start = if added == 0 and data_start == tables.data_start {
    tables.start
  } else {
    top = tables.memory.size
    top - fit(stack, tables_size + top - data_start, top)
  }

  split = tables.offset(change.insertion.slot)
  var moves: List<Span> = [
    Span { start: tables.start, end: split, shift: start - tables.start },
    Span { start: split, end: old_end, shift: start - tables.start + added },
  ]

  for piece in pieces {
    moves.push(Span { start: piece.start, end: piece.end, shift: piece.shift })
  }

  Plan {
    word: stack.word,
    base: tables.base,
    old_start: tables.start,
    old_end,
    repairs,
    moves,
    splices,
    pieces,
    start,
    tables_end: start + tables_size,
    data_start,
  }
}
