// Works out all that an edit will move and write, without touching the memory. Every refusal comes
// from here or earlier, which is why a refused edit changes nothing.
//
// The top of the block stays put. Each splice cuts the data in two, and each piece between splices
// shifts by as much as the splices above it have grown or shrunk.

import ./layout { holds_address }
import ./moving { Span }
import ./problem { Problem }
import ./revision { Edit }
import ./splicing { Splice, locate }
import ./tables { Tables }
import ./words { Stack, Word, fit }

pub data Plan {
  word: Word,
  base: u64,
  old_start: Size,
  old_end: Size,
  repairs: List<Span>,
  moves: List<Span>,  // From the lowest to the highest.
  splices: List<Splice>,
  pieces: List<Piece>,  // Each splice goes just above the piece with its index.
  // These are offsets after the edit.
  start: Size,
  tables_end: Size,
  data_start: Size,
}

pub fn plan(stack: Stack, tables: Tables, change: Edit) -> Plan fails Problem {
  from change

  splices = locate(tables, change)
  pieces = place(tables, splices)
  repairs = find_repairs(tables, pieces, change.replacements.size)

  added = change.insertion.strings.size * stack.word.size
  old_end = tables.offset(tables.system_end + 2)
  tables_size = old_end - tables.start + added
  data_start = tables.data_start + pieces[0].shift

  // Another builder may have left a wide gap over the tables. It's closed only if a size changes.
  start = if added == 0 and data_start == tables.data_start {
    tables.start
  } else {
    top = tables.memory.size
    top - fit(stack, tables_size + top - data_start, top)
  }

  split = tables.offset(change.insertion.slot)
  var moves: List<Span> = [
    Span { start: tables.start, end: split, shift: start - tables.start },
    Span { start: split, end: old_end, shift: start - tables.start + added },
  ]

  for piece in pieces {
    moves.push(Span { start: piece.start, end: piece.end, shift: piece.shift })
  }

  Plan {
    word: stack.word,
    base: tables.base,
    old_start: tables.start,
    old_end,
    repairs,
    moves,
    splices,
    pieces,
    start,
    tables_end: start + tables_size,
    data_start,
  }
}

// Data that the edit keeps. A string that begins under `strings_end` also ends in the piece.
pub data Piece { start: Size, end: Size, strings_end: Size, shift: Int }

fn Piece.new(memory: [u8], start: Size, end: Size, shift: Int) -> Piece {
  strings_end = if memory[start..end].find_last(0) is some(at) { start + at + 1 } else { start }
  Piece { start, end, strings_end, shift }
}

// Returns the pieces around the splices, from the lowest.
fn place(tables: Tables, splices: [Splice]) -> List<Piece> {
  var pieces = List<Piece>(), end = tables.memory.size, shift = 0
  for splice in reverse splices {
    pieces.push(Piece(tables.memory, splice.end, end, shift))
    shift += splice.end - splice.start - (splice.string.size + 1)
    end = splice.start
  }

  pieces.push(Piece(tables.memory, tables.data_start, end, shift))
  pieces.reverse()
  pieces
}

// Returns the runs of slots whose addresses change. Only the replaced slots may lose what they
// point to. Any other shares its bytes with a splice, and would end up with a different value.
fn find_repairs(tables: Tables, pieces: [Piece], replaced: Size) -> List<Span> fails Problem {
  var survey = Survey {}
  survey.add_arguments(tables, pieces)
  survey.add_strings(tables, pieces, tables.arguments_end + 1, tables.environment_end)
  for slot in tables.environment_end + 2..tables.system_end by 2 {
    tag = tables.get(slot - 1)
    if tag == layout.random_tag {
      at = tables.target(slot)
      piece = piece_near(pieces, at)
      if at < piece.start or at + layout.random_size > piece.end { fail :shared_bytes }
      survey.add_run(slot, slot + 1, piece)
    } else if holds_address(tag) {
      survey.add_strings(tables, pieces, slot, slot + 1)
    }
  }

  if survey.lost > replaced { fail :shared_bytes }
  survey.repairs
}

type Survey { repairs: List<Span> = [], lost: Size = 0 }

// Usually one piece has all the arguments, and then their slots needn't be read again.
fn Survey.add_arguments(edit self, tables: Tables, pieces: [Piece]) {
  if not tables.arguments.has_any { return }
  lowest = Int(tables.arguments.lowest - tables.base)
  highest = Int(tables.arguments.highest - tables.base)
  piece = piece_near(pieces, lowest)
  if piece.start <= lowest and highest < piece.strings_end {
    @add_run(1, tables.arguments_end, piece)
  } else {
    @add_strings(tables, pieces, 1, tables.arguments_end)
  }
}

// Neighboring slots nearly always point into the same piece, so one search serves a whole run.
fn Survey.add_strings(edit self, tables: Tables, pieces: [Piece], first: Size, end: Size) {
  var slot = first
  while slot < end {
    piece = piece_near(pieces, tables.target(slot))
    run_start = slot
    while slot < end and piece.start <= tables.target(slot) < piece.strings_end { slot += 1 }

    if slot > run_start {
      @add_run(run_start, slot, piece)
    } else {
      @lost += 1
      slot += 1
    }
  }
}

fn Survey.add_run(edit self, start: Size, end: Size, piece: Piece) {
  if piece.shift != 0 { @repairs.push(Span { start, end, shift: piece.shift }) }
}

// Returns the piece that has an offset, or the next one up if the offset is in a splice.
fn piece_near(pieces: [Piece], at: Int) -> Piece {
  pieces[pieces.partition_point(piece => piece.end <= at)]
}
