// Works out all that an edit will move and write, without touching the memory. Every refusal comes
// from here or earlier, which is why a refused edit changes nothing.
//
// The top of the block stays put. Each splice cuts the data in two, and each piece between splices
// shifts by as much as the splices above it have grown or shrunk.

import ./layout { holds_address }
import ./moving { Span }
import ./problem { Problem }
import ./tables { Tables }
import ./words { Stack, Word, fit }

// Slots are numbered as they are before the edit. No string has a zero byte.
pub data Edit { insertion: Insertion, replacements: [Replacement] }

// New strings. Their slots go just under `slot`, and their bytes just under the offset `at`.
pub data Insertion { slot: Size, at: Size, strings: [[u8]] }
pub data Replacement { slot: Size, string: [u8] }

// Puts a string in place of the bytes from `start` to `end`. `slot` is its slot after the edit.
pub data Splice { start: Size, end: Size, string: [u8], slot: Size, destination: Int = 0 }

pub data Plan {
  word: Word,
  base: u64,
  old_start: Size,
  old_end: Size,
  repairs: List<Span>,
  moves: List<Span>,  // From the lowest to the highest.
  splices: List<Splice>,
  // These are offsets after the edit.
  start: Size,
  tables_end: Size,
  data_start: Size,
}

pub fn plan(stack: Stack, tables: Tables, change: Edit) -> Plan fails Problem {
  from change

  var splices = locate(tables, change)
  pieces = place(tables, edit splices)
  repairs = find_repairs(tables, pieces, change.replacements.size)

  added = change.insertion.strings.size * stack.word.size
  old_end = tables.offset(tables.system_end + 2)
  tables_size = old_end - tables.start + added
  data_start = tables.data_start + pieces[0].shift

  // Another builder may have left a wide gap over the tables. It's closed only if a size changes.
  start = if added == 0 and data_start == tables.data_start {
    tables.start
  } else {
    top = tables.memory.size
    top - fit(stack, tables_size + top - data_start, top)
  }

  split = tables.offset(change.insertion.slot)
  var moves: List<Span> = [
    Span { start: tables.start, end: split, shift: start - tables.start },
    Span { start: split, end: old_end, shift: start - tables.start + added },
  ]

  for piece in pieces {
    moves.push(Span { start: piece.start, end: piece.end, shift: piece.shift })
  }

  Plan {
    word: stack.word,
    base: tables.base,
    old_start: tables.start,
    old_end,
    repairs,
    moves,
    splices,
    start,
    tables_end: start + tables_size,
    data_start,
  }
}

// Returns the edit's splices, from the lowest to the highest.
fn locate(tables: Tables, change: Edit) -> List<Splice> fails Problem {
  from change

  Insertion { slot: first_new, at, strings } = change.insertion
  var splices = List<Splice>()
  for Replacement { slot, string } in change.replacements {
    // The old string has at least its zero. The loop below finds where it really ends.
    start = tables.target(slot)
    new_slot = if slot < first_new { slot } else { slot + strings.size }
    splices.push(Splice { start, end: start + 1, string, slot: new_slot })
  }

  for index, string in strings {
    splices.push(Splice { start: at, end: at, string, slot: first_new + index })
  }

  splices.sort_by(splice => (splice.start, splice.end))

  // Each search stops at the next splice, so slots that share a long string don't each scan it.
  var limit = tables.memory.size
  for edit splice in reverse splices {
    if splice.start < splice.end {
      splice.end += (tables.memory[splice.start..limit].find(0) else fail :shared_bytes)
    }

    limit = splice.start
  }

  splices
}

// Data that the edit keeps. A string that begins under `strings_end` also ends in the piece.
type Piece { start: Size, end: Size, strings_end: Size, shift: Int }

fn Piece.new(memory: [u8], start: Size, end: Size, shift: Int) -> Piece {
  strings_end = if memory[start..end].find_last(0) is some(at) { start + at + 1 } else { start }
  Piece { start, end, strings_end, shift }
}

// Sets each splice's destination, and returns the pieces around them, from the lowest.
fn place(tables: Tables, edit splices: [Splice]) -> List<Piece> {
  var pieces = List<Piece>(), end = tables.memory.size, shift = 0
  for edit splice in reverse splices {
    pieces.push(Piece(tables.memory, splice.end, end, shift))
    shift += splice.end - splice.start - (splice.string.size + 1)
    splice.destination = splice.start + shift
    end = splice.start
  }

  pieces.push(Piece(tables.memory, tables.data_start, end, shift))
  pieces.reverse()
  pieces
}

// Returns the runs of slots whose addresses change. Only the replaced slots may lose what they
// point to. Any other shares its bytes with a splice, and would end up with a different value.
fn find_repairs(tables: Tables, pieces: [Piece], replaced: Size) -> List<Span> fails Problem {
  var survey = Survey {}
  survey.add_arguments(tables, pieces)
  survey.add_strings(tables, pieces, tables.arguments_end + 1, tables.environment_end)
  for slot in tables.environment_end + 2..tables.system_end by 2 {
    tag = tables.get(slot - 1)
    if tag == layout.random_tag {
      at = tables.target(slot)
      piece = piece_near(pieces, at)
      if at < piece.start or at + layout.random_size > piece.end { fail :shared_bytes }
      survey.add_run(slot, slot + 1, piece)
    } else if holds_address(tag) {
      survey.add_strings(tables, pieces, slot, slot + 1)
    }
  }

  if survey.lost > replaced { fail :shared_bytes }
  survey.repairs
}

type Survey { repairs: List<Span> = [], lost: Size = 0 }

// Usually one piece has all the arguments, and then their slots needn't be read again.
fn Survey.add_arguments(edit self, tables: Tables, pieces: [Piece]) {
  if not tables.arguments.has_any { return }
  lowest = Int(tables.arguments.lowest - tables.base)
  highest = Int(tables.arguments.highest - tables.base)
  piece = piece_near(pieces, lowest)
  if piece.start <= lowest and highest < piece.strings_end {
    @add_run(1, tables.arguments_end, piece)
  } else {
    @add_strings(tables, pieces, 1, tables.arguments_end)
  }
}

// Neighboring slots nearly always point into the same piece, so one search serves a whole run.
fn Survey.add_strings(edit self, tables: Tables, pieces: [Piece], first: Size, end: Size) {
  var slot = first
  while slot < end {
    piece = piece_near(pieces, tables.target(slot))
    run_start = slot
    while slot < end and piece.start <= tables.target(slot) < piece.strings_end { slot += 1 }

    if slot > run_start {
      @add_run(run_start, slot, piece)
    } else {
      @lost += 1
      slot += 1
    }
  }
}

fn Survey.add_run(edit self, start: Size, end: Size, piece: Piece) {
  if piece.shift != 0 { @repairs.push(Span { start, end, shift: piece.shift }) }
}

// Returns the piece that has an offset, or the next one up if the offset is in a splice.
fn piece_near(pieces: [Piece], at: Int) -> Piece {
  pieces[pieces.partition_point(piece => piece.end <= at)]
}
