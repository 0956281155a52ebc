// Works out all that an edit will move and write, without touching the memory.
//
// An edit begins in launching.stet, assigning.stet or revising.stet, and goes through these steps:
//
//   1. tables.stet    checks the block, and finds its tables.
//   2. draft.stet     records which slots stay, and which values are freed or added. variables.stet
//                     and tags.stet fill in their parts, and effect.stet says what a draft means.
//   3. planning.stet  turns the draft into a plan, and refuses shared bytes or a lack of room. It
//                     asks splices.stet where the data is cut, pieces.stet how far the data between
//                     the cuts shifts, and repairs.stet which stored addresses change.
//   4. applying.stet  carries out the plan, with the loops in moving.stet.
//   5. gaps.stet      clears the bytes that are in no value, if the edit is a revision.
//
// Nothing is written before step 4, and nothing is refused from there on, which is why a refused
// edit changes nothing. Bad input is refused before step 3, apart from a zero byte in a launcher,
// which is only looked for once the plan shows that the launcher fits.

import ./draft { Draft, Number, are_numbers, are_runs }
import ./effect { Effect }
import ./image { Image }
import ./moving { Span, are_apart }
import ./pieces { Piece, growth_from, place, placed_are_spaced }
import ./problem { Problem }
import ./repairs { are_cuts, are_repairs, cuts_what_is_asked, find_repairs, is_lost, is_untangled }
import ./splices { Splice, locate }
import ./tables { Tables }
import ./words { Stack, Word, fit }

pub data Plan {
  effect: ProofOnly<Effect>,
  runs: ProofOnly<List<Span>>,
  stack: ProofOnly<Stack>,
  word: Word,
  base: u64,
  old_start: Size,
  old_end: Size,
  repairs: List<Span>,
  moves: List<Span>,  // The runs of slots that stay, and then the pieces.
  numbers: List<Number>,
  splices: List<Splice>,
  pieces: List<Piece>,  // Each splice goes just above the piece with its index.
  // These are as they'll be after the edit.
  start: Size,
  tables_end: Size,
  data_start: Size,
}

pub fn plan(stack: Stack, tables: Tables, take draft: Draft) -> Plan fails Problem {
  from draft

  spec before = tables.image()
  spec effect = (old draft).effect
  proved require draft.suits(before) and before.is_aligned()
  proved require stack.word == before.word and stack.top == before.base + before.memory.size

  spec fits = before.has_room_for(effect.added_size())
  claim if succeeds {
    result.effect == effect and result.stack == stack and result.is_right() and fits
  }

  claim if succeeds { not effect.is_tangled() }
  claim if fails {
    (fails :shared_bytes and effect.is_tangled()) or (fails :no_room(_) and not fits)
  }

  Draft { runs, numbers, splices: drafts, old_slots, new_slots, freed, .. } = take draft
  splices = locate(tables, drafts, proof_only(effect))
  pieces = place(tables, splices)
  proof placed_are_spaced(pieces, splices, before)
  proof cuts_what_is_asked(pieces, splices, effect)
  repairs = find_repairs(tables, pieces, freed, proof_only(effect))
  proof is_untangled(pieces, splices, effect)

  tables_size = new_slots * stack.word.size
  data_start = tables.data_start + pieces[0].shift
  prove data_start == tables.data_start - effect.growth <= tables.memory.size

  // Another builder may have left a wide gap over the tables. It's closed only if a size changes.
  start = if new_slots == old_slots and data_start == tables.data_start {
    tables.start
  } else {
    top = tables.memory.size
    top - fit(stack, tables_size + top - data_start, top)
  }

  var moves = List<Span>()
  moves.reserve(runs.size + pieces.size)
  prove every run in runs {
    run.start < run.end <= old_slots
      and 0 <= run.start + run.shift
      and run.end + run.shift <= new_slots
  }

  for index, run in runs {
    invariant moves.size == index
      and every i in 0..index { moves_run(moves[i], runs[i], before, start) }

    shift = start - tables.start + run.shift * stack.word.size
    moves.push(Span { start: tables.offset(run.start), end: tables.offset(run.end), shift })
  }

  for index, piece in pieces {
    invariant moves.size == runs.size + index
    invariant every i in 0..runs.size { moves_run(moves[i], runs[i], before, start) }
    invariant every i in 0..index { moves_piece(moves[runs.size + i], pieces[i]) }

    moves.push(Span { start: piece.start, end: piece.end, shift: piece.shift })
  }

  Plan {
    effect: proof_only(effect),
    runs: proof_only(runs),
    stack: proof_only(stack),
    word: stack.word,
    base: tables.base,
    old_start: tables.start,
    old_end: tables.offset(old_slots),
    repairs,
    moves,
    numbers,
    splices,
    pieces,
    start,
    tables_end: start + tables_size,
    data_start,
  }
}

pub spec fn Plan.is_right(self) -> Bool {
  before = @effect.before
  are_cuts(@pieces, @splices, @effect)
    and are_repairs(@repairs, before, @pieces, before.system_end)
    and are_runs(@runs, @effect)
    and are_numbers(@numbers, @effect)
    and @has_offsets()
    and @has_moves()
    and every slot in 0..before.system_end { is_lost(before, @pieces, slot) == @effect.frees(slot) }
}

pub spec fn Plan.has_offsets(self) -> Bool {
  before = @effect.before
  @word == before.word
    and @stack.word == before.word
    and @stack.top == before.base + before.memory.size
    and @base == before.base
    and @old_start == before.start
    and @old_end == before.tables_end()
    and @tables_end == @start + @word.times(@effect.cells.size) <= @data_start
    and @data_start
      == before.data_start() - @effect.growth
      == before.data_start() - growth_from(@splices, 0)
    and (@base + @start) % 16 == 0
    and if @effect.growth == 0 and @effect.cells.size == @effect.fates.size {
      @start == @old_start
    } else {
      @data_start < @tables_end + 16
    }
}

pub spec fn Plan.has_moves(self) -> Bool {
  @moves.size == @runs.size + @pieces.size
    and (every index, run in @runs { moves_run(@moves[index], run, @effect.before, @start) })
    and every index, piece in @pieces { moves_piece(@moves[@runs.size + index], piece) }
}

spec fn moves_run(move: Span, run: Span, before: Image, start: Int) -> Bool {
  move.start == before.offset(run.start)
    and move.end == before.offset(run.end)
    and move.shift == start - before.start + before.word.times(run.shift)
}

spec fn moves_piece(move: Span, piece: Piece) -> Bool {
  move.start == piece.start and move.end == piece.end and move.shift == piece.shift
}

// No byte is in two of the moves, and none lands under the block.
pub proof fn moves_are_apart(planned: Plan) {
  require planned.is_right()
  claim are_apart(planned.moves, planned.effect.before.memory.size)
  claim planned.start <= planned.moves[0].start + planned.moves[0].shift

  (runs, moves) = (planned.runs, planned.moves)

  prove every index in runs.size..moves.size {
    piece = planned.pieces[index - runs.size]
    moves_piece(moves[index], piece)
      and planned.old_end <= piece.start
      and planned.data_start <= piece.start + piece.shift
  }
}
