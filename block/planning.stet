// Works out all that an edit will move and write, without touching the memory. Every refusal comes
// from here or earlier, which is why a refused edit changes nothing.

import ./image { Image }
import ./layout { are_strings, check_strings }
import ./moving { Span, are_apart }
import ./placing { Piece, growth_from, place }
import ./problem { Problem }
import ./edits { Edit }
import ./splicing { Splice, locate }
import ./survey { are_cuts, are_repairs, find_repairs, is_lost }
import ./tables { Tables }
import ./words { Stack, Word, fit }

pub data Plan {
  before: ProofOnly<Image>,
  change: Edit,
  word: Word,
  base: u64,
  old_start: Size,
  old_end: Size,
  repairs: List<Span>,
  moves: List<Span>,  // The tables under and over the new slots, and then the pieces.
  splices: List<Splice>,
  pieces: List<Piece>,  // Each splice goes just above the piece with its index.
  // These are as they'll be after the edit.
  argument_count: Size,
  start: Size,
  tables_end: Size,
  data_start: Size,
}

pub fn plan(stack: Stack, tables: Tables, change: Edit) -> Plan fails Problem {
  from change

  spec before = tables.image()
  proved require change.suits(before) and before.is_aligned()
  proved require stack.word == before.word and stack.top == before.base + before.memory.size

  spec fits = before.has_room_for(change.added_size(before))
  claim if succeeds {
    result.before == before and result.change == change and result.is_right() and fits
  }

  claim if succeeds { not change.is_tangled(before) }
  claim if fails {
    (fails :shared_bytes and change.is_tangled(before))
      or (fails :no_room(_) and not fits)
      or (fails :zero_byte_in_string and not are_strings(change.insertion.strings))
  }

  splices = locate(tables, change)
  pieces = place(tables, splices)
  proof placing.placed_are_spaced(pieces, splices, before)
  proof survey.cuts_what_is_asked(pieces, splices, before, change)
  repairs = find_repairs(tables, pieces, change)
  proof survey.is_untangled(pieces, splices, before, change)

  new_slots = change.insertion.new_slots()
  added = new_slots * stack.word.size
  old_end = tables.offset(tables.system_end + 2)
  tables_size = old_end - tables.start + added
  data_start = tables.data_start + pieces[0].shift
  prove data_start == tables.data_start - change.growth(before) <= tables.memory.size

  // Another builder may have left a wide gap over the tables. It's closed only if a size changes.
  start = if added == 0 and data_start == tables.data_start {
    tables.start
  } else {
    top = tables.memory.size
    top - fit(stack, tables_size + top - data_start, top)
  }

  // The new strings may overlap and add up to any size, so they're only read now that they fit.
  check_strings(change.insertion.strings)

  split = tables.offset(change.insertion.slot)
  var moves: List<Span> = [
    Span { start: tables.start, end: split, shift: start - tables.start },
    Span { start: split, end: old_end, shift: start - tables.start + added },
  ]

  moves.append(pieces.map(piece => Span { start: piece.start, end: piece.end, shift: piece.shift }))
  Plan {
    before: proof_only(before),
    change,
    word: stack.word,
    base: tables.base,
    old_start: tables.start,
    old_end,
    repairs,
    moves,
    splices,
    pieces,
    argument_count: tables.arguments_end
      - 1
      + if change.insertion.slot == 1 { new_slots } else { 0 },
    start,
    tables_end: start + tables_size,
    data_start,
  }
}

// The block that the plan leads to, once `memory` has its bytes.
pub spec fn Plan.after(self, memory: [u8]) -> Image {
  Image {
    ..@before,
    memory,
    start: @start,
    arguments_end: @change.new_slot(@before.arguments_end),
    environment_end: @change.new_slot(@before.environment_end),
    system_end: @change.new_slot(@before.system_end),
  }
}

pub spec fn Plan.is_right(self) -> Bool {
  are_cuts(@pieces, @splices, @before, @change)
    and are_repairs(@repairs, @before, @pieces, @before.system_end)
    and are_strings(@change.insertion.strings)
    and @has_offsets()
    and @has_moves()
    and every slot in 0..@before.system_end {
      is_lost(@before, @pieces, slot) == @change.replaces(slot)
    }
}

pub spec fn Plan.has_offsets(self) -> Bool {
  after = @after(@before.memory)
  growth = @change.growth(@before)
  @word == @before.word
    and @base == @before.base
    and @old_start == @before.start
    and @old_end == @before.tables_end()
    and @argument_count == after.arguments_end - 1
    and @tables_end == after.tables_end() <= @data_start
    and @data_start
      == @before.data_start() - growth
      == @before.data_start() - growth_from(@splices, 0)
    and after.is_aligned()
    and if growth == 0 and @change.insertion.new_slots() == 0 {
      @start == @old_start
    } else {
      @data_start < @tables_end + 16
    }
}

pub spec fn Plan.has_moves(self) -> Bool {
  split = @before.offset(@change.insertion.slot)
  added = @word.times(@change.insertion.new_slots())
  @moves.size == @pieces.size + 2
    and is_span(@moves[0], @old_start, split, @start - @old_start)
    and is_span(@moves[1], split, @old_end, @start - @old_start + added)
    and every index, piece in @pieces {
      is_span(@moves[index + 2], piece.start, piece.end, piece.shift)
    }
}

spec fn is_span(span: Span, start: Int, end: Int, shift: Int) -> Bool {
  span.start == start and span.end == end and span.shift == shift
}

// No byte is in two of the moves.
pub proof fn moves_are_apart(planned: Plan) {
  require planned.is_right()
  claim are_apart(planned.moves, planned.before.memory.size)

  prove every index in 2..planned.moves.size {
    piece = planned.pieces[index - 2]
    is_span(planned.moves[index], piece.start, piece.end, piece.shift)
      and planned.old_end <= piece.start
      and planned.data_start <= piece.start + piece.shift
  }
}
