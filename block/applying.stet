// Carries out a plan, which can no longer be refused.

part proofs/applying, proofs/outcome

import ./bytes { differs_only, has_string, is_moved, other_word, same_word, word_at }
import ./cells { cell_at, reads_cell }
import ./image { Image }
import ./moving { move_all, repair_all }
import ./placing { index_near }
import ./planning { Plan }
import ./splicing { are_wanted, has_slot }
import ./survey { is_kept, shift_of }
import ./words { store_string, store_word }

pub fn carry_out(edit memory: [u8], planned: Plan) {
  proved require planned.is_right() and memory == planned.before.memory
  claim planned.change.turns(planned.before, planned.after(memory))

  // `move_all` moves no byte twice, and so nor does an edit.
  claim move_all.calls.size <= 1

  repair_all(edit memory[planned.old_start..planned.old_end], planned.word, planned.repairs)
  proof repairs_tables(planned, memory)

  spec repaired = memory
  proof planning.moves_are_apart(planned)
  move_all(edit memory, planned.moves)
  proof moves_what_is_kept(planned, repaired, memory)

  clear_unused(edit memory, planned)
  store_count(edit memory, planned)
  for index in 0..planned.splices.size {
    // Each splice is written in the room that the moves left, and spoils nothing that's in place.
    invariant has_spliced(planned, memory, index)

    store_splice(edit memory, planned, index)
  }

  proof is_edited(planned, memory)
}

// A value that was replaced may be a secret, so none of it stays in the padding or under the block.
fn clear_unused(edit memory: [u8], planned: Plan) {
  proved require planned.is_right() and has_kept(planned, memory)
  claim has_kept(planned, memory)

  memory[planned.tables_end..planned.data_start].fill(0)
  proof stays_kept(planned, old memory, memory, planned.tables_end, planned.data_start)
  if planned.old_start < planned.start {
    spec padded = memory
    memory[planned.old_start..planned.start].fill(0)
    proof stays_kept(planned, padded, memory, planned.old_start, planned.start)
  }
}

fn store_count(edit memory: [u8], planned: Plan) {
  proved require planned.is_right() and has_kept(planned, memory)
  claim has_spliced(planned, memory, 0)

  store_word(edit memory, planned.word, planned.start, u64(planned.argument_count))
  proof stays_kept(planned, old memory, memory, planned.start, planned.start + planned.word.size)
}

inline fn store_splice(edit memory: [u8], planned: Plan, index: Int) {
  proved require planned.is_right() and 0 <= index < planned.splices.size
  proved require has_spliced(planned, memory, index)
  claim has_spliced(planned, memory, index + 1)

  proof splice_has_room(planned, index)
  splice = planned.splices[index]
  at = planned.pieces[index].end + planned.pieces[index].shift
  _ = store_string(edit memory, at, splice.string)

  spec with_string = memory
  word = planned.word
  store_word(edit memory, word, planned.start + splice.slot * word.size, planned.base + u64(at))
  proof adds_splice(planned, index, old memory, with_string, memory)
}
