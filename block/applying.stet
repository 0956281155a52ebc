// Carries out a plan, which can no longer be refused. No earlier step of an edit writes anything.

part proofs/applying, proofs/outcome

import ./bytes { differs_only, is_moved, other_word, same_word, word_at }
import ./cells { Cell, cell_at, reads_cell, stores }
import ./draft { are_numbers, are_runs }
import ./image { Image, walk }
import ./listing { Listing, cells_in, last_word, listing_of }
import ./moving { move_all, repair_all }
import ./pieces { index_near }
import ./planning { Plan }
import ./repairs { is_kept, shift_of }
import ./splices { are_wanted }
import ./words { store_string, store_word }

// Returns the new stack pointer. `goal` is what the edit was drawn up to leave in the block.
pub fn carry_out(edit memory: [u8], planned: Plan, goal: ProofOnly<Listing>) -> u64 {
  proved require planned.is_right() and memory == planned.effect.before.memory
  proved require planned.effect.leads_to(goal)
  claim planned.effect.turns(walk(memory, planned.stack, result))
  claim listing_of(walk(memory, planned.stack, result)) == goal and result % 16 == 0

  // `move_all` moves no byte twice, and so nor does an edit.
  claim move_all.calls.size <= 1

  proof goal_fits(planned, goal)
  repair_all(edit memory[planned.old_start..planned.old_end], planned.word, planned.repairs)
  proof repairs_tables(planned, memory)

  spec repaired = memory
  proof planning.moves_are_apart(planned)
  move_all(edit memory, planned.moves)
  proof moves_what_is_kept(planned, repaired, memory)

  clear_unused(edit memory, planned)
  for index in 0..planned.numbers.size { store_number(edit memory, planned, index) }

  for index in 0..planned.splices.size {
    // Each splice is written in the room that the moves left, and spoils nothing that's in place.
    invariant has_written(planned, memory, planned.numbers.size, index)

    store_splice(edit memory, planned, index)
  }

  proof is_edited(planned, memory, goal)
  planned.base + u64(planned.start)
}

// A value that was freed may be a secret, so none of it stays in the padding or under the block.
fn clear_unused(edit memory: [u8], planned: Plan) {
  proved require planned.is_right() and has_kept(planned, memory)
  claim has_written(planned, memory, 0, 0)

  memory[planned.tables_end..planned.data_start].fill(0)
  proof stays_kept(planned, old memory, memory, planned.tables_end, planned.data_start)
  if planned.old_start < planned.start {
    spec padded = memory
    memory[planned.old_start..planned.start].fill(0)
    proof stays_kept(planned, padded, memory, planned.old_start, planned.start)
  }
}

inline fn store_number(edit memory: [u8], planned: Plan, index: Int) {
  proved require can_write(planned) and 0 <= index < planned.numbers.size
  proved require has_written(planned, memory, index, 0)
  claim has_written(planned, memory, index + 1, 0)

  number = planned.numbers[index]
  store_word(
    edit memory,
    planned.word,
    planned.start + number.slot * planned.word.size,
    number.value,
  )
  proof adds_number(planned, index, old memory, memory)
}

inline fn store_splice(edit memory: [u8], planned: Plan, index: Int) {
  proved require can_write(planned) and 0 <= index < planned.splices.size
  proved require has_written(planned, memory, planned.numbers.size, index)
  claim has_written(planned, memory, planned.numbers.size, index + 1)

  proof splice_has_room(planned, index)
  splice = planned.splices[index]
  value = splice.value else return
  at = planned.pieces[index].end + planned.pieces[index].shift
  match value {
    :string(string) => _ = store_string(edit memory, at, string)
    :random(random) => memory[at..at + random.size].copy_from(random)
  }

  spec with_value = memory
  word = planned.word
  store_word(edit memory, word, planned.start + splice.slot * word.size, planned.base + u64(at))
  proof adds_splice(planned, index, old memory, with_value, memory)
}
