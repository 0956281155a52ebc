// Carries out a plan, which can no longer be refused.

import ./edits { Value }
import ./moving { move_all, repair_all }
import ./planning { Plan }
import ./words { store_string, store_word }

// Returns the new stack pointer.
pub fn carry_out(edit memory: [u8], planned: Plan) -> u64 {
  proved require planned.is_right() and memory == planned.effect.before.memory

  // `move_all` moves no byte twice, and so nor does an edit.
  claim move_all.calls.size <= 1

  repair_all(edit memory[planned.old_start..planned.old_end], planned.word, planned.repairs)
  move_all(edit memory, planned.moves)
  clear_unused(edit memory, planned)
  for number in planned.numbers { store_slot(edit memory, planned, number.slot, number.value) }
  for index in 0..planned.splices.size { store_splice(edit memory, planned, index) }
  planned.base + u64(planned.start)
}

// A value that was freed may be a secret, so none of it stays in the padding or under the block.
fn clear_unused(edit memory: [u8], planned: Plan) {
  memory[planned.tables_end..planned.data_start].fill(0)
  if planned.old_start < planned.start { memory[planned.old_start..planned.start].fill(0) }
}

inline fn store_splice(edit memory: [u8], planned: Plan, index: Int) {
  splice = planned.splices[index]
  at = planned.pieces[index].end + planned.pieces[index].shift
  match splice.value {
    :nothing => return
    :string(string) => _ = store_string(edit memory, at, string)
    :random(random) => memory[at..at + random.size].copy_from(random)
  }

  store_slot(edit memory, planned, splice.slot, planned.base + u64(at))
}

inline fn store_slot(edit memory: [u8], planned: Plan, slot: Size, value: u64) {
  store_word(edit memory, planned.word, planned.start + slot * planned.word.size, value)
}
