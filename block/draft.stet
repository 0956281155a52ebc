// A draft says what becomes of each slot of the tables, and which values are freed or added. It's
// drawn up a slot at a time, from the first, without touching the memory. planning.stet says how an
// edit goes on from there.

part proofs/draft

import ./cells { Cell, number_cell, string_cell }
import ./effect { Effect }
import ./image { Image }
import ./layout
import ./moving { Span }
import ./splices { Splice, are_drafts }
import ./tables { Tables }

pub data Draft {
  effect: ProofOnly<Effect>,
  runs: List<Span> = [],  // The old slots that stay, and how many slots they shift by.
  numbers: List<Number> = [],
  splices: List<Splice> = [],
  old_slots: Size = 0,  // How many have been dealt with so far.
  new_slots: Size = 0,
  freed: Size = 0,  // How many old values lose their bytes.
}

// A word for a slot of the new tables.
pub data Number { slot: Size, value: u64 }

// New bytes for the data.
pub type Value = string([u8]) | random([u8; layout.random_size])

pub inline fn Value.size(self) -> Int {
  match self {
    :string(string) => string.size + 1
    :random(_) => layout.random_size
  }
}

pub spec fn Value.cell(self) -> Cell {
  match self {
    :string(string) => string_cell(string)
    :random(random) => Cell { kind: :random, bytes: random }
  }
}

pub fn Draft.new(tables: Tables) -> Draft {
  from constants

  claim result.is_valid() and result.effect == Effect { before: tables.image() }

  Draft { effect: proof_only(Effect { before: tables.image() }) }
}

// The lists say how to bring about the effect.
pub spec fn Draft.is_valid(self) -> Bool {
  @old_slots == @effect.fates.size
    and @new_slots == @effect.cells.size <= @old_slots + @numbers.size + @splices.size
    and @effect.before.memory.size <= 1 << 48
    and @freed == @effect.freed()
    and @effect.is_consistent()
    and are_runs(@runs, @effect)
    and are_numbers(@numbers, @effect)
    and are_drafts(@splices, @effect)
}

// Every old slot has been dealt with.
pub spec fn Draft.suits(self, before: Image) -> Bool {
  @is_valid() and @effect.before == before and @effect.is_complete()
}

// The old slots under `end` stay.
pub fn Draft.keep_until(edit self, end: Size) {
  proved require @is_valid() and @old_slots <= end <= @effect.before.system_end + 2
  claim @is_valid() and @effect == (old @effect).keeping(end)

  shift = @new_slots - @old_slots
  if @old_slots < end {
    run = Span { start: @old_slots, end, shift }
    proof adds_run(@runs, @effect, run)
    @runs.push(run)
  }

  @old_slots = end
  @new_slots = end + shift
  @effect = proof_only(@effect.keeping(end))
  proof effect.keeping_is_consistent(old @effect, end)
  proof stay_numbers(@numbers, old @effect, @effect)
  proof splices.stay_drafts(@splices, old @effect, @effect)
}

// The next old slot goes. Any bytes that it led to stay in the data.
pub fn Draft.drop(edit self) {
  proved require @is_valid() and @old_slots < @effect.before.system_end
  claim @is_valid() and @effect == (old @effect).dropping()

  @old_slots += 1
  @effect = proof_only(@effect.dropping())
  proof effect.dropping_is_consistent(old @effect)
  proof stay_runs(@runs, old @effect, @effect)
  proof stay_numbers(@numbers, old @effect, @effect)
  proof splices.stay_drafts(@splices, old @effect, @effect)
}

// The next old slot goes, and its bytes are freed.
pub fn Draft.remove(edit self, tables: Tables) {
  proved require @can_free(tables.image())
  claim @is_valid() and @effect == (old @effect).removing()

  @free(tables, none)
}

// The next old slot's bytes are freed, and `value` takes their place.
pub fn Draft.replace(edit self, tables: Tables, take value: Value) {
  proved require @can_free(tables.image())
  claim @is_valid() and @effect == (old @effect).replacing((old value).cell())

  @free(tables, value)
}

pub spec fn Draft.can_free(self, before: Image) -> Bool {
  @is_valid() and @effect.before == before and before.is_address(@old_slots)
}

inline fn Draft.free(edit self, tables: Tables, take value: Value?) {
  spec was = old @effect
  spec now = if old value is some(new) { was.replacing(new.cell()) } else { was.removing() }
  proved require @can_free(tables.image())
  claim @is_valid() and @effect == now

  // An old value has at least one byte, and `locate` finds the rest.
  start = tables.target(@old_slots)
  @splices.push(Splice { start, end: start + 1, value, old_slot: @old_slots, slot: @new_slots })
  @old_slots += 1
  @freed += 1
  if value is not none { @new_slots += 1 }
  @effect = proof_only(now)
  proof effect.freeing_is_consistent(was, @splices[@splices.size - 1].cell())
  proof stay_runs(@runs, was, now)
  proof stay_numbers(@numbers, was, now)
  proof splices.adds_draft(old @splices, @splices[@splices.size - 1], was, now)
}

// Adds a slot, for bytes that go just under the offset `at`, and above any already added there.
pub fn Draft.add(edit self, take value: Value, at: Size) {
  proved require @is_valid()
  proved require @effect.before.data_start() <= at <= @effect.before.memory.size
  claim @is_valid() and @effect == (old @effect).adding((old value).cell(), at)

  @splices.push(Splice { start: at, end: at, value, old_slot: @old_slots, slot: @new_slots })
  @new_slots += 1
  @effect = proof_only(@effect.adding(value.cell(), at))
  proof effect.adding_is_consistent(old @effect, value.cell(), at)
  proof stay_runs(@runs, old @effect, @effect)
  proof stay_numbers(@numbers, old @effect, @effect)
  proof splices.adds_draft(old @splices, @splices[@splices.size - 1], old @effect, @effect)
}

pub fn Draft.add_strings(edit self, strings: [[u8]], at: Size) {
  from strings

  proved require @is_valid() and @effect.before.data_start() <= at <= @effect.before.memory.size
  claim @is_valid() and @effect == (old @effect).adding_strings(strings, at)

  for string in strings { @add(:string(string), at) }
}

pub fn Draft.add_number(edit self, value: u64) {
  proved require @is_valid()
  claim @is_valid() and @effect == (old @effect).writing(number_cell(value))

  @numbers.push(Number { slot: @new_slots, value })
  @new_slots += 1
  @effect = proof_only(@effect.writing(number_cell(value)))
  proof effect.writing_is_consistent(old @effect, number_cell(value))
  proof adds_number(old @numbers, old @effect, @numbers[@numbers.size - 1])
  proof splices.stay_drafts(@splices, old @effect, @effect)
}
