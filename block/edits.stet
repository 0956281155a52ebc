// An edit is drawn up a slot at a time, from the first, without touching the memory.

import ./cells { Cell, number_cell, string_cell }
import ./effect { Effect }
import ./image { Image }
import ./layout
import ./moving { Span }
import ./splicing { Splice }
import ./tables { Tables }

pub data Edit {
  effect: ProofOnly<Effect>,
  runs: List<Span> = [],  // The old slots that stay, and how many slots they shift by.
  numbers: List<Number> = [],
  splices: List<Splice> = [],
  old_slots: Size = 0,  // How many have been dealt with so far.
  new_slots: Size = 0,
  freed: Size = 0,  // How many old values lose their bytes.
}

// A word for a slot of the new tables.
pub data Number { slot: Size, value: u64 }

// New bytes for the data.
pub type Value = nothing | string([u8]) | random([u8; layout.random_size])

pub inline fn Value.size(self) -> Int {
  match self {
    :nothing => 0
    :string(string) => string.size + 1
    :random(_) => layout.random_size
  }
}

pub spec fn Value.cell(self) -> Cell {
  match self {
    :nothing => number_cell(0)
    :string(string) => string_cell(string)
    :random(random) => Cell { kind: :random, bytes: random }
  }
}

pub fn Edit.new(tables: Tables) -> Edit {
  from constants

  claim result.effect == Effect { before: tables.image() }

  Edit { effect: proof_only(Effect { before: tables.image() }) }
}

// Every old slot has been dealt with.
pub spec fn Edit.suits(self, before: Image) -> Bool {
  @effect.before == before and @effect.is_complete()
}

// The old slots under `end` stay.
pub fn Edit.keep_until(edit self, end: Size) {
  proved require @old_slots <= end <= @effect.before.system_end + 2
  claim @effect == (old @effect).keeping(end)

  shift = @new_slots - @old_slots
  if @old_slots < end { @runs.push(Span { start: @old_slots, end, shift }) }
  @old_slots = end
  @new_slots = end + shift
  @effect = proof_only(@effect.keeping(end))
}

// The next old slot goes. Any bytes that it led to stay in the data.
pub fn Edit.drop(edit self) {
  proved require @old_slots < @effect.before.system_end
  claim @effect == (old @effect).dropping()

  @old_slots += 1
  @effect = proof_only(@effect.dropping())
}

// The next old slot's bytes are freed, and `value` takes their place. If that's `:nothing`, the
// slot goes too.
pub fn Edit.replace(edit self, tables: Tables, take value: Value) {
  proved require @effect.before == tables.image() and tables.image().is_address(@old_slots)

  claim @effect == (old @effect).replacing((old value).cell())

  // An old value has at least one byte, and `locate` finds the rest.
  start = tables.target(@old_slots)
  @splices.push(Splice { start, end: start + 1, value, old_slot: @old_slots, slot: @new_slots })
  @old_slots += 1
  @freed += 1
  if value is not :nothing { @new_slots += 1 }
  @effect = proof_only(@effect.replacing(value.cell()))
}

// Adds a slot, for bytes that go just under the offset `at`, and above any already added there.
pub fn Edit.add(edit self, take value: Value, at: Size) {
  proved require value is not :nothing
  proved require @effect.before.data_start() <= at <= @effect.before.memory.size
  claim @effect == (old @effect).adding((old value).cell(), at)

  @splices.push(Splice { start: at, end: at, value, old_slot: @old_slots, slot: @new_slots })
  @new_slots += 1
  @effect = proof_only(@effect.adding(value.cell(), at))
}

pub fn Edit.add_strings(edit self, strings: [[u8]], at: Size) {
  from strings

  proved require @effect.before.data_start() <= at <= @effect.before.memory.size

  for string in strings { @add(:string(string), at) }
}

pub fn Edit.add_number(edit self, value: u64) {
  claim @effect == (old @effect).writing(number_cell(value))

  @numbers.push(Number { slot: @new_slots, value })
  @new_slots += 1
  @effect = proof_only(@effect.writing(number_cell(value)))
}
