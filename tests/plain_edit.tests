// A slow, obvious version of the edits for any builder's block, written from the documented rules.
// It copies the data a byte at a time into a new block, where the package moves it in place.

import startblock { Problem, Revision, Stack, SystemValue }
import ./plain { encode_words, tag_of }

// An edited block is its bytes from the stack pointer to the top.
pub type Outcome = refused(Problem) | edited(List<u8>)

// The bytes that a word of the tables leads to, as offsets in the block.
type Value { slot: Int, start: Int, end: Int }

pub type Parsed {
  stack: Stack,
  bytes: [u8],
  words: List<u64>,
  strings: List<Value>,  // The arguments, and then the variables.
  values: List<Value>,   // Those, and then the system values.
  data_start: Int,
}

pub fn parse(stack: Stack, bytes: [u8]) -> Parsed {
  size = stack.word.size
  var words = bytes.chunks(size).map(chunk => chunk.load_le64_padded())
  var strings = List<Value>(), slot = 1
  for _ in ["arguments", "variables"] {
    while words[slot] != 0 {
      strings.push(string_at(stack, bytes, slot, words[slot]))
      slot += 1
    }

    slot += 1
  }

  var values = copy strings
  while words[slot] != 0 {
    if words[slot] is 15 | 24 | 25 | 31 {
      value = string_at(stack, bytes, slot + 1, words[slot + 1])
      values.push(if words[slot] == 25 { Value { ..value, end: value.start + 16 } } else { value })
    }

    slot += 2
  }

  words.truncate(slot + 2)
  data_start = values.map(value => value.start).min() else max(words.size * size, bytes.size - size)
  Parsed { stack, bytes, words, strings, values, data_start }
}

fn string_at(stack: Stack, bytes: [u8], slot: Int, address: u64) -> Value {
  start = bytes.size - Int(stack.top - address)
  Value { slot, start, end: start + bytes[start..].find_or_end(0) + 1 }
}

pub fn Parsed.may_hide_values(self) -> Bool {
  first_tag = @strings.size + 3
  lowest = @values.map(value => value.start).min() else @bytes.size
  @words[first_tag] == 0 and @bytes[first_tag * @stack.word.size..lowest].any(byte => byte != 0)
}

// What a word of the edited tables stands for.
type Item =
  | word(u64)
  | kept(Value)
  | instead_of(Value, List<u8>)
  | new(Int, List<u8>)  // Bytes that go just under an offset of the old block.

// The tables as they are, with an item for each slot.
fn Parsed.items(self) -> List<Item> {
  var items = @words.map(word => Item.word(word))
  for value in @values { items[value.slot] = :kept(value) }
  items
}

fn new_strings(at: Int, strings: [[u8]]) -> List<Item> {
  strings.map(string => Item.new(at, string + [0]))
}

pub fn Parsed.with_launcher(self, launcher: [[u8]], program: [u8]?) -> Outcome {
  count = Int(@words[0])
  at = @strings.first()?.start else @data_start
  var front = new_strings(at, launcher), freed = List<Value>()
  if program is some(path) {
    if count == 0 {
      front = new_strings(at, launcher + [path])
    } else if @is_shared(@strings[0]) {
      front = new_strings(@strings[0].end, launcher + [path])
    } else {
      front.push(:instead_of(@strings[0], path + [0]))
      freed.push(@strings[0])
    }
  }

  replaced = if program is none { 0 } else { min(count, 1) }
  var items: List<Item> = [:word(u64(count - replaced + front.size))]
  items += front + @items()[1 + replaced..]
  @edited(items, freed, keeps_gaps: true)
}

fn Parsed.is_shared(self, value: Value) -> Bool {
  @values.any(other => other != value and other.start < value.end and value.start < other.end)
}

// `environment` is all the variables after the edit.
pub fn Parsed.with_environment(self, environment: [[u8]], assignments: [[u8]]) -> Outcome {
  variables = @strings[Int(@words[0])..]
  var items = @items(), freed = List<Value>()
  for index, value in variables {
    if assignments.has(environment[index]) {
      items[value.slot] = :instead_of(value, environment[index] + [0])
      freed.push(value)
    }
  }

  added = new_strings(@strings.last()?.end else @data_start, environment[variables.size..])
  slot = @strings.size + 2
  @edited(items[..slot] + added + items[slot..], freed, keeps_gaps: true)
}

pub fn Parsed.revised(self, revision: Revision) -> Outcome {
  count = Int(@words[0])
  var items: List<Item> = [:word(@words[0])], freed = List<Value>()
  for value in @strings[..count] { items.push(:kept(value)) }
  items.push(:word(0))

  var staying = List<Value>()
  for value in @strings[count..] {
    if plain.is_removed(@string(value), revision) { freed.push(value) } else { staying.push(value) }
  }

  left = startblock.Contents { environment: staying.map(value => @string(value)) }
  for index, string in plain.with_variables(left, revision.assignments).environment {
    if index >= staying.size {
      items.push(:new(@strings.last()?.end else @data_start, string + [0]))
    } else if revision.assignments.has(string) {
      freed.push(staying[index])
      items.push(:instead_of(staying[index], string + [0]))
    } else {
      items.push(:kept(staying[index]))
    }
  }

  items.push(:word(0))

  highest = @values.map(value => value.end).max() else @data_start
  var tags = List<u64>()
  for slot in @strings.size + 3..@words.size - 2 by 2 {
    tag = @words[slot]
    value = @values.first_where(each => each.slot == slot + 1)
    setting = revision.system.last_where(each => tag_of(each) == tag)
    is_named = revision.remove_tags.has(tag) or setting is not none
    own = if is_named and value is some(stored) and not @is_shared(stored) { value } else { none }
    if own is some(stored) { freed.push(stored) }
    if revision.remove_tags.has(tag) { continue }
    tags.push(tag)
    items.push(:word(tag))
    items.push(match (setting, value) {
      (some(given), _) => item_for(given, own, highest)
      (none, some(stored)) => :kept(stored)
      (none, none) => :word(@words[slot + 1])
    })
  }

  for tag in revision.system.map(each => tag_of(each)) {
    if not tags.has(tag) and revision.system.last_where(each => tag_of(each) == tag) is some(last) {
      tags.push(tag)
      items += [:word(tag), item_for(last, none, highest)]
    }
  }

  items += [:word(0), :word(@words[@words.size - 1])]
  @edited(items, freed, keeps_gaps: false)
}

fn Parsed.string(self, value: Value) -> [u8] { @bytes[value.start..value.end - 1] }

fn item_for(value: SystemValue, freed: Value?, highest: Int) -> Item {
  bytes = match value {
    :number(_, number) => return :word(number)
    :platform(name) | :base_platform(name) | :executable(name) => name + [0]
    :random(random) => copy random[..]
  }

  if freed is some(own) { :instead_of(own, bytes) } else { :new(highest, bytes) }
}

// Lays out the block that has these items. A byte that isn't freed, and is in no value that's kept,
// is part of a gap, and becomes a zero unless `keeps_gaps`.
fn Parsed.edited(self, items: [Item], freed: [Value], keeps_gaps: Bool) -> Outcome {
  splits =
    items.any(item => item is :new(at, _) and @values.any(each => each.start < at < each.end))
  if splits or freed.any(value => @is_shared(value)) { return :refused(:shared_bytes) }

  // The items that go just under each offset, and then those that start there.
  var items_at = List.filled(@bytes.size + 1, List<Int>())
  var old_bytes = if keeps_gaps { copy @bytes } else { List.filled(@bytes.size, u8(0)) }
  for index, item in items {
    if item is :new(at, _) { items_at[at].push(index) }
  }

  for index, item in items {
    if item is :kept(value) | :instead_of(value, _) { items_at[value.start].push(index) }
    if item is :kept(value) {
      old_bytes[value.start..value.end].copy_from(@bytes[value.start..value.end])
    }
  }

  var data = List<u8>(), places = List.filled(items.size, 0)
  for offset in @data_start..=@bytes.size {
    for index in items_at[offset] {
      places[index] = data.size
      if items[index] is :new(_, bytes) | :instead_of(_, bytes) { data += bytes }
    }

    if offset < @bytes.size and not freed.any(value => value.start <= offset < value.end) {
      data.push(old_bytes[offset])
    }
  }

  base = @stack.top - u64(data.size)
  words = List.filled_by(items.size, i => if items[i] is :word(word) {
    word
  } else {
    base + u64(places[i])
  })

  :edited(@with_tables(words, data))
}

fn Parsed.with_tables(self, words: [u64], data: [u8]) -> List<u8> {
  tables = encode_words(@stack, words)

  // A wide gap over the tables stays if no size changes.
  is_same_size = words.size == @words.size and data.size == @bytes.size - @data_start
  padding = if is_same_size {
    @data_start - tables.size
  } else {
    Int((@stack.top - u64(data.size + tables.size)) % 16)
  }

  concat([tables, List.filled(padding, u8(0)), data])
}
