// Matches patterns such as "LD_*" with the variables of a block. Any number of variables may point
// into one long string, so they're matched all at once, and not one by one.

part proofs/patterns

import ./bytes { string_at, zero_from }
import ./layout { check_string }
import ./prefixes { Matcher, begins_with_any }
import ./problem { PatternIndex, Problem }
import ./tables { Tables }

// Here a name is the part before the first `=`, or the whole string if there's none.
pub spec fn matches(pattern: [u8], variable: [u8]) -> Bool {
  opaque

  name = variable[..variable.find_or_end('=')]
  if pattern.last() == '*' {
    pattern[..pattern.size - 1].is_prefix_of(name)
  } else {
    name == pattern
  }
}

pub spec fn is_removed(variable: [u8], remove: [[u8]], keep: [[u8]]) -> Bool {
  opaque

  claim if remove.is_empty() { not result }

  (any pattern in remove { matches(pattern, variable) })
    and not any pattern in keep { matches(pattern, variable) }
}

pub spec fn are_patterns(patterns: [[u8]]) -> Bool {
  every pattern in patterns { is_pattern(pattern) }
}

pub spec fn is_pattern(pattern: [u8]) -> Bool { is_well_formed(pattern) and not pattern.has(0) }

spec fn is_well_formed(pattern: [u8]) -> Bool {
  pattern.size > 0
    and every at, byte in pattern { byte != '=' and (byte != '*' or at == pattern.size - 1) }
}

pub spec fn is_bad_pattern(position: PatternIndex, remove: [[u8]], keep: [[u8]]) -> Bool {
  found = match position {
    :remove(index) => remove.get(index)
    :keep(index) => keep.get(index)
  }

  found is some(pattern) and not is_well_formed(pattern)
}

pub fn check_patterns(remove: [[u8]], keep: [[u8]]) fails Problem {
  claim succeeds == (are_patterns(remove) and are_patterns(keep))
  claim if fails { fails :zero_byte_in_string | :not_a_pattern(_) }
  claim if fails :not_a_pattern(position) { is_bad_pattern(position, remove, keep) }

  for index, pattern in remove { check_pattern(pattern, :remove(index)) }
  for index, pattern in keep { check_pattern(pattern, :keep(index)) }
}

fn check_pattern(pattern: [u8], position: PatternIndex) fails Problem {
  check_string(pattern)
  if pattern.is_empty() or pattern.has('=') or pattern[..pattern.size - 1].has('*') {
    fail :not_a_pattern(position)
  }
}

// Returns the slots of the variables to remove.
pub fn find_removed(tables: Tables, remove: [[u8]], keep: [[u8]]) -> Set<Int> {
  spec before = tables.image()
  proved require are_patterns(remove) and are_patterns(keep)
  claim every slot in before.arguments_end + 1..before.environment_end {
    result.has(slot) == is_removed(before.string(slot), remove, keep)
  }

  if remove.is_empty() { return Set() }
  (first, end) = (tables.arguments_end + 1, tables.environment_end)
  var lowest = tables.memory.size
  for slot in first..end {
    invariant every other in first..slot { lowest <= before.target(other) }

    lowest = min(lowest, tables.target(slot))
  }

  to_remove = find_matches(remove, tables.memory, lowest)
  to_keep = find_matches(keep, tables.memory, lowest)
  var removed = Set<Int>()
  for slot in first..end {
    invariant every other in first..end {
      removed.has(other) == (other < slot and is_removed(before.string(other), remove, keep))
    }

    at = tables.target(slot) - lowest
    prove (to_remove[at] and not to_keep[at]) == is_removed(before.string(slot), remove, keep)
    if to_remove[at] and not to_keep[at] { removed.add(slot) }
  }

  removed
}

// Says for each offset from `start` on whether a variable there would match one of the patterns.
fn find_matches(patterns: [[u8]], memory: [u8], start: Size) -> List<Bool> {
  proved require are_patterns(patterns) and start <= memory.size
  claim result.size == memory.size - start
  claim every index, is_found in result { is_answer(is_found, patterns, memory, start + index) }

  keys = patterns.map(pattern => key_of(pattern))
  spec listed = keys
  matcher = Matcher(keys)
  var found = List.filled(memory.size - start, false), state = prefixes.start
  for at in reverse start..memory.size {
    invariant every index in at - start..found.size {
      is_answer(found[index], patterns, memory, start + index)
    }

    byte = if memory[at] == 0 { u8('=') } else { memory[at] }
    found[at - start] = matcher.read_byte(edit state, byte, proof_only(text_at(memory, at + 1)))
    proof keys_agree(patterns, listed, memory, at)
  }

  found
}

// What a variable has to begin with, if its closing zero is read as an `=`.
fn key_of(pattern: [u8]) -> List<u8> {
  claim result == key_for(pattern)

  if pattern.last() == '*' { copy pattern[..pattern.size - 1] } else { concat([pattern, "="]) }
}
