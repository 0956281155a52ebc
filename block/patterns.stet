// Matches patterns such as "LD_*" with the variables of a block. Any number of variables may point
// into one long string, so they're matched all at once, and not one by one.

import ./layout { check_string }
import ./prefixes { Matcher }
import ./problem { PatternIndex, Problem }
import ./tables { Tables }

// Here a name is the part before the first `=`, or the whole string if there's none.
pub spec fn matches(pattern: [u8], variable: [u8]) -> Bool {
  name = variable[..variable.find_or_end('=')]
  if pattern.last() == '*' {
    name.starts_with(pattern[..pattern.size - 1])
  } else {
    name == pattern
  }
}

pub spec fn is_removed(variable: [u8], remove: [[u8]], keep: [[u8]]) -> Bool {
  opaque

  claim if remove.is_empty() { not result }

  (any pattern in remove { matches(pattern, variable) })
    and not any pattern in keep { matches(pattern, variable) }
}

pub spec fn are_patterns(patterns: [[u8]]) -> Bool {
  every pattern in patterns { is_pattern(pattern) }
}

pub spec fn is_pattern(pattern: [u8]) -> Bool {
  pattern.size > 0 and not pattern.has('=') and not pattern.has(0)
}

pub fn check_patterns(remove: [[u8]], keep: [[u8]]) fails Problem {
  for index, pattern in remove { check_pattern(pattern, :remove(index)) }
  for index, pattern in keep { check_pattern(pattern, :keep(index)) }
}

fn check_pattern(pattern: [u8], position: PatternIndex) fails Problem {
  check_string(pattern)
  if pattern.is_empty() or pattern.has('=') { fail :not_a_pattern(position) }
}

// Returns the slots of the variables to remove.
pub fn find_removed(tables: Tables, remove: [[u8]], keep: [[u8]]) -> Set<Int> {
  spec before = tables.image()
  proved require are_patterns(remove) and are_patterns(keep)
  claim every slot in before.arguments_end + 1..before.environment_end {
    result.has(slot) == is_removed(before.string(slot), remove, keep)
  }

  if remove.is_empty() { return Set() }
  (first, end) = (tables.arguments_end + 1, tables.environment_end)
  var lowest = tables.memory.size
  for slot in first..end { lowest = min(lowest, tables.target(slot)) }

  to_remove = find_matches(remove, tables.memory[lowest..])
  to_keep = find_matches(keep, tables.memory[lowest..])
  var removed = Set<Int>()
  for slot in first..end {
    at = tables.target(slot) - lowest
    if to_remove[at] and not to_keep[at] { removed.add(slot) }
  }

  removed
}

// Says for each offset whether a variable that began there would match one of the patterns.
fn find_matches(patterns: [[u8]], bytes: [u8]) -> List<Bool> {
  matcher = Matcher(patterns.map(pattern => key_of(pattern)))
  var found = List.filled(bytes.size, false), state = prefixes.start
  for at, byte in reverse bytes {
    state = matcher.step(state, if byte == 0 { '=' } else { byte })
    found[at] = matcher.has_key(state)
  }

  found
}

// What a variable has to begin with, if its closing zero is read as an `=`.
fn key_of(pattern: [u8]) -> List<u8> {
  if pattern.last() == '*' { copy pattern[..pattern.size - 1] } else { concat([pattern, "="]) }
}
