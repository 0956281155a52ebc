part of patterns

spec fn key_for(pattern: [u8]) -> [u8] {
  if pattern.last() == '*' { pattern[..pattern.size - 1] } else { pattern + ['='] }
}

// The memory from an offset on, as the matcher reads it.
spec fn text_at(memory: [u8], at: Int) -> [u8] {
  opaque

  claim if 0 <= at <= memory.size {
    result.size == memory.size - at and every index, byte in result {
      byte == if memory[at + index] == 0 { '=' } else { memory[at + index] }
    }
  }

  bytes.bytes_at(memory, at, memory.size).map(byte => if byte == 0 { u8('=') } else { byte })
}

spec fn is_answer(is_found: Bool, patterns: [[u8]], memory: [u8], at: Int) -> Bool {
  if zero_from(memory, at) < memory.size {
    is_found == any pattern in patterns { matches(pattern, string_at(memory, at)) }
  }
}

proof fn keys_agree(patterns: [[u8]], keys: [List<u8>], memory: [u8], at: Int) {
  require are_patterns(patterns), keys.size == patterns.size, 0 <= at
  require every index, key in keys { key == key_for(patterns[index]) }
  claim is_answer(begins_with_any(text_at(memory, at), keys), patterns, memory, at)

  if zero_from(memory, at) < memory.size {
    prove every index, key in keys {
      key.is_prefix_of(text_at(memory, at)) == matches(patterns[index], string_at(memory, at))
    }
  }
}
