// With so few letters, keys often overlap, nest and repeat.
type Letter = u8 where 'a' <= it <= 'c'
type ShortKey = List<Letter> where it.size <= 5

fn check_every_offset(keys: [List<u8>], text: [u8]) {
  matcher = Matcher(copy keys)
  var state = start
  for at, byte in reverse text {
    is_found = matcher.read_byte(edit state, byte, proof_only(text[at + 1..]))
    expect is_found == keys.any(key => text[at..].starts_with(key))
  }
}

fn spelled(letters: [Letter]) -> List<u8> { letters.map(letter => u8(letter)) }

test "a key is found just where it begins" (keys: List<ShortKey>, text: List<Letter>) {
  check_every_offset(keys.filter(key => not key.is_empty()).map(key => spelled(key)), spelled(text))
}

test "a key is found inside the end of a longer one" {
  choices = ["", "a", "b", "ab", "ba", "aab", "abab", "baab", "aaaa", "babaa"]
  keys = [each(choices), each(choices), each(choices)].map(key => copy key.bytes)
  check_every_offset(keys, "aaaaabababaabbabaab")
}
