test "a string's size is right wherever it starts and ends" {
  var bytes = List.filled(3 * stretch + each(-1, 0, 1), u8('x'))
  bytes[each(0, stretch - 1, stretch, stretch + 1)] = 0
  bytes[each(0, 2 * stretch - 1, 2 * stretch, bytes.size - 1)] = 0
  index = StringIndex(bytes)
  for at in 0..=bytes.size { expect index.string(at).size == bytes[at..].find_or_end(0) }
}
