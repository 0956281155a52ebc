test "a string's size is right wherever it starts and ends" {
  var memory = List.filled(3 * stretch + each(-1, 0, 1), u8('x'))
  memory[each(0, stretch - 1, stretch, stretch + 1)] = 0
  memory[each(0, 2 * stretch - 1, 2 * stretch, memory.size - 1)] = 0
  start = each(0, 1)
  index = StringIndex(memory, start)
  for at in start..=memory.size { expect index.string(at).size == memory[at..].find_or_end(0) }
}
