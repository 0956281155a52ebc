test "a string's size is right wherever it starts and ends" {
  stop: u8 = each(0, '=')
  var memory = List.filled(3 * stretch + each(-1, 0, 1), u8('x'))
  memory[each(0, stretch - 1, stretch, stretch + 1)] = stop
  memory[each(0, 2 * stretch - 1, 2 * stretch, memory.size - 1)] = stop
  start = each(0, 1)
  index = StringIndex(memory, start, stop)
  for at in start..=memory.size {
    expect index.string(at).size == memory[at..].find_or_end(stop)
  }
}
