// Finds where any of some keys begin in a text, by Aho and Corasick's method. It reads the text
// backward, so that the state after a byte says whether a key begins there.

part proofs/prefixes

// Each node stands for a label, which is the end of some key. The first node's is empty.
pub type Matcher {
  trie: ProofOnly<Trie>,
  nodes: List<Node>,
  branches: Map<(Size, u8), Size> = Map(),  // The children that a node has besides its first.
}

// A child's label is its parent's, with one more byte in front.
type Node {
  fallback: Size = 0,     // The node of the longest shorter label that this one begins with.
  has_key: Bool = false,  // The label begins with a whole key.
  first_child: Size = 0,  // Most nodes have only one. It's 0 if there's none.
  first_byte: u8 = 0,
}

pub const start: Size = 0

pub spec fn begins_with_any(text: [u8], keys: [List<u8>]) -> Bool {
  any key in keys { key.is_prefix_of(text) }
}

pub fn Matcher.new(take keys: List<List<u8>>) -> Matcher {
  claim result.is_for(old keys) and result.has_read(start, [])

  keys.sort_by_int(key => -key.size)
  root = Node { has_key: keys.any(key => key.is_empty()) }
  var matcher = Matcher { trie: proof_only(Trie { keys, labels: [[]] }), nodes: [root] }
  var tips = List.filled(keys.size, start)
  proof has_root(matcher, tips)

  // A fallback is a shorter label's node, so all the keys grow together, a byte at a time.
  longest = keys.first()?.size else 0
  for done in 0..longest {
    // Every key has nodes for its last `done` bytes.
    invariant matcher.trie.keys == keys and matcher.has_grown(tips, done, keys.size)

    matcher.grow_all(keys, edit tips, done + 1)
  }

  proof is_finished(matcher, tips, longest)
  matcher
}

// Each key's tip is the node for as much of its end as has been added.
fn Matcher.grow_all(edit self, keys: [List<u8>], edit tips: [Size], size: Size) {
  proved require @trie.keys == keys and are_longest_first(keys)
  proved require size > 0 and @has_grown(tips, size - 1, keys.size)
  claim @trie.keys == keys and @has_grown(tips, size, keys.size)

  for index, key in keys {
    invariant @trie.keys == keys and @has_grown(tips, size, index)

    if key.size < size { return }

    spec (was, old_tips) = (self, tips)
    proof can_grow_tip(self, tips, size, index)
    tips[index] = @grow(tips[index], key[key.size - size])
    spec grown = self
    if key.size == size { @nodes[tips[index]].has_key = true }
    proof grows_tip(was, grown, self, old_tips, tips, size, index)
  }
}

// Returns a node's child, which is added if it's new.
fn Matcher.grow(edit self, parent: Size, byte: u8) -> Size {
  proved require @can_grow(parent, byte)
  claim @is_trie() and @has_gained(old self, result, [byte] + (old self).label(parent))

  if @child(parent, byte) is some(child) { return child }
  fallback = if parent == start { start } else { @step(@nodes[parent].fallback, byte) }
  added = @nodes.size
  @nodes.push(Node { fallback, has_key: @nodes[fallback].has_key })
  if @nodes[parent].first_child == 0 {
    @nodes[parent].first_child = added
    @nodes[parent].first_byte = byte
  } else {
    @branches[(parent, byte)] = added
  }

  @trie = proof_only(Trie { ..@trie, labels: @trie.labels + [[byte] + @label(parent)] })
  proof adds_node(old self, self, parent, byte, fallback)
  added
}

inline fn Matcher.child(self, parent: Size, byte: u8) -> Size? {
  proved require parent < @nodes.size
  claim result == @edge(parent, byte)

  node = @nodes[parent]
  if node.first_child == 0 { return none }
  if node.first_byte == byte { node.first_child } else { @branches.get((parent, byte)) }
}

// A step adds at most one byte to the label, and each fallback takes at least one off, so a whole
// text takes linear time.
inline fn Matcher.step(self, state: Size, byte: u8) -> Size {
  proved require @is_trie() and state < @nodes.size and @has_tails(@label(state).size + 1)
  claim result < @nodes.size and @trie.is_longest(@label(result), [byte] + @label(state))

  var node = state
  loop {
    // No longer front of the state's label has a child for this byte.
    invariant node < @nodes.size and @could_precede(node, state, byte)
    decreases @label(node).size

    proof tries_node(self, node, state, byte)
    if @child(node, byte) is some(child) { return child }
    if node == start { return start }
    node = @nodes[node].fallback
  }
}

// Puts a byte in front of the text that has been read, and says whether it now begins with a key.
pub inline fn Matcher.read_byte(self, edit state: Size, byte: u8, text: ProofOnly<[u8]>) -> Bool {
  proved require @has_read(state, text)
  claim @has_read(state, [byte] + text) and result == @finds([byte] + text)

  state = @step(state, byte)
  proof reads_on(self, old state, state, byte, text)
  @nodes[state].has_key
}
