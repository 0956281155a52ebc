// Finds where any of some keys begin in a text, by Aho and Corasick's method. It reads the text
// backward, so that the state after a byte says whether a key begins there.

// Each node stands for a label, which is the end of some key. The first node's is empty.
pub type Matcher {
  nodes: List<Node>,
  branches: Map<(Size, u8), Size> = Map(),  // The children that a node has besides its first.
}

// A child's label is its parent's, with one more byte in front.
type Node {
  fallback: Size = 0,     // The node of the longest shorter label that this one begins with.
  has_key: Bool = false,  // The label begins with a whole key.
  first_child: Size = 0,  // Most nodes have only one. It's 0 if there's none.
  first_byte: u8 = 0,
}

pub const start: Size = 0

pub fn Matcher.new(take keys: List<List<u8>>) -> Matcher {
  keys.sort_by_int(key => -key.size)
  root = Node { has_key: keys.any(key => key.is_empty()) }
  var matcher = Matcher { nodes: [root] }, tips = List.filled(keys.size, start)

  // A fallback is a shorter label's node, so all the keys grow together, a byte at a time.
  for size in 1..=(keys.first()?.size else 0) {
    for index, key in keys {
      if key.size < size { break }
      tips[index] = matcher.grow(tips[index], key[key.size - size])
      if key.size == size { matcher.nodes[tips[index]].has_key = true }
    }
  }

  matcher
}

// Returns a node's child, which is added if it's new.
fn Matcher.grow(edit self, parent: Size, byte: u8) -> Size {
  if @child(parent, byte) is some(child) { return child }
  fallback = if parent == start { start } else { @step(@nodes[parent].fallback, byte) }
  added = @nodes.size
  @nodes.push(Node { fallback, has_key: @nodes[fallback].has_key })
  if @nodes[parent].first_child == 0 {
    @nodes[parent].first_child = added
    @nodes[parent].first_byte = byte
  } else {
    @branches[(parent, byte)] = added
  }

  added
}

inline fn Matcher.child(self, parent: Size, byte: u8) -> Size? {
  node = @nodes[parent]
  if node.first_child == 0 { return none }
  if node.first_byte == byte { node.first_child } else { @branches.get((parent, byte)) }
}

// Returns the state for a text that has one more byte in front. A step adds at most one byte to the
// label, and each fallback takes at least one off, so a whole text takes linear time.
pub inline fn Matcher.step(self, state: Size, byte: u8) -> Size {
  var node = state
  loop {
    if @child(node, byte) is some(child) { return child }
    if node == start { return start }
    node = @nodes[node].fallback
  }
}

// Whether the text that led to a state begins with a key.
pub inline fn Matcher.has_key(self, state: Size) -> Bool { @nodes[state].has_key }
