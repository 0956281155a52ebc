part of prefixes

spec data Trie { keys: [List<u8>], labels: [[u8]] }

spec fn tail(key: [u8], size: Int) -> [u8] { key[key.size - size.clamp(0, key.size)..] }

spec fn Trie.is_tail(self, text: [u8]) -> Bool {
  opaque

  text.is_empty() or any key in @keys { tail(key, text.size) == text }
}

// Of all the ends of keys that the text begins with, `label` is the longest.
spec fn Trie.is_longest(self, label: [u8], text: [u8]) -> Bool {
  opaque

  claim if result { label.is_prefix_of(text) }

  label.is_prefix_of(text)
    and every size in label.size + 1..text.size + 1 { not @is_tail(text[..size]) }
}

spec fn Matcher.label(self, node: Int) -> [u8] { @trie.labels.get(node) else [] }

spec fn Matcher.edge(self, parent: Size, byte: u8) -> Size? {
  node = @nodes.get(parent) else return none
  if node.first_child == 0 { return none }
  if node.first_byte == byte { node.first_child } else { @branches.get((parent, byte)) }
}

spec fn Matcher.is_trie(self) -> Bool {
  opaque

  claim if result { @trie.labels.size == @nodes.size > 0 and @label(0) == [] }

  @trie.labels.size == @nodes.size > 0
    and @label(0) == []
    and @has_edges()
    and (every node in 0..@nodes.size { @is_node(node) })
    and every j in 0..@nodes.size {
      every i in 0..j { @label(i) != @label(j) }
    }
}

spec fn Matcher.is_node(self, node: Int) -> Bool {
  label = @label(node)
  @nodes.get(node) is some(found)
    and @trie.is_tail(label)
    and (not found.has_key or begins_with_any(label, @trie.keys))
    and if node > 0 {
      label.size > 0
        and found.fallback < @nodes.size
        and @trie.is_longest(@label(found.fallback), label[..label.size - 1])
    }
}

spec fn Matcher.has_edges(self) -> Bool {
  opaque

  (every key, _ in @branches { @nodes.get(key.0) is some(node) and node.first_child != 0 })
    and every parent in 0..@nodes.size {
      every byte: u8 { @has_edge(parent, byte) }
    }
}

// The edge leads to the node of that label, if there's one.
spec fn Matcher.has_edge(self, parent: Size, byte: u8) -> Bool {
  label = [byte] + @label(parent)
  if @edge(parent, byte) is some(child) {
    child < @nodes.size and @label(child) == label
  } else {
    not @trie.labels.has(label)
  }
}

// Every key's ends have nodes, up to this size.
spec fn Matcher.has_tails(self, most: Int) -> Bool {
  opaque

  every key in @trie.keys {
    every size in 0..min(most, key.size) + 1 { @trie.labels.has(tail(key, size)) }
  }
}

proof fn tail_has_node(matcher: Matcher, most: Int, text: [u8]) {
  require matcher.is_trie(), matcher.has_tails(most), text.size <= most, matcher.trie.is_tail(text)
  claim matcher.trie.labels.has(text)
}

// What follows a text's longest label makes no difference to the next one.
proof fn extends_longest(trie: Trie, label: [u8], text: [u8], byte: u8, next: [u8]) {
  require trie.is_longest(label, text), trie.is_longest(next, [byte] + label)
  claim trie.is_longest(next, [byte] + text)
}

// A key that a text begins with is no longer than its longest label.
proof fn key_is_in_longest(trie: Trie, label: [u8], text: [u8], index: Int) {
  require trie.is_longest(label, text), 0 <= index < trie.keys.size
  require trie.keys[index].is_prefix_of(text)
  claim trie.keys[index].is_prefix_of(label)
}

proof fn finds_child(matcher: Matcher, parent: Size, byte: u8) {
  require matcher.is_trie(), parent < matcher.nodes.size
  claim matcher.has_edge(parent, byte)
}

proof fn finds_node(matcher: Matcher, node: Int) {
  require matcher.is_trie(), 0 <= node < matcher.nodes.size
  claim matcher.is_node(node)
  claim every other in 0..matcher.nodes.size {
    other == node or matcher.label(other) != matcher.label(node)
  }
}

// No longer front of the state's label than this node's is a key's end, with the byte before it.
spec fn Matcher.could_precede(self, node: Int, state: Int, byte: u8) -> Bool {
  @label(node).is_prefix_of(@label(state))
    and every size in @label(node).size + 1..@label(state).size + 1 {
      not @trie.is_tail([byte] + @label(state)[..size])
    }
}

proof fn tries_node(matcher: Matcher, node: Size, state: Size, byte: u8) {
  (trie, label, text) = (matcher.trie, matcher.label(node), matcher.label(state))

  require matcher.is_trie(), node < matcher.nodes.size, matcher.has_tails(text.size + 1)
  require matcher.could_precede(node, state, byte)

  fallback = matcher.nodes[node].fallback
  claim if matcher.edge(node, byte) is some(child) {
    child < matcher.nodes.size and trie.is_longest(matcher.label(child), [byte] + text)
  } else if node == 0 {
    trie.is_longest([], [byte] + text)
  } else {
    fallback < matcher.nodes.size
      and matcher.label(fallback).size < label.size
      and matcher.could_precede(fallback, state, byte)
  }

  finds_child(matcher, node, byte)
  finds_node(matcher, node)
  prove text[..label.size] == label
  prove every size in label.size + 2..text.size + 2 { not trie.is_tail(([byte] + text)[..size]) }

  if matcher.edge(node, byte) is none {
    if trie.is_tail([byte] + label) { tail_has_node(matcher, text.size + 1, [byte] + label) }
    if node == 0 {} else {
      unfold trie.is_longest(matcher.label(fallback), label[..label.size - 1])
      prove every size in matcher.label(fallback).size + 1..label.size {
        not trie.is_tail([byte] + text[..size])
      } by {
        prove text[..size] == label[..label.size - 1][..size]
      }
    }
  }
}

spec fn Matcher.can_grow(self, parent: Size, byte: u8) -> Bool {
  @is_trie()
    and parent < @nodes.size
    and @trie.is_tail([byte] + @label(parent))
    and @has_tails(@label(parent).size)
    and every label in @trie.labels { label.size <= @label(parent).size + 1 }
}

// The node has that label. If it's new, it has a key just if its fallback does.
spec fn Matcher.has_gained(self, was: Matcher, node: Int, label: [u8]) -> Bool {
  @trie.keys == was.trie.keys
    and 0 <= node < @nodes.size
    and @label(node) == label
    and (every index, each in was.nodes { @nodes.get(index)?.has_key == each.has_key })
    and (@trie.labels == was.trie.labels
      or (@trie.labels == was.trie.labels + [label]
        and node == was.nodes.size
        and @nodes[node].fallback < node
        and was.nodes.get(@nodes[node].fallback)?.has_key == @nodes[node].has_key))
}

// What the keys alone decide doesn't depend on the labels.
proof fn same_keys(one: Trie, other: Trie, label: [u8], text: [u8]) {
  require one.keys == other.keys
  claim one.is_tail(text) == other.is_tail(text)
  claim one.is_longest(label, text) == other.is_longest(label, text)
}

proof fn adds_node(was: Matcher, now: Matcher, parent: Size, byte: u8, fallback: Size) {
  (added, front) = (was.nodes.size, was.label(parent))
  label = [byte] + front

  require was.can_grow(parent, byte), was.edge(parent, byte) is none, fallback < added
  require if parent == 0 {
    fallback == 0
  } else {
    was.trie.is_longest(was.label(fallback), [byte] + was.label(was.nodes[parent].fallback))
  }

  require now.trie.keys == was.trie.keys, now.trie.labels == was.trie.labels + [label]
  require now.nodes.size == added + 1
  require now.nodes[added] == Node { fallback, has_key: was.nodes[fallback].has_key }
  require every index, node in was.nodes {
    now.nodes[index]
      == if index == parent and node.first_child == 0 {
        Node { ..node, first_child: added, first_byte: byte }
      } else {
        node
      }
  }

  require every key: (Size, u8) {
    now.branches.get(key)
      == if key == (parent, byte) and was.nodes[parent].first_child != 0 {
        added
      } else {
        was.branches.get(key)
      }
  }

  claim now.is_trie()

  finds_child(was, parent, byte)
  finds_node(was, parent)
  finds_node(was, fallback)
  unfold was.is_trie()
  prove every node in 0..added { now.label(node) == was.label(node) }
  prove every node in 0..added + 1 {
    every each: u8 { now.has_edge(node, each) }
  } by {
    if node == added {
      prove not now.trie.labels.has([each] + label)
    } else if node != parent or each != byte {
      finds_child(was, node, each)
    }
  }

  prove now.has_edges()
  prove every node in 0..added { now.is_node(node) } by {
    finds_node(was, node)
    own = was.label(node)
    if node > 0 {
      same_keys(was.trie, now.trie, was.label(was.nodes[node].fallback), own[..own.size - 1])
    }
  }

  if parent > 0 {
    shorter = front[..front.size - 1]
    extends_longest(
      was.trie,
      was.label(was.nodes[parent].fallback),
      shorter,
      byte,
      was.label(fallback),
    )
  }

  prove was.trie.is_longest(was.label(fallback), label[..label.size - 1])
  same_keys(was.trie, now.trie, was.label(fallback), label[..label.size - 1])
  prove now.is_node(added)
}

spec fn are_longest_first(keys: [List<u8>]) -> Bool {
  every j in 0..keys.size {
    every i in 0..j { keys[i].size >= keys[j].size }
  }
}

// The keys before `index` have their ends of this size, and the others those a byte shorter.
spec fn Matcher.has_grown(self, tips: [Size], size: Int, index: Int) -> Bool {
  opaque

  claim if result { @is_trie() and tips.size == @trie.keys.size }

  @is_trie()
    and tips.size == @trie.keys.size
    and (every label in @trie.labels { label.size <= size })
    and every k, key in @trie.keys {
      @has_key_to(key, tips[k], if k < index { size } else { size - 1 })
    }
}

spec fn Matcher.has_key_to(self, key: [u8], tip: Size, size: Int) -> Bool {
  opaque

  0 <= size
    and tip < @nodes.size
    and @label(tip) == tail(key, size)
    and (every shorter in 0..min(size, key.size) + 1 { @trie.labels.has(tail(key, shorter)) })
    and if key.size <= size {
      every node, found in @nodes { found.has_key or not key.is_prefix_of(@label(node)) }
    }
}

proof fn has_root(matcher: Matcher, tips: [Size]) {
  keys = matcher.trie.keys

  require matcher.trie.labels == [[]], matcher.branches.is_empty(), matcher.nodes.size == 1
  require matcher.nodes[0] == Node { has_key: keys.any(key => key.is_empty()) }
  require tips.size == keys.size, every tip in tips { tip == 0 }

  claim matcher.has_grown(tips, 0, keys.size)
}

proof fn can_grow_tip(matcher: Matcher, tips: [Size], size: Int, index: Int) {
  keys = matcher.trie.keys

  require matcher.has_grown(tips, size, index), 0 <= index < keys.size, 0 < size <= keys[index].size

  byte = keys[index][keys[index].size - size]
  claim matcher.can_grow(tips[index], byte)
  claim [byte] + matcher.label(tips[index]) == tail(keys[index], size)
}

// A new node's fallback has any key that was already whole, and that the node's label begins with.
proof fn keeps_key(was: Matcher, now: Matcher, node: Int, k: Int, tip: Size, size: Int) {
  require was.is_trie(), now.is_trie(), now.has_gained(was, node, now.label(node))
  require 0 <= k < was.trie.keys.size, was.has_key_to(was.trie.keys[k], tip, size)
  claim now.has_key_to(was.trie.keys[k], tip, size)
}

spec fn Matcher.has_marked(self, was: Matcher, node: Int, is_whole: Bool) -> Bool {
  @trie == was.trie
    and identical(@branches, was.branches)
    and @nodes.size == was.nodes.size
    and every index, each in was.nodes {
      @nodes[index] == Node { ..each, has_key: each.has_key or (is_whole and index == node) }
    }
}

proof fn marks_node(was: Matcher, now: Matcher, node: Int, is_whole: Bool) {
  require was.is_trie(), now.has_marked(was, node, is_whole)
  require if is_whole { begins_with_any(was.label(node), was.trie.keys) }
  claim now.is_trie()
}

proof fn grows_tip(
  was: Matcher,
  grown: Matcher,
  now: Matcher,
  old_tips: [Size],
  tips: [Size],
  size: Int,
  index: Int,
) {
  keys = was.trie.keys

  require was.has_grown(old_tips, size, index), 0 <= index < keys.size, 0 < size <= keys[index].size
  require tips.size == old_tips.size, tips == old_tips.with_item_at(index, tips[index])

  (key, tip) = (keys[index], tips[index])

  require grown.is_trie(), grown.has_gained(was, tip, tail(key, size))
  require now.has_marked(grown, tip, key.size == size)

  claim now.has_grown(tips, size, index + 1)

  marks_node(grown, now, tip, key.size == size)
  prove every k, each in keys {
    now.has_key_to(each, old_tips[k], if k < index { size } else { size - 1 })
  } by {
    reached = if k < index { size } else { size - 1 }
    keeps_key(was, grown, tip, k, old_tips[k], reached)
  }
}

// All the keys have been added.
spec fn Matcher.is_complete(self) -> Bool {
  opaque

  @is_trie() and every key in @trie.keys {
    (every size in 0..key.size + 1 { @trie.labels.has(tail(key, size)) })
      and every node, found in @nodes { found.has_key or not key.is_prefix_of(@label(node)) }
  }
}

pub spec fn Matcher.is_for(self, keys: [List<u8>]) -> Bool { is_permutation(@trie.keys, keys) }
pub spec fn Matcher.finds(self, text: [u8]) -> Bool { begins_with_any(text, @trie.keys) }

// The state is the one that this text leads to.
pub spec fn Matcher.has_read(self, state: Int, text: [u8]) -> Bool {
  opaque

  @is_complete() and 0 <= state < @nodes.size and @trie.is_longest(@label(state), text)
}

proof fn is_finished(matcher: Matcher, tips: [Size], longest: Int) {
  require matcher.has_grown(tips, longest, matcher.trie.keys.size)
  require every key in matcher.trie.keys { key.size <= longest }
  claim matcher.has_read(0, [])
}

proof fn reads_on(matcher: Matcher, state: Int, next: Size, byte: u8, text: [u8]) {
  (trie, label) = (matcher.trie, matcher.label(next))

  require matcher.has_read(state, text), next < matcher.nodes.size
  require trie.is_longest(label, [byte] + matcher.label(state))

  claim matcher.has_read(next, [byte] + text)
  claim matcher.nodes[next].has_key == matcher.finds([byte] + text)

  extends_longest(trie, matcher.label(state), text, byte, label)
  if trie.keys.find_where(key => key.is_prefix_of([byte] + text)) is some(index) {
    key_is_in_longest(trie, label, [byte] + text, index)
  }
}
