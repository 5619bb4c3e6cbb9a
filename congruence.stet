// Disjoint sets whose members have named fields that point at other members. Declaring two nodes
// the same also merges whatever their matching fields point at.

pub module

import ./forest { Forest, Node }

// Nodes with keys of type K, in groups that are known to be the same.
pub type Groups<K: Key + Copy + Owned> {
  // A key's position is its number in the forest.
  keys: Set<K>,
  forest: Forest,
}

// No node has this key.
pub data UnknownKey<K: Owned> { key: K }

// A node already has this key.
pub data DuplicateKey<K: Owned> { key: K }

pub fn Groups.new() -> Groups<K> { Groups { keys: Set(), forest: Forest.new() } }

// Adds a node in a group of its own.
pub fn Groups.add(edit self, take key: K) fails DuplicateKey<K> {
  if @keys.has(key) { fail DuplicateKey { key } }
  @keys.put(key)
  _ = @forest.add()
}

// Declares that two nodes are the same.
pub fn Groups.equate(edit self, a: K, b: K) fails UnknownKey<K> {
  @forest.equate(@node(a), @node(b))
}

pub fn Groups.has(self, key: K) -> Bool { @keys.has(key) }

pub fn Groups.node_count(self) -> Size { @keys.size }

pub fn Groups.group_count(self) -> Size { @forest.group_count }

// Says whether two nodes are in one group.
pub fn Groups.same(self, a: K, b: K) -> Bool fails UnknownKey<K> {
  @forest.same(@node(a), @node(b))
}

// Returns the key that stands for a node's group, which is that of the member that was added first.
pub fn Groups.leader(self, key: K) -> K fails UnknownKey<K> { @leader_key(@node(key)) }

// Returns the keys in a node's group, in the order that they were added.
pub fn Groups.members(self, key: K) -> List<K> fails UnknownKey<K> {
  @forest.members(@node(key)).map(member => @key(member))
}

// Returns the leader of every group, in the order that they were added.
pub fn Groups.leaders(self) -> List<K> {
  var leaders = List<K>()
  for position in 0..@keys.size {
    node = Node(position)
    if @forest.oldest(node) == node { leaders.push(@key(node)) }
  }

  leaders
}

fn Groups.node(self, key: K) -> Node fails UnknownKey<K> {
  Node(@keys.position(key) else fail UnknownKey { key })
}

fn Groups.key(self, node: Node) -> K { @keys.key_at(node) }

fn Groups.leader_key(self, node: Node) -> K { @key(@forest.oldest(node)) }
