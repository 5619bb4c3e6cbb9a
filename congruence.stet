// Disjoint sets whose members have named fields that point at other members. Declaring two nodes
// the same also merges whatever their matching fields point at.

pub module

import ./forest { Field, Forest, Node, Pair }

// Nodes with keys of type K and fields named by F, in groups that are known to be the same.
pub type Groups<K: Key + Copy + Owned, F: Key + Copy + Owned> {
  // The forest knows each key and each field name by its position here.
  keys: Set<K>,
  field_names: Set<F>,
  forest: Forest,
}

// A further merge that a declaration caused. `left` and `right` were in different groups, and
// `field` had come to point at both. `cause` is the position of the earlier merge in the same list
// that brought that about, or none if the declaration itself did.
pub data Merge<K: Owned, F: Owned> { left: K, right: K, field: F, cause: Size? = none }

// No node has this key.
pub data UnknownKey<K: Owned> { key: K }

// A node already has this key.
pub data DuplicateKey<K: Owned> { key: K }

// A new node lists this field twice.
pub data DuplicateField<F: Owned> { field: F }

pub fn Groups.new() -> Groups<K, F> {
  Groups { keys: Set(), field_names: Set(), forest: Forest.new() }
}

// Adds a node in a group of its own. Each field points at an earlier node, or at the new one.
// Use `link` to point at a later one.
pub fn Groups.add(edit self, take key: K, fields: [(F, K)] = [])
    fails DuplicateKey<K> | DuplicateField<F> | UnknownKey<K> {
  if @keys.has(key) { fail DuplicateKey { key } }
  if first_repeat(fields) is some(field) { fail DuplicateField { field } }
  nodes = fields.map(((_, target)) => if target == key { Node(@keys.size) } else { @node(target) })

  var targets = Map<Field, Node>()
  for at, (name, _) in fields { targets[Field(intern(edit @field_names, name))] = nodes[at] }
  @keys.put(key)
  _ = @forest.add(targets)
}

// Declares that two nodes are the same. Returns the further merges that this caused, nearest first.
pub fn Groups.equate(edit self, a: K, b: K) -> ignorable List<Merge<K, F>> fails UnknownKey<K> {
  merges = @forest.equate(Pair { left: @node(a), right: @node(b) })
  merges.map(pair => @named_merge(pair))
}

// Declares that a node's field points at a target. If the node's group already has that field, it
// isn't overwritten: the old target and the new one must be the same, so they're merged. Returns
// the merges that this caused, nearest first.
pub fn Groups.link(edit self, key: K, field: F, target: K) -> ignorable List<Merge<K, F>>
    fails UnknownKey<K> {
  (node, target_node) = (@node(key), @node(target))
  merges = @forest.link(node, Field(intern(edit @field_names, field)), target_node)
  merges.map(pair => @named_merge(pair))
}

pub fn Groups.has(self, key: K) -> Bool { @keys.has(key) }

pub fn Groups.node_count(self) -> Size { @keys.size }

pub fn Groups.group_count(self) -> Size { @forest.group_count }

// Says whether two nodes are in one group.
pub fn Groups.same(self, a: K, b: K) -> Bool fails UnknownKey<K> {
  @forest.same(@node(a), @node(b))
}

// Returns the key that stands for a node's group, which is that of the member that was added first.
pub fn Groups.leader(self, key: K) -> K fails UnknownKey<K> { @leader_key(@node(key)) }

// Follows a path of fields, and returns the leader of the group where it ends, or none if a group
// on the way doesn't have the next field.
pub fn Groups.follow(self, key: K, path: [F]) -> K? fails UnknownKey<K> {
  var node = @node(key)
  for name in path {
    node = try @forest.targets(node).get(Field(try @field_names.position(name)))
  }

  @leader_key(node)
}

// Returns the fields of a node's group, each with the leader of its target.
pub fn Groups.fields(self, key: K) -> Map<F, K> fails UnknownKey<K> {
  var fields = Map<F, K>()
  for field, target in @forest.targets(@node(key)) {
    fields.put(@field_name(field), @leader_key(target))
  }

  fields
}

// Returns the keys in a node's group, in the order that they were added.
pub fn Groups.members(self, key: K) -> List<K> fails UnknownKey<K> {
  @forest.members(@node(key)).map(member => @key(member))
}

// Returns the leader of every group, in the order that they were added.
pub fn Groups.leaders(self) -> List<K> {
  var leaders = List<K>()
  for position in 0..@keys.size {
    node = Node(position)
    if @forest.oldest(node) == node { leaders.push(@key(node)) }
  }

  leaders
}

fn Groups.node(self, key: K) -> Node fails UnknownKey<K> {
  Node(@keys.position(key) else fail UnknownKey { key })
}

fn Groups.key(self, node: Node) -> K { @keys.key_at(node) }

fn Groups.leader_key(self, node: Node) -> K { @key(@forest.oldest(node)) }

fn Groups.field_name(self, field: Field) -> F { @field_names.key_at(field) }

fn Groups.named_merge(self, pair: Pair) -> Merge<K, F> {
  field = pair.field else panic("the forest only lists merges that a field caused")
  Merge {
    left: @key(pair.left),
    right: @key(pair.right),
    field: @field_name(field),
    cause: pair.cause,
  }
}

// Returns an item's position in a set, after adding it if it's new.
fn intern<T: Key + Copy + Owned>(edit items: Set<T>, item: T) -> Size {
  if items.position(item) is some(position) { return position }
  items.add(item)
  items.size - 1
}

fn first_repeat<K, F: Key + Copy + Owned>(fields: [(F, K)]) -> F? {
  var seen = Set<F>()
  for (name, _) in fields {
    if not seen.add(name) { return name }
  }

  none
}
