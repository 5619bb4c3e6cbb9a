// The groups themselves, as a union-find forest over numbered nodes and fields.

pub type Node = u32
pub type Field = u32

// Two nodes that have to be the same. Unless it's the pair that was declared, that's because
// `field` points at both. `cause` is then the position of the merge that made it so, or none if the
// declaration itself did.
pub data Pair { left: Node, right: Node, field: Field? = none, cause: Size? = none }

// What's known about a group. Only the entry of a group's root is in use.
type Group {
  // Counts the nodes and fields that have gone into the group. The lighter of two groups is the one
  // that's absorbed, so a node gets deeper, or a field is copied, only when its group's weight
  // at least doubles.
  weight: Int,
  oldest: Node,
  // Each target is some member of the group that the field points at.
  targets: Map<Field, Node> = Map(),
}

pub type Forest {
  // A root is its own parent. Paths are never compressed, so that a lookup only has to read.
  parents: List<Node> = [],
  // Links the members of each group in a circle.
  next_members: List<Node> = [],
  groups: List<Group> = [],
  pub readonly group_count: Size = 0,
}

pub fn Forest.new() -> Forest { Forest {} }

// Adds a node in a group of its own. Nodes are numbered from 0, and a target may be the new node.
pub fn Forest.add(edit self, take targets: Map<Field, Node>) -> Node {
  node = Node(@parents.size)
  @parents.push(node)
  @next_members.push(node)
  @groups.push(Group { weight: 1 + targets.size, oldest: node, targets })
  @group_count += 1
  node
}

fn Forest.root(self, node: Node) -> Node {
  var at = node
  while @parents[at] != at { at = @parents[at] }
  at
}

pub fn Forest.same(self, a: Node, b: Node) -> Bool { @root(a) == @root(b) }

// Returns the first node that was added to the forest, of those in this node's group.
pub fn Forest.oldest(self, node: Node) -> Node { @groups[@root(node)].oldest }

pub fn Forest.targets(self, node: Node) -> read Map<Field, Node> { @groups[@root(node)].targets }

// Returns the members of a node's group, oldest first.
pub fn Forest.members(self, node: Node) -> List<Node> {
  var members: List<Node> = [node], at = @next_members[node]
  while at != node {
    members.push(at)
    at = @next_members[at]
  }

  members.sort()
  members
}

// Merges the groups of two nodes, and then all that this forces. Returns the merges that fields
// caused, nearest first.
pub fn Forest.equate(edit self, declared: Pair) -> List<Pair> {
  var pending: List<Pair> = [declared], next: Size = 0, merges = List<Pair>()
  while next < pending.size {
    pair = pending[next]
    next += 1
    left = @root(pair.left)
    right = @root(pair.right)
    if left == right { continue }  // This is what ends a loop of fields.

    var cause: Size? = none
    if pair.field is not none {
      cause = merges.size
      merges.push(pair)
    }

    pair_targets(@groups[left].targets, @groups[right].targets, cause, edit pending)
    if @groups[left].weight >= @groups[right].weight {
      @join(left, right)
    } else {
      @join(right, left)
    }
  }

  merges
}

// Points a group's field at a node. If it already has a target, the two targets are equated.
pub fn Forest.link(edit self, node: Node, field: Field, target: Node) -> List<Pair> {
  root = @root(node)
  if @groups[root].targets.get(field) is some(known) {
    return @equate(Pair { left: known, right: target, field })
  }

  @groups[root].targets[field] = target
  @groups[root].weight += 1
  []
}

// Adds the two targets of each field that both groups have. It only visits the smaller table.
fn pair_targets(
  lefts: Map<Field, Node>,
  rights: Map<Field, Node>,
  cause: Size?,
  edit pending: List<Pair>,
) {
  if lefts.size <= rights.size {
    for field, left in lefts {
      if rights.get(field) is some(right) { pending.push(Pair { left, right, field, cause }) }
    }
  } else {
    for field, right in rights {
      if lefts.get(field) is some(left) { pending.push(Pair { left, right, field, cause }) }
    }
  }
}

// Makes one group of two, which are given by their roots. A field that both have keeps the target
// that it has in `kept`, so the caller has to go on and merge the two targets.
fn Forest.join(edit self, kept: Node, absorbed: Node) {
  lighter = replace(edit @groups[absorbed], Group { weight: 0, oldest: absorbed })
  edit group = @groups[kept]
  group.weight += lighter.weight
  group.oldest = min(group.oldest, lighter.oldest)
  for field, target in lighter.targets { _ = group.targets.position_or_insert(field, target) }
  @parents[absorbed] = kept
  @next_members.swap(kept, absorbed)  // This splices the two circles into one.
  @group_count -= 1
}
