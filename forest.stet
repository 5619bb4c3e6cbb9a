// The groups themselves, as a union-find forest over numbered nodes, fields and values.

pub type Node = u32
pub type Field = u32
pub type Value = u32

// A group's constant, and the member that was given it.
pub data Constant { holder: Node, value: Value }

// The two constants that a declaration would have equated, and the fields that led to them.
pub data Clash { path: List<Field>, left: Constant, right: Constant }

// Two nodes that have to be the same. Unless it's the pair that was declared, that's because
// `field` points at both. `cause` is then the position of the merge that made it so, or none if the
// declaration itself did.
pub data Pair { left: Node, right: Node, field: Field? = none, cause: Size? = none }

// What's known about a group. Only the entry of a group's root is in use.
type Group {
  // Counts the nodes and fields that have gone into the group. The lighter of two groups is the one
  // that's absorbed, so a node gets deeper, or a field is copied, only when its group's weight
  // at least doubles.
  weight: Int,
  oldest: Node,
  constant: Constant? = none,
  // Each target is some member of the group that the field points at.
  targets: Map<Field, Node> = Map(),
}

// What it takes to undo a join.
type Join {
  kept: Node,
  absorbed: Node,
  absorbed_group: Group,
  // These describe the group that was kept, as it was before.
  oldest: Node,
  constant: Constant?,
  field_count: Size,
}

pub type Forest {
  // A root is its own parent. Paths are never compressed, so that a lookup only has to read.
  parents: List<Node> = [],
  // Links the members of each group in a circle.
  next_members: List<Node> = [],
  groups: List<Group> = [],
  pub readonly group_count: Size = 0,
}

pub fn Forest.new() -> Forest { Forest {} }

// Adds a node in a group of its own. Nodes are numbered from 0, and a target may be the new node.
pub fn Forest.add(edit self, value: Value?, take targets: Map<Field, Node>) -> Node {
  node = Node(@parents.size)
  @parents.push(node)
  @next_members.push(node)
  constant = value.map(given => Constant { holder: node, value: given })
  @groups.push(Group { weight: 1 + targets.size, oldest: node, constant, targets })
  @group_count += 1
  node
}

fn Forest.root(self, node: Node) -> Node {
  var at = node
  while @parents[at] != at { at = @parents[at] }
  at
}

pub fn Forest.same(self, a: Node, b: Node) -> Bool { @root(a) == @root(b) }

// Returns the first node that was added to the forest, of those in this node's group.
pub fn Forest.oldest(self, node: Node) -> Node { @groups[@root(node)].oldest }

pub fn Forest.targets(self, node: Node) -> read Map<Field, Node> { @groups[@root(node)].targets }

pub fn Forest.constant(self, node: Node) -> Constant? { @groups[@root(node)].constant }

// Returns the members of a node's group, oldest first.
pub fn Forest.members(self, node: Node) -> List<Node> {
  var members: List<Node> = [node], at = @next_members[node]
  while at != node {
    members.push(at)
    at = @next_members[at]
  }

  members.sort()
  members
}

// Merges the groups of two nodes, and then all that this forces. Returns the merges that fields
// caused, nearest first. It merges as it goes, and undoes those merges if it meets a clash.
pub fn Forest.equate(edit self, declared: Pair) -> List<Pair> fails Clash {
  var pending: List<Pair> = [declared], next: Size = 0, merges = List<Pair>(), joins = List<Join>()
  while next < pending.size {
    pair = pending[next]
    next += 1
    left = @root(pair.left)
    right = @root(pair.right)
    if left == right { continue }  // This is what ends a loop of fields.

    if @groups[left].constant is some(ours)
        and @groups[right].constant is some(theirs)
        and ours.value != theirs.value {
      while joins.pop() is some(join) { @undo(join) }
      fail Clash { path: path_to(pair, merges), left: ours, right: theirs }
    }

    var cause: Size? = none
    if pair.field is not none {
      cause = merges.size
      merges.push(pair)
    }

    pair_targets(@groups[left].targets, @groups[right].targets, cause, edit pending)
    is_left_kept = @groups[left].weight >= @groups[right].weight
    joins.push(if is_left_kept { @join(left, right) } else { @join(right, left) })
  }

  merges
}

// Points a group's field at a node. If it already has a target, the two targets are equated.
pub fn Forest.link(edit self, node: Node, field: Field, target: Node) -> List<Pair> fails Clash {
  root = @root(node)
  if @groups[root].targets.get(field) is some(known) {
    return @equate(Pair { left: known, right: target, field })
  }

  @groups[root].targets[field] = target
  @groups[root].weight += 1
  []
}

// Gives a constant to a group that has none.
pub fn Forest.set_constant(edit self, node: Node, value: Value) {
  require @constant(node) is none

  @groups[@root(node)].constant = Constant { holder: node, value }
}

// Returns the fields that led from the declaration to a pair.
fn path_to(pair: Pair, merges: [Pair]) -> List<Field> {
  var path = List<Field>(), step = pair
  loop {
    if step.field is some(field) { path.push(field) }
    step = merges[step.cause else break]
  }

  path.reverse()
  path
}

// Adds the two targets of each field that both groups have. It only visits the smaller table.
fn pair_targets(
  lefts: Map<Field, Node>,
  rights: Map<Field, Node>,
  cause: Size?,
  edit pending: List<Pair>,
) {
  if lefts.size <= rights.size {
    for field, left in lefts {
      if rights.get(field) is some(right) { pending.push(Pair { left, right, field, cause }) }
    }
  } else {
    for field, right in rights {
      if lefts.get(field) is some(left) { pending.push(Pair { left, right, field, cause }) }
    }
  }
}

// Makes one group of two, which are given by their roots. A field that both have keeps the target
// that it has in `kept`, so the caller has to go on and merge the two targets.
fn Forest.join(edit self, kept: Node, absorbed: Node) -> Join {
  lighter = replace(edit @groups[absorbed], Group { weight: 0, oldest: absorbed })
  edit group = @groups[kept]
  (oldest, constant, field_count) = (group.oldest, group.constant, group.targets.size)
  group.weight += lighter.weight
  group.oldest = min(group.oldest, lighter.oldest)
  if constant is none { group.constant = lighter.constant }
  for field, target in lighter.targets { _ = group.targets.position_or_insert(field, target) }
  @parents[absorbed] = kept
  @next_members.swap(kept, absorbed)  // This splices the two circles into one.
  @group_count -= 1
  Join { kept, absorbed, absorbed_group: lighter, oldest, constant, field_count }
}

// Undoes the latest join that's still in force.
fn Forest.undo(edit self, take join: Join) {
  edit group = @groups[join.kept]
  group.weight -= join.absorbed_group.weight
  group.oldest = join.oldest
  group.constant = join.constant
  truncate(edit group.targets, join.field_count)
  @parents[join.absorbed] = join.absorbed
  @next_members.swap(join.kept, join.absorbed)
  @groups[join.absorbed] = take join.absorbed_group
  @group_count += 1
}

// Keeps the entries that were added first.
fn truncate(edit targets: Map<Field, Node>, size: Size) {
  while targets.size > size { targets.swap_remove(targets.key_at(targets.size - 1)) }
}
