// The groups themselves, as a union-find forest over numbered nodes.

pub type Node = u32

// What's known about a group. Only the entry of a group's root is in use.
type Group {
  // The lighter of two groups is the one that's absorbed, so no tree is deeper than the logarithm
  // of its weight.
  weight: Int,
  oldest: Node,
}

pub type Forest {
  // A root is its own parent. Paths are never compressed, so that a lookup only has to read.
  parents: List<Node> = [],
  // Links the members of each group in a circle.
  next_members: List<Node> = [],
  groups: List<Group> = [],
  pub readonly group_count: Size = 0,
}

pub fn Forest.new() -> Forest { Forest {} }

// Adds a node in a group of its own. Nodes are numbered from 0.
pub fn Forest.add(edit self) -> Node {
  node = Node(@parents.size)
  @parents.push(node)
  @next_members.push(node)
  @groups.push(Group { weight: 1, oldest: node })
  @group_count += 1
  node
}

fn Forest.root(self, node: Node) -> Node {
  var at = node
  while @parents[at] != at { at = @parents[at] }
  at
}

pub fn Forest.same(self, a: Node, b: Node) -> Bool { @root(a) == @root(b) }

// Returns the first node that was added to the forest, of those in this node's group.
pub fn Forest.oldest(self, node: Node) -> Node { @groups[@root(node)].oldest }

// Returns the members of a node's group, oldest first.
pub fn Forest.members(self, node: Node) -> List<Node> {
  var members: List<Node> = [node], at = @next_members[node]
  while at != node {
    members.push(at)
    at = @next_members[at]
  }

  members.sort()
  members
}

pub fn Forest.equate(edit self, a: Node, b: Node) {
  left = @root(a)
  right = @root(b)
  if left == right { return }
  if @groups[left].weight >= @groups[right].weight {
    @join(left, right)
  } else {
    @join(right, left)
  }
}

// Makes one group of two, which are given by their roots.
fn Forest.join(edit self, kept: Node, absorbed: Node) {
  lighter = @groups[absorbed]
  edit group = @groups[kept]
  group.weight += lighter.weight
  group.oldest = min(group.oldest, lighter.oldest)
  @parents[absorbed] = kept
  @next_members.swap(kept, absorbed)  // This splices the two circles into one.
  @group_count -= 1
}
