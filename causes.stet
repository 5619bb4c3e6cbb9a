// The basis and the rank of each join. DESIGN.md has the rules that ranks keep.

import ./basis { Basis, Tie }
import ./forest { Forest, Node, Step }
import ./ledger { out_of_room }

pub type Rank = u32

// `weight` is what the join brought its group to, so a group's later joins have more.
pub data Cause { basis: Basis, rank: Rank, weight: u32 }

pub data Join { absorbed: Node, kept: Node, cause: Cause }

// A root has no join of its own, and just the highest rank in its group.
pub type Causes { of_nodes: List<Cause> = [], pub readonly top_rank: Rank = 0 }
  claim @has_ranks_up_to(@top_rank)

// Nothing reads a root's basis.
const uncaused = Cause { basis: Basis.of_equal(0), rank: 0, weight: 1 }

pub fn Causes.node_count(self) -> Size { @of_nodes.size }

pub spec fn Causes.has_ranks_up_to(self, limit: Int) -> Bool {
  every cause in @of_nodes { cause.rank <= limit }
}

pub fn Causes.new() -> Causes { Causes {} }

pub fn Causes.add_node(edit self) { @of_nodes.push(uncaused) }

// Records a step's join, if it made one. `floor` is the least rank of a step that has no source.
pub fn Causes.record(edit self, step: Step, floor: Rank = 0) {
  joined = step.joined else return
  least_rank = if step.source is some(source) { above(@of_nodes[source].rank) } else { floor }
  rank = max(least_rank, max(@of_nodes[joined.kept].rank, @of_nodes[joined.absorbed].rank))
  weight = u32.of(joined.weight) else out_of_room()
  @top_rank = max(@top_rank, rank)
  @of_nodes[joined.absorbed] = Cause { basis: step.basis, rank, weight }
  @of_nodes[joined.kept].rank = rank
}

// Closes the gaps that undone joins have left between ranks. They keep their order, and 0 stays 0.
pub fn Causes.renumber(edit self) {
  claim @node_count() == (old self).node_count() and @top_rank <= @node_count()

  ranks = @of_nodes.map(cause => cause.rank).filter(rank => rank > 0).sorted()
  @top_rank = Rank(ranks.size)
  for edit cause in @of_nodes {
    cause.rank = Rank(ranks.partition_point(rank => rank <= cause.rank))
  }
}

// Has a join rest on another tie between the same two nodes.
pub fn Causes.rebase(edit self, absorbed: Node, tie: Tie) {
  @of_nodes[absorbed].basis = Basis.of_tie(tie)
}

// Records that a node is in a group of its own again.
pub fn Causes.forget(edit self, node: Node) { @of_nodes[node] = uncaused }

// Returns the least rank of a join that rests on links from these two members of a group.
pub fn Causes.least_rank(self, forest: Forest, a: Node, b: Node) -> Rank {
  above(@between(forest, a, b)?.cause.rank else 0)
}

fn above(rank: Rank) -> Rank { rank.checked_add(1) else out_of_room() }

// Returns the join that absorbed a node, or none if it's a root.
pub fn Causes.join_of(self, forest: Forest, node: Node) -> Join? {
  Join { absorbed: node, kept: try forest.parent(node), cause: @of_nodes[node] }
}

pub fn Causes.between(self, forest: Forest, a: Node, b: Node) -> Join? {
  last_join(a, b, node => @join_of(forest, node))
}

// Returns the join that put two members of a group together, or none if they're one node.
pub fn last_join(a: Node, b: Node, join_of: fn(Node) -> Join?) -> Join? {
  var left = a, right = b, last: Join? = none
  while left != right {
    // Climb on the side that was absorbed first.
    (of_left, of_right) = (join_of(left), join_of(right))
    if of_left is some(join)
        and (of_right is not some(other) or join.cause.weight < other.cause.weight) {
      (left, last) = (join.kept, join)
    } else {
      join = of_right else panic("the two nodes are in one group")
      (right, last) = (join.kept, join)
    }
  }

  last
}
