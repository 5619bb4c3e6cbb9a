// Which nodes are tied to which. A group of a thousand can have half a million such pairs, so this
// finds the ties between a group's parts without reading those within its busiest part.

import sorted { SortedSet }
import ./basis { Tie }
import ./forest { Node }

pub type Neighbors {
  // Each pair is here both ways round.
  pairs: SortedSet<(Node, Node)> = SortedSet.new(),
  // How many neighbors a node has, if it has any.
  counts: Map<Node, Int> = Map(),
}

pub fn Neighbors.new() -> Neighbors { Neighbors {} }

pub fn Neighbors.add(edit self, a: Node, b: Node) {
  for pair in [(a, b), (b, a)] {
    if not @pairs.add(pair) { return }
    @counts.increment(pair.0)
  }
}

pub fn Neighbors.remove(edit self, a: Node, b: Node) {
  for pair in [(a, b), (b, a)] {
    if @pairs.remove(pair) { @counts[pair.0] -= 1 }
    if @counts.get(pair.0) == 0 { @counts.swap_remove(pair.0) }
  }
}

// Returns a tie that leads out of each part of a group, if it has one. The busiest part isn't read,
// since a tie that leaves it enters another. So the list is only empty if no tie crosses at all,
// and joining what's listed halves the number of other parts that have one.
pub fn Neighbors.crossings(
  self,
  members: [Node],
  root_of: fn(Node) -> Node,
  tie_between: fn(Node, Node) -> Tie?,
) -> List<Tie> {
  // This counts the neighbors of each part, by its root.
  var unread = Map<Node, Int>(), found = List<Tie>()
  for member in members {
    if @counts.get(member) is some(count) { unread.get_or_insert(root_of(member), 0) += count }
  }

  unread.swap_remove(unread.keys().max_by(root => unread[root]) else return [])
  if unread.is_empty() { return [] }

  // The busiest part's members are left out, since they may be nearly all of a large group.
  var roots = Map<Node, Node>()
  for member in members {
    root = root_of(member)
    if unread.has(root) { roots[member] = root }
  }

  for member, root in roots {
    if not unread.has(root) { continue }
    for (node, other) in @pairs.iter().at_least((member, 0)) {
      if node != member { break }
      if roots.get(other) != root and tie_between(member, other) is some(tie) {
        found.push(tie)
        unread.swap_remove(root)
        break
      }
    }
  }

  found
}
