// Why the circle that `next_members` makes is the group.

part of forest

// How many steps around its circle each node is from its root.
spec data Places { steps: List<Int> }

// A circle counts down to its root, and then starts again from its highest place. No two members
// have one place, so it misses none of them.
spec fn are_circles(nexts: [Node], roots: [Node], steps: [Int]) -> Bool {
  opaque
  nexts.size == roots.size
    and steps.size == roots.size
    and (every root in roots { root < roots.size })
    and (every next in nexts { next < roots.size })
    and (every node, next in nexts {
      roots[next] == roots[node] and (node == roots[node] or steps[next] == steps[node] - 1)
    })
    and (every node, root in roots {
      0 <= steps[node] <= steps[nexts[root]] and (steps[node] == 0) == (node == root)
    })
    and every a in 0..roots.size {
      every b in 0..roots.size { a == b or roots[a] != roots[b] or steps[a] != steps[b] }
    }
}

// The number of nodes in a node's circle.
spec fn Forest.member_count(self, node: Int) -> Int {
  root = @roots.get(node) else return 0
  (@places.steps.get(@next_members[root]) else 0) + 1
}

proof fn adding_keeps_circles(nexts: [Node], roots: [Node], steps: [Int], node: Node) {
  require are_circles(nexts, roots, steps) and node == roots.size

  claim are_circles(nexts + [node], roots + [node], steps + [0])
}

// A join puts the absorbed circle ahead of the one that's kept.
spec fn Forest.spliced_places(self, kept: Node, absorbed: Node) -> Places {
  claim result.steps.size == @size()
  claim every node, root in @roots {
    result.steps[node]
      == @places.steps[node] + if root == absorbed { @member_count(kept) } else { 0 }
  }

  Places {
    steps: range_list(0, @size()).map(
      node => @places.steps[node] + if @roots[node] == absorbed { @member_count(kept) } else { 0 }
    ),
  }
}

proof fn splicing_keeps_circles(
  before: Forest,
  kept: Node,
  absorbed: Node,
  nexts: [Node],
  roots: [Node],
) {
  require before.are_roots(kept, absorbed) and roots.size == before.size()
  require every node, root in before.roots {
    roots[node] == if root == absorbed { kept } else { root }
  }

  require nexts
    == before.next_members
      .with_item_at(kept, before.next_members[absorbed])
      .with_item_at(absorbed, before.next_members[kept])

  claim are_circles(nexts, roots, before.spliced_places(kept, absorbed).steps)
}

// Each member of a dissolved group is a circle by itself.
spec fn Forest.scattered_places(self, node: Node) -> Places {
  claim result.steps.size == @size()
  claim every other, steps in @places.steps {
    result.steps[other] == if @unites(other, node) { 0 } else { steps }
  }

  Places {
    steps: range_list(0, @size())
      .map(other => if @unites(other, node) { 0 } else { @places.steps[other] }),
  }
}

proof fn scattering_keeps_circles(before: Forest, node: Node, nexts: [Node]) {
  require nexts.size == before.size()
  require every other, next in before.next_members {
    nexts[other] == if before.unites(other, node) { other } else { next }
  }

  claim are_circles(nexts, before.scattered_roots(node), before.scattered_places(node).steps)
}

// How many steps around their circle it is from one member to another.
spec fn Forest.steps_between(self, from: Int, to: Int) -> Int {
  steps = (@places.steps.get(from) else 0) - (@places.steps.get(to) else 0)
  if steps < 0 { steps + @member_count(from) } else { steps }
}

// Whether these are the first members of the circle from `start`, and `next` follows them.
spec fn Forest.has_walked(self, start: Node, members: [Node], next: Node) -> Bool {
  opaque
  @unites(next, start)
    and members.size
      == if next == start { @member_count(start) } else { @steps_between(start, next) }
    and (every at, member in members {
      @unites(member, start) and @steps_between(start, member) == at
    })
}

proof fn walk_ends(forest: Forest, start: Node, members: [Node]) {
  require forest.has_walked(start, members, start)

  claim members.all_distinct(member => member)
  claim every member: Node { members.has(member) == forest.unites(member, start) } by {
    if forest.unites(member, start) { prove members[forest.steps_between(start, member)] == member }
  }
}
