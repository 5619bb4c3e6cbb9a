import random
import ./declarations { Declaration, declare }
import ./forest { Field }

test "a rehearsal comes to the groups that taking back does" (seed: u64) {
  var rng = random.new(seed), groups = Forest.new(), history = History.new(), made = List<Id>()
  size = 4 + rng.below(30)
  nodes = List<Node>.filled_by(size, node => Node(node))
  for _ in nodes { history.add_node(groups.add(none, Map()), none) }
  for _ in 0..200 {
    (a, b) = (Node(rng.below(size)), Node(rng.below(size)))
    declaration: Declaration = if rng.below(8) == 0 {
      :equal(a, b)
    } else {
      :link(a, Field(rng.below(2)), b)
    }

    if history.ledger.find(declaration) is none {
      made.push(history.next_id())
      history.record(declaration, declare(edit groups, declaration, history.next_id()))
    }

    links = history.ledger.rivals(:link(b, Field(rng.below(2)), a))
    var after = copy groups, later = copy history
    _ = later.take_back(edit after, links)
    rehearsed = without(groups, history, b, links)
    expect nodes.map(node => nodes.first_where(other => rehearsed.same(node, other)) else node)
      == nodes.map(node => after.oldest(node))

    // This leaves some ties loose and some in bundles.
    while made.size > size + rng.below(size) {
      _ = history.take_back(edit groups, [made.swap_remove(rng.below(made.size))])
    }
  }
}
