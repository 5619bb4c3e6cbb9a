import random
import ./declarations { Declaration, declare }
import ./forest { Field }
import ./history { rebuilt_by }

test "a rehearsal comes to the groups that taking back does" (seed: u64) {
  var rng = random.new(seed), groups = Forest.new(), history = History.new(), made = List<Id>()
  size = 4 + rng.below(30)
  nodes = List<Node>.filled_by(size, node => Node(node))
  for _ in nodes { history.add_node(groups.add(none, Map()), none) }
  for _ in 0..200 {
    (a, b) = (Node(rng.below(size)), Node(rng.below(size)))
    declaration: Declaration = if rng.below(8) == 0 {
      :equal(a, b)
    } else {
      :link(a, Field(rng.below(2)), b)
    }

    if history.ledger.find(declaration) is none {
      made.push(history.next_id())
      history.record(declaration, declare(edit groups, declaration, history.next_id()))
    }

    links = history.ledger.rivals(:link(b, Field(rng.below(2)), a))
    var after = copy groups, later = copy history
    _ = later.take_back(edit after, links)
    rehearsed = without(groups, history, b, links)
    expect nodes.map(node => nodes.first_where(other => rehearsed.same(node, other)) else node)
      == nodes.map(node => after.oldest(node))

    // This leaves some ties loose and some in bundles.
    while made.size > size + rng.below(size) {
      _ = history.take_back(edit groups, [made.swap_remove(rng.below(made.size))])
    }
  }
}

fn make(edit history: History, edit groups: Forest, declaration: Declaration) {
  history.record(declaration, declare(edit groups, declaration, history.next_id()))
}

// The offices 2 + 2n and 3 + 2n point at the cities 0 and 1. One pair is matched through its firms.
test "correcting an office leaves its city alone, while other offices are matched directly" {
  (through_firms, first, second) = (each(1..4), each(0..4), each(0..4))
  var groups = Forest.new(), history = History.new()
  for _ in 0..12 { history.add_node(groups.add(none, Map()), none) }
  for office in 2..10 {
    make(edit history, edit groups, :link(Node(office), 0, Node(office % 2)))
  }

  for side in 0..2 {
    make(edit history, edit groups, :link(Node(10 + side), 1, Node(2 + 2 * through_firms + side)))
  }

  for pair in 0..4 {
    node = Node(if pair == through_firms { 10 } else { 2 + 2 * pair })
    make(edit history, edit groups, :equal(node, node + 1))
  }

  for pair in Set.of([first, second]) {
    office = Node(3 + 2 * pair)
    links = history.ledger.rivals(:link(office, 0, 0))
    expect without(groups, history, office, links).dissolved == Set.of([office - 1, office])
    expect history.take_back(edit groups, links).is_empty()
    make(edit history, edit groups, :link(office, 0, 0))
  }
}

// Layers of nodes point at smaller ones, so that many ties of different ranks share their ends.
test "a rehearsal rebuilds nothing that taking back doesn't" (seed: u64) {
  var rng = random.new(seed), groups = Forest.new(), history = History.new(), made = List<Id>()
  size = 8 + rng.below(30)
  for _ in 0..size { history.add_node(groups.add(none, Map()), none) }
  for _ in 0..400 {
    a = Node(rng.below(size))
    declaration: Declaration = if rng.below(5) == 0 {
      :equal(a, Node(min(Int(a) + 1 + rng.below(2), size - 1)))
    } else {
      :link(a, Field(rng.below(2)), Node(rng.below(1 + rng.below(Int(a) + 1))))
    }

    if history.ledger.find(declaration) is none {
      made.push(history.next_id())
      make(edit history, edit groups, declaration)
    }

    node = Node(rng.below(size))
    links = history.ledger.rivals(:link(node, Field(rng.below(2)), node))
    if not links.is_empty() {
      rebuilt = rebuilt_by(history, groups, links)
      expect without(groups, history, node, links).dissolved.difference(rebuilt).is_empty()
    }

    while made.size > size + rng.below(2 * size) {
      _ = history.take_back(edit groups, [made.swap_remove(rng.below(made.size))])
    }
  }
}
