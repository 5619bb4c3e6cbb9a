import ./fixture { Fixture, draw_history, random_field }
import ./history { rebuilt_by }

test "a rehearsal comes to the groups that taking back does" (seed: u64) {
  draw_history(seed, :tangle, 200, (edit fixture, edit rng) => {
    (owner, target) = (fixture.random_node(edit rng), fixture.random_node(edit rng))
    links = fixture.history.ledger.rivals(:link(owner, random_field(edit rng), target))
    var after = copy fixture
    after.take_back(links)
    rehearsed = without(fixture.groups, fixture.history, links)
    nodes = List<Node>.filled_by(fixture.size, node => Node(node))
    expect nodes.map(node => nodes.first_where(other => rehearsed.same(node, other)) else node)
      == nodes.map(node => after.groups.oldest(node))
  })
}

// The offices 2 + 2n and 3 + 2n point at the cities 0 and 1. One pair is matched through its firms.
test "correcting an office leaves its city alone, while other offices are matched directly" {
  (through_firms, first, second) = (each(1..4), each(0..4), each(0..4))
  var fixture = Fixture.new(12)
  for office in 2..10 { fixture.declare(:link(Node(office), 0, Node(office % 2))) }
  for side in 0..2 {
    fixture.declare(:link(Node(10 + side), 1, Node(2 + 2 * through_firms + side)))
  }

  for pair in 0..4 {
    node = Node(if pair == through_firms { 10 } else { 2 + 2 * pair })
    fixture.declare(:equal(node, node + 1))
  }

  for pair in Set.of([first, second]) {
    office = Node(3 + 2 * pair)
    links = fixture.history.ledger.rivals(:link(office, 0, 0))
    rehearsed = without(fixture.groups, fixture.history, links)
    expect rehearsed.dissolved == Set.of([office - 1, office])
    expect fixture.take_back(links).is_empty()
    fixture.declare(:link(office, 0, 0))
  }
}

test "a rehearsal rebuilds nothing that taking back doesn't" (seed: u64) {
  draw_history(seed, :layers, 400, (edit fixture, edit rng) => {
    owner = fixture.random_node(edit rng)
    links = fixture.history.ledger.rivals(:link(owner, random_field(edit rng), owner))
    if not links.is_empty() {
      rehearsed = without(fixture.groups, fixture.history, links)
      expect rehearsed.dissolved.difference(rebuilt_by(fixture, links)).is_empty()
    }
  })
}
