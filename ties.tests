import ./fixture { Fixture }

// A join is remade with a bundled tie's rank, so one that's out of date could let it rest on
// itself.
pub fn expect_true_ranks(ties: Ties, groups: Forest, entries: Ledger, joins: Causes) {
  for (place, kept) in ties.bundles.pairs() {
    (a, b) = entries.owners(Tie { dropped: place.link, kept })
    expect place.rank == joins.least_rank(groups, a, b) and ties.places[place.link] == place
  }
}

test "ties between the same two nodes make one bundle, which lasts until the last is removed" {
  // Nodes 2 and 3 tie 0 to 1, and so do 4 and 5.
  var fixture = Fixture.new(6)
  for owner in 2..6 { fixture.declare(:link(Node(owner), 9, Node(owner % 2))) }
  fixture.declare(:equal(2, 3))
  fixture.declare(:equal(5, 4))

  history = fixture.history
  var ties = copy history.ties
  for node in 0..2 {
    ties.bundle(Node(node), fixture.groups, history.ledger, history.causes)
  }

  expect ties.between(0, 1) == Tie { dropped: 1, kept: 0 }
  expect ties.neighbors.crossings([0, 1], node => node, (a, b) => ties.between(a, b)).size == 1
  for link in 0..2 { ties.remove(Id(link)) }
  expect ties.between(1, 0) == Tie { dropped: 2, kept: 3 }
  for link in 2..4 { ties.remove(Id(link)) }
  expect ties.bundles.is_empty() and ties.places.is_empty() and ties.neighbors == Neighbors.new()
}
