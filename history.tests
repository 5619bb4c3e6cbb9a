import random

// Checks what taking back relies on, and no lookup would show: that each join rests on declarations
// in force, and only on joins of a lower rank.
fn expect_sound_joins(history: History, groups: Forest, size: Int) {
  (entries, joins) = (history.ledger, history.causes)
  for node in 0..size {
    join = joins.join_of(groups, Node(node)) else continue
    (basis, rank) = (join.cause.basis, join.cause.rank)
    (a, b) = entries.ends(basis)
    expect joins.between(groups, a, b) == join
    expect not basis.is_tie() or history.holds_at(groups, basis, rank)
    if joins.join_of(groups, join.kept) is some(next) {
      expect next.cause.rank >= rank and next.cause.weight > join.cause.weight
    }
  }
}

test "no join comes to rest on itself, whatever is taken back" (seed: u64) {
  var rng = random.new(seed), groups = Forest.new(), history = History.new(), made = List<Id>()
  size = 4 + rng.below(30)
  for _ in 0..size { history.add_node(groups.add(none, Map()), none) }
  for _ in 0..500 {
    (a, b) = (Node(rng.below(size)), Node(rng.below(size)))
    declaration: Declaration = if rng.below(8) == 0 {
      :equal(a, b)
    } else {
      :link(a, Field(rng.below(2)), b)
    }

    if history.ledger.find(declaration) is none {
      made.push(history.next_id())
      history.record(declaration, declare(edit groups, declaration, history.next_id()))
    }

    while made.size > size + rng.below(size) {
      _ = history.take_back(edit groups, [made.swap_remove(rng.below(made.size))])
    }

    expect_sound_joins(history, groups, size)
  }
}

test "several links of one node are taken back together" {
  var groups = Forest.new(), history = History.new()
  for _ in 0..5 { history.add_node(groups.add(none, Map()), none) }
  for target in 1..5 {
    link: Declaration = :link(0, 0, Node(target))
    history.record(link, declare(edit groups, link, history.next_id()))
  }

  expect history.take_back(edit groups, [0, 2]) == [[1, 2, 3]]
  expect groups.members(2) == [2, 4] and history.ledger.declared_of([0]) == [1, 3]
  expect_sound_joins(history, groups, 5)
}
