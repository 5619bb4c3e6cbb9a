import random
import ./ties { expect_true_ranks }

// Checks what taking back relies on, and no lookup would show: that each join rests on declarations
// in force, and only on joins of a lower rank.
fn expect_sound_joins(history: History, groups: Forest, size: Int) {
  (entries, joins) = (history.ledger, history.causes)
  expect_true_ranks(history.ties, groups, entries, joins)
  for node in 0..size {
    join = joins.join_of(groups, Node(node)) else continue
    (basis, rank) = (join.cause.basis, join.cause.rank)
    (a, b) = entries.ends(basis)
    expect joins.between(groups, a, b) == join
    expect not basis.is_tie() or history.holds_at(groups, basis, rank)
    if joins.join_of(groups, join.kept) is some(next) {
      expect next.cause.rank >= rank and next.cause.weight > join.cause.weight
    }
  }
}

test "no join comes to rest on itself, whatever is taken back" (seed: u64) {
  var rng = random.new(seed), groups = Forest.new(), history = History.new(), made = List<Id>()
  size = 4 + rng.below(30)
  for _ in 0..size { history.add_node(groups.add(none, Map()), none) }
  for _ in 0..500 {
    (a, b) = (Node(rng.below(size)), Node(rng.below(size)))
    declaration: Declaration = if rng.below(8) == 0 {
      :equal(a, b)
    } else {
      :link(a, Field(rng.below(2)), b)
    }

    if history.ledger.find(declaration) is none {
      made.push(history.next_id())
      history.record(declaration, declare(edit groups, declaration, history.next_id()))
    }

    while made.size > size + rng.below(size) {
      _ = history.take_back(edit groups, [made.swap_remove(rng.below(made.size))])
    }

    if rng.below(8) == 0 { history.limit_ranks(groups, 0) }
    expect_sound_joins(history, groups, size)
  }
}

test "several links of one node are taken back together" {
  var groups = Forest.new(), history = History.new()
  for _ in 0..5 { history.add_node(groups.add(none, Map()), none) }
  for target in 1..5 {
    link: Declaration = :link(0, 0, Node(target))
    history.record(link, declare(edit groups, link, history.next_id()))
  }

  expect history.take_back(edit groups, [0, 2]) == [[1, 2, 3]]
  expect groups.members(2) == [2, 4] and history.ledger.declared_of([0]) == [1, 3]
  expect_sound_joins(history, groups, 5)
}

fn add_link(edit history: History, edit groups: Forest, link: Declaration) -> ignorable Id {
  id = history.next_id()
  history.record(link, declare(edit groups, link, id))
  id
}

// A rank has 32 bits, so it has to go by the container's size, and not by the number of calls.
fn expect_low_ranks(history: History, groups: Forest, size: Int, most_in_force: Int) {
  for node in 0..size {
    join = history.causes.join_of(groups, Node(node)) else continue
    expect Int(join.cause.rank) <= 3 * size + most_in_force
  }
}

// This is slow/fold_and_unfold.stet with loops of 4 and 5, where the ranks show the fault early.
test "making and taking back the same few links uses up no ranks" {
  var groups = Forest.new(), history = History.new()
  for _ in 0..13 { history.add_node(groups.add(none, Map()), none) }
  (a, b, p, q, r, s) = (Node(0), Node(4), Node(9), Node(10), Node(11), Node(12))
  (next, f, g, to) = (Field(0), Field(1), Field(2), Field(3))
  for at, target in [Node(1), 2, 3, a, 5, 6, 7, 8, b] {
    add_link(edit history, edit groups, :link(Node(at), next, target))
  }

  for (node, field, target) in [(a, f, p), (a, g, r), (p, to, a), (r, to, a)] {
    add_link(edit history, edit groups, :link(node, field, target))
  }

  var held = add_link(edit history, edit groups, :link(a, f, q))
  for round in 0..100 {
    (this, field, other) = if round % 2 == 0 { (q, g, s) } else { (s, f, q) }
    folding = add_link(edit history, edit groups, :link(this, to, b))
    unheld = replace(edit held, add_link(edit history, edit groups, :link(a, field, other)))
    expect history.take_back(edit groups, [folding]).map(parts => parts.size) == [9]
    _ = history.take_back(edit groups, [unheld])
    expect_sound_joins(history, groups, 13)
    expect_low_ranks(history, groups, size: 13, most_in_force: 16)
  }

  expect groups.group_count == 12 and groups.same(p, q)
}

// Returns the nodes that taking back would rebuild.
pub fn rebuilt_by(take history: History, take groups: Forest, ids: [Id]) -> Set<Node> {
  history.take_apart(edit groups, ids).members
}
