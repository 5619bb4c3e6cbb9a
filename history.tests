import ./fixture { Fixture, draw_history }
import ./ties { expect_true_ranks }

// Checks what taking back relies on, and no lookup would show: that each join rests on declarations
// in force, and only on joins of a lower rank.
fn expect_sound_joins(fixture: Fixture) {
  Fixture { size, groups, history } = fixture
  (entries, joins) = (history.ledger, history.causes)
  expect_true_ranks(history.ties, groups, entries, joins)
  for node in 0..size {
    join = joins.join_of(groups, Node(node)) else continue
    rank = join.cause.rank
    (a, b) = match join.cause.basis.kind() {
      :equal(id) => {
        :equal(one, other) = entries.get(id) else panic("the basis is an `equal`")
        (one, other)
      }
      :tie(tie) => {
        expect history.holds_at(groups, tie, rank)
        entries.ends(tie)
      }
      :proposal => panic("only a trial has a proposal")
    }

    expect joins.between(groups, a, b) == join
    if joins.join_of(groups, join.kept) is some(next) {
      expect next.cause.rank >= rank and next.cause.weight > join.cause.weight
    }
  }
}

test "no join comes to rest on itself, whatever is taken back" (seed: u64) {
  draw_history(seed, :tangle, 500, (edit fixture, edit rng) => {
    if rng.below(8) == 0 { fixture.history.limit_ranks(fixture.groups, 0) }
    expect_sound_joins(fixture)
  })
}

test "several links of one node are taken back together" {
  var fixture = Fixture.new(5)
  for target in 1..5 { fixture.declare(:link(0, 0, Node(target))) }
  expect fixture.take_back([0, 2]) == [[1, 2, 3]]
  expect fixture.groups.members(2) == [2, 4] and fixture.history.ledger.declared_of([0]) == [1, 3]
  expect_sound_joins(fixture)
}

// A rank has 32 bits, so it has to go by the container's size, and not by the number of calls.
fn expect_low_ranks(fixture: Fixture, most_in_force: Int) {
  Fixture { size, groups, history } = fixture
  for node in 0..size {
    join = history.causes.join_of(groups, Node(node)) else continue
    expect Int(join.cause.rank) <= 3 * size + most_in_force
  }
}

// This is slow/fold_and_unfold.stet with loops of 4 and 5, where the ranks show the fault early.
test "making and taking back the same few links uses up no ranks" {
  var fixture = Fixture.new(13)
  (a, b, p, q, r, s) = (Node(0), Node(4), Node(9), Node(10), Node(11), Node(12))
  (next, f, g, to) = (Field(0), Field(1), Field(2), Field(3))
  for at, target in [Node(1), 2, 3, a, 5, 6, 7, 8, b] {
    fixture.declare(:link(Node(at), next, target))
  }

  for (node, field, target) in [(a, f, p), (a, g, r), (p, to, a), (r, to, a)] {
    fixture.declare(:link(node, field, target))
  }

  var held = fixture.declare(:link(a, f, q))
  for round in 0..100 {
    (this, field, other) = if round % 2 == 0 { (q, g, s) } else { (s, f, q) }
    folding = fixture.declare(:link(this, to, b))
    unheld = replace(edit held, fixture.declare(:link(a, field, other)))
    expect fixture.take_back([folding]).map(parts => parts.size) == [9]
    fixture.take_back([unheld])
    expect_sound_joins(fixture)
    expect_low_ranks(fixture, most_in_force: 16)
  }

  expect fixture.groups.group_count == 12 and fixture.groups.same(p, q)
}

// Returns the nodes that taking back would rebuild.
pub fn rebuilt_by(take fixture: Fixture, ids: [Id]) -> Set<Node> {
  Set.of(fixture.history.rebuild_without(edit fixture.groups, ids).flat_map(members => members))
}
