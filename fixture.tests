// What the tests of the inner modules share: a forest with its history, and random ways to fill it.
import random { Rng }
import ./declarations { Declaration }
import ./forest { Field, Forest, Node }
import ./history { History }
import ./ledger { Id }

pub data Fixture { size: Size, groups: Forest, history: History }

// Starts with the nodes 0..size, and no declarations.
pub fn Fixture.new(size: Size) -> Fixture {
  var groups = Forest.new(), history = History.new()
  for _ in 0..size { history.add_node(groups.add(none, Map()), none) }
  Fixture { size, groups, history }
}

// Makes a declaration that isn't in force yet. Until one is taken back, ids count up from 0.
pub fn Fixture.declare(edit self, declaration: Declaration) -> ignorable Id {
  id = @history.next_id()
  @history.record(declaration, declarations.declare(edit @groups, declaration, id))
  id
}

pub fn Fixture.take_back(edit self, ids: [Id]) -> ignorable List<List<Node>> {
  @history.take_back(edit @groups, ids)
}

pub fn Fixture.random_node(self, edit rng: Rng) -> Node { Node(rng.below(@size)) }

pub fn random_field(edit rng: Rng) -> Field { Field(rng.below(2)) }

// In a tangle, any node may point at any other. In layers, nodes point at lower ones, so that many
// ties of different ranks share their ends. `spread` is how many declarations may stay in force,
// beyond one for each node.
pub table Shape | least_size: Size | spread: Size {
  tangle        | 4                | 1
  layers        | 8                | 2
}

fn Fixture.random_declaration(self, shape: Shape, edit rng: Rng) -> Declaration {
  (node, field) = (@random_node(edit rng), random_field(edit rng))
  match shape {
    :tangle if rng.below(8) == 0 => :equal(node, @random_node(edit rng))
    :tangle => :link(node, field, @random_node(edit rng))
    :layers if rng.below(5) == 0 => :equal(node, Node(min(Int(node) + 1 + rng.below(2), @size - 1)))
    :layers => :link(node, field, Node(rng.below(1 + rng.below(Int(node) + 1))))
  }
}

// In each round, makes a random declaration and may take some back, which leaves some ties loose
// and some in bundles. It calls `check` after declaring, and again after taking back.
pub fn draw_history(seed: u64, shape: Shape, rounds: Int, check: fn(edit Fixture, edit Rng)) {
  var rng = random.new(seed), in_force = List<Id>()
  size = shape.least_size + rng.below(30)
  var fixture = Fixture.new(size)
  for _ in 0..rounds {
    declaration = fixture.random_declaration(shape, edit rng)
    if fixture.history.ledger.find(declaration) is none {
      in_force.push(fixture.declare(declaration))
    }

    check(edit fixture, edit rng)

    count = in_force.size
    while in_force.size > size + rng.below(shape.spread * size) {
      fixture.take_back([in_force.swap_remove(rng.below(in_force.size))])
    }

    if in_force.size < count { check(edit fixture, edit rng) }
  }
}
