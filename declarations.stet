// The three kinds of declaration, in the forest's numbers.

import ./basis { Basis }
import ./forest { Field, Forest, Node, Step, Value }
import ./ledger { Id }

pub type Declaration = equal(Node, Node) | link(Node, Field, Node) | constant(Node, Value)

pub data Link { owner: Node, field: Field, target: Node }

// Puts a pair's newer node first, since a pair is the same either way round.
pub fn Declaration.sorted(self) -> Declaration {
  if self is :equal(a, b) and a < b { :equal(b, a) } else { self }
}

// Returns the node that a declaration names first.
pub fn Declaration.subject(self) -> Node {
  match self {
    :equal(node, _) | :link(node, _, _) | :constant(node, _) => node
  }
}

pub fn Declaration.as_link(self) -> Link? {
  if self is :link(owner, field, target) { Link { owner, field, target } } else { none }
}

pub fn Declaration.nodes(self) -> [Node; 2] {
  match self {
    :equal(a, b) | :link(a, _, b) => [a, b]
    :constant(node, _) => [node, node]
  }
}

// Says whether two declarations give one node different constants, or different targets for a
// field.
pub fn Declaration.is_rival_of(self, other: Declaration) -> Bool {
  match (self, other) {
    (:link(a, a_field, _), :link(b, b_field, _)) => a == b and a_field == b_field and self != other
    (:constant(a, _), :constant(b, _)) => a == b and self != other
    else => false
  }
}

pub fn Declaration.with_nodes(self, replacement: fn(Node) -> Node) -> Declaration {
  match self {
    :equal(a, b) => :equal(replacement(a), replacement(b))
    :link(node, field, target) => :link(replacement(node), field, replacement(target))
    :constant(node, value) => :constant(replacement(node), value)
  }
}

pub fn follows(groups: Forest, declaration: Declaration) -> Bool {
  claim result == holds(groups, declaration)

  match declaration {
    :equal(a, b) => groups.same(a, b)
    :link(node, field, target) =>
      groups.targets(node).get(field) is some(known) and groups.same(known.node, target)
    :constant(node, value) => groups.constant(node)?.value == value
  }
}

// Stops at the first declaration that's refused, and returns whether none was.
pub fn declare_all(edit groups: Forest, declarations: [Declaration]) -> Bool {
  proved require every it in declarations { names_known_nodes(groups, it) }
  claim groups.size() == (old groups).size()
  claim every world: Forest {
    (result and world.includes(groups))
      == (world.includes(old groups) and all_hold(world, declarations))
  }

  for at, declaration in declarations {
    invariant every world: Forest {
      world.includes(groups) == (world.includes(old groups) and all_hold(world, declarations[..at]))
    }

    // No ledger goes with these groups, so any id will do.
    _ = declare(edit groups, declaration, 0) catch _ { return false }
  }

  true
}

pub fn declare(edit groups: Forest, declaration: Declaration, id: Id) -> List<Step>
    fails forest.Clash {
  proved require names_known_nodes(groups, declaration)
  claim groups.size() == (old groups).size()
  claim if succeeds { forest.are_within(result, groups.size()) }
  claim every field_count: Size {
    every value_count: Size {
      if succeeds
          and (old groups).has_numbers_below(field_count, value_count)
          and has_numbers_below(declaration, field_count, value_count) {
        groups.has_numbers_below(field_count, value_count)
      }
    }
  }

  claim every world: Forest {
    (succeeds and world.includes(groups))
      == (world.includes(old groups) and holds(world, declaration))
  }

  var steps = List<Step>()
  match declaration {
    :equal(a, b) => _ = groups.equate(a, b, Basis.of_equal(id), edit steps)
    :link(node, field, target) => _ = groups.link(node, field, target, id, edit steps)
    :constant(node, value) => groups.set_constant(node, value)
  }

  steps
}

pub spec fn holds(world: Forest, declaration: Declaration) -> Bool {
  match declaration {
    :equal(a, b) => world.unites(a, b)
    :link(node, field, target) => world.points(node, field, target)
    :constant(node, value) => world.value_of(node) == value
  }
}

pub spec fn all_hold(world: Forest, declarations: [Declaration]) -> Bool {
  every declaration in declarations { holds(world, declaration) }
}

pub spec fn names_known_nodes(groups: Forest, declaration: Declaration) -> Bool {
  has_nodes_below(declaration, groups.size())
}

pub spec fn has_nodes_below(declaration: Declaration, limit: Int) -> Bool {
  match declaration {
    :equal(a, b) | :link(a, _, b) => a < limit and b < limit
    :constant(node, _) => node < limit
  }
}

pub spec fn has_numbers_below(
  declaration: Declaration,
  field_count: Int,
  value_count: Int,
) -> Bool {
  match declaration {
    :equal(_, _) => true
    :link(_, field, _) => field < field_count
    :constant(_, value) => value < value_count
  }
}

// Whether two declarations are one, since a pair is the same either way round.
pub spec fn are_alike(one: Declaration, other: Declaration) -> Bool {
  one == other or (one is :equal(a, b) and other == :equal(b, a))
}

// Whether two declarations are both about one node's constant, or both about one of its fields.
pub spec fn share_a_place(one: Declaration, other: Declaration) -> Bool {
  match one {
    :equal(_, _) => false
    :link(node, field, _) => other is :link(owner, name, _) and owner == node and name == field
    :constant(node, _) => other is :constant(holder, _) and holder == node
  }
}
