// How the forest came to be as it is.

part rebuild

import ./basis { Basis, Tie }
import ./causes { Causes, Rank }
import ./declarations { Declaration, declare, has_nodes_below }
import ./forest { Field, Forest, Node, Step, Value, are_within }
import ./ledger { Id, Ledger }
import ./ties { Ties }
import ./withdrawal { Doubt, Stage, withdraw }

pub type History {
  pub readonly ledger: Ledger,
  pub readonly causes: Causes,
  pub readonly ties: Ties,
}
  claim @causes.node_count() == @ledger.node_count() and @ties.node_count() == @ledger.node_count()

pub fn History.new() -> History {
  History { ledger: Ledger.new(), causes: Causes.new(), ties: Ties.new() }
}

// Records a new node, with its constant. Its fields come next.
pub fn History.add_node(edit self, node: Node, constant: Value?) {
  proved require node == @ledger.node_count()

  @ledger.add_node()
  @causes.add_node()
  @ties.add_node()
  if constant is some(value) { @ledger.add(:constant(node, value)) }
}

pub fn History.add_field(edit self, node: Node, field: Field, target: Node) -> Id {
  proved require node < @ledger.node_count() and target < @ledger.node_count()

  @ledger.add(:link(node, field, target))
}

// Returns the id that the next declaration will get, unless it's refused or is a repeat.
pub fn History.next_id(self) -> Id { @ledger.next_id() }

// Records a declaration that the forest has accepted, and the steps that it took.
pub fn History.record(edit self, declaration: Declaration, steps: [Step]) {
  proved require has_nodes_below(declaration, @ledger.node_count())
    and are_within(steps, @ledger.node_count())
  claim @ledger.has_gained(old @ledger, declaration)
    and @ledger.node_count() == (old @ledger).node_count()
  claim never panics except [ledger.out_of_room]
  claim terminates

  if may_be_repeat(declaration, steps) and @ledger.find_and_index(declaration) is not none {
    return
  }

  @ledger.add(declaration)
  @record_steps(steps)
}

// Says whether a join of this rank could rest on a tie.
pub fn History.holds_at(self, forest: Forest, tie: Tie, rank: Rank) -> Bool {
  (a, b) = @ledger.owners(tie)
  forest.same(a, b) and @causes.least_rank(forest, a, b) <= rank
}

fn History.record_steps(edit self, steps: [Step]) {
  proved require are_within(steps, @ledger.node_count())
  claim identical(@ledger, old @ledger)

  for step in steps {
    @causes.record(step)
    @ties.record(step)
  }
}

// A declaration that merged two groups, or gave one a new field, can't have been in force.
fn may_be_repeat(declaration: Declaration, steps: [Step]) -> Bool {
  if steps.first() is some(step) { step.joined is none } else { declaration is :constant(_, _) }
}
