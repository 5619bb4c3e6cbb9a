// How the forest came to be as it is.

import ./declarations { Declaration }
import ./forest { Field, Node, Value }
import ./ledger { Id, Ledger }

pub type History { pub readonly ledger: Ledger }

pub fn History.new() -> History { History { ledger: Ledger.new() } }

// Records a new node, with its constant. Its fields come next.
pub fn History.add_node(edit self, node: Node, constant: Value?) {
  @ledger.add_node()
  if constant is some(value) { @ledger.add(:constant(node, value)) }
}

pub fn History.add_field(edit self, node: Node, field: Field, target: Node) -> Id {
  @ledger.add(:link(node, field, target))
}

// Returns the id that the next declaration will get, unless it's refused or is a repeat.
pub fn History.next_id(self) -> Id { @ledger.next_id() }

// Records a declaration that the forest has accepted.
pub fn History.record(edit self, declaration: Declaration) {
  if not @ledger.is_repeat(declaration) { @ledger.add(declaration) }
}
