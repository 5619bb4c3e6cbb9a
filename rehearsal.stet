// Finds the clash that a correction would meet, before anything is taken back. It only reads, so a
// refusal has nothing to undo.

import ./forest { Constant, Forest, Node }
import ./history { History }

// Returns the oldest constant that was declared for another member of a node's group.
pub fn constant_of_others(forest: Forest, history: History, node: Node) -> Constant? {
  for id in history.ledger.declared_of(forest.members(node)) {
    if history.ledger.get(id) is :constant(holder, value) and holder != node {
      return Constant { holder, value }
    }
  }

  none
}
