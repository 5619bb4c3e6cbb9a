// Two links of one field from one group tie their targets together, whether or not that made a
// join. When a group is rebuilt, its ties say what still holds it together, with no search through
// all that points at it.
//
// A tie is known by the link that its group's table dropped. A million records can tie the same two
// cities, so ties are bundled by their ends. That takes hashing, which declarations can't afford,
// so a tie stays loose until taking back comes near it.

import ./forest { Basis, Forest, Node, Step }
import ./ledger { Id, Ledger, no_id }

pub type Ties {
  // Each node has a chain of loose ties that end at it. The first list is by node, the other by id.
  first_loose: List<Id> = [],
  next_loose: List<Id> = [],
  // The other link of each tie that's in a bundle.
  partners: Map<Id, Id> = Map(),
  // By the lower end, and then the higher. None is empty.
  bundles: Map<Node, Map<Node, Set<Id>>> = Map(),
}

pub spec fn Ties.node_count(self) -> Int { @first_loose.size }

pub fn Ties.new() -> Ties { Ties {} }

pub fn Ties.add_node(edit self) { @first_loose.push(no_id) }

// Records a step's tie, if a field pointed at two different nodes.
pub fn Ties.record(edit self, step: Step) {
  if step.source is none or step.left == step.right { return }
  link = step.basis.first
  @next_loose.grow_to(Int(link) + 1, no_id)
  @next_loose[link] = replace(edit @first_loose[step.left], link)
}

// Bundles a node's loose ties. Each gets the link that its group's table has now as its partner.
pub fn Ties.bundle(edit self, node: Node, forest: Forest, ledger: Ledger) {
  var link = replace(edit @first_loose[node], no_id)
  while link != no_id {
    :link(owner, field, target) = ledger.get(link) else panic("a tie is made of links")
    partner = forest.targets(owner)[field]
    if partner.node != target {
      @partners[link] = partner.link
      edit of_lower = @bundles.get_or_insert(min(target, partner.node), Map())
      of_lower.get_or_insert(max(target, partner.node), Set()).add(link)
    }

    link = @next_loose[link]
  }
}

// Forgets a link's tie, if it has one. The ties at both of its ends must have been bundled.
pub fn Ties.remove(edit self, link: Id, ledger: Ledger) {
  partner = @partners.swap_remove(link) else return
  (a, b) = ledger.ends(Basis { first: link, partner })
  (lower, higher) = (min(a, b), max(a, b))
  edit of_lower = @bundles[lower]
  of_lower[higher].swap_remove(link)
  if of_lower[higher].is_empty() { of_lower.swap_remove(higher) }
  if of_lower.is_empty() { @bundles.swap_remove(lower) }
}

// Returns one of the bundled ties between two nodes.
pub fn Ties.between(self, a: Node, b: Node) -> Basis? {
  @sample(try (try @bundles.get(min(a, b))).get(max(a, b)))
}

// Returns one tie from each bundle whose lower end is this node.
pub fn Ties.starting_at(self, node: Node) -> List<Basis> {
  (@bundles.get(node) else return []).map((_, bundle) => @sample(bundle))
}

fn Ties.sample(self, bundle: Set<Id>) -> Basis {
  Basis { first: bundle.key_at(0), partner: @partners[bundle.key_at(0)] }
}
