// Two links of one field from one group tie their targets together, whether or not that made a
// join. When a group is rebuilt, its ties say what still holds it together, with no search through
// all that points at it.
//
// A tie is known by the link that its group's table dropped. A million records can tie the same two
// cities, so ties are bundled by their ends. That takes hashing, which declarations can't afford,
// so a tie stays loose until taking back comes near it.

import sorted { Members, SortedSet }
import ./forest { Basis, Forest, Node, Step }
import ./ledger { Id, Ledger, no_id }
import ./neighbors { Neighbors }

// A bundled tie's lower end, its higher end and its link.
type Place = (Node, Node, Id)

fn place(a: Node, b: Node, link: Id) -> Place { (min(a, b), max(a, b), link) }

pub type Ties {
  // Each node has a chain of loose ties that end at it. The first list is by node, the other by id.
  first_loose: List<Id> = [],
  next_loose: List<Id> = [],
  // The other link of each tie that's in a bundle.
  partners: Map<Id, Id> = Map(),
  // They all share one set. With a set each, a bundle would keep the room for ties that had gone.
  bundles: SortedSet<Place> = SortedSet.new(),
  // The ends of the bundles.
  pub readonly neighbors: Neighbors = Neighbors.new(),
}

pub spec fn Ties.node_count(self) -> Int { @first_loose.size }

pub fn Ties.new() -> Ties { Ties {} }

pub fn Ties.add_node(edit self) { @first_loose.push(no_id) }

// Records a step's tie, if a field pointed at two different nodes.
pub fn Ties.record(edit self, step: Step) {
  if step.source is none or step.left == step.right { return }
  link = step.basis.first
  @next_loose.grow_to(Int(link) + 1, no_id)
  @next_loose[link] = replace(edit @first_loose[step.left], link)
}

// Bundles a node's loose ties. Each gets the link that its group's table has now as its partner.
// Those from a group that's `dissolving` are just dropped.
pub fn Ties.bundle(
  edit self,
  node: Node,
  forest: Forest,
  ledger: Ledger,
  dissolving: Node? = none,
) {
  var link = replace(edit @first_loose[node], no_id)
  while link != no_id {
    :link(owner, field, target) = ledger.get(link) else panic("a tie is made of links")
    partner = forest.targets(owner)[field]
    is_dropped = dissolving is some(member) and forest.same(owner, member)
    if partner.node != target and not is_dropped {
      @neighbors.add(target, partner.node)
      @partners[link] = partner.link
      _ = @bundles.add(place(target, partner.node, link))
    }

    link = @next_loose[link]
  }
}

// Forgets a link's tie, if it has one. The ties at both of its ends must have been bundled.
pub fn Ties.remove(edit self, link: Id, ledger: Ledger) {
  partner = @partners.swap_remove(link) else return
  (a, b) = ledger.ends(Basis { first: link, partner })
  _ = @bundles.remove(place(a, b, link))
  if @bundle_of(a, b).first() is none { @neighbors.remove(a, b) }
}

// Returns one of the bundled ties between two nodes.
pub fn Ties.between(self, a: Node, b: Node) -> Basis? { @tie_at(try @bundle_of(a, b).first()) }

fn Ties.bundle_of(self, a: Node, b: Node) -> Members<Place> {
  @bundles.iter().at_least(place(a, b, 0)).at_most(place(a, b, no_id))
}

fn Ties.tie_at(self, found: Place) -> Basis {
  Basis { first: found.2, partner: @partners[found.2] }
}

// Finds ties without bundling or removing any, and passes over those that dissolved nodes made.
pub type Survey {
  ties: read Ties,
  forest: read Forest,
  ledger: read Ledger,
  // Where the search of each chain of loose ties has got to, and the last that it met by its ends.
  unread: Map<Node, Id> = Map(),
  met: Map<(Node, Node), Basis> = Map(),
}

pub fn Survey.new(ties: read Ties, forest: read Forest, ledger: read Ledger) -> Survey {
  Survey { ties, forest, ledger }
}

// Returns a tie between two nodes. It reads no loose tie twice, and no more of them than it has to.
pub fn Survey.between(edit self, a: Node, b: Node, dissolved: Set<Node>) -> Basis? {
  if @bundled(a, b, dissolved) is some(tie) { return tie }

  ends = (min(a, b), max(a, b))
  if @met.get(ends) is some(tie) and @stands(tie.first, dissolved) { return tie }
  for node in [a, b] {
    var link = @unread.get(node) else @ties.first_loose[node]
    while link != no_id {
      found = @loose_tie(link, dissolved)
      link = @ties.next_loose[link]
      @unread[node] = link
      tie = found else continue
      (one, other) = @ledger.ends(tie)
      @met[(min(one, other), max(one, other))] = tie
      if (min(one, other), max(one, other)) == ends { return tie }
    }
  }

  none
}

pub fn Survey.loose_at(self, node: Node, dissolved: Set<Node>) -> List<Basis> {
  var found = List<Basis>(), link = @ties.first_loose[node]
  while link != no_id {
    if @loose_tie(link, dissolved) is some(tie) { found.push(tie) }
    link = @ties.next_loose[link]
  }

  found
}

// Returns one of the bundled ties between two nodes.
pub fn Survey.bundled(self, a: Node, b: Node, dissolved: Set<Node>) -> Basis? {
  @ties.tie_at(try @ties.bundle_of(a, b).first_where(found => @stands(found.2, dissolved)))
}

fn Survey.stands(self, link: Id, dissolved: Set<Node>) -> Bool {
  not dissolved.has(@ledger.get(link).subject())
}

fn Survey.loose_tie(self, link: Id, dissolved: Set<Node>) -> Basis? {
  :link(owner, field, _) = @ledger.get(link) else panic("a tie is made of links")
  if dissolved.has(owner) { return none }
  Basis { first: link, partner: @forest.targets(owner)[field].link }
}
