// Keeps every tie, loose or in a bundle, by the link that its group's table dropped. DESIGN.md says
// why there are both.

import sorted { Iter, SortedMap }
import ./basis { Tie }
import ./causes { Causes, Rank }
import ./declarations { Link }
import ./forest { Forest, Node, Step }
import ./ledger { Id, Ledger, no_id }
import ./neighbors { Neighbors }

// The lower node comes first.
type Ends = (Node, Node)

// Ties are sorted by their ends, and then by the least rank of a join that could rest on them.
type Place { ends: Ends, rank: Rank, link: Id }

Place is Ordered

pub type Ties {
  // Each node has a chain of the loose ties whose link points at it. The first list is by node, the
  // other by id.
  first_loose: List<Id> = [],
  next_loose: List<Id> = [],
  // The other link of each bundled tie. A table for each bundle would keep the room for ties that
  // had gone, so they all share this one.
  bundles: SortedMap<Place, Id> = SortedMap.new(),
  places: Map<Id, Place> = Map(),
  // The ends of the bundles.
  pub readonly neighbors: Neighbors = Neighbors.new(),
}

fn ends_of(a: Node, b: Node) -> Ends { (min(a, b), max(a, b)) }

pub spec fn Ties.node_count(self) -> Int { @first_loose.size }

pub fn Ties.new() -> Ties { Ties {} }

pub fn Ties.add_node(edit self) { @first_loose.push(no_id) }

// Records a step's tie, if a field pointed at two different nodes.
pub fn Ties.record(edit self, step: Step) {
  if step.left == step.right { return }
  link = (step.basis.tie() else return).dropped
  @next_loose.grow_to(Int(link) + 1, no_id)
  @next_loose[link] = replace(edit @first_loose[step.left], link)
}

// Bundles a node's loose ties. Those from a group that's `dissolving` are just forgotten.
pub fn Ties.bundle(
  edit self,
  node: Node,
  forest: Forest,
  ledger: Ledger,
  causes: Causes,
  dissolving: Node? = none,
) {
  if @first_loose[node] == no_id { return }
  ties = @loose_at(node, forest, ledger, owner => dissolving is some(it) and forest.same(owner, it))
  @first_loose[node] = no_id
  @add_all(ties, forest, ledger, causes)
}

// Returns a node's loose ties, apart from those whose owners' group is dissolved.
pub fn Ties.loose_at(
  self,
  node: Node,
  forest: Forest,
  ledger: Ledger,
  is_dissolved: fn(Node) -> Bool,
) -> List<Tie> {
  var ties = List<Tie>(), link = @first_loose[node]
  while link != no_id {
    if loose_tie(link, forest, ledger, is_dissolved) is some(tie) { ties.push(tie) }
    link = @next_loose[link]
  }

  ties
}

// Pairs a dropped link with the one that its group's table has now. Returns none if the group is
// dissolved, or both links point at one node.
fn loose_tie(dropped: Id, forest: Forest, ledger: Ledger, is_dissolved: fn(Node) -> Bool) -> Tie? {
  Link { owner, field, target } = ledger.link(dropped)
  if is_dissolved(owner) { return none }
  kept = forest.targets(owner)[field]
  if kept.node == target { none } else { Tie { dropped, kept: kept.link } }
}

// Gives the bundled ties their new ranks, once the joins have been renumbered.
pub fn Ties.renumber(edit self, forest: Forest, ledger: Ledger, causes: Causes) {
  ties = @bundles.iter().map((place, kept) => Tie { dropped: place.link, kept })
  @bundles.clear()
  @add_all(ties, forest, ledger, causes)
}

// Each pass reads from all over memory, and those reads overlap better than they would in one loop.
fn Ties.add_all(edit self, ties: [Tie], forest: Forest, ledger: Ledger, causes: Causes) {
  places = ties.map(tie => {
    ((a, b), (owner, other_owner)) = (ledger.ends(tie), ledger.owners(tie))
    Place {
      ends: ends_of(a, b),
      rank: causes.least_rank(forest, owner, other_owner),
      link: tie.dropped,
    }
  })

  for place in places { @places[place.link] = place }
  for at, place in places {
    _ = @bundles.put(place, ties[at].kept)
    @neighbors.add(place.ends.0, place.ends.1)
  }
}

// Forgets a link's tie, if it has one that's bundled.
pub fn Ties.remove(edit self, link: Id) {
  place = @places.swap_remove(link) else return
  (a, b) = place.ends
  _ = @bundles.remove(place)
  if @between(a, b) is none { @neighbors.remove(a, b) }
}

// Returns the bundled tie between two nodes that ranks lowest. If a join can't rest on this one, it
// can't rest on any.
pub fn Ties.between(self, a: Node, b: Node) -> Tie? { @lowest_where(a, b, _ => true) }

fn Ties.lowest_where(self, a: Node, b: Node, stands: fn(Tie) -> Bool) -> Tie? {
  for entry in @bundle_of(a, b) {
    tie = Tie { dropped: entry.key.link, kept: entry.value }
    if stands(tie) { return tie }
  }

  none
}

// Returns the least rank of a join that could rest on every bundled tie between two nodes.
pub fn Ties.rank_for_all(self, a: Node, b: Node) -> Rank {
  (@bundle_of(a, b).descending().first() else panic("the two nodes are tied")).key.rank
}

fn Ties.bundle_of(self, a: Node, b: Node) -> Iter<Place, Id> {
  start = Place { ends: ends_of(a, b), rank: 0, link: 0 }
  @bundles.iter()
    .at_least(start)
    .at_most(Place { ..start, rank: Rank.max_value(), link: Id.max_value() })
}

// How a rehearsal looks for ties. Taking back bundles the loose ties near a dissolved group, and
// removes the ties that the group made. A survey may change nothing, so it searches the loose ties
// where they are, and passes over those that would have been removed.
pub type Survey {
  ties: read Ties,
  forest: read Forest,
  ledger: read Ledger,
  // Where the search of each chain of loose ties has got to, and those that it has passed.
  unread: Map<Node, Id> = Map(),
  passed: Map<Ends, List<Tie>> = Map(),
}

pub fn Survey.new(ties: read Ties, forest: read Forest, ledger: read Ledger) -> Survey {
  Survey { ties, forest, ledger }
}

// Says whether a tie between two nodes ranks low enough. It reads no chain of loose ties twice, and
// no further than it has to.
pub fn Survey.has_between(
  edit self,
  a: Node,
  b: Node,
  dissolved: Set<Node>,
  is_low_enough: fn(Tie) -> Bool,
) -> Bool {
  if @bundled(a, b, dissolved) is some(tie) and is_low_enough(tie) { return true }
  if @passed.get(ends_of(a, b)) is some(passed)
      and passed.any(tie => @stands(tie, dissolved) and is_low_enough(tie)) {
    return true
  }

  for node in [a, b] {
    var link = @unread.get(node) else @ties.first_loose[node]
    while link != no_id {
      if loose_tie(link, @forest, @ledger, owner => dissolved.has(owner)) is some(tie) {
        (one, other) = @ledger.ends(tie)
        if ends_of(one, other) == ends_of(a, b) and is_low_enough(tie) { break }
        @passed.get_or_insert(ends_of(one, other), []).push(tie)
      }

      link = @ties.next_loose[link]
    }

    @unread[node] = link
    if link != no_id { return true }
  }

  false
}

// Returns the bundled tie between two nodes that ranks lowest, of those that stand.
pub fn Survey.bundled(self, a: Node, b: Node, dissolved: Set<Node>) -> Tie? {
  @ties.lowest_where(a, b, tie => @stands(tie, dissolved))
}

fn Survey.stands(self, tie: Tie, dissolved: Set<Node>) -> Bool {
  not dissolved.has(@ledger.link(tie.dropped).owner)
}
