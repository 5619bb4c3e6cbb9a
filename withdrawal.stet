// Works out the groups without some declarations, by dissolving just those that have a join which
// rested on them. Taking back and rehearsing a correction both run these steps, each on its
// `Stage`.
//
// The joins in doubt are settled lowest rank first, and each may only rest on lower ones, so a loop
// can't hold itself together. That can lose merges which still follow by a longer way. Those come
// back at the end, when the dissolved groups get their ties and their fields again.

import ./basis { Tie }
import ./causes { Join, Rank }
import ./forest { Forest, Node }
import ./history { History }
import ./ledger { Id }

// What a withdrawal works on. There are two, which differ for one reason. A `Rebuild` changes the
// forest, and has to leave a history that later calls can rely on, with true ranks and ties. A
// `Rehearsal` may change nothing, so it makes its joins in a trial, and then forgets them.
pub trait Stage {
  // A rebuild needs the dissolved groups afterward, to list the splits. A rehearsal doesn't, so
  // they're freed before its trial takes in their fields.
  const lists_groups: Bool

  // A rebuild's are as it has changed them so far. A rehearsal's are as they were at the start, so
  // they're only good for what hasn't been dissolved.
  forest(self) -> read Forest
  history(self) -> read History

  // These three describe the groups as they are on this stage.
  is_dissolved(self, node: Node) -> Bool
  root(self, node: Node) -> Node
  weight(self, node: Node) -> Int

  // Leaves each of a group's members on its own, with no fields and no constant. A rebuild removes
  // the ties that its declarations made. A rehearsal passes over them from now on.
  scatter(edit self, members: [Node], declared: [Id])

  // Says whether a join of this rank can rest on a tie. A rebuild always compares ranks, which it
  // has to keep true. A rehearsal needn't in a dissolved group, whose joins so far are all true.
  holds_at(self, tie: Tie, rank: Rank) -> Bool

  // If another tie between the same nodes can hold a join, notes that, and returns a tie with those
  // ends. A rebuild has bundled them, and tries the lowest. A rehearsal also searches the loose
  // ones.
  substitute(edit self, doubt: Doubt) -> Tie?

  // Sees that a dissolved group's loose ties aren't missed. A rebuild bundles them. A rehearsal
  // can't, so it joins their ends at once.
  use_loose_ties(edit self, members: [Node])

  // Returns the lowest bundled tie between two nodes, of those that no dissolved group made.
  bundled_tie(self, a: Node, b: Node) -> Tie?

  // These make a tie's join, and a declaration, in dissolved groups. Only a rebuild records why.
  // `rank` is the one that the join had before, or none if it's new.
  rejoin(edit self, tie: Tie, rank: Rank?)
  replay(edit self, id: Id)
}

// A join whose tie may no longer hold.
pub data Doubt { absorbed: Node, tie: Tie, rank: Rank }

type Withdrawal {
  ids: Set<Id>,
  // The members that each dissolved group had, oldest first.
  groups: List<List<Node>> = [],
  // Their links and constants. Until these are put back, joining them causes nothing further.
  set_aside: List<Id> = [],
  doubts: Heap<Doubt> = Heap(),
}

// Withdraws one declaration, or several links of one node. Returns the members that each dissolved
// group had, if the stage lists them.
pub fn withdraw<S: Stage>(edit stage: S, ids: [Id]) -> List<List<Node>> {
  var work = Withdrawal { ids: Set.of(ids) }
  if ids.first() is some(id) {
    work.dissolve(edit stage, stage.history().ledger.get(id).subject())
  }

  while work.doubts.pop(ranks_lower) is some(doubt) { work.settle(edit stage, doubt) }
  for members in work.groups { reunite(edit stage, members) }
  if not S.lists_groups { work.groups = [] }
  for id in work.set_aside { stage.replay(id) }
  work.groups
}

// Breaks up a node's group, joins what was declared equal again, and puts in doubt the group's
// other joins and those that rest on its links.
fn Withdrawal.dissolve<S: Stage>(edit self, edit stage: S, node: Node) {
  members = stage.forest().members(node)
  declared = stage.history().ledger.declared_of(members)
  for member in members {
    if join_of(stage, member) is some(join) and doubt_of(join) is some(doubt) {
      @doubts.push(doubt, ranks_lower)
    }
  }

  stage.scatter(members, declared)
  for id in declared {
    declaration = stage.history().ledger.get(id)
    if declaration is :link(_, _, target) { @doubt_joins_on(stage, id, target) }
    if @ids.has(id) { continue }
    if declaration is :equal(_, _) { stage.replay(id) } else { @set_aside.push(id) }
  }

  @groups.push(members)
}

// Puts in doubt the joins on the way up from a link's target that rest on it. One end of a join is
// under the root that it absorbed, so one of its two links leads up to it.
fn Withdrawal.doubt_joins_on<S: Stage>(edit self, stage: S, link: Id, target: Node) {
  var at = target
  while join_of(stage, at) is some(join) {
    if doubt_of(join) is some(doubt) and doubt.tie.has(link) { @doubts.push(doubt, ranks_lower) }
    at = join.kept
  }
}

// Keeps a join if its own tie still holds, or another between the same nodes does.
fn Withdrawal.settle<S: Stage>(edit self, edit stage: S, doubt: Doubt) {
  is_own_held = not doubt.tie.has_any(@ids) and stage.holds_at(doubt.tie, doubt.rank)
  held: Tie? = if is_own_held { doubt.tie } else { stage.substitute(doubt) }
  (end, _) = stage.history().ledger.ends(doubt.tie)
  if stage.is_dissolved(end) {
    if held is some(tie) { stage.rejoin(tie, doubt.rank) }
  } else if held is none {
    @dissolve(edit stage, end)
  }
}

// Joins the parts of a dissolved group that ties still hold together.
fn reunite<S: Stage>(edit stage: S, members: [Node]) {
  stage.use_loose_ties(members)
  while stage.weight(members[0]) < members.size {
    crossings = stage.history().ties.neighbors
      .crossings(members, node => stage.root(node), (a, b) => stage.bundled_tie(a, b))
    if crossings.is_empty() { return }
    for tie in crossings { stage.rejoin(tie, none) }
  }
}

fn join_of<S: Stage>(stage: S, node: Node) -> Join? {
  stage.history().causes.join_of(stage.forest(), node)
}

// Only a join that rests on a tie can be in doubt.
fn doubt_of(join: Join) -> Doubt? {
  Doubt { absorbed: join.absorbed, tie: try join.cause.basis.tie(), rank: join.cause.rank }
}

fn ranks_lower(a: Doubt, b: Doubt) -> Bool { a.rank < b.rank }
