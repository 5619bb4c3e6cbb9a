// Finds the clash that a correction would meet, before anything is taken back. It only reads, so a
// refusal has nothing to undo.
//
// For a field, it takes the steps of withdrawal.stet in a trial. It only has to learn which joins
// are still true, and not to record why. So it gives no ranks, and a join that's kept stays true.

import ./basis { Basis, Tie }
import ./causes { Doubt, Rank, last_join, ranks_lower }
import ./declarations { Link }
import ./forest { Clash, Constant, Field, Forest, Node, Target }
import ./history { History }
import ./ledger { Id, Ledger }
import ./ties { Survey }
import ./trial { Conflict, Equation, Trial }

type Rehearsal {
  forest: read Forest,
  history: read History,
  withdrawn: Set<Id>,
  trial: Trial,
  survey: Survey,
  // The members of each dissolved group, and their links and constants.
  groups: List<List<Node>> = [],
  set_aside: List<Id> = [],
  doubts: Heap<Doubt> = Heap(),
  // The joins that another tie has taken over, by the root that they absorbed.
  rebased: Set<Node> = Set(),
}

// Returns the oldest constant that was declared for another member of a node's group.
pub fn constant_of_others(forest: Forest, history: History, node: Node) -> Constant? {
  for id in history.ledger.declared_of(forest.members(node)) {
    if history.ledger.get(id) is :constant(holder, value) and holder != node {
      return Constant { holder, value }
    }
  }

  none
}

// Returns the clash that linking a field would meet, once some links of its node were gone.
pub fn clash_of_link(
  forest: Forest,
  history: History,
  node: Node,
  field: Field,
  target: Node,
  withdrawn: [Id],
) -> Clash? {
  var trial = without(forest, history, node, withdrawn)
  known = (try trial.target(node, field)).node
  conflict = try trial.equate(Equation { left: target, right: known, basis: Basis.of_proposal() })
  traced(conflict, trial, history.ledger, field, known)
}

// Follows a conflict back to the new link. As in the forest, the clash's left is the side of the
// field's `known` target. In a trial, that's an equation's right, as a tie's kept link is.
fn traced(conflict: Conflict, trial: Trial, ledger: Ledger, linked: Field, known: Node) -> Clash {
  var path = List<Field>(), basis = conflict.equation.basis, sides = (conflict.left, conflict.right)
  while basis.tie() is some(tie) {
    Link { owner, field, .. } = ledger.link(tie.dropped)
    path.push(field)
    cause = last_join(owner, ledger.link(tie.kept).owner, node => trial.join_of(node))
    basis = cause?.cause.basis else panic("a join brought the two links together")
    right = if basis.tie() is some(earlier) { ledger.link(earlier.kept).target } else { known }
    if last_join(owner, right, node => trial.join_of(node)) != cause { sides = (sides.1, sides.0) }
  }

  path.push(linked)
  path.reverse()
  Clash { path, left: sides.1, right: sides.0 }
}

// Returns a trial whose groups are what the forest's would be without some links of one node.
fn without(forest: read Forest, history: read History, node: Node, links: [Id]) -> Trial {
  var work = Rehearsal {
    forest,
    history,
    withdrawn: Set.of(links),
    trial: Trial.new(forest, history.causes),
    survey: Survey.new(history.ties, forest, history.ledger),
  }

  work.dissolve(node)
  while work.doubts.pop(ranks_lower) is some(doubt) { work.settle(doubt) }
  for members in replace(edit work.groups, []) { work.reunite(members) }
  for id in replace(edit work.set_aside, []) { work.replay(id) }
  work.trial
}

fn Rehearsal.dissolve(edit self, node: Node) {
  members = @forest.members(node)
  @trial.dissolve(members)
  for member in members {
    if @history.causes.join_of(@forest, member) is some(join) and Doubt.of(join) is some(doubt) {
      @doubts.push(doubt, ranks_lower)
    }
  }

  for id in @history.ledger.declared_of(members) {
    declaration = @history.ledger.get(id)
    if declaration is :link(_, _, target) {
      @history.causes.doubt(@forest, id, target, edit @doubts)
    }

    if @withdrawn.has(id) { continue }
    if declaration is :equal(_, _) { @replay(id) } else { @set_aside.push(id) }
  }

  @groups.push(members)
}

// Keeps a join if its own tie still holds, or another between the same nodes does.
fn Rehearsal.settle(edit self, doubt: Doubt) {
  (own, rank) = (doubt.tie, doubt.rank)
  (a, _) = @history.ledger.ends(own)
  is_kept = @holds_at(own, rank) or @rebase(doubt)
  if @trial.dissolved.has(a) {
    if is_kept { @rejoin(own) }
  } else if not is_kept {
    @dissolve(a)
  }
}

// Says whether a tie is known to hold, once all the joins below a rank have been settled.
fn Rehearsal.holds_at(self, tie: Tie, rank: Rank) -> Bool {
  (a, b) = @history.ledger.owners(tie)
  if @trial.dissolved.has(a) { return not tie.has_any(@withdrawn) and @trial.same(a, b) }
  @history.holds_at(@forest, tie, rank)
}

// Has a join rest on another tie between the same nodes, and returns false if none will do.
fn Rehearsal.rebase(edit self, doubt: Doubt) -> Bool {
  if @rebased.has(doubt.absorbed) { return true }
  (a, b) = @history.ledger.ends(doubt.tie)
  is_found =
    @survey.has_between(a, b, @trial.dissolved, tie => @history.holds_at(@forest, tie, doubt.rank))
  if is_found { @rebased.add(doubt.absorbed) }
  is_found
}

// Joins the parts of a dissolved group that ties still hold together.
fn Rehearsal.reunite(edit self, members: [Node]) {
  for member in members {
    if @trial.is_reunited(member) { return }
    loose = @history.ties.loose_at(member, @forest, @history.ledger, it => @trial.dissolved.has(it))
    for tie in loose { @rejoin(tie) }
  }

  while not @trial.is_reunited(members[0]) {
    crossings = @history.ties.neighbors.crossings(
      members,
      node => @trial.root(node),
      (a, b) => @survey.bundled(a, b, @trial.dissolved),
    )
    if crossings.is_empty() { return }
    for tie in crossings { @rejoin(tie) }
  }
}

fn Rehearsal.rejoin(edit self, tie: Tie) {
  (left, right) = @history.ledger.ends(tie)
  @join(Equation { left, right, basis: Basis.of_tie(tie) })
}

fn Rehearsal.join(edit self, equation: Equation) {
  conflict = @trial.equate(equation)
  if conflict is not none { panic("dissolved groups have no constants") }
}

fn Rehearsal.replay(edit self, id: Id) {
  match @history.ledger.get(id) {
    :equal(left, right) => @join(Equation { left, right, basis: Basis.of_equal(id) })
    :link(node, field, target) => {
      conflict = @trial.link(node, field, Target { node: target, link: id })
      if conflict is not none { panic("the declarations in force never clash") }
    }
    :constant(holder, value) => @trial.give(Constant { holder, value })
  }
}
