// Finds the clash that a correction would meet, before anything is taken back. It only reads, so a
// refusal has nothing to undo. For a field, it runs a withdrawal in a trial.

import ./basis { Basis, Tie }
import ./causes { Rank, last_join }
import ./declarations { Link }
import ./forest { Clash, Constant, Field, Forest, Node, Target }
import ./history { History }
import ./ledger { Id, Ledger }
import ./ties { Survey }
import ./trial { Conflict, Equation, Trial }
import ./withdrawal { Doubt, Stage, withdraw }

type Rehearsal {
  forest: read Forest,
  history: read History,
  trial: Trial,
  survey: Survey,
  // The joins that another tie has taken over, by the root that they absorbed.
  rebased: Set<Node> = Set(),
}

// Returns the oldest constant that was declared for another member of a node's group.
pub fn constant_of_others(forest: Forest, history: History, node: Node) -> Constant? {
  for id in history.ledger.declared_of(forest.members(node)) {
    if history.ledger.get(id) is :constant(holder, value) and holder != node {
      return Constant { holder, value }
    }
  }

  none
}

// Returns the clash that linking a field would meet, once some links of its node were gone.
pub fn clash_of_link(
  forest: Forest,
  history: History,
  node: Node,
  field: Field,
  target: Node,
  withdrawn: [Id],
) -> Clash? {
  var trial = without(forest, history, withdrawn)
  known = (try trial.target(node, field)).node
  conflict = try trial.equate(Equation { left: target, right: known, basis: Basis.of_proposal() })
  traced(conflict, trial, history.ledger, field, known)
}

// Follows a conflict back to the new link. As in the forest, the clash's left is the side of the
// field's `known` target. In a trial, that's an equation's right, as a tie's kept link is.
fn traced(conflict: Conflict, trial: Trial, ledger: Ledger, linked: Field, known: Node) -> Clash {
  var path = List<Field>(), basis = conflict.equation.basis, sides = (conflict.left, conflict.right)
  while basis.tie() is some(tie) {
    Link { owner, field, .. } = ledger.link(tie.dropped)
    path.push(field)
    cause = last_join(owner, ledger.link(tie.kept).owner, node => trial.join_of(node))
    basis = cause?.cause.basis else panic("a join brought the two links together")
    right = if basis.tie() is some(earlier) { ledger.link(earlier.kept).target } else { known }
    if last_join(owner, right, node => trial.join_of(node)) != cause { sides = (sides.1, sides.0) }
  }

  path.push(linked)
  path.reverse()
  Clash { path, left: sides.1, right: sides.0 }
}

// Returns a trial whose groups are what the forest's would be without some links of one node.
fn without(forest: read Forest, history: read History, links: [Id]) -> Trial {
  var rehearsal = Rehearsal {
    forest,
    history,
    trial: Trial.new(forest, history.causes),
    survey: Survey.new(history.ties, forest, history.ledger),
  }

  _ = withdraw(edit rehearsal, links)
  rehearsal.trial
}

Rehearsal is Stage {
  lists_groups = false

  fn forest(self) -> read Forest { @forest }

  fn history(self) -> read History { @history }

  fn is_dissolved(self, node: Node) -> Bool { @trial.dissolved.has(node) }

  fn root(self, node: Node) -> Node { @trial.root(node) }

  fn weight(self, node: Node) -> Int { @trial.weight(node) }

  fn scatter(edit self, members: [Node], _declared: [Id]) { @trial.dissolve(members) }

  fn holds_at(self, tie: Tie, rank: Rank) -> Bool {
    (a, b) = @history.ledger.owners(tie)
    if @trial.dissolved.has(a) { @trial.same(a, b) } else { @history.holds_at(@forest, tie, rank) }
  }

  // The history goes on naming the join's own tie, so the join may be doubted again, and `rebased`
  // saves a second search. A trial only needs the ends, so that same tie will do as the answer.
  fn substitute(edit self, doubt: Doubt) -> Tie? {
    if @rebased.has(doubt.absorbed) { return doubt.tie }
    (a, b) = @history.ledger.ends(doubt.tie)
    is_found = @survey.has_between(
      a,
      b,
      @trial.dissolved,
      tie => @history.holds_at(@forest, tie, doubt.rank),
    )
    if not is_found { return none }
    @rebased.add(doubt.absorbed)
    doubt.tie
  }

  fn use_loose_ties(edit self, members: [Node]) {
    for member in members {
      if @trial.weight(member) == members.size { return }
      loose = @history.ties.loose_at(member, @forest, @history.ledger, it => @is_dissolved(it))
      for tie in loose { @rejoin(tie, none) }
    }
  }

  fn bundled_tie(self, a: Node, b: Node) -> Tie? { @survey.bundled(a, b, @trial.dissolved) }

  fn rejoin(edit self, tie: Tie, _rank: Rank?) {
    (left, right) = @history.ledger.ends(tie)
    conflict = @trial.equate(Equation { left, right, basis: Basis.of_tie(tie) })
    if conflict is not none { panic("dissolved groups have no constants") }
  }

  fn replay(edit self, id: Id) {
    conflict = @trial.declare(@history.ledger.get(id), id)
    if conflict is not none { panic("the declarations in force never clash") }
  }
}
