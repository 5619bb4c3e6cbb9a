// Finds the declarations that make another follow, or get it refused.

import ./basis { Basis }
import ./causes { last_join }
import ./declarations { Declaration, holds }
import ./forest { Constant, Forest, Node, Target }
import ./history { History }
import ./ledger { Id, Ledger }
import ./pruning { Verdict, needed }
import ./trial { Equation, Trial }

// The reasons that have been found so far.
type Evidence {
  ledger: read Ledger,
  question: Declaration,
  // If the question is a link, this is where its field points already.
  known: Target? = none,
  cited: Set<Id> = Set(),
  // Pairs that are in one group, for reasons that are still to be found.
  unexplained: List<(Node, Node)> = [],
}

// Returns the verdict on a declaration and its reasons, oldest first, or none if it would be new.
pub fn why(
  forest: Forest,
  history: History,
  question: Declaration,
) -> (Verdict, List<Declaration>)? {
  claim (result is some((:follows, _))) == holds(forest, question)
  claim if result is some((_, reasons)) {
    every reason in reasons { history.ledger.has_as_given(reason) }
  }

  ledger = history.ledger
  var trial = Trial.new(forest, history.causes), evidence = Evidence { ledger, question }
  verdict = try evidence.judge(forest, edit trial)
  evidence.explain_all(trial)

  // The joins that were really made are enough, but may not all be needed.
  ids = evidence.cited.keys().sorted_by(id => ledger.age(id))
  (verdict, needed(ids.map(id => ledger.get(id)), question, verdict))
}

// Decides the question, and cites what the verdict directly rests on.
fn Evidence.judge(edit self, forest: Forest, edit trial: Trial) -> Verdict? {
  claim (result == :follows) == holds(forest, old @question)

  (left, right) = match @question {
    :equal(a, b) => (a, b)
    :link(node, field, target) => {
      known = try forest.targets(node).get(field)
      @known = known
      (target, known.node)
    }
    :constant(node, value) => {
      known = try forest.constant(node)
      @cite_constant(known, node)
      return if known.value == value { :follows } else { :refused }
    }
  }

  basis = Basis.of_proposal()
  if forest.same(left, right) {
    if not @cite_if_declared(@question) {
      @cite(basis)
      @unexplained.push((left, right))
    }

    return :follows
  }

  conflict = try trial.equate(Equation { left, right, basis })
  @cite(conflict.equation.basis)
  @cite_constant(conflict.left, conflict.equation.left)
  @cite_constant(conflict.right, conflict.equation.right)
  :refused
}

// A fact may have come about by a very long way, and have been declared outright as well.
fn Evidence.cite_if_declared(edit self, fact: Declaration) -> Bool {
  id = @ledger.find_recent(fact) else return false
  @cited.add(id)
  true
}

// Cites the reasons that a node has a constant.
fn Evidence.cite_constant(edit self, constant: Constant, node: Node) {
  if @cite_if_declared(:constant(node, constant.value)) { return }
  id = @ledger.find(:constant(constant.holder, constant.value))
  @cited.add(id else panic("a group's constant is in force"))
  @unexplained.push((constant.holder, node))
}

// Cites the reasons that a basis holds.
fn Evidence.cite(edit self, basis: Basis) {
  match basis.kind() {
    :equal(id) => @cited.add(id)
    :tie(tie) => {
      @cited.extend([tie.dropped, tie.kept])
      @unexplained.push(@ledger.owners(tie))
    }
    :proposal => if @known is some(known) {
      @cited.add(known.link)
      @unexplained.push((@question.subject(), @ledger.link(known.link).owner))
    }
  }
}

// Returns the two nodes that a basis makes the same.
fn Evidence.ends(self, basis: Basis) -> (Node, Node) {
  declaration = match basis.kind() {
    :tie(tie) => return @ledger.ends(tie)
    :equal(id) => @ledger.get(id)
    :proposal => @question
  }

  match (declaration, @known) {
    (:equal(a, b), _) => (a, b)
    (:link(_, _, target), some(known)) => (target, known.node)
    else => panic("only a pair, or a second target for a field, makes a join")
  }
}

// Cites the joins on the way between each pair, and in turn whatever those rest on.
fn Evidence.explain_all(edit self, trial: Trial) {
  var cited_joins = Set<Node>()
  while @unexplained.pop() is some((a, b)) {
    join = last_join(a, b, node => trial.join_of(node)) else continue
    if @cite_if_declared(:equal(a, b)) { continue }

    basis = join.cause.basis
    (one, other) = @ends(basis)
    if cited_joins.add(join.absorbed) and not @cite_if_declared(:equal(one, other)) { @cite(basis) }
    if last_join(a, one, node => trial.join_of(node)) == join {
      @unexplained.extend([(a, other), (one, b)])
    } else {
      @unexplained.extend([(a, one), (other, b)])
    }
  }
}
