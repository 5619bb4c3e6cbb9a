// Cuts a list of reasons down until none is spare, by trying them on a small forest of their own.

import ./declarations { Declaration, all_hold, declare_all, follows, holds, names_known_nodes }
import ./forest { Forest, Node }

// What a list of reasons has to show about a declaration.
pub type Verdict = follows | refused

// Returns those of the reasons that are needed to reach a verdict, in their order.
pub fn needed(
  reasons: [Declaration],
  question: Declaration,
  verdict: Verdict,
) -> List<Declaration> {
  claim every reason in result { reasons.has(reason) }

  // The nodes are numbered afresh, so that the forest needs no others.
  var nodes = Set.of(question.nodes()), blank = Forest.new()
  for reason in reasons { nodes.extend(reason.nodes()) }
  for count in 0..nodes.size {
    invariant blank.size() == count

    _ = blank.add(none, Map())
  }

  local_reasons = reasons.map(reason => renumbered(reason, nodes))
  kept = without_spares(blank, local_reasons, renumbered(question, nodes), verdict)
  kept.map(reason => restored(reason, nodes))
}

fn renumbered(declaration: Declaration, nodes: Set<Node>) -> Declaration {
  claim declarations.has_nodes_below(result, nodes.size) and restored(result, nodes) == declaration

  declaration.with_nodes(node => Node(nodes.position(node) else panic("every node was added")))
}

fn restored(declaration: Declaration, nodes: Set<Node>) -> Declaration {
  declaration.with_nodes(node => nodes.key_at(node))
}

// Tries leaving out each reason in turn. While they prove spare, it leaves out longer runs at once.
fn without_spares(
  start: Forest,
  take reasons: List<Declaration>,
  question: Declaration,
  verdict: Verdict,
) -> List<Declaration> {
  proved require names_known_nodes(start, question)
  proved require every reason in reasons { names_known_nodes(start, reason) }
  claim every reason in result { (old reasons).has(reason) }
  claim shows(start, result, question, verdict)
  claim every at in 0..result.size { not shows(start, result.without(at), question, verdict) }

  if not are_enough(start, reasons, question, verdict) { panic("a reason was missed") }

  var needed_count = 0, run = 1
  while needed_count < reasons.size {
    invariant run >= 1
      and 0 <= needed_count <= reasons.size
      and shows(start, reasons, question, verdict)
    invariant every reason in reasons { (old reasons).has(reason) }
    invariant every at in 0..needed_count {
      not shows(start, reasons.without(at), question, verdict)
    }

    rest = reasons[..needed_count] + reasons[min(needed_count + run, reasons.size)..]
    if are_enough(start, rest, question, verdict) {
      prove every at in 0..needed_count {
        not shows(start, rest.without(at), question, verdict)
      } by {
        fewer_show_less(start, reasons.without(at), rest.without(at), question, verdict)
      }

      reasons = rest
      run *= 2
    } else if run > 1 {
      run /= 2
    } else {
      needed_count += 1
    }
  }

  reasons
}

fn are_enough(
  start: Forest,
  reasons: [Declaration],
  question: Declaration,
  verdict: Verdict,
) -> Bool {
  proved require names_known_nodes(start, question)
  proved require every reason in reasons { names_known_nodes(start, reason) }
  claim result == shows(start, reasons, question, verdict)

  var groups = copy start
  if not declare_all(edit groups, reasons) { panic("the declarations in force never clash") }
  is_enough = match verdict {
    :follows => follows(groups, question)
    :refused => not declare_all(edit groups, [question])
  }

  // If they aren't, this forest is the world that shows it.
  prove is_enough
    or (groups.includes(groups)
      and groups.includes(start)
      and all_hold(groups, reasons)
      and holds(groups, question) != (verdict is :follows))
  is_enough
}

// Whether the question is true in every world where the reasons are, or is true in none of them.
spec fn shows(
  start: Forest,
  reasons: [Declaration],
  question: Declaration,
  verdict: Verdict,
) -> Bool {
  every world: Forest {
    if world.includes(start) and all_hold(world, reasons) {
      holds(world, question) == (verdict is :follows)
    }
  }
}

proof fn fewer_show_less(
  start: Forest,
  more: [Declaration],
  fewer: [Declaration],
  question: Declaration,
  verdict: Verdict,
) {
  require every reason in fewer { more.has(reason) }

  claim if shows(start, fewer, question, verdict) { shows(start, more, question, verdict) }
}
