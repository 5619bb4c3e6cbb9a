// Cuts a list of reasons down until none is spare, by trying them on a small forest of their own.

import ./declarations { Declaration, declare_all, follows }
import ./forest { Forest, Node }

// What a list of reasons has to show about a declaration.
pub type Verdict = follows | refused

// Returns those of the reasons that are needed to reach a verdict, in their order.
pub fn needed(
  reasons: [Declaration],
  question: Declaration,
  verdict: Verdict,
) -> List<Declaration> {
  // The nodes are numbered afresh, so that the forest needs no others.
  var nodes = Set<Node>(), blank = Forest.new()
  local_reasons = reasons.map(reason => reason.with_nodes(node => number_in(edit nodes, node)))
  local_question = question.with_nodes(node => number_in(edit nodes, node))
  for _ in 0..nodes.size { _ = blank.add(none, Map()) }

  kept = without_spares(blank, local_reasons, local_question, verdict)
  kept.map(reason => reason.with_nodes(node => nodes.key_at(node)))
}

fn number_in(edit nodes: Set<Node>, node: Node) -> Node {
  if nodes.position(node) is some(number) { return Node(number) }
  nodes.add(node)
  Node(nodes.size - 1)
}

// Tries leaving out each reason in turn. While they prove spare, it leaves out longer runs at once.
fn without_spares(
  start: Forest,
  take reasons: List<Declaration>,
  question: Declaration,
  verdict: Verdict,
) -> List<Declaration> {
  if not are_enough(start, reasons, question, verdict) { panic("a reason was missed") }

  var needed_count = 0, run = 1
  while needed_count < reasons.size {
    rest = reasons[..needed_count] + reasons[min(needed_count + run, reasons.size)..]
    if are_enough(start, rest, question, verdict) {
      reasons = rest
      run *= 2
    } else if run > 1 {
      run /= 2
    } else {
      needed_count += 1
    }
  }

  reasons
}

fn are_enough(
  start: Forest,
  reasons: [Declaration],
  question: Declaration,
  verdict: Verdict,
) -> Bool {
  var groups = copy start
  if not declare_all(edit groups, reasons) { panic("the declarations in force never clash") }
  match verdict {
    :follows => follows(groups, question)
    :refused => not declare_all(edit groups, [question])
  }
}
