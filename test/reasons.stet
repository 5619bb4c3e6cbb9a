// The cost of asking why, among one or two million nodes.
import ./limits { Numbered, timed, verify }
import ./samples { add_chain, matched_records, count_reasons, size }

// Neither a long clash nor a long run of matches may pay for the records beside it.
fn give_a_thousand_reasons() {
  var groups = matched_records(has_cities: false)
  (one_chain, other_chain, run) = (2 * size, 3 * size, 4 * size)
  add_chain(edit groups, one_chain, 500, 1)
  add_chain(edit groups, other_chain, 500, 2)
  clashing = groups.why(:equal(one_chain + 499, other_chain + 499))
  verify("the reasons are every link and both constants", count_reasons(clashing) == :refused(1000))

  for node in run..=run + 1000 { groups.add(node) }
  for node in run..run + 1000 { groups.equate(node, node + 1) }
  following = groups.why(:equal(run, run + 1000))
  verify("the reasons are every match", count_reasons(following) == :follows(1000))
}

// The first match merges two whole chains, but the later ones are much shorter reasons.
fn explain_later_matches() {
  half = size / 2
  var groups = Numbered.new()
  add_chain(edit groups, 0, half, none)
  add_chain(edit groups, half, half, none)
  for node in reverse 0..half {
    if node % 2 == 1 { groups.equate(node, half + node) }
  }

  for node in 0..10_000 {
    counted = count_reasons(groups.why(:equal(node, half + node)))
    if node % 2 == 1 {
      verify("a match is its own reason", counted == :follows(1))
    } else {
      verify("the reasons are the next match and its two links", counted == :follows(3))
    }
  }
}

fn main() {
  timed("give a thousand reasons", give_a_thousand_reasons)
  timed("explain later matches", explain_later_matches)
}
