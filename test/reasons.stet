// The cost of asking why, among one or two million nodes.
import ./limits { Numbered, timed, verify }
import ./samples { add_chain, matched_records, reason_count, size }

fn give_a_thousand_reasons() {
  var groups = matched_records(has_cities: false)
  add_chain(edit groups, 2 * size, 500, 1)
  add_chain(edit groups, 3 * size, 500, 2)
  verify(reason_count(groups.why(:equal(2 * size + 499, 3 * size + 499))) == -1000)
  for node in 0..=1000 { groups.add(4 * size + node) }
  for node in 0..1000 { groups.equate(4 * size + node, 4 * size + node + 1) }
  verify(reason_count(groups.why(:equal(4 * size, 4 * size + 1000))) == 1000)
}

// The first match merges two whole chains, but the later ones are much shorter reasons.
fn explain_later_matches() {
  half = size / 2
  var groups = Numbered.new()
  add_chain(edit groups, 0, half, none)
  add_chain(edit groups, half, half, none)
  for node in reverse 0..half {
    if node % 2 == 1 { groups.equate(node, half + node) }
  }

  for node in 0..10_000 {
    verify(reason_count(groups.why(:equal(node, half + node))) == 3 - node % 2 * 2)
  }
}

fn main() {
  timed("give a thousand reasons", give_a_thousand_reasons)
  timed("explain later matches", explain_later_matches)
}
