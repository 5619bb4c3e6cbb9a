// The cost of declarations that are accepted, and of lookups, with about a million nodes.
import congruence { Groups }
import random
import ./limits { Numbered, timed, verify }
import ./samples { next_field, size, two_loops }

fn fold_two_loops() {
  var groups = two_loops()
  verify("all but the declared merge are listed", groups.equate(0, size / 2).size == size - 1)
  verify("one group has every node", groups.members(size).size == size + 1)
  verify("a long path stays in that group", groups.follow(size, List.filled(size, next_field)) == 0)
}

// One group gains a member and a field with each declaration, from either side in turn. Here
// and below, the field that a node has to itself is numbered as the node is.
fn grow_one_group() {
  var groups = Numbered.new()
  for node in 0..size {
    groups.add(node, fields: [(node, node)])
    if node % 2 == 0 { groups.equate(0, node) } else { groups.equate(node, 0) }
  }

  verify("the group has every field", groups.fields(size - 1).size == size)
}

// Groups of equal size are merged, which makes the deepest trees and copies the most fields.
fn merge_in_rounds() {
  var groups = Numbered.new(), width = 1
  for node in 0..size { groups.add(node, fields: [(node, node)]) }
  while width < size {
    var node = 0
    while node + width < size {
      groups.equate(node, node + width)
      node += 2 * width
    }

    width *= 2
  }

  for node in 0..size {
    verify("every field leads to the one group", groups.follow(node, [node]) == 0)
  }
}

// Two copies of one random graph, with names as keys.
fn merge_duplicate_records() {
  half = size / 2
  var groups = Groups<Text, Text, Int>.new(), rng = random.new(1), merged = 0
  for at in 0..half {
    (owner, office) = (rng.below(at + 1), rng.below(at + 1))
    for source in ["a", "b"] {
      groups.add("{source}{at}", at, [("owner", "{source}{owner}"), ("office", "{source}{office}")])
    }
  }

  for at in reverse 0..half { merged += groups.equate("a{at}", "b{at}").size }
  verify("each record is merged with just its copy", merged > 0 and groups.group_count() == half)
}

// Each declaration is about one node with a million of them, and mustn't go through the others.
fn repeat_declarations() {
  var groups = Numbered.new()
  hub = -1
  for node in 0..size { groups.add(node) }
  groups.add(hub)
  for _ in 0..2 {
    for node in 0..size {
      groups.link(hub, next_field, node)
      groups.equate(hub, node)
    }
  }

  verify("every node is in one group", groups.group_count() == 1)
}

// Each of a million lookups is about a group of two, and mustn't pay for the other groups.
fn look_up_small_groups() {
  var groups = Numbered.new()
  for node in 0..size {
    groups.add(node, fields: [(node, node)])
    groups.equate(node, node - node % 2)
    groups.set_constant(node, node / 2)
  }

  for node in 0..size {
    first = node - node % 2
    verify(
      "a group is its pair, led by the first",
      groups.members(node) == [first, first + 1] and groups.leader(node) == first,
    )
    verify(
      "a group has its pair's fields and constant",
      groups.fields(node).size == 2 and groups.constant(node) == node / 2,
    )
    verify("each pair is one group", groups.same(node, first) and groups.group_count() == size / 2)
  }
}

fn main() {
  timed("fold two loops", fold_two_loops)
  timed("grow one group", grow_one_group)
  timed("merge in rounds", merge_in_rounds)
  timed("merge duplicate records", merge_duplicate_records)
  timed("repeat declarations", repeat_declarations)
  timed("look up small groups", look_up_small_groups)
}
