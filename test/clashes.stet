// The cost of declarations that are refused. Most shapes have about a million nodes.
import congruence { Clash }
import ./limits { Numbered, timed, verify }
import ./samples { add_chain, size }

fn clash_at_the_far_end() {
  half = size / 2
  var groups = Numbered.new()
  add_chain(edit groups, 0, half, 1)
  add_chain(edit groups, half, half, 2)
  groups.equate(half - 1, size - 1) catch Clash(clash) {
    verify(
      "the path is the whole chain, and nothing is merged",
      clash.path.size == half - 1 and groups.leaders().size == size,
    )
    return
  }

  panic("the clash was missed")
}

// Two nodes with different constants, a group with a million fields, and one with a million
// members.
const holds_one = -1
const holds_two = -2
const large = -3
const crowd = -4

// The ways for a group to come by its fields.
type Growth = added | linked | merged

// Adds a group with a million fields, all of which point at `target`.
fn add_large_group(edit groups: Numbered, key: Int, target: Int, growth: Growth) {
  match growth {
    :added => groups.add(key, fields: List.filled_by(size, field => (field, target)))
    :linked => {
      groups.add(key)
      for field in 0..size { groups.link(key, field, target) }
    }
    :merged => {
      groups.add(key)
      for part in 0..1000 {
        groups.add(key - 1 - part, fields: List.filled_by(1000, at => (part * 1000 + at, target)))
        groups.equate(key, key - 1 - part)
      }
    }
  }
}

// Each of a million small declarations is refused, and mustn't pay for the large group's size,
// whichever side that's on.
fn clash_with_a_large_group(growth: Growth) {
  var groups = Numbered.new(), refusals = 0
  groups.add(holds_one, 1)
  groups.add(holds_two, 2)
  add_large_group(edit groups, large, holds_one, growth)
  for node in 0..size {
    groups.add(node, fields: [(node, holds_two)])
    (a, b) = if node % 2 == 0 { (node, large) } else { (large, node) }
    _ = groups.equate(a, b) catch Clash(_) { refusals += 1 }
  }

  verify("every match is refused", refusals == size and groups.group_count() == size + 3)
}

// A group with a million members and one field is refused through each of them, and mustn't pay for
// the large group's fields either.
fn clash_from_a_crowd() {
  var groups = Numbered.new(), refusals = 0
  groups.add(holds_one, 1)
  groups.add(holds_two, 2)
  add_large_group(edit groups, large, holds_one, :added)
  shared_field = 0
  groups.add(crowd, fields: [(shared_field, holds_two)])
  for node in 0..size {
    groups.add(node)
    groups.equate(node, crowd)
  }

  for node in 0..size {
    (a, b) = if node % 2 == 0 { (node, large) } else { (large, node) }
    _ = groups.equate(a, b) catch Clash(_) { refusals += 1 }
  }

  verify("every match is refused", refusals == size and groups.group_count() == 4)
  verify(
    "neither group gains or loses a field",
    groups.fields(large).size == size and groups.fields(crowd).size == 1,
  )
}

// In each declaration a new node's table takes in those of 1, 2, 4 and more fields, until it has
// 16,000 and meets a clash. It mustn't keep the room for them, even if it was lent to another root,
// as it is when the other declared node has duplicates.
fn clash_after_growing(duplicates: Int) {
  var groups = Numbered.new(), refusals = 0, steps = List<(Int, Int)>()
  (clashing, owner, spare_field) = (-20, -21, 0)

  // The owner has a field for each step, numbered as its target is.
  for step in 0..14 {
    (target, count) = (-1 - step, 1 << step)
    groups.add(target, fields: List.filled_by(count, at => (count + at, target)))
    steps.push((target, target))
  }

  groups.add(clashing, 2)
  steps.push((clashing, clashing))
  groups.add(owner, fields: steps)
  for duplicate in 1..=duplicates {
    groups.add(owner - duplicate)
    groups.equate(owner, owner - duplicate)
  }

  for node in 0..2000 {
    groups.add(node, 1, steps.map(((field, _)) => (field, node)))
    groups.link(node, spare_field, node)  // This makes its table the larger one.
    _ = groups.equate(node, owner) catch Clash(_) { refusals += 1 }
  }

  verify(
    "every match is refused",
    refusals == 2000 and groups.group_count() == groups.node_count() - duplicates,
  )
}

fn main() {
  timed("clash at the far end", clash_at_the_far_end)
  for growth in Growth.all {
    timed("clash with a large group, {growth.name}", () => clash_with_a_large_group(growth))
  }

  timed("clash from a crowd", clash_from_a_crowd)
  timed("clash after growing", () => clash_after_growing(duplicates: 0))
  timed("clash after growing, absorbed", () => clash_after_growing(duplicates: 5))
}
