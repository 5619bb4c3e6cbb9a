// Runs the shapes that would show up a quadratic step or a deep recursion, at a million nodes each.
import congruence { Answer, Clash, Groups }
import random
import ./limits { Numbered, timed, verify }

const size = 1_000_000

// Adds the nodes first..first + length, each of which points at the one before.
fn add_chain(edit groups: Numbered, first: Int, length: Int, constant: Int?) {
  groups.add(first, constant)
  for node in first + 1..first + length { groups.add(node, fields: [(0, node - 1)]) }
}

// The loops' lengths have no common factor, so every node ends up in one group.
fn fold_two_loops() {
  half = size / 2
  var groups = Numbered.new()
  add_chain(edit groups, 0, half, none)
  add_chain(edit groups, half, half + 1, none)
  groups.link(0, 0, half - 1)
  groups.link(half, 0, size)
  verify(groups.equate(0, half).size == size - 1)
  verify(groups.members(size).size == size + 1)
  verify(groups.follow(size, List.filled(size, 0)) == 0)
}

fn clash_at_the_far_end() {
  half = size / 2
  var groups = Numbered.new()
  add_chain(edit groups, 0, half, 1)
  add_chain(edit groups, half, half, 2)
  groups.equate(half - 1, size - 1) catch Clash(clash) {
    verify(clash.path.size == half - 1 and groups.leaders().size == size)
    return
  }

  panic("the clash was missed")
}

// One group gains a member and a field with each declaration, from either side in turn.
fn grow_one_group() {
  var groups = Numbered.new()
  for node in 0..size {
    groups.add(node, fields: [(node, node)])
    if node % 2 == 0 { groups.equate(0, node) } else { groups.equate(node, 0) }
  }

  verify(groups.fields(size - 1).size == size)
}

// Groups of equal size are merged, which makes the deepest trees and copies the most fields.
fn merge_in_rounds() {
  var groups = Numbered.new(), width = 1
  for node in 0..size { groups.add(node, fields: [(node, node)]) }
  while width < size {
    var node = 0
    while node + width < size {
      groups.equate(node, node + width)
      node += 2 * width
    }

    width *= 2
  }

  for node in 0..size { verify(groups.follow(node, [node]) == 0) }
}

// The ways for a group to come by its fields.
type Growth = added | linked | merged

// Adds a group with a million fields, all of which point at `target`.
fn add_large_group(edit groups: Numbered, key: Int, target: Int, growth: Growth) {
  match growth {
    :added => groups.add(key, fields: List.filled_by(size, field => (field, target)))
    :linked => {
      groups.add(key)
      for field in 0..size { groups.link(key, field, target) }
    }
    :merged => {
      groups.add(key)
      for part in 0..1000 {
        groups.add(key - 1 - part, fields: List.filled_by(1000, at => (part * 1000 + at, target)))
        groups.equate(key, key - 1 - part)
      }
    }
  }
}

// Each of a million small declarations is refused, and mustn't pay for the large group's size,
// whichever side that's on.
fn clash_with_a_large_group(growth: Growth) {
  var groups = Numbered.new(), refusals = 0
  groups.add(-1, 1)
  groups.add(-2, 2)
  add_large_group(edit groups, -3, -1, growth)
  for node in 0..size {
    groups.add(node, fields: [(node, -2)])
    (a, b) = if node % 2 == 0 { (node, -3) } else { (-3, node) }
    _ = groups.equate(a, b) catch Clash(_) { refusals += 1 }
  }

  verify(refusals == size and groups.group_count() == size + 3)
}

// A group with a million members and one field is refused through each of them, and mustn't pay for
// the large group's fields either.
fn clash_from_a_crowd() {
  var groups = Numbered.new(), refusals = 0
  groups.add(-1, 1)
  groups.add(-2, 2)
  add_large_group(edit groups, -3, -1, :added)
  groups.add(-4, fields: [(0, -2)])
  for node in 0..size {
    groups.add(node)
    groups.equate(node, -4)
  }

  for node in 0..size {
    (a, b) = if node % 2 == 0 { (node, -3) } else { (-3, node) }
    _ = groups.equate(a, b) catch Clash(_) { refusals += 1 }
  }

  verify(refusals == size and groups.group_count() == 4)
  verify(groups.fields(-3).size == size and groups.fields(-4).size == 1)
}

// In each declaration a new node's table takes in those of 1, 2, 4 and more fields, until it has
// 16,000 and meets a clash. It mustn't keep the room for them, even if it was lent to another root,
// as it is when the other declared node has duplicates.
fn clash_after_growing(duplicates: Int) {
  var groups = Numbered.new(), refusals = 0, steps = List<(Int, Int)>()
  for step in 0..14 {
    count = 1 << step
    groups.add(-1 - step, fields: List.filled_by(count, at => (count + at, -1 - step)))
    steps.push((-1 - step, -1 - step))
  }

  groups.add(-20, 2)
  steps.push((-20, -20))
  groups.add(-21, fields: steps)
  for duplicate in 0..duplicates {
    groups.add(-22 - duplicate)
    groups.equate(-21, -22 - duplicate)
  }

  for node in 0..2000 {
    groups.add(node, 1, steps.map(((field, _)) => (field, node)))
    groups.link(node, 0, node)  // This makes its table the larger one.
    _ = groups.equate(node, -21) catch Clash(_) { refusals += 1 }
  }

  verify(refusals == 2000 and groups.group_count() == groups.node_count() - duplicates)
}

// Each of a million lookups is about a group of two, and mustn't pay for the other groups.
fn look_up_small_groups() {
  var groups = Numbered.new()
  for node in 0..size {
    groups.add(node, fields: [(node, node)])
    groups.equate(node, node - node % 2)
    groups.set_constant(node, node / 2)
  }

  for node in 0..size {
    first = node - node % 2
    verify(groups.members(node) == [first, first + 1] and groups.leader(node) == first)
    verify(groups.fields(node).size == 2 and groups.constant(node) == node / 2)
    verify(groups.same(node, first) and groups.group_count() == size / 2)
  }
}

// Two copies of one random graph, with names as keys.
fn merge_duplicate_records() {
  half = size / 2
  var groups = Groups<Text, Text, Int>.new(), rng = random.new(1), merged = 0
  for at in 0..half {
    (owner, office) = (rng.below(at + 1), rng.below(at + 1))
    for source in ["a", "b"] {
      groups.add("{source}{at}", at, [("owner", "{source}{owner}"), ("office", "{source}{office}")])
    }
  }

  for at in reverse 0..half { merged += groups.equate("a{at}", "b{at}").size }
  verify(merged > 0 and groups.group_count() == half)
}

// Each declaration is about one node with a million of them, and mustn't go through the others.
fn repeat_declarations() {
  var groups = Numbered.new()
  for node in 0..size { groups.add(node) }
  groups.add(-1)
  for _ in 0..2 {
    for node in 0..size {
      groups.link(-1, 0, node)
      groups.equate(-1, node)
    }
  }

  verify(groups.group_count() == 1)
}

// Returns the number of reasons why a declaration follows, or minus that of why it's refused.
fn reason_count(answer: Answer<Int, Int, Int>) -> Int {
  match answer {
    :follows(reasons) => reasons.size
    :refused(reasons) => -reasons.size
    :neither => 0
  }
}

// A million records are matched in pairs. Record n has the office `size + n`, which has its pair's
// number as its constant. With cities, that's in -1 or -2 in the first half, and else in -3 or -4.
fn matched_records(has_cities: Bool) -> Numbered {
  var groups = Numbered.new()
  for city in 1..=4 { groups.add(-city) }
  for record in 0..size {
    groups.add(size + record, record / 2)
    if has_cities {
      groups.link(size + record, 1, -1 - record % 2 - 2 * (2 * record / size))
    }

    groups.add(record, fields: [(0, size + record)])
  }

  for record in 0..size by 2 { groups.equate(record, record + 1) }
  groups
}

// None of these calls may pay for the other records, even if they all tie the same two cities.
fn revise_matches(has_cities: Bool) {
  var groups = matched_records(has_cities)
  for record in 0..20_000 by 2 {
    office = size + record
    verify(reason_count(groups.why(:equal(office, office + 1))) == 3)
    verify(reason_count(groups.why(:equal(record, record + 2))) == -4)
    verify(
      groups.take_back(:equal(record, record + 1)) == [[office, office + 1], [record, record + 1]]
    )
  }

  verify(groups.same(-1, -2) == has_cities)
}

// Two pairs of cities come apart again and again, each with half a million offices.
fn split_two_cities() {
  var groups = matched_records(has_cities: true)
  for _ in 0..10_000 {
    groups.equate(-2, -4)
    verify(reason_count(groups.why(:equal(-1, -4))) == 6)
    verify(groups.take_back(:equal(-2, -4)) == [[-1, -3]])
  }
}

// Two matches each merge the same two long chains, so neither can be taken back at their expense.
fn keep_merged_chains() {
  half = size / 2
  var groups = Numbered.new()
  add_chain(edit groups, 0, half, none)
  add_chain(edit groups, half, half, none)
  for owner in size..size + 4 {
    groups.add(owner, fields: [(0, half - 1 + owner % 2 * half)])
  }

  for owner in [size, size + 2] { groups.equate(owner, owner + 1) }
  for round in 0..10_000 {
    owner = size + round % 2 * 2
    verify(groups.take_back(:equal(owner, owner + 1)) == [[owner, owner + 1]])
    groups.equate(owner, owner + 1)
  }

  groups.take_back(:equal(size, size + 1))
  verify(groups.take_back(:equal(size + 2, size + 3)).size == half + 1)
}

fn unfold_two_loops() {
  half = size / 2
  var groups = Numbered.new()
  add_chain(edit groups, 0, half, none)
  add_chain(edit groups, half, half + 1, none)
  groups.link(0, 0, half - 1)
  groups.link(half, 0, size)
  groups.equate(0, half)
  verify(groups.take_back(:equal(0, half))[0].size == size + 1)
}

fn give_a_thousand_reasons() {
  var groups = matched_records(has_cities: false)
  add_chain(edit groups, 2 * size, 500, 1)
  add_chain(edit groups, 3 * size, 500, 2)
  verify(reason_count(groups.why(:equal(2 * size + 499, 3 * size + 499))) == -1000)
  for node in 0..=1000 { groups.add(4 * size + node) }
  for node in 0..1000 { groups.equate(4 * size + node, 4 * size + node + 1) }
  verify(reason_count(groups.why(:equal(4 * size, 4 * size + 1000))) == 1000)
}

// The first match merges two whole chains, but the later ones are much shorter reasons.
fn explain_later_matches() {
  half = size / 2
  var groups = Numbered.new()
  add_chain(edit groups, 0, half, none)
  add_chain(edit groups, half, half, none)
  for node in reverse 0..half {
    if node % 2 == 1 { groups.equate(node, half + node) }
  }

  for node in 0..10_000 {
    verify(reason_count(groups.why(:equal(node, half + node))) == 3 - node % 2 * 2)
  }
}

// This has to fit in a megabyte, so it can't leak even a few bytes in each round.
fn make_and_take_back() {
  var groups = Numbered.new()
  for node in 0..4 { groups.add(node, fields: [(0, node / 2)]) }
  for _ in 0..size / 2 {
    groups.equate(1, 2)
    groups.link(2, 0, 3)
    groups.set_constant(3, 7)
    groups.take_back(:equal(1, 2))
    groups.take_back(:link(2, 0, 3))
    groups.take_back(:constant(3, 7))
  }

  verify(groups.group_count() == 4)
}

// Each record moves to a new office, whose constant is then corrected, or refused for the other's.
fn correct_records(has_cities: Bool) {
  var groups = matched_records(has_cities), refusals = 0
  for record in 0..20_000 by 2 {
    (office, new_office) = (size + record, 2 * size + record)
    groups.add(new_office, -1)
    _ = groups.correct_field(record, 0, new_office) catch Clash(_) { refusals += 1 }
    _ = groups.correct_constant(office, -1) catch Clash(_) { refusals += 1 }
    verify(groups.correct_constant(new_office, record / 2).size == 1)
    correction = groups.correct_field(record, 0, new_office)
    verify(correction.splits == [[office, office + 1]] and correction.merges.size == 1)
  }

  verify(refusals == 20_000 and groups.same(-1, -2) == has_cities)
}

// A refusal leaves the ties at a city unsorted, so it mustn't go through them all. The first record
// is the one that the cities' merge rests on.
fn refuse_corrections() {
  var groups = matched_records(has_cities: true), refusals = 0
  for city in 1..=3 { groups.add(-10 - city, city) }
  for city in [-1, -2] { groups.link(city, 2, -11) }
  for round in 0..10_000 {
    for record in [0, 2 * round] {
      _ = groups.correct_field(record, 0, size + record + 2) catch Clash(_) { refusals += 1 }
    }

    _ = groups.correct_field(-1, 2, -12) catch Clash(_) { refusals += 1 }
  }

  verify(refusals == 30_000)
}

// Half a million targets go at once, from behind as many newer declarations of the same node.
fn correct_many_targets() {
  half = size / 2
  var groups = Numbered.new()
  for node in -1..half { groups.add(node) }
  for node in 0..half { groups.link(-1, 0, node) }
  for node in 0..half { groups.link(-1, 1 + node, node) }
  correction = groups.correct_field(-1, 0, 7)
  verify(correction.taken_back.size == half - 1 and correction.splits[0].size == half)
}

// A correction would split two long chains, and meet a clash at the far end of a third.
fn correct_long_chains() {
  third = size / 3
  var groups = Numbered.new()
  for chain in 0..3 { add_chain(edit groups, chain * third, third, chain / 2) }
  for owner in 1..=2 { groups.add(-owner, fields: [(0, owner * third - 1)]) }
  groups.equate(-1, -2)
  _ = groups.correct_field(-2, 0, 3 * third - 1) catch Clash(clash) {
    verify(clash.path.size == third)
    groups.correct_constant(2 * third, 0)
    correction = groups.correct_field(-2, 0, 3 * third - 1)
    verify(correction.splits.size == third and correction.merges.size == third)
    return
  }

  panic("the clash was missed")
}

// This has to fit in a megabyte, and each refusal is of a new value.
fn correct_back_and_forth() {
  var groups = Numbered.new(), refusals = 0
  for node in 0..4 { groups.add(node, node / 3) }
  for node in 4..6 { groups.add(node, fields: [(0, 0)]) }
  groups.equate(4, 5)
  for round in 0..size / 10 {
    groups.correct_field(5, 0, 1 + round % 2)
    groups.correct_constant(3, 1 + round % 2)
    _ = groups.correct_field(5, 0, 3) catch Clash(_) { refusals += 1 }
    _ = groups.correct_constant(0, 3 + round) catch Clash(_) { refusals += 1 }
  }

  verify(refusals == size / 5)
}

fn main() {
  timed("fold two loops", fold_two_loops)
  timed("clash at the far end", clash_at_the_far_end)
  timed("grow one group", grow_one_group)
  timed("merge in rounds", merge_in_rounds)
  for growth in Growth.all {
    timed("clash with a large group, {growth.name}", () => clash_with_a_large_group(growth))
  }

  timed("clash from a crowd", clash_from_a_crowd)
  timed("clash after growing", () => clash_after_growing(duplicates: 0))
  timed("clash after growing, absorbed", () => clash_after_growing(duplicates: 5))
  timed("look up small groups", look_up_small_groups)
  timed("merge duplicate records", merge_duplicate_records)
  timed("repeat declarations", repeat_declarations)
  timed("revise matches", () => revise_matches(has_cities: false))
  timed("revise matches that share cities", () => revise_matches(has_cities: true))
  timed("split two cities", split_two_cities)
  timed("keep merged chains", keep_merged_chains)
  timed("unfold two loops", unfold_two_loops)
  timed("give a thousand reasons", give_a_thousand_reasons)
  timed("explain later matches", explain_later_matches)
  timed("make and take back", make_and_take_back, memory: 1 << 20)
  timed("correct records", () => correct_records(has_cities: false))
  timed("correct records that share cities", () => correct_records(has_cities: true))
  timed("refuse corrections", refuse_corrections)
  timed("correct many targets", correct_many_targets)
  timed("correct long chains", correct_long_chains)
  timed("correct back and forth", correct_back_and_forth, memory: 1 << 20)
}
