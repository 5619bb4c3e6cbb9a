// The cost of rebuilding a small group, such as a city, that 600,000 to a million matched records
// point at. No call may pay for those records, apart from the first.
import congruence { Declaration }
import random
import ./limits { Numbered, timed, verify }
import ./samples { city_field, count_reasons, declare, leeds, matched_records, size, york }

// Two cities come apart again and again, each with half a million offices.
fn split_two_cities() {
  var groups = matched_records(has_cities: true)
  for _ in 0..10_000 {
    groups.equate(leeds[1], york[1])
    verify(
      "the reasons are two matches and four links",
      count_reasons(groups.why(:equal(leeds[0], york[1]))) == :follows(6),
    )
    verify(
      "just the two cities come apart",
      groups.take_back(:equal(leeds[1], york[1])) == [[leeds[0], york[0]]],
    )
  }
}

// A spelled city has 1,000 spellings, numbered down from this one, and may have one more.
const first_spelling = -1
const unused_spelling = -1001

// The ways to hold the spellings of a city together, besides the matches that tie them.
type Spellings = undeclared | with_constant | with_unused

// A million records are matched in pairs, and each points at one of the 1,000 spellings.
fn spelled_city(spellings: Spellings) -> Numbered {
  var groups = Numbered.new(), rng = random.new(1)
  count = if spellings is :with_unused { 1001 } else { 1000 }
  for spelling in 1..=count { groups.add(-spelling) }
  if spellings is not :undeclared {
    for spelling in 2..=count { groups.equate(first_spelling, -spelling) }
  }

  if spellings is :with_constant { groups.set_constant(first_spelling, 0) }
  for record in 0..size {
    groups.add(record, fields: [(city_field, first_spelling - rng.below(1000))])
  }

  for record in 0..size by 2 { groups.equate(record, record + 1) }
  groups
}

fn correct_a_spelled_city() {
  var groups = spelled_city(:with_constant)
  for round in 0..=1000 {
    verify(
      "the old constant is taken back",
      groups.correct_constant(first_spelling, 1 - round % 2)
        == [:constant(first_spelling, round % 2)],
    )
  }

  for spelling in 2..=1000 {
    verify(
      "the records hold the spellings together",
      groups.take_back(:equal(first_spelling, -spelling)).is_empty(),
    )
  }
}

fn split_off_an_unused_spelling() {
  var groups = spelled_city(:with_unused)
  for _ in 0..1000 {
    verify(
      "just the unused spelling comes off",
      groups.take_back(:equal(first_spelling, unused_spelling))
        == [[first_spelling, unused_spelling]],
    )
    verify(
      "it goes back with no further merge",
      groups.equate(first_spelling, unused_spelling).is_empty(),
    )
  }
}

fn unmatch_under_a_spelled_city() {
  var groups = spelled_city(:undeclared)
  for record in 0..20_000 by 2 {
    verify(
      "just the two records come apart",
      groups.take_back(:equal(record, record + 1)) == [[record, record + 1]],
    )
  }

  verify(
    "the other matches hold the spellings together",
    groups.members(first_spelling).size == 1000,
  )
}

// The ways to declare that some nodes are the same.
type Layout = undeclared | star | chain | tree

fn equate_all(
  nodes: [Int],
  layout: Layout,
  edit rng: random.Rng,
) -> List<Declaration<Int, Int, Int>> {
  var declarations = List<Declaration<Int, Int, Int>>()
  for at in 1..nodes.size {
    earlier = match layout {
      :undeclared => continue
      :star => 0
      :chain => at - 1
      :tree => rng.below(at)
    }

    declarations.push(:equal(nodes[earlier], nodes[at]))
  }

  declarations
}

// A city has common spellings, which many matched records point at, and rare ones, which may be
// more or fewer. No call pays for those records, whether or not it splits the rare ones off.
fn revise_a_city(layout: Layout, seed: u64) {
  var groups = Numbered.new(), rng = random.new(seed)
  holder = -1
  var spellings = List.filled_by(700 + rng.below(1300), at => holder - 1 - at)
  for node in [holder] + spellings { groups.add(node) }
  rng.shuffle(edit spellings)
  (common, rare) = (spellings[..600], spellings[600..])
  var revisable = equate_all(common, layout, edit rng) + equate_all(rare, :tree, edit rng)
  for declaration in revisable { declare(edit groups, declaration) }

  (records, copies) = (600_000, 2 + rng.below(2))
  for record in 0..records {
    is_rare = record >= records - 600
    spelling = rng.choice(if is_rare { rare } else { common }) else panic("there are both kinds")
    groups.add(record, fields: [(city_field, spelling)])
    if record % copies > 0 {
      groups.equate(record - 1, record)
      if record < 1000 { revisable.push(:equal(record - 1, record)) }
    }
  }

  // The rare spellings are held on by a field, so a correction can split them off too.
  groups.link(holder, city_field, common[0])
  for round in 0..1000 {
    groups.link(holder, city_field, rare[0])
    declaration = revisable.swap_remove(rng.below(revisable.size))
    groups.take_back(declaration)
    if rng.below(2) == 0 or revisable.size < 100 {
      declare(edit groups, declaration)
      revisable.push(declaration)
    }

    groups.correct_constant(common[0], round)
    groups.correct_field(rng.below(1000), city_field, common[rng.below(common.size)])
    verify(
      "the rare spellings come off",
      groups.correct_field(holder, city_field, common[0]).splits.size == 1,
    )
  }
}

fn main() {
  timed("split two cities", split_two_cities)
  timed("correct a spelled city", correct_a_spelled_city)
  timed("split off an unused spelling", split_off_an_unused_spelling)
  timed("unmatch under a spelled city", unmatch_under_a_spelled_city)
  for seed, layout in Layout.all {
    timed("revise a city, {layout.name}", () => revise_a_city(layout, u64(seed)), time: 45s)
  }
}
