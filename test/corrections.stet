// The cost of corrections, accepted or refused, among about 400,000 to two million nodes.
import congruence { Clash, Correction, Groups }
import random
import ./limits { Numbered, timed, verify }
import ./samples {
  add_chain, city_field, leeds, matched_records, next_field, office_field, office_of, region_field,
  size,
}

// Each record moves to a new office, whose constant is then corrected, or refused for the other's.
fn correct_records(has_cities: Bool) {
  var groups = matched_records(has_cities), refusals = 0
  wrong_number = -1
  for record in 0..20_000 by 2 {
    (office, new_office) = (office_of(record), 2 * size + record)
    groups.add(new_office, wrong_number)
    _ = groups.correct_field(record, office_field, new_office) catch Clash(_) { refusals += 1 }
    _ = groups.correct_constant(office, wrong_number) catch Clash(_) { refusals += 1 }
    verify(
      "the old constant is taken back",
      groups.correct_constant(new_office, record / 2).size == 1,
    )
    correction = groups.correct_field(record, office_field, new_office)
    verify(
      "the old office is split off, and the new one merged",
      correction.splits == [[office, office + 1]] and correction.merges.size == 1,
    )
  }

  verify(
    "both early corrections are refused, and the cities stay as they were",
    refusals == 20_000 and groups.same(leeds[0], leeds[1]) == has_cities,
  )
}

// A refusal leaves the ties at a city unsorted, so it mustn't go through them all. The first record
// is the one that the cities' merge rests on.
fn refuse_corrections() {
  var groups = matched_records(has_cities: true), refusals = 0
  regions = [-11, -12, -13]
  for at, region in regions { groups.add(region, 1 + at) }
  for spelling in leeds { groups.link(spelling, region_field, regions[0]) }
  for round in 0..10_000 {
    for record in [0, 2 * round] {
      _ = groups.correct_field(record, office_field, office_of(record + 2)) catch Clash(_) {
        refusals += 1
      }
    }

    _ = groups.correct_field(leeds[0], region_field, regions[1]) catch Clash(_) { refusals += 1 }
  }

  verify("every correction is refused", refusals == 30_000)
}

// Half a million targets go at once, from behind as many newer declarations of the same node.
fn correct_many_targets() {
  half = size / 2
  var groups = Numbered.new()
  (hub, kept_target) = (-1, 7)
  for node in hub..half { groups.add(node) }
  for node in 0..half { groups.link(hub, next_field, node) }
  for node in 0..half { groups.link(hub, next_field + 1 + node, node) }
  correction = groups.correct_field(hub, next_field, kept_target)
  verify(
    "every other target is taken back and split off",
    correction.taken_back.size == half - 1 and correction.splits[0].size == half,
  )
}

// A correction would split two long chains, and meet a clash at the far end of a third.
fn correct_long_chains() {
  third = size / 3
  var groups = Numbered.new()
  for chain, constant in [0, 0, 1] { add_chain(edit groups, chain * third, third, constant) }
  (heads, far_end) = ([third - 1, 2 * third - 1, 3 * third - 1], 2 * third)
  (staying, moving) = (-1, -2)
  groups.add(staying, fields: [(next_field, heads[0])])
  groups.add(moving, fields: [(next_field, heads[1])])
  groups.equate(staying, moving)
  _ = groups.correct_field(moving, next_field, heads[2]) catch Clash(clash) {
    verify("the path is the whole chain", clash.path.size == third)
    groups.correct_constant(far_end, 0)
    correction = groups.correct_field(moving, next_field, heads[2])
    verify(
      "one chain is split off, and the other merged",
      correction.splits.size == third and correction.merges.size == third,
    )
    return
  }

  panic("the clash was missed")
}

// Two cities' streets are merged by 2,001 pairs of offices, of which one is matched by its firms.
fn correct_the_cities_of_offices() {
  var groups = Groups<Text, Text, Int>.new()
  for side in ["a", "b"] {
    groups.add("{side} street 0")
    for at in 1..250_000 {
      groups.add("{side} street {at}", fields: [("next", "{side} street {at - 1}")])
    }

    groups.add("{side} city", fields: [("streets", "{side} street 249999")])
    for at in 0..=2000 {
      groups.add("{side} office {at}", fields: [("city", "{side} city")])
      groups.add("{side} firm {at}", fields: [("office", "{side} office {at}")])
    }
  }

  for at in 0..=2000 {
    kind = if at == 1999 { "firm" } else { "office" }
    groups.equate("a {kind} {at}", "b {kind} {at}")
  }

  for at in [0, 2000] + List.filled_by(998, at => at + 1) {
    verify(
      "just the old link is taken back",
      groups.correct_field("b office {at}", "city", "a city")
        == Correction { taken_back: [:link("b office {at}", "city", "b city")] },
    )
  }
}

// The orders to take offices in, by how far each is from the records that are matched.
type Order = nearest_first | furthest_first | shuffled

fn arrange<T>(edit items: [T], order: Order, distance: fn(T) -> Int, edit rng: random.Rng) {
  rng.shuffle(edit items)
  match order {
    :nearest_first => items.sort_by(distance)
    :furthest_first => items.sort_by(item => -distance(item))
    :shuffled => {}
  }
}

// Two cities with long lists of streets are merged by pairs of offices, each of which is matched
// through a chain of its own length. Correcting all but one pair rebuilds the streets at most once.
fn correct_offices(matching: Order, correcting: Order, seed: u64) {
  var groups = Numbered.new(), rng = random.new(seed), pairs = List<(Int, Int)>()

  // The even nodes are one list, and the odd nodes the other. Each ends with its city.
  cities = [199_998, 199_999]
  for node in 0..200_000 {
    groups.add(node, fields: if node < 2 { [] } else { [(next_field, node - 2)] })
  }

  var lengths = List<Int>.filled_by(600, _ => rng.below(300))
  arrange(edit lengths, matching, length => length, edit rng)
  for length in lengths {
    office = groups.node_count()
    for side in 0..2 {
      groups.add(office + side, fields: [(city_field, cities[side])])
    }

    for node in office + 2..office + 2 + 2 * length {
      groups.add(node, fields: [(next_field, node - 2)])
    }

    groups.equate(office + 2 * length, office + 2 * length + 1)
    pairs.push((length, office))
  }

  arrange(edit pairs, correcting, pair => pair.0, edit rng)
  for (_, office) in pairs[..pairs.size - 1] {
    side = rng.below(2)
    correction = groups.correct_field(office + side, city_field, cities[1 - side])
    verify(
      "nothing comes apart or merges",
      correction.splits.is_empty() and correction.merges.is_empty(),
    )
  }
}

fn main() {
  timed("correct records", () => correct_records(has_cities: false))
  timed("correct records that share cities", () => correct_records(has_cities: true))
  timed("refuse corrections", refuse_corrections)
  timed("correct many targets", correct_many_targets)
  timed("correct long chains", correct_long_chains)
  timed("correct the cities of offices", correct_the_cities_of_offices)
  for seed, matching in Order.all {
    for correcting in Order.all {
      timed(
        "correct offices, matched {matching.name}, corrected {correcting.name}",
        () => correct_offices(matching, correcting, u64(seed)),
      )
    }
  }
}
