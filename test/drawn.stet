// Draws costly shapes of several kinds, and checks that their calls cost what README.md says.
import congruence { Declaration }
import random
import ./limits { Numbered, timed, verify }

// The ways to declare that some nodes are the same.
type Layout = undeclared | star | chain | tree

fn equate_all(
  nodes: [Int],
  layout: Layout,
  edit rng: random.Rng,
) -> List<Declaration<Int, Int, Int>> {
  var declarations = List<Declaration<Int, Int, Int>>()
  for at in 1..nodes.size {
    earlier = match layout {
      :undeclared => continue
      :star => 0
      :chain => at - 1
      :tree => rng.below(at)
    }

    declarations.push(:equal(nodes[earlier], nodes[at]))
  }

  declarations
}

fn declare(edit groups: Numbered, declaration: Declaration<Int, Int, Int>) {
  match declaration {
    :equal(a, b) => groups.equate(a, b)
    :link(key, field, target) => groups.link(key, field, target)
    :constant(key, value) => groups.set_constant(key, value)
  }
}

// A city has common spellings, which many matched records point at, and rare ones, which may be
// more or fewer. No call pays for those records, whether or not it splits the rare ones off.
fn revise_a_city(layout: Layout, seed: u64) {
  var groups = Numbered.new(), rng = random.new(seed)
  var spellings = List.filled_by(700 + rng.below(1300), at => -2 - at)
  for node in [-1] + spellings { groups.add(node) }
  rng.shuffle(edit spellings)
  (common, rare) = (spellings[..600], spellings[600..])
  var revisable = equate_all(common, layout, edit rng) + equate_all(rare, :tree, edit rng)
  for declaration in revisable { declare(edit groups, declaration) }

  (records, copies) = (600_000, 2 + rng.below(2))
  for record in 0..records {
    is_rare = record >= records - 600
    groups.add(record, fields: [(0, rng.choice(if is_rare { rare } else { common }) else -1)])
    if record % copies > 0 {
      groups.equate(record - 1, record)
      if record < 1000 { revisable.push(:equal(record - 1, record)) }
    }
  }

  // The rare spellings are held on by a field, so a correction can split them off too.
  groups.link(-1, 0, common[0])
  for round in 0..1000 {
    groups.link(-1, 0, rare[0])
    declaration = revisable.swap_remove(rng.below(revisable.size))
    groups.take_back(declaration)
    if rng.below(2) == 0 or revisable.size < 100 {
      declare(edit groups, declaration)
      revisable.push(declaration)
    }

    groups.correct_constant(common[0], round)
    groups.correct_field(rng.below(1000), 0, common[rng.below(common.size)])
    verify(groups.correct_field(-1, 0, common[0]).splits.size == 1)
  }
}

// The ways for many declarations to gather at one or two nodes.
type Crowd = two_targets | one_target | fields

// In each round a crowd gathers at new nodes, and all but a few of it are taken back. Those nodes
// mustn't keep the room for the rest.
fn leave_stragglers(crowd: Crowd, seed: u64) {
  var groups = Numbered.new(), rng = random.new(seed)
  (rounds, records) = (400, 400)
  var nodes = List.filled_by(2 * records + 2 * rounds, at => at - 2 * rounds)
  rng.shuffle(edit nodes)
  for node in nodes { groups.add(node) }
  for record in 0..records by 2 { groups.equate(record, record + 1) }

  for round in 0..rounds {
    hub = -1 - 2 * round
    var pairs = List<Int>.filled_by(records / 2, at => 2 * at)
    rng.shuffle(edit pairs)
    declarations: List<Declaration<Int, Int, Int>> = pairs.flat_map(record => match crowd {
      :two_targets => [:link(record, round, hub), :link(record + 1, round, hub - 1)]
      :one_target => [:link(record, round, hub), :link(record + 1, round, records + record)]
      :fields => [:link(hub, record, record), :link(hub - 1, record, record)]
    })

    for declaration in declarations { declare(edit groups, declaration) }
    for declaration in declarations[2 + 2 * rng.below(2)..] { groups.take_back(declaration) }
  }
}

// The orders to take offices in, by how far each is from the records that are matched.
type Order = nearest_first | furthest_first | shuffled

fn arrange<T>(edit items: [T], order: Order, distance: fn(T) -> Int, edit rng: random.Rng) {
  rng.shuffle(edit items)
  match order {
    :nearest_first => items.sort_by(distance)
    :furthest_first => items.sort_by(item => -distance(item))
    :shuffled => {}
  }
}

// Two cities with long lists of streets are merged by pairs of offices, each of which is matched
// through a chain of its own length. Correcting all but one pair rebuilds the streets at most once.
fn correct_offices(matching: Order, correcting: Order, seed: u64) {
  var groups = Numbered.new(), rng = random.new(seed), pairs = List<(Int, Int)>()
  for node in 0..200_000 {
    groups.add(node, fields: if node < 2 { [] } else { [(0, node - 2)] })
  }

  var lengths = List<Int>.filled_by(600, _ => rng.below(300))
  arrange(edit lengths, matching, length => length, edit rng)
  for length in lengths {
    office = groups.node_count()
    for side in 0..2 { groups.add(office + side, fields: [(1, 199_998 + side)]) }
    for node in office + 2..office + 2 + 2 * length { groups.add(node, fields: [(0, node - 2)]) }
    groups.equate(office + 2 * length, office + 2 * length + 1)
    pairs.push((length, office))
  }

  arrange(edit pairs, correcting, pair => pair.0, edit rng)
  for (_, office) in pairs[..pairs.size - 1] {
    side = rng.below(2)
    correction = groups.correct_field(office + side, 1, 199_999 - side)
    verify(correction.splits.is_empty() and correction.merges.is_empty())
  }
}

// What else is declared about a node, after the matches that are to be taken back.
type Cover = nothing | idle_matches | merges | links

// A match that merged nothing is quick to take back, however many others its nodes have.
fn take_back_buried_matches(cover: Cover, seed: u64) {
  var groups = Numbered.new(), rng = random.new(seed)
  (records, others) = (50_000, 400_000)
  var nodes = List.filled_by(records + others, at => at)
  rng.shuffle(edit nodes)
  hubs = [-1, -2, -3]
  for at, hub in hubs { nodes.insert(at * nodes.size / 2, hub) }
  for node in nodes { groups.add(node) }
  for node in 1..if cover is :merges { records } else { records + others } {
    groups.equate(0, node)
  }

  for hub in hubs { groups.equate(0, hub) }

  var matches = List<Declaration<Int, Int, Int>>()
  for record in 1..records {
    for hub in hubs {
      matches.push(if rng.below(2) == 0 { :equal(record, hub) } else { :equal(hub, record) })
    }
  }

  for declaration in matches { declare(edit groups, declaration) }
  for node in records..records + others {
    hub = hubs[1 + rng.below(2)]
    match cover {
      :nothing => {}
      :idle_matches | :merges => groups.equate(hub, node)
      :links => groups.link(hub, node, node)
    }
  }

  rng.shuffle(edit matches)
  for declaration in matches {
    verify(groups.take_back(declaration).is_empty())
    if rng.below(2) == 0 { declare(edit groups, declaration) }
  }
}

fn main() {
  for seed, layout in Layout.all {
    timed("revise a city, {layout.name}", () => revise_a_city(layout, u64(seed)), time: 45s)
  }

  for seed, crowd in Crowd.all {
    timed(
      "leave stragglers, {crowd.name}",
      () => leave_stragglers(crowd, u64(seed)),
      memory: 1 << 20,
      time: 60s,
    )
  }

  for seed, matching in Order.all {
    for correcting in Order.all {
      timed(
        "correct offices, matched {matching.name}, corrected {correcting.name}",
        () => correct_offices(matching, correcting, u64(seed)),
      )
    }
  }

  for seed, cover in Cover.all {
    timed("take back matches under {cover.name}", () => take_back_buried_matches(cover, u64(seed)))
  }
}
