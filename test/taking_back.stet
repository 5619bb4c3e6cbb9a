// The cost of taking declarations back, among half a million to two million nodes.
import congruence { Declaration, NotInForce }
import random
import ./limits { Numbered, timed, verify }
import ./samples {
  add_chain, count_reasons, declare, leeds, matched_records, next_field, office_of, size, two_loops,
}

// None of these calls may pay for the other records, even if they all tie the same two cities.
fn revise_matches(has_cities: Bool) {
  var groups = matched_records(has_cities)
  for record in 0..20_000 by 2 {
    office = office_of(record)
    verify(
      "the reasons are the match and two links",
      count_reasons(groups.why(:equal(office, office + 1))) == :follows(3),
    )
    verify(
      "the reasons are two links and two constants",
      count_reasons(groups.why(:equal(record, record + 2))) == :refused(4),
    )
    verify(
      "just the records and their offices come apart",
      groups.take_back(:equal(record, record + 1)) == [[office, office + 1], [record, record + 1]],
    )
  }

  verify(
    "the other matches still tie a city's spellings",
    groups.same(leeds[0], leeds[1]) == has_cities,
  )
}

// Two matches each merge the same two long chains, so neither can be taken back at their expense.
fn keep_merged_chains() {
  half = size / 2
  var groups = Numbered.new()
  add_chain(edit groups, 0, half, none)
  add_chain(edit groups, half, half, none)

  // Each pair of owners has one that points at the head of each chain.
  heads = [half - 1, size - 1]
  for owner in size..size + 4 { groups.add(owner, fields: [(next_field, heads[owner % 2])]) }
  for owner in [size, size + 2] { groups.equate(owner, owner + 1) }
  for round in 0..10_000 {
    owner = size + round % 2 * 2
    verify(
      "just the owners come apart",
      groups.take_back(:equal(owner, owner + 1)) == [[owner, owner + 1]],
    )
    groups.equate(owner, owner + 1)
  }

  groups.take_back(:equal(size, size + 1))
  verify(
    "the last match splits both chains",
    groups.take_back(:equal(size + 2, size + 3)).size == half + 1,
  )
}

fn unfold_two_loops() {
  half = size / 2
  var groups = two_loops()
  groups.equate(0, half)
  verify("every node is on its own again", groups.take_back(:equal(0, half))[0].size == size + 1)
}

// A hub is matched with a million records that are one group already.
fn take_back_idle_matches(is_added_first: Bool) {
  var groups = Numbered.new()
  hub = -1
  if is_added_first { groups.add(hub) }
  for record in 0..size { groups.add(record) }
  if not is_added_first { groups.add(hub) }
  for record in 1..size { groups.equate(0, record) }
  for record in 0..size { groups.equate(record, hub) }
  for record in 1..=10_000 {
    verify("nothing comes apart", groups.take_back(:equal(record, hub)).is_empty())
  }

  verify("every node is still in one group", groups.group_count() == 1)
  _ = groups.take_back(:equal(1, hub)) catch NotInForce(_) { return }
  panic("it was taken back twice")
}

// What else is declared about a node, after the matches that are to be taken back.
type Cover = nothing | idle_matches | merges | links

// A match that merged nothing is quick to take back, however many others its nodes have.
fn take_back_buried_matches(cover: Cover, seed: u64) {
  var groups = Numbered.new(), rng = random.new(seed)
  (records, others) = (50_000, 400_000)
  var nodes = List.filled_by(records + others, at => at)
  rng.shuffle(edit nodes)
  hubs = [-1, -2, -3]
  for at, hub in hubs { nodes.insert(at * nodes.size / 2, hub) }
  for node in nodes { groups.add(node) }
  for node in 1..if cover is :merges { records } else { records + others } {
    groups.equate(0, node)
  }

  for hub in hubs { groups.equate(0, hub) }

  var matches = List<Declaration<Int, Int, Int>>()
  for record in 1..records {
    for hub in hubs {
      matches.push(if rng.below(2) == 0 { :equal(record, hub) } else { :equal(hub, record) })
    }
  }

  for declaration in matches { declare(edit groups, declaration) }
  for node in records..records + others {
    hub = hubs[1 + rng.below(2)]
    match cover {
      :nothing => {}
      :idle_matches | :merges => groups.equate(hub, node)
      :links => groups.link(hub, node, node)
    }
  }

  rng.shuffle(edit matches)
  for declaration in matches {
    verify("nothing comes apart", groups.take_back(declaration).is_empty())
    if rng.below(2) == 0 { declare(edit groups, declaration) }
  }
}

fn main() {
  timed("revise matches", () => revise_matches(has_cities: false))
  timed("revise matches that share cities", () => revise_matches(has_cities: true))
  timed("keep merged chains", keep_merged_chains)
  timed("unfold two loops", unfold_two_loops)
  timed("take back idle matches", () => take_back_idle_matches(is_added_first: false))
  timed(
    "take back idle matches of the first node",
    () => take_back_idle_matches(is_added_first: true),
  )

  for seed, cover in Cover.all {
    timed("take back matches under {cover.name}", () => take_back_buried_matches(cover, u64(seed)))
  }
}
