// Long series of calls on small containers, whose memory mustn't grow with the number of calls.
import congruence { Clash, Declaration }
import random
import ./limits { Numbered, timed, verify }
import ./samples { declare, next_field, office_field, size }

// This has to fit in a megabyte, so it can't leak even a few bytes in each round.
fn make_and_take_back() {
  var groups = Numbered.new()
  for node in 0..4 { groups.add(node, fields: [(next_field, node / 2)]) }
  for _ in 0..size / 2 {
    groups.equate(1, 2)
    groups.link(2, next_field, 3)
    groups.set_constant(3, 7)
    groups.take_back(:equal(1, 2))
    groups.take_back(:link(2, next_field, 3))
    groups.take_back(:constant(3, 7))
  }

  verify("every node is on its own again", groups.group_count() == 4)
}

// This has to fit in a megabyte, and each refusal is of a new value.
fn correct_back_and_forth() {
  var groups = Numbered.new(), refusals = 0
  (offices, other_office, staying, moving) = ([0, 1, 2], 3, 4, 5)
  for office in offices { groups.add(office, 0) }
  groups.add(other_office, 1)
  for record in [staying, moving] { groups.add(record, fields: [(office_field, offices[0])]) }
  groups.equate(staying, moving)
  for round in 0..size / 10 {
    groups.correct_field(moving, office_field, offices[1 + round % 2])
    groups.correct_constant(other_office, 1 + round % 2)
    _ = groups.correct_field(moving, office_field, other_office) catch Clash(_) { refusals += 1 }
    _ = groups.correct_constant(offices[0], 3 + round) catch Clash(_) { refusals += 1 }
  }

  verify("two corrections are refused in each round", refusals == size / 5)
}

// Matched records move to two new offices in each round, and one more pair stays behind.
pub fn move_offices(records: Int) {
  var groups = Numbered.new()
  for record in 0..records { groups.add(record) }
  for record in 0..records by 2 { groups.equate(record, record + 1) }
  for round in 0..200 {
    offices = [-1 - 2 * round, -2 - 2 * round]
    for office in offices { groups.add(office) }
    for record in 2 * round..records {
      groups.correct_field(record, office_field, offices[record % 2])
    }
  }

  verify(
    "each pair of records, and each round's offices, are one group",
    groups.group_count() == records / 2 + 200,
  )
}

// The ways for many declarations to gather at one or two nodes.
type Crowd = two_targets | one_target | fields

// In each round a crowd gathers at new nodes, and all but a few of it are taken back. Those nodes
// mustn't keep the room for the rest.
fn leave_stragglers(crowd: Crowd, seed: u64) {
  var groups = Numbered.new(), rng = random.new(seed)
  (rounds, records) = (400, 400)
  var nodes = List.filled_by(2 * records + 2 * rounds, at => at - 2 * rounds)
  rng.shuffle(edit nodes)
  for node in nodes { groups.add(node) }
  for record in 0..records by 2 { groups.equate(record, record + 1) }

  for round in 0..rounds {
    // A round's own field has the round's number, and a hub's field has its target's.
    (hub, other_hub) = (-1 - 2 * round, -2 - 2 * round)
    var pairs = List<Int>.filled_by(records / 2, at => 2 * at)
    rng.shuffle(edit pairs)
    declarations: List<Declaration<Int, Int, Int>> = pairs.flat_map(record => match crowd {
      :two_targets => [:link(record, round, hub), :link(record + 1, round, other_hub)]
      :one_target => [:link(record, round, hub), :link(record + 1, round, records + record)]
      :fields => [:link(hub, record, record), :link(other_hub, record, record)]
    })

    for declaration in declarations { declare(edit groups, declaration) }
    for declaration in declarations[2 + 2 * rng.below(2)..] { groups.take_back(declaration) }
  }
}

fn main() {
  timed("make and take back", make_and_take_back, memory: 1 << 20)
  timed("correct back and forth", correct_back_and_forth, memory: 1 << 20)

  // This is under twice the memory that it takes with no pairs left behind.
  timed("move offices", () => move_offices(10_000), memory: 6 << 20, time: 60s)
  for seed, crowd in Crowd.all {
    timed(
      "leave stragglers, {crowd.name}",
      () => leave_stragglers(crowd, u64(seed)),
      memory: 1 << 20,
      time: 60s,
    )
  }
}
