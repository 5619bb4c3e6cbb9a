// Runs long series of taking back and correcting, none of which may pay for the whole container.
import congruence { Correction, Groups, NotInForce }
import random
import ./limits { Numbered, timed, verify }

const size = 1_000_000

// The ways to hold the spellings of a city together, besides the matches that tie them.
type Spellings = undeclared | with_constant | with_unused

// A million records are matched in pairs, and each points at one of the spellings -1 to -1000.
fn spelled_city(spellings: Spellings) -> Numbered {
  var groups = Numbered.new(), rng = random.new(1)
  count = if spellings is :with_unused { 1001 } else { 1000 }
  for spelling in 1..=count { groups.add(-spelling) }
  if spellings is not :undeclared {
    for spelling in 2..=count { groups.equate(-1, -spelling) }
  }

  if spellings is :with_constant { groups.set_constant(-1, 0) }
  for record in 0..size { groups.add(record, fields: [(0, -1 - rng.below(1000))]) }
  for record in 0..size by 2 { groups.equate(record, record + 1) }
  groups
}

fn correct_a_spelled_city() {
  var groups = spelled_city(:with_constant)
  for round in 0..=1000 {
    verify(groups.correct_constant(-1, 1 - round % 2) == [:constant(-1, round % 2)])
  }

  for spelling in 2..=1000 { verify(groups.take_back(:equal(-1, -spelling)).is_empty()) }
}

fn split_off_an_unused_spelling() {
  var groups = spelled_city(:with_unused)
  for _ in 0..1000 {
    verify(groups.take_back(:equal(-1, -1001)) == [[-1, -1001]])
    verify(groups.equate(-1, -1001).is_empty())
  }
}

fn unmatch_under_a_spelled_city() {
  var groups = spelled_city(:undeclared)
  for record in 0..20_000 by 2 {
    verify(groups.take_back(:equal(record, record + 1)) == [[record, record + 1]])
  }

  verify(groups.members(-1).size == 1000)
}

// Matched records move to two new offices in each round, and one more pair stays behind.
pub fn move_offices(records: Int) {
  var groups = Numbered.new()
  for record in 0..records { groups.add(record) }
  for record in 0..records by 2 { groups.equate(record, record + 1) }
  for round in 0..200 {
    for side in 0..2 { groups.add(-1 - 2 * round - side) }
    for record in 2 * round..records {
      groups.correct_field(record, 0, -1 - 2 * round - record % 2)
    }
  }

  verify(groups.group_count() == records / 2 + 200)
}

// Two cities' streets are merged by 2,001 pairs of offices, of which one is matched by its firms.
fn correct_the_cities_of_offices() {
  var groups = Groups<Text, Text, Int>.new()
  for side in ["a", "b"] {
    groups.add("{side} street 0")
    for at in 1..250_000 {
      groups.add("{side} street {at}", fields: [("next", "{side} street {at - 1}")])
    }

    groups.add("{side} city", fields: [("streets", "{side} street 249999")])
    for at in 0..=2000 {
      groups.add("{side} office {at}", fields: [("city", "{side} city")])
      groups.add("{side} firm {at}", fields: [("office", "{side} office {at}")])
    }
  }

  for at in 0..=2000 {
    kind = if at == 1999 { "firm" } else { "office" }
    groups.equate("a {kind} {at}", "b {kind} {at}")
  }

  for at in [0, 2000] + List.filled_by(998, at => at + 1) {
    verify(
      groups.correct_field("b office {at}", "city", "a city")
        == Correction { taken_back: [:link("b office {at}", "city", "b city")] }
    )
  }
}

// The node -1 is matched with a million records that are one group already.
fn take_back_idle_matches(is_added_first: Bool) {
  var groups = Numbered.new()
  if is_added_first { groups.add(-1) }
  for record in 0..size { groups.add(record) }
  if not is_added_first { groups.add(-1) }
  for record in 1..size { groups.equate(0, record) }
  for record in 0..size { groups.equate(record, -1) }
  for record in 1..=10_000 { verify(groups.take_back(:equal(record, -1)).is_empty()) }
  verify(groups.group_count() == 1)
  _ = groups.take_back(:equal(1, -1)) catch NotInForce(_) { return }
  panic("it was taken back twice")
}

fn main() {
  timed("correct a spelled city", correct_a_spelled_city)
  timed("split off an unused spelling", split_off_an_unused_spelling)
  timed("unmatch under a spelled city", unmatch_under_a_spelled_city)
  timed("correct the cities of offices", correct_the_cities_of_offices)
  timed("take back idle matches", () => take_back_idle_matches(is_added_first: false))
  timed(
    "take back idle matches of the first node",
    () => take_back_idle_matches(is_added_first: true),
  )

  // This is under twice the memory that it takes with no pairs left behind.
  timed("move offices", () => move_offices(10_000), memory: 6 << 20, time: 60s)
}
