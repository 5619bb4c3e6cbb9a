// The containers and helpers that several of the cost scripts use.
import congruence { Answer, Declaration }
import ./limits { Numbered }

pub const size = 1_000_000

// Adds the nodes first..first + length, each of which points at the one before.
pub fn add_chain(edit groups: Numbered, first: Int, length: Int, constant: Int?) {
  groups.add(first, constant)
  for node in first + 1..first + length { groups.add(node, fields: [(0, node - 1)]) }
}

// A million records are matched in pairs. Record n has the office `size + n`, which has its pair's
// number as its constant. With cities, that's in -1 or -2 in the first half, and else in -3 or -4.
pub fn matched_records(has_cities: Bool) -> Numbered {
  var groups = Numbered.new()
  for city in 1..=4 { groups.add(-city) }
  for record in 0..size {
    groups.add(size + record, record / 2)
    if has_cities {
      groups.link(size + record, 1, -1 - record % 2 - 2 * (2 * record / size))
    }

    groups.add(record, fields: [(0, size + record)])
  }

  for record in 0..size by 2 { groups.equate(record, record + 1) }
  groups
}

pub fn declare(edit groups: Numbered, declaration: Declaration<Int, Int, Int>) {
  match declaration {
    :equal(a, b) => groups.equate(a, b)
    :link(key, field, target) => groups.link(key, field, target)
    :constant(key, value) => groups.set_constant(key, value)
  }
}

// Returns the number of reasons why a declaration follows, or minus that of why it's refused.
pub fn reason_count(answer: Answer<Int, Int, Int>) -> Int {
  match answer {
    :follows(reasons) => reasons.size
    :refused(reasons) => -reasons.size
    :neither => 0
  }
}
