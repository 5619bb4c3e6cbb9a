// The containers and helpers that several of the cost scripts use.
import congruence { Answer, Declaration }
import ./limits { Numbered }

pub const size = 1_000_000

// Some shapes need a million fields, so fields are numbers. These are the ones that mean something.
pub const next_field = 0
pub const office_field = 1
pub const city_field = 2
pub const region_field = 3

// Adds the nodes first..first + length, each of which points at the one before.
pub fn add_chain(edit groups: Numbered, first: Int, length: Int, constant: Int?) {
  groups.add(first, constant)
  for node in first + 1..first + length { groups.add(node, fields: [(next_field, node - 1)]) }
}

// Two loops of half a million nodes, which start at 0 and `size / 2`. Their lengths have no common
// factor, so matching those two puts every node in one group.
pub fn two_loops() -> Numbered {
  half = size / 2
  var groups = Numbered.new()
  add_chain(edit groups, 0, half, none)
  add_chain(edit groups, half, half + 1, none)
  groups.link(0, next_field, half - 1)
  groups.link(half, next_field, size)
  groups
}

// Each of two cities has two spellings: one for the even records, and one for the odd.
pub const leeds = [-1, -2]
pub const york = [-3, -4]

pub fn office_of(record: Int) -> Int { size + record }

// A million records are matched in pairs, and each has an office, whose constant is the pair's
// number. With cities, the first half of the offices are in Leeds, and the rest are in York.
pub fn matched_records(has_cities: Bool) -> Numbered {
  var groups = Numbered.new()
  for city in [leeds, york] {
    for spelling in city { groups.add(spelling) }
  }

  for record in 0..size {
    groups.add(office_of(record), record / 2)
    if has_cities {
      city = if record < size / 2 { leeds } else { york }
      groups.link(office_of(record), city_field, city[record % 2])
    }

    groups.add(record, fields: [(office_field, office_of(record))])
  }

  for record in 0..size by 2 { groups.equate(record, record + 1) }
  groups
}

pub fn declare(edit groups: Numbered, declaration: Declaration<Int, Int, Int>) {
  match declaration {
    :equal(a, b) => groups.equate(a, b)
    :link(key, field, target) => groups.link(key, field, target)
    :constant(key, value) => groups.set_constant(key, value)
  }
}

// An answer from `why`, with just the number of its reasons.
pub type Counted = follows(Size) | refused(Size) | neither

pub fn count_reasons(answer: Answer<Int, Int, Int>) -> Counted {
  match answer {
    :follows(reasons) => :follows(reasons.size)
    :refused(reasons) => :refused(reasons.size)
    :neither => :neither
  }
}
