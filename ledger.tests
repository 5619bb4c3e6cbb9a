import ./forest { Field }

type Sample = Int where 0 <= it < 40
type Change = declare(Sample) | take_back(Sample)

// Most of these are in one chain, so that it gets long enough to be indexed.
fn sample(number: Sample) -> Declaration {
  match number {
    0..=3 => :equal(Node(number / 2), Node(number % 2))
    4..=5 => :constant(Node(number % 2), 7)
    else => :link(1, Field(number / 2), Node(number % 2))
  }
}

fn with_two_nodes() -> Ledger {
  var ledger = Ledger.new()
  for _ in 0..2 { ledger.add_node() }
  ledger
}

test "a ledger agrees with a plain list of declarations, oldest first" (changes: List<Change>) {
  var ledger = with_two_nodes(), model = List<Declaration>()
  for change in List.filled_by(20, at => Change.declare(2 * at)) + changes {
    match change {
      :declare(number) => {
        is_repeat = model.any(it => it.sorted() == sample(number).sorted())
        expect (ledger.find_and_index(sample(number)) is not none) == is_repeat
        if not is_repeat {
          ledger.add(sample(number))
          model.push(sample(number))
        }
      }
      :take_back(number) => {
        if ledger.find(sample(number)) is some(id) {
          if number % 2 == 0 { ledger.remove_idle(id) } else { ledger.remove(id) }
        }

        model.retain(it => it.sorted() != sample(number).sorted())
      }
    }

    expect ledger.declared_of([0, 1]).map(id => ledger.get(id)) == model
  }
}

test "making and taking back one declaration uses one entry" {
  var ledger = with_two_nodes()
  for _ in 0..100 { ledger.remove(ledger.add(:equal(0, 1))) }
  expect ledger.entries.size == 1 and ledger.late_ages.size == 1
}

test "any of a chain's entries can be removed together" (is_removed: [Bool; 8]) {
  var ledger = with_two_nodes()
  ids = List<Id>.filled_by(8, field => ledger.add(:link(1, Field(field), 0)))
  ledger.remove_all(ids.filter(id => is_removed[id]))
  expect ledger.declared_of([1]) == ids.filter(id => not is_removed[id])
}
