import ./declarations { Declaration }
import ./fixture { Fixture }

// Makes declarations about six nodes, with their positions as their ids, and returns the cause of
// the join that put two of the nodes together.
fn cause_between(a: Node, b: Node, declared: [Declaration]) -> Cause? {
  var fixture = Fixture.new(6)
  for declaration in declared { fixture.declare(declaration) }
  fixture.history.causes.between(fixture.groups, a, b)?.cause
}

test "two nodes were put together by the latest join between them" {
  declared: List<Declaration> = [:equal(0, 1), :equal(2, 3), :equal(1, 3), :equal(4, 2)]
  expect cause_between(1, 0, declared)?.basis.kind() == :equal(0)
  expect cause_between(1, 3, declared)?.basis.kind() == :equal(2)
  expect cause_between(3, 4, declared)?.basis.kind() == :equal(3)
  expect cause_between(3, 3, declared) is none
}

test "a join that a field caused rests on two links, and ranks above their owners' join" {
  declared: List<Declaration> = [
    :link(0, 9, 2),
    :link(1, 9, 3),
    :link(2, 9, 4),
    :equal(0, 1),
    :link(3, 9, 5),
  ]
  expect cause_between(0, 1, declared)?.rank == 0
  expect cause_between(2, 3, declared)
    == Cause { basis: Basis.of_tie(Tie { dropped: 1, kept: 0 }), rank: 1, weight: 2 }
  expect cause_between(4, 5, declared)
    == Cause { basis: Basis.of_tie(Tie { dropped: 4, kept: 2 }), rank: 2, weight: 2 }
}
