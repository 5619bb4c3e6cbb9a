// What a join can rest on. DESIGN.md explains these words.

import ./ledger { Id }

// Two links of one field from one group. The group's table of fields holds only `kept`.
pub data Tie { dropped: Id, kept: Id }

pub fn Tie.has(self, link: Id) -> Bool { @dropped == link or @kept == link }

pub fn Tie.has_any(self, links: Set<Id>) -> Bool { links.has(@dropped) or links.has(@kept) }

// A proposal is what a trial was asked to try. It isn't in force, so it has no id.
pub type Kind = equal(Id) | tie(Tie) | proposal

// A Kind, packed into two thirds of the room, since every node has one. Only this module knows how.
pub type Basis { first: Id, second: Id }

// The ledger runs out of room before it gives out this id.
const unused_id = Id.max_value()

pub fn Basis.of_equal(id: Id) -> Basis { Basis { first: id, second: id } }

pub fn Basis.of_tie(tie: Tie) -> Basis { Basis { first: tie.dropped, second: tie.kept } }

pub fn Basis.of_proposal() -> Basis { Basis { first: unused_id, second: unused_id } }

pub fn Basis.kind(self) -> Kind {
  if @tie() is some(tie) { return :tie(tie) }
  if @first == unused_id { :proposal } else { :equal(@first) }
}

pub fn Basis.tie(self) -> Tie? {
  if @first == @second { none } else { Tie { dropped: @first, kept: @second } }
}
