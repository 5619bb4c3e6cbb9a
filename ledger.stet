// The declarations in force, as they were given, and how old each is.

part lookup, proofs/ledger

import ./basis { Tie }
import ./declarations { Declaration, Link, are_alike, has_nodes_below }
import ./forest { Node }

// A declaration's place in the ledger. Another may get it once this one is taken back.
pub type Id = u32

// Ends a chain of ids. An optional would take twice the room, in every entry.
pub const no_id: Id = 0xffff_ffff

// Older declarations have lower ages.
pub type Age = (Size, Int)

type Entry { declaration: Declaration?, older: Id, newer: Id = no_id }

// There's an entry for every field of every node, so this is laid out to be small, and recording a
// declaration hashes nothing.
pub type Ledger {
  entries: List<Entry> = [],
  // The newest entry of each chain. A node has two, so its constant is never behind its fields.
  newest: List<Id> = [],
  free_ids: List<Id> = [],
  // Entries are in order of age, apart from those that took a free id, whose ages are here.
  late_ages: Map<Id, Age> = Map(),
  reuse_count: Int = 0,
  // The long chains that have been searched (lookup.stet). If an entry is here, so are older ones.
  index: Map<Declaration, Id> = Map(),
  turns: ProofOnly<Turns> = proof_only(Turns { of_ids: [], count: 0 }),
}
  claim @entries.size <= no_id and @newest.size % 2 == 0
  claim every id in 0..@entries.size {
    @at(id) is not some(found) or has_nodes_below(found, @node_count())
  }
  claim @has_sound_chains() and @has_whole_chains() and @has_ways_back()
  claim @free_ids.all_distinct(id => id)
    and every id in @free_ids { id < @entries.size and @at(id) is none }
  claim every declaration, id in @index { @at(id)?.sorted() == declaration }

// Compares all that's stored. Without this, the proof-only field would leave tests with no `==`.
Ledger is Equal {
  fn equals(self, other: Ledger) -> Bool {
    (@entries, @newest, @free_ids, @reuse_count)
        == (other.entries, other.newest, other.free_ids, other.reuse_count)
      and @late_ages == other.late_ages
      and @index == other.index
  }
}

fn chain_of(declaration: Declaration) -> Size {
  match declaration {
    :equal(a, b) => 2 * Int(max(a, b))
    :link(node, _, _) => 2 * Int(node)
    :constant(node, _) => 2 * Int(node) + 1
  }
}

pub fn Ledger.new() -> Ledger { Ledger {} }

pub fn Ledger.add_node(edit self) {
  claim @node_count() == (old self).node_count() + 1 and identical(@entries, old @entries)

  @newest.grow_by(2, no_id)
}

// Returns the most declarations that have been in force at once, since free ids are used first.
pub fn Ledger.peak_size(self) -> Size { @entries.size }

// Returns the id that the next declaration will get.
pub fn Ledger.next_id(self) -> Id {
  if @free_ids.last() is some(id) { return id }
  if @entries.size >= no_id { out_of_room() }
  Id(@entries.size)
}

// Puts a declaration in force, as the newest. It mustn't be in force already.
pub fn Ledger.add(edit self, declaration: Declaration) -> ignorable Id {
  proved require has_nodes_below(declaration, @node_count())
  claim (old self).at(result) is none
    and @at(result) == declaration
    and @differs_only_at(old self, result)
  claim @has_gained(old self, declaration)
  claim never panics except [out_of_room]

  id = @next_id()
  entry = Entry { declaration, older: replace(edit @newest[chain_of(declaration)], id) }
  if entry.older != no_id { @entries[entry.older].newer = id }
  if @free_ids.pop() is none {
    @entries.push(entry)
  } else {
    @entries[id] = entry
    @reuse_count = @reuse_count.checked_add(1) else out_of_room()
    @late_ages[id] = (@entries.size - 1, @reuse_count)
  }

  @turns = proof_only(@turns.with_newest(id))
  id
}

pub fn Ledger.remove_all(edit self, ids: [Id]) {
  claim @has_lost(old self, ids)

  for id in reverse ids { @remove(id) }
}

// Removes a declaration that nothing rests on. No group is rebuilt for it, so finding it was the
// whole cost. If that took a long search, the next one near it won't.
pub fn Ledger.remove_idle(edit self, id: Id) {
  claim @at(id) is none and @differs_only_at(old self, id)

  declaration = @get(id)
  if @glance(declaration) is :unsure { @index_chain(declaration) }
  @remove(id)
}

fn Ledger.remove(edit self, id: Id) {
  claim @at(id) is none and @differs_only_at(old self, id)

  declaration = @get(id)
  (older, newer) = (@entries[id].older, @entries[id].newer)
  prove every other in 0..@entries.size {
    other == newer or @at(other) is none or @entries[other].older != id
  }

  if newer == no_id {
    @newest[chain_of(declaration)] = older
  } else {
    @entries[newer].older = older
  }

  if older != no_id { @entries[older].newer = newer }
  @entries[id] = Entry { declaration: none, older: no_id }
  @free_ids.push(id)
  @index.swap_remove(declaration.sorted())
}

pub fn Ledger.get(self, id: Id) -> Declaration {
  @entries[id].declaration else panic("nothing keeps the id of what was taken back")
}

// Returns one of a tie's two links.
pub fn Ledger.link(self, id: Id) -> Link { @get(id).as_link() else panic("a tie is made of links") }

// Returns the two nodes that a tie makes the same.
pub fn Ledger.ends(self, tie: Tie) -> (Node, Node) {
  (@link(tie.dropped).target, @link(tie.kept).target)
}

// Returns the two nodes that have to be in one group for a tie to hold.
pub fn Ledger.owners(self, tie: Tie) -> (Node, Node) {
  (@link(tie.dropped).owner, @link(tie.kept).owner)
}

pub fn Ledger.age(self, id: Id) -> Age { @late_ages.get(id) else (Int(id), 0) }

// Returns what a correction has to take back, oldest first. This goes through the whole chain.
pub fn Ledger.rivals(self, declaration: Declaration) -> List<Id> {
  claim every id: Id { result.has(id) == @is_rival_at(id, declaration) }

  var ids = List<Id>(), at = @newest[chain_of(declaration)]
  while at != no_id {
    invariant at == no_id or @is_in_chain(at, chain_of(declaration))
    invariant every id: Id {
      if @is_rival_at(id, declaration) { ids.has(id) or @comes_by(at, id) }
    }

    if @get(at).is_rival_of(declaration) { ids.push(at) }
    at = @entries[at].older
  }

  ids.reverse()
  ids
}

// Returns the declarations that are kept with some nodes, oldest first. For the members of a group,
// those are all of the group's.
pub fn Ledger.declared_of(self, nodes: [Node]) -> List<Id> {
  var ids = List<Id>()
  for node in nodes {
    for chain in 2 * Int(node)..2 * Int(node) + 2 {
      var at = @newest[chain]
      while at != no_id {
        ids.push(at)
        at = @entries[at].older
      }
    }
  }

  ids.sort_by(id => @age(id))
  ids
}

pub fn out_of_room() -> never {
  panic("there's only room for about four billion declarations")
}
