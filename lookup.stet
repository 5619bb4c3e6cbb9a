// The three ways to look for a declaration in the ledger, either way round.
//
// - `find` is the one to call, unless you need one of the others. It changes nothing, so it may
//   have to go through a long chain each time.
// - `find_and_index` gives the same answer, and indexes a long chain, which takes memory. It's for
//   a search that every call may make.
// - `find_recent` is always quick, but may miss. It's for a shortcut that the caller can do
//   without.

part of ledger

// How many of a chain's newest entries count as recent. Usually that's all of them.
const recent_count = 16

type Glance = found(Id) | missing | unsure

// Returns a declaration's id, if it's in force.
pub fn Ledger.find(self, declaration: Declaration) -> Id? {
  claim (result is not none) == @has(declaration)
  claim if result is some(id) { @at(id) is some(found) and are_alike(found, declaration) }

  if @index.get(declaration.sorted()) is some(id) { return id }
  var at = @newest[chain_of(declaration)]
  while at != no_id {
    invariant at == no_id or @is_in_chain(at, chain_of(declaration))
    invariant every id in 0..@entries.size {
      if @at(id) is some(found) and are_alike(found, declaration) { @comes_by(at, id) }
    }

    if @get(at).sorted() == declaration.sorted() { return at }
    at = @entries[at].older
  }

  none
}

// Returns a declaration's id, if it's in force. No entry of a long chain is searched twice.
pub fn Ledger.find_and_index(edit self, declaration: Declaration) -> Id? {
  proved require has_nodes_below(declaration, @node_count())
  claim if result is not none { @has(declaration) }
  claim identical(self, Ledger { ..old self, index: @index })
  claim never panics
  claim terminates

  match @glance(declaration) {
    :found(id) => id
    :missing => none
    :unsure => {
      @index_chain(declaration)
      @index.get(declaration.sorted())
    }
  }
}

// Returns a declaration's id, if it's among the recent entries of its chain.
pub fn Ledger.find_recent(self, declaration: Declaration) -> Id? {
  if @glance(declaration) is :found(id) { id } else { none }
}

// Reads the recent entries of a declaration's chain, and is unsure if there may be more.
fn Ledger.glance(self, declaration: Declaration) -> Glance {
  claim if result is :found(id) { @at(id) is some(found) and are_alike(found, declaration) }
  claim terminates

  var at = @newest[chain_of(declaration)]
  for _ in 0..recent_count {
    invariant at == no_id or @at(at) is not none

    if at == no_id { return :missing }
    if @get(at).sorted() == declaration.sorted() { return :found(at) }
    at = @entries[at].older
  }

  :unsure
}

// Each entry is only indexed once, so this pays just for those that are new.
fn Ledger.index_chain(edit self, declaration: Declaration) {
  proved require has_nodes_below(declaration, @node_count())
  claim identical(self, Ledger { ..old self, index: @index })
  claim never panics
  claim terminates

  var at = @newest[chain_of(declaration)]
  while at != no_id and @index.put(@get(at).sorted(), at) is none {
    invariant at == no_id or @at(at) is not none
    invariant every indexed, id in @index { @at(id)?.sorted() == indexed }
    decreases if at == no_id { 0 } else { (@turns.of_ids.get(at) else 0) + 1 }

    at = @entries[at].older
  }
}
