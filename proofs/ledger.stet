// The terms that the ledger's claims are written in, and why its chains miss nothing.

part of ledger

pub spec fn Ledger.node_count(self) -> Int { @newest.size / 2 }

// The declaration that has an id, as it was given.
pub spec fn Ledger.at(self, id: Int) -> Declaration? {
  if 0 <= id < @entries.size { @entries[id].declaration } else { none }
}

// Whether a declaration is in force, either way round.
pub spec fn Ledger.has(self, declaration: Declaration) -> Bool {
  any id in 0..@entries.size { @at(id) is some(found) and are_alike(found, declaration) }
}

// Whether a declaration is in force, just as it's written.
pub spec fn Ledger.has_as_given(self, declaration: Declaration) -> Bool {
  any id in 0..@entries.size { @at(id) == declaration }
}

// Whether the declarations in force are those of `before` and this one.
pub spec fn Ledger.has_gained(self, before: Ledger, declaration: Declaration) -> Bool {
  every other: Declaration {
    @has(other) == (before.has(other) or are_alike(other, declaration))
  }
}

// Whether every id but one is as it was.
pub spec fn Ledger.differs_only_at(self, before: Ledger, id: Id) -> Bool {
  @node_count() == before.node_count()
    and every other: Id { other == id or @at(other) == before.at(other) }
}

// Whether these ids are now free, and every other is as it was.
pub spec fn Ledger.has_lost(self, before: Ledger, ids: [Id]) -> Bool {
  @node_count() == before.node_count() and every id: Id {
    @at(id) == if ids.has(id) { none } else { before.at(id) }
  }
}

// Whether an id's declaration says something else about the same constant or field.
pub spec fn Ledger.is_rival_at(self, id: Id, declaration: Declaration) -> Bool {
  @at(id) is some(found) and found != declaration and declarations.share_a_place(declaration, found)
}

// Whether the declarations in force use only these many field names and values.
pub spec fn Ledger.has_numbers_below(self, field_count: Int, value_count: Int) -> Bool {
  every declaration: Declaration {
    if @has(declaration) {
      declarations.has_numbers_below(declaration, field_count, value_count)
    }
  }
}

// Numbers each entry by when it was made.
spec data Turns { of_ids: List<Int>, count: Int }

spec fn Turns.with_newest(self, id: Id) -> Turns {
  of_ids = if id < @of_ids.size { @of_ids.with_item_at(id, @count) } else { @of_ids + [@count] }
  Turns { of_ids, count: @count + 1 }
}

spec fn Ledger.is_in_chain(self, id: Int, chain: Int) -> Bool {
  @at(id) is some(declaration) and chain_of(declaration) == chain
}

// Whether the walk along a chain is at `next`, and has this entry still to come.
spec fn Ledger.comes_by(self, next: Id, id: Int) -> Bool {
  next != no_id
    and (next == id or (@turns.of_ids.get(id) else 0) < (@turns.of_ids.get(next) else 0))
}

// Whether the chains hold only declarations in force, each in its own chain and newest first.
spec fn Ledger.has_sound_chains(self) -> Bool {
  @turns.of_ids.size == @entries.size
    and @turns.count >= 0
    and (every turn in @turns.of_ids { 0 <= turn < @turns.count })
    and @turns.of_ids.all_distinct(turn => turn)
    and (every chain, id in @newest { id == no_id or @is_in_chain(id, chain) })
    and every id, entry in @entries {
      entry.declaration is not some(declaration)
        or entry.older == no_id
        or (@is_in_chain(entry.older, chain_of(declaration))
          and @turns.of_ids[entry.older] < @turns.of_ids[id])
    }
}

// Whether each chain starts with its newest entry, and skips none.
spec fn Ledger.has_whole_chains(self) -> Bool {
  every id, entry in @entries {
    entry.declaration is not some(declaration)
      or (@comes_by(@newest.get(chain_of(declaration)) else no_id, id)
        and every newer in 0..@entries.size {
          newer == id
            or not @is_in_chain(newer, chain_of(declaration))
            or not @comes_by(Id(newer), id)
            or @comes_by(@entries[newer].older, id)
        })
  }
}

// Whether each entry knows what leads to it: the next newer one, or else the start of its chain.
spec fn Ledger.has_ways_back(self) -> Bool {
  every id, entry in @entries {
    entry.declaration is not some(declaration)
      or if entry.newer == no_id {
        @newest.get(chain_of(declaration)) == id
      } else {
        @is_in_chain(entry.newer, chain_of(declaration)) and @entries[entry.newer].older == id
      }
  }
}
