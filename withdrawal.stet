// Takes declarations back, by dissolving just the groups that have a join which rested on them.
//
// The joins in doubt are settled lowest rank first, and each may only rest on lower ones, so a loop
// can't hold itself together. That can lose merges which still follow by a longer way. Those come
// back at the end, when the dissolved groups get their ties and their fields again.

part of history

type Withdrawal {
  ids: Set<Id>,
  // The members that each dissolved group had, oldest first, and all of those together.
  groups: List<List<Node>> = [],
  members: Set<Node> = Set(),
  // Their links and constants. Until these are put back, joining them causes nothing further.
  set_aside: List<Id> = [],
  doubts: Heap<Doubt> = Heap(),
}

// Takes back one declaration, or several links of one node. Returns the leaders of the parts of
// each group that came apart.
pub fn History.take_back(edit self, edit forest: Forest, ids: [Id]) -> List<List<Node>> {
  proved require forest.size() == @ledger.node_count()
  claim (old self).keeps_numbers(old forest, forest)
  claim @ledger.has_lost(old @ledger, ids)

  // Nothing else undoes a join, so this is what keeps ranks from growing with the number of calls.
  claim @causes.has_ranks_up_to(2 * @ledger.node_count() + @ledger.peak_size())

  var dissolved = List<List<Node>>()
  if ids is [id] and @is_idle_pair(forest, id) {
    @ledger.remove_idle(id)
  } else {
    dissolved = @rebuild_without(edit forest, ids)
    @ledger.remove_all(ids)
  }

  @limit_ranks(forest, @rank_limit())
  splits_among(dissolved, forest)
}

// Makes the groups what they'd be without some declarations, and returns the members that each
// dissolved group had.
fn History.rebuild_without(edit self, edit forest: Forest, ids: [Id]) -> List<List<Node>> {
  proved require forest.size() == @ledger.node_count()
  claim identical(@ledger, old @ledger) and @keeps_numbers(old forest, forest)

  work = @take_apart(edit forest, ids)

  // The ties that are left all come from groups that stayed whole.
  for node in work.members { @ties.bundle(node, forest, @ledger, @causes) }
  for members in work.groups { @reunite(edit forest, members) }

  for kept in work.set_aside { @replay(edit forest, kept) }
  work.groups
}

// The joins that reach this limit pay for renumbering, and half of all ranks are always left.
fn History.rank_limit(self) -> Int { min(2 * @causes.node_count() + @ledger.peak_size(), 1 << 31) }

// Returns the leaders of the parts of each dissolved group that didn't come together again.
fn splits_among(dissolved: [List<Node>], forest: Forest) -> List<List<Node>> {
  var splits = dissolved.map(members => members.filter(node => forest.oldest(node) == node))
  splits.retain(leaders => leaders.size > 1)
  splits.sort_by(leaders => leaders[0])
  splits
}

// Dissolves the declarations' group, and then each group with a join that no longer holds.
fn History.take_apart(edit self, edit forest: Forest, ids: [Id]) -> Withdrawal {
  proved require forest.size() == @ledger.node_count()
  claim identical(@ledger, old @ledger) and @keeps_numbers(old forest, forest)

  var work = Withdrawal { ids: Set.of(ids) }
  if ids.first() is some(id) { @dissolve(edit forest, edit work, @ledger.get(id).subject()) }

  while work.doubts.pop(ranks_lower) is some(doubt) { @settle(edit forest, edit work, doubt) }
  work
}

// A join that's made again can rank above one that rested on it before, and so on without end.
fn History.limit_ranks(edit self, forest: Forest, limit: Int) {
  claim identical(@ledger, old @ledger) and @causes.top_rank <= max(limit, @ledger.node_count())

  if @causes.top_rank <= limit { return }
  @causes.renumber()
  @ties.renumber(forest, @ledger, @causes)
}

// Says whether a declaration is an `equal` that made no join, so that nothing rests on it.
fn History.is_idle_pair(self, forest: Forest, id: Id) -> Bool {
  @ledger.get(id) is :equal(a, b)
    and @causes.between(forest, a, b)?.cause.basis != Basis.of_equal(id)
}

// Breaks up a node's group, joins what was declared equal again, and puts in doubt the group's
// other joins and those that rest on its links.
fn History.dissolve(edit self, edit forest: Forest, edit work: Withdrawal, node: Node) {
  proved require forest.size() == @ledger.node_count() and node < forest.size()
  claim identical(@ledger, old @ledger) and @keeps_numbers(old forest, forest)

  members = forest.members(node)
  declared = @ledger.declared_of(members)
  links = declared.filter_map(id => (id, (try @ledger.get(id).as_link()).target))
  for (_, target) in links {
    @ties.bundle(target, forest, @ledger, @causes, dissolving: node)
  }

  for (link, _) in links { @ties.remove(link) }

  for member in members {
    if @causes.join_of(forest, member) is some(join) and Doubt.of(join) is some(doubt) {
      work.doubts.push(doubt, ranks_lower)
    }

    @causes.forget(member)
  }

  forest.dissolve(node)

  for (link, target) in links { @causes.doubt(forest, link, target, edit work.doubts) }

  for id in declared {
    if work.ids.has(id) { continue }
    if @ledger.get(id) is :equal(_, _) { @replay(edit forest, id) } else { work.set_aside.push(id) }
  }

  work.members.extend(members)
  work.groups.push(members)
}

// Keeps a join if its own tie still holds, or another between the same nodes does.
fn History.settle(edit self, edit forest: Forest, edit work: Withdrawal, doubt: Doubt) {
  proved require forest.size() == @ledger.node_count()
  claim identical(@ledger, old @ledger) and @keeps_numbers(old forest, forest)

  (own, rank) = (doubt.tie, doubt.rank)
  (a, b) = @ledger.ends(own)
  held: Tie? = if not own.has_any(work.ids) and @holds_at(forest, own, rank) {
    own
  } else if @ties.between(a, b) is some(other) and @holds_at(forest, other, rank) {
    other
  } else {
    none
  }

  is_dissolved = work.members.has(a)
  if held is some(tie) {
    if is_dissolved { @rejoin(edit forest, tie, rank) } else { @causes.rebase(doubt.absorbed, tie) }
  } else if not is_dissolved {
    @dissolve(edit forest, edit work, a)
  }
}

// Says whether a join of this rank could rest on a tie.
pub fn History.holds_at(self, forest: Forest, tie: Tie, rank: Rank) -> Bool {
  (a, b) = @ledger.owners(tie)
  forest.same(a, b) and @causes.least_rank(forest, a, b) <= rank
}

// Joins the parts of a dissolved group that ties still hold together.
fn History.reunite(edit self, edit forest: Forest, members: [Node]) {
  proved require forest.size() == @ledger.node_count()
  claim identical(@ledger, old @ledger) and @keeps_numbers(old forest, forest)

  while forest.weight(members[0]) < members.size {
    crossings =
      @ties.neighbors.crossings(members, node => forest.root(node), (a, b) => @ties.between(a, b))
    if crossings.is_empty() { return }

    // With this rank, any other tie between the same nodes can take over, without another rebuild.
    for tie in crossings {
      (a, b) = @ledger.ends(tie)
      @rejoin(edit forest, tie, @ties.rank_for_all(a, b))
    }
  }
}

// Joins the ends of a tie that holds at this rank.
fn History.rejoin(edit self, edit forest: Forest, tie: Tie, rank: Rank) {
  proved require forest.size() == @ledger.node_count()
  claim identical(@ledger, old @ledger) and @keeps_numbers(old forest, forest)

  (a, b) = @ledger.ends(tie)
  var steps = List<Step>()
  _ = forest.equate(a, b, Basis.of_tie(tie), edit steps) catch _ {
    panic("dissolved groups have no constants")
  }

  for step in steps { @causes.record(step, floor: rank) }
}

fn History.replay(edit self, edit forest: Forest, id: Id) {
  proved require forest.size() == @ledger.node_count()
  claim identical(@ledger, old @ledger) and @keeps_numbers(old forest, forest)

  steps = declare(edit forest, @ledger.get(id), id) catch _ {
    panic("the declarations in force never clash")
  }

  @record_steps(steps)
}

// Whether a forest has the nodes that it had, and no field or value but its own and the ledger's.
pub spec fn History.keeps_numbers(self, before: Forest, after: Forest) -> Bool {
  after.size() == before.size() and every field_count: Size {
    every value_count: Size {
      if before.has_numbers_below(field_count, value_count)
          and @ledger.has_numbers_below(field_count, value_count) {
        after.has_numbers_below(field_count, value_count)
      }
    }
  }
}
