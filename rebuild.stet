// Takes declarations back for real: a withdrawal that changes the forest and its history.

part of history

// Takes back one declaration, or several links of one node. Returns the leaders of the parts of
// each group that came apart.
pub fn History.take_back(edit self, edit forest: Forest, ids: [Id]) -> List<List<Node>> {
  proved require forest.size() == @ledger.node_count()
  claim (old self).keeps_numbers(old forest, forest)
  claim @ledger.has_lost(old @ledger, ids)

  // Nothing else undoes a join, so this is what keeps ranks from growing with the number of calls.
  claim @causes.has_ranks_up_to(2 * @ledger.node_count() + @ledger.peak_size())

  var dissolved = List<List<Node>>()
  if ids is [id] and @is_idle_pair(forest, id) {
    @ledger.remove_idle(id)
  } else {
    dissolved = @rebuild_without(edit forest, ids)
    @ledger.remove_all(ids)
  }

  @limit_ranks(forest, @rank_limit())
  splits_among(dissolved, forest)
}

// Says whether a declaration is an `equal` that made no join, so that nothing rests on it.
fn History.is_idle_pair(self, forest: Forest, id: Id) -> Bool {
  @ledger.get(id) is :equal(a, b)
    and @causes.between(forest, a, b)?.cause.basis != Basis.of_equal(id)
}

// Makes the groups what they'd be without some declarations, and returns the members that each
// dissolved group had.
fn History.rebuild_without(edit self, edit forest: Forest, ids: [Id]) -> List<List<Node>> {
  proved require forest.size() == @ledger.node_count()
  claim identical(@ledger, old @ledger) and @keeps_numbers(old forest, forest)

  spec start = Start { forest, ledger: @ledger }
  var rebuild = Rebuild {
    forest: replace(edit forest, Forest.new()),
    history: replace(edit self, History.new()),
    start: proof_only(start),
  }

  dissolved = withdraw(edit rebuild, ids)
  forest = take rebuild.forest
  self = take rebuild.history
  dissolved
}

// The joins that reach this limit pay for renumbering, and half of all ranks are always left.
fn History.rank_limit(self) -> Int { min(2 * @causes.node_count() + @ledger.peak_size(), 1 << 31) }

// A join that's made again can rank above one that rested on it before, and so on without end.
fn History.limit_ranks(edit self, forest: Forest, limit: Int) {
  claim identical(@ledger, old @ledger) and @causes.top_rank <= max(limit, @ledger.node_count())

  if @causes.top_rank <= limit { return }
  @causes.renumber()
  @ties.renumber(forest, @ledger, @causes)
}

// Returns the leaders of the parts of each dissolved group that didn't come together again.
fn splits_among(dissolved: [List<Node>], forest: Forest) -> List<List<Node>> {
  var splits = dissolved.map(members => members.filter(node => forest.oldest(node) == node))
  splits.retain(leaders => leaders.size > 1)
  splits.sort_by(leaders => leaders[0])
  splits
}

// A record can't hold what it may edit, so this owns the forest and its history while it works.
type Rebuild {
  forest: Forest,
  history: History,
  dissolved: Set<Node> = Set(),
  start: ProofOnly<Start>,
}
  claim identical(@history.ledger, @start.ledger) and @forest.size() == @start.ledger.node_count()
  claim @history.keeps_numbers(@start.forest, @forest)

spec data Start { forest: Forest, ledger: Ledger }

Rebuild is Stage {
  lists_groups = true

  fn forest(self) -> read Forest { @forest }

  fn history(self) -> read History { @history }

  fn is_dissolved(self, node: Node) -> Bool { @dissolved.has(node) }

  fn root(self, node: Node) -> Node { @forest.root(node) }

  fn weight(self, node: Node) -> Int { @forest.weight(node) }

  // The group's own ties go, and the other ties at its targets are bundled on the way.
  fn scatter(edit self, members: [Node], declared: [Id]) {
    root = @forest.root(members[0])
    for id in declared {
      :link(_, _, target) = @history.ledger.get(id) else continue
      @history.ties.bundle(target, @forest, @history.ledger, @history.causes, dissolving: root)
    }

    for id in declared {
      if @history.ledger.get(id) is :link(_, _, _) { @history.ties.remove(id) }
    }

    for member in members { @history.causes.forget(member) }
    @forest.dissolve(root)
    @dissolved.extend(members)
  }

  fn holds_at(self, tie: Tie, rank: Rank) -> Bool { @history.holds_at(@forest, tie, rank) }

  fn substitute(edit self, doubt: Doubt) -> Tie? {
    (a, b) = @history.ledger.ends(doubt.tie)
    tie = try @history.ties.between(a, b)
    if not @history.holds_at(@forest, tie, doubt.rank) { return none }
    if not @dissolved.has(a) { @history.causes.rebase(doubt.absorbed, tie) }
    tie
  }

  // The ties that are left all come from groups that stayed whole.
  fn use_loose_ties(edit self, members: [Node]) {
    for member in members {
      @history.ties.bundle(member, @forest, @history.ledger, @history.causes)
    }
  }

  fn bundled_tie(self, a: Node, b: Node) -> Tie? { @history.ties.between(a, b) }

  fn rejoin(edit self, tie: Tie, rank: Rank?) {
    (a, b) = @history.ledger.ends(tie)

    // A new join's rank lets any other tie between the same nodes take over, without a rebuild.
    floor = rank else @history.ties.rank_for_all(a, b)
    var steps = List<Step>()
    _ = @forest.equate(a, b, Basis.of_tie(tie), edit steps) catch _ {
      panic("dissolved groups have no constants")
    }

    for step in steps { @history.causes.record(step, floor) }
  }

  fn replay(edit self, id: Id) {
    steps = declare(edit @forest, @history.ledger.get(id), id) catch _ {
      panic("the declarations in force never clash")
    }

    @history.record_steps(steps)
  }
}

// Whether a forest has the nodes that it had, and no field or value but its own and the ledger's.
pub spec fn History.keeps_numbers(self, before: Forest, after: Forest) -> Bool {
  after.size() == before.size() and every field_count: Size {
    every value_count: Size {
      if before.has_numbers_below(field_count, value_count)
          and @ledger.has_numbers_below(field_count, value_count) {
        after.has_numbers_below(field_count, value_count)
      }
    }
  }
}
