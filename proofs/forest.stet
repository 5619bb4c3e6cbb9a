// The definitions and lemmas that only the forest's own proofs use.

part of forest

spec fn Forest.are_roots(self, a: Node, b: Node) -> Bool {
  a != b and a < @roots.size and b < @roots.size and @roots[a] == a and @roots[b] == b
}

// Whether `after` is the forest as the join left it, in every respect that undoing it relies on.
spec fn Undo.led_to(self, after: Forest) -> Bool {
  before = @before
  before.are_roots(@kept, @absorbed)
    and after.roots.size == before.roots.size
    and after.group_count == before.group_count - 1
    and after.parents == before.parents.with_item_at(@absorbed, @kept)
    and after.next_members
      == before.next_members
        .with_item_at(@kept, before.next_members[@absorbed])
        .with_item_at(@absorbed, before.next_members[@kept])
    and (every node, group in before.groups {
      node == @kept or node == @absorbed or after.groups[node].matches(group)
    })
    and @restores(before.groups[@kept], before.groups[@absorbed], after.groups[@kept])
}

spec fn Undo.restores(self, kept: Group, absorbed: Group, now: Group) -> Bool {
  (wide, narrow) = if @wider == @absorbed { (absorbed, kept) } else { (kept, absorbed) }
  (@wider == @kept or @wider == @absorbed)
    and identical(@absorbed_group, Group { ..absorbed, targets: narrow.targets })
    and now.weight == kept.weight + absorbed.weight
    and @oldest == kept.oldest
    and @constant == kept.constant
    and @field_count == wide.targets.size
    and wide.targets.entry_list().is_prefix_of(now.targets.entry_list())
}

// Whether the joins that these undo, one after another, turned `start` into `end`.
spec fn were_made(start: Forest, undos: [Undo], end: Forest) -> Bool {
  last = undos.last() else return end.matches(start)
  last.led_to(end) and were_made(start, undos[..undos.size - 1], last.before)
}

proof fn were_made_if_matching(start: Forest, undos: [Undo], end: Forest, other_end: Forest) {
  require were_made(start, undos, end) and other_end.matches(end)

  claim were_made(start, undos, other_end)
}

// How many nodes have this root.
spec fn size_of_group(roots: [Node], root: Node) -> Int {
  claim 0 <= result <= roots.size

  last = roots.last() else return 0
  size_of_group(roots[..roots.size - 1], root) + if last == root { 1 } else { 0 }
}

proof fn only_roots_have_members(roots: [Node], node: Node) {
  claim roots.has(node) or size_of_group(roots, node) == 0

  if not roots.is_empty() { only_roots_have_members(roots[..roots.size - 1], node) }
}

proof fn adding_keeps_sizes(roots: [Node], node: Node) {
  require not roots.has(node)

  claim every root: Node {
    size_of_group(roots + [node], root) == if root == node { 1 } else { size_of_group(roots, root) }
  }

  if not roots.is_empty() { adding_keeps_sizes(roots[..roots.size - 1], node) }
}

proof fn sizes_add_up(before: [Node], after: [Node], kept: Node, absorbed: Node) {
  require kept != absorbed and after.size == before.size
  require every node, root in before {
    after[node] == if root == absorbed { kept } else { root }
  }

  claim every root: Node {
    root == absorbed
      or size_of_group(after, root)
        == size_of_group(before, root)
          + if root == kept { size_of_group(before, absorbed) } else { 0 }
  }

  if not before.is_empty() {
    sizes_add_up(before[..before.size - 1], after[..after.size - 1], kept, absorbed)
  }
}

spec fn Group.is_bare(self, node: Int) -> Bool {
  @weight == 1 and @oldest == node and @constant is none and @targets.is_empty()
}

// The roots once a node's group has been dissolved.
spec fn Forest.scattered_roots(self, node: Node) -> [Node] {
  claim result.size == @size()
  claim every other, root in @roots {
    result[other] == if @unites(other, node) { other } else { root }
  }

  range_list(0, @size())
    .map(other => if @unites(other, node) { Node.of(other) else 0 } else { @roots[other] })
}

proof fn scattering_keeps_sizes(before: [Node], after: [Node], dissolved: Node) {
  require after.size == before.size
  require every node, root in before {
    after[node] == if root == dissolved { node } else { root }
  }

  claim every root: Node {
    size_of_group(after, root)
      == (if root == dissolved { 0 } else { size_of_group(before, root) })
        + if before.get(root) == dissolved { 1 } else { 0 }
  }

  if not before.is_empty() {
    scattering_keeps_sizes(before[..before.size - 1], after[..after.size - 1], dissolved)
  }
}

spec fn root_count(parents: [Node]) -> Int {
  last = parents.last() else return 0
  root_count(parents[..parents.size - 1]) + if last == parents.size - 1 { 1 } else { 0 }
}

proof fn one_root_fewer(parents: [Node], kept: Node, absorbed: Node) {
  require absorbed < parents.size and parents[absorbed] == absorbed and kept != absorbed

  claim root_count(parents.with_item_at(absorbed, kept)) == root_count(parents) - 1

  if absorbed < parents.size - 1 { one_root_fewer(parents[..parents.size - 1], kept, absorbed) }
}

proof fn one_root_more(parents: [Node], node: Node) {
  require node < parents.size

  claim root_count(parents.with_item_at(node, node))
    == root_count(parents) + if parents[node] == node { 0 } else { 1 }

  if node < parents.size - 1 { one_root_more(parents[..parents.size - 1], node) }
}

proof fn roots_are_counted(parents: [Node], count: Int) {
  require 0 <= count <= parents.size

  claim root_count(parents[..count])
    == range_list(0, count).count(node => parents.get(node) == node)
}

// Each group has one root and one oldest member, so there are as many of each.
pub proof fn every_group_is_counted(forest: Forest) {
  claim forest.group_count == forest.groups_among(forest.size())

  spec nodes = range_list(0, forest.size())
  spec roots = nodes.filter(node => forest.parents.get(node) == node)
  spec oldests = nodes.filter(node => forest.is_oldest_of(node, node))
  roots_are_counted(forest.parents, forest.size())
  prove roots.all_distinct(node => node) and oldests.all_distinct(node => node)
  prove every node in oldests { roots.has(forest.roots[node]) } by {
    prove nodes[forest.roots[node]] == forest.roots[node]
  }

  prove every root in roots { oldests.has(forest.groups[root].oldest) } by {
    prove forest.roots[root] == root
    spec oldest = forest.groups[root].oldest
    prove nodes[oldest] == oldest and forest.is_oldest_of(oldest, oldest)
  }

  pigeonhole(oldests, node => Int(forest.roots.get(node) else 0), roots)
  pigeonhole(roots, root => Int(forest.groups.get(root)?.oldest else 0), oldests)
}

// Whether the pairs are the two targets of each field that's in both tables.
spec fn are_shared_fields(
  pairs: [Pair],
  lefts: Map<Field, Target>,
  rights: Map<Field, Target>,
) -> Bool {
  (every pair in pairs { pair.is_shared_by(lefts, rights) }) and every field: Field {
    if lefts.has(field) and rights.has(field) { has_field(pairs, field) }
  }
}

spec fn Pair.is_shared_by(self, lefts: Map<Field, Target>, rights: Map<Field, Target>) -> Bool {
  @field is some(field) and lefts.get(field)?.node == @left and rights.get(field)?.node == @right
}

spec fn Step.comes_from(
  self,
  lefts: Map<Field, Target>,
  rights: Map<Field, Target>,
  meeting: Meeting,
) -> Bool {
  dropping = if meeting.is_left_wider { rights } else { lefts }
  @source == meeting.source
    and @joined is none
    and any _, target in dropping { target.node == @left }
}

// Whether the nodes by which steps are recorded all exist.
pub spec fn are_within(steps: [Step], size: Int) -> Bool {
  every step in steps { step.is_within(size) }
}

pub spec fn Step.is_within(self, size: Int) -> Bool {
  @left < size
    and (@source is not some(source) or source < size)
    and (@joined is not some(joined) or (joined.kept < size and joined.absorbed < size))
}

spec fn has_field(pairs: [Pair], field: Field) -> Bool {
  any pair in pairs { pair.field == field }
}

// Whether the pairs name only nodes and fields that exist.
spec fn Forest.covers_all(self, pairs: [Pair]) -> Bool {
  every pair in pairs {
    pair.left < @size()
      and pair.right < @size()
      and (pair.field is not some(field) or @covers(field))
  }
}

proof fn shared_fields_are_covered(
  start: Forest,
  now: Forest,
  left: Node,
  right: Node,
  planned: [Pair],
  pending: [Pair],
) {
  require now.are_roots(left, right)
    and now.size() == start.size()
    and now.has_numbers_of(start, none)
  require start.covers_all(planned) and planned.is_prefix_of(pending)
  require are_shared_fields(
    pending[planned.size..],
    now.groups[left].targets,
    now.groups[right].targets,
  )

  claim start.covers_all(pending)

  prove every field: Field { now.target_of(left, field) is none or start.covers(field) }
}

// Whether this is `before` with one group absorbed by another.
spec fn Forest.is_merged_from(self, before: Forest, kept: Node, absorbed: Node) -> Bool {
  before.are_roots(kept, absorbed)
    and @size() == before.size()
    and (every node, root in before.roots {
      @roots[node] == if root == absorbed { kept } else { root }
    })
    and (every node, group in before.groups {
      node == kept or node == absorbed or identical(@groups[node], group)
    })
    and @groups[kept].constant
      == (before.groups[kept].constant else before.groups[absorbed].constant)
    and is_union_of(
      @groups[kept].targets,
      before.groups[kept].targets,
      before.groups[absorbed].targets,
    )
}

// Whether a table has the fields of two others, each with its target from one of them.
spec fn is_union_of(
  both: Map<Field, Target>,
  one: Map<Field, Target>,
  other: Map<Field, Target>,
) -> Bool {
  every field: Field {
    both.get(field) == (one.get(field) else other.get(field))
      or both.get(field) == (other.get(field) else one.get(field))
  }
}

// Merging two groups says that they're the same, except for the pairs of targets that it leaves.
proof fn merging_keeps_shape(
  world: Forest,
  before: Forest,
  after: Forest,
  left: Node,
  right: Node,
  pairs: [Pair],
) {
  require after.is_merged_from(before, left, right) or after.is_merged_from(before, right, left)
  require are_shared_fields(pairs, before.groups[left].targets, before.groups[right].targets)

  claim (world.has_shape_of(before) and world.unites(left, right))
    == (world.has_shape_of(after) and world.unites_all(pairs))

  prove world.has_groups_of(after) == (world.has_groups_of(before) and world.unites(left, right))

  if world.has_groups_of(after) {
    if world.has_fields_of(before) {
      prove world.has_fields_of(after)
      prove world.unites_all(pairs)
    }

    if world.has_fields_of(after) and world.unites_all(pairs) { prove world.has_fields_of(before) }
  }
}

proof fn merging_keeps_constants(
  world: Forest,
  before: Forest,
  after: Forest,
  left: Node,
  right: Node,
) {
  require after.is_merged_from(before, left, right) or after.is_merged_from(before, right, left)
  require before.value_of(left) is none
    or before.value_of(right) is none
    or before.value_of(left) == before.value_of(right)

  claim if world.has_groups_of(after) {
    world.has_groups_of(before) and world.has_constants_of(after) == world.has_constants_of(before)
  }
}

proof fn merging_keeps_numbers(start: Forest, before: Forest, after: Forest, a: Node, b: Node) {
  require after.is_merged_from(before, a, b) or after.is_merged_from(before, b, a)
  require before.has_numbers_of(start, none)

  claim after.has_numbers_of(start, none)

  prove every node in 0..after.size() {
    every field: Field {
      after.target_of(node, field) == before.target_of(node, field)
        or after.target_of(node, field) == before.target_of(a, field)
        or after.target_of(node, field) == before.target_of(b, field)
    }
  }
}

proof fn merging_is_listed(
  start: Forest,
  before: Forest,
  after: Forest,
  declared: Pair?,
  merges: [Pair],
  pair: Pair,
) {
  require pair.left < before.size() and pair.right < before.size()

  spec left = before.roots[pair.left]
  spec right = before.roots[pair.right]

  require after.is_merged_from(before, left, right) or after.is_merged_from(before, right, left)
  require after.group_count == before.group_count - 1 and start.size() == before.size()
  require if merges.is_empty() and identical(before, start) and declared == pair.unlisted() {
    true
  } else {
    pair.field is not none and before.lists_merges(start, declared, merges)
  }

  claim after.lists_merges(
    start,
    declared,
    if pair.field is none { merges } else { merges + [pair] },
  )
}

proof fn leads_within_groups(
  world: Forest,
  start: Int,
  other_start: Int,
  path: [Field],
  end: Int,
  other_end: Int,
) {
  require world.leads(start, path, end)
    and world.unites(start, other_start)
    and world.unites(end, other_end)

  claim world.leads(other_start, path, other_end)

  if path.first() is some(field) and world.target_of(start, field) is some(target) {
    leads_within_groups(world, target, target, path[1..], end, other_end)
  }
}

// What one call of `propagate` was asked to do.
spec data Goal { start: Forest, declared: Pair, origin: Node }

// Whether a world meets the declaration, if constants are ignored.
spec fn Goal.is_met_by(self, world: Forest) -> Bool {
  world.has_shape_of(@start) and world.unites(@declared.left, @declared.right)
}

// The invariant of `propagate`.
spec fn Goal.is_on_track(self, now: Forest, agenda: Agenda) -> Bool {
  now.size() == @start.size()
    and @is_in_order(agenda)
    and agenda.is_a_queue()
    and @is_listed(now, agenda)
    and @keeps_shape(now, agenda)
    and @keeps_constants(now)
    and now.has_numbers_of(@start, none)
    and @is_explained(agenda)
}

spec fn Goal.is_in_order(self, agenda: Agenda) -> Bool {
  agenda.next <= agenda.pending.size
    and agenda.pending.first() == @declared
    and (every at in 1..agenda.pending.size { agenda.pending[at].field is not none })
    and (every pair in agenda.pending { pair.has_cause_below(agenda.merges.size) })
    and causes_come_first(agenda.merges)
}

// Whether the merges, and then the pairs that are left, are nearest first.
spec fn Agenda.is_a_queue(self) -> Bool {
  opaque
  are_nearest_first(@merges) and are_nearest_first(@pending) and every merge in @merges {
    every at in @next..@pending.size { merge.turn() <= @pending[at].turn() }
  }
}

spec fn Goal.is_listed(self, now: Forest, agenda: Agenda) -> Bool {
  if agenda.next == 0 {
    agenda.merges.is_empty() and identical(now, @start)
  } else {
    now.lists_merges(@start, @declared.unlisted(), agenda.merges)
  }
}

// The forest and the pairs that are left say just what the start and the declaration did.
spec fn Goal.keeps_shape(self, now: Forest, agenda: Agenda) -> Bool {
  agenda.next <= agenda.pending.size and every world: Forest {
    @is_met_by(world)
      == (world.has_shape_of(now) and world.unites_all(agenda.pending[agenda.next..]))
  }
}

spec fn Goal.keeps_constants(self, now: Forest) -> Bool {
  (every world: Forest {
    if world.has_groups_of(now) {
      world.has_constants_of(now) == world.has_constants_of(@start)
    }
  })
    and every root in now.roots {
      now.groups[root].constant is not some(constant)
        or @start.value_of(constant.holder) == constant.value
    }
}

spec fn Goal.is_explained(self, agenda: Agenda) -> Bool {
  every world: Forest {
    if @is_met_by(world) {
      world.explains_all(agenda.pending, @origin, agenda.merges)
        and world.explains_all(agenda.merges, @origin, agenda.merges)
    }
  }
}

proof fn clash_is_forced(goal: Goal, now: Forest, agenda: Agenda, clash: Clash) {
  require goal.is_on_track(now, agenda) and agenda.next < agenda.pending.size

  spec pair = agenda.pending[agenda.next]

  require pair.left < now.size() and now.groups[now.roots[pair.left]].constant == clash.left
  require pair.right < now.size() and now.groups[now.roots[pair.right]].constant == clash.right
  require clash.left.value != clash.right.value
  require every world: Forest {
    if world.explains(pair, goal.origin, agenda.merges)
        and world.explains_all(agenda.merges, goal.origin, agenda.merges) {
      world.leads(goal.origin, clash.path, pair.left)
    }
  }

  claim goal.start.has_both(clash)
  claim every world: Forest {
    if goal.is_met_by(world) {
      world.leads_to_both(goal.origin, clash) and not world.has_constants_of(goal.start)
    }
  } by {
    prove world.unites(pair.left, clash.left.holder)
      and world.unites(clash.left.holder, clash.right.holder)
    leads_within_groups(world, goal.origin, goal.origin, clash.path, pair.left, clash.left.holder)
  }
}

proof fn merging_stays_on_track(
  goal: Goal,
  before: Forest,
  after: Forest,
  planned: Agenda,
  agenda: Agenda,
) {
  require goal.is_on_track(before, planned) and planned.next < planned.pending.size

  spec pair = planned.pending[planned.next]

  require pair.left < before.size() and pair.right < before.size()

  spec left = before.roots[pair.left]
  spec right = before.roots[pair.right]

  require before.value_of(left) is none
    or before.value_of(right) is none
    or before.value_of(left) == before.value_of(right)
  require after.is_merged_from(before, left, right) or after.is_merged_from(before, right, left)
  require after.group_count == before.group_count - 1
  require agenda.next == planned.next + 1 and planned.pending.is_prefix_of(agenda.pending)
  require agenda.merges == if pair.field is none { planned.merges } else { planned.merges + [pair] }

  spec added = agenda.pending[planned.pending.size..]

  require are_shared_fields(added, before.groups[left].targets, before.groups[right].targets)
  require every later in added {
    if pair.field is none { later.cause is none } else { later.cause == planned.merges.size }
  }

  claim goal.is_on_track(after, agenda)

  prove goal.is_in_order(agenda)
  prove agenda.is_a_queue()
  merging_keeps_numbers(goal.start, before, after, left, right)
  merging_is_listed(goal.start, before, after, goal.declared.unlisted(), planned.merges, pair)
  prove every world: Forest {
    goal.is_met_by(world)
      == (world.has_shape_of(after) and world.unites_all(agenda.pending[agenda.next..]))
  } by {
    merging_keeps_shape(world, before, after, left, right, added)
  }

  prove every world: Forest {
    if world.has_groups_of(after) {
      world.has_constants_of(after) == world.has_constants_of(goal.start)
    }
  } by {
    merging_keeps_constants(world, before, after, left, right)
  }

  prove every world: Forest {
    if goal.is_met_by(world) {
      world.explains_all(agenda.pending, goal.origin, agenda.merges)
        and world.explains_all(agenda.merges, goal.origin, agenda.merges)
    }
  } by {
    prove world.has_shape_of(before) and world.unites(left, pair.left)
    prove world.unites(left, right)
    prove world.explains_all(planned.pending, goal.origin, agenda.merges)
    prove world.explains_all(agenda.merges, goal.origin, agenda.merges)
    prove world.explains_all(added, goal.origin, agenda.merges)
  }
}
