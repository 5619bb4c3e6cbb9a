// The definitions and lemmas that only the forest's own proofs use.

part of forest

spec fn Forest.are_roots(self, a: Node, b: Node) -> Bool {
  a != b and a < @roots.size and b < @roots.size and @roots[a] == a and @roots[b] == b
}

// Whether `after` is the forest as this join left it, in every respect that undoing it relies on.
spec fn Join.led_to(self, after: Forest) -> Bool {
  before = @before
  before.are_roots(@kept, @absorbed)
    and after.roots.size == before.roots.size
    and after.group_count == before.group_count - 1
    and after.parents == before.parents.with_item_at(@absorbed, @kept)
    and after.next_members
      == before.next_members
        .with_item_at(@kept, before.next_members[@absorbed])
        .with_item_at(@absorbed, before.next_members[@kept])
    and (every node, group in before.groups {
      node == @kept or node == @absorbed or after.groups[node].matches(group)
    })
    and identical(@absorbed_group, before.groups[@absorbed])
    and @restores(before.groups[@kept], after.groups[@kept])
}

spec fn Join.restores(self, was: Group, now: Group) -> Bool {
  now.weight == was.weight + @absorbed_group.weight
    and @oldest == was.oldest
    and @constant == was.constant
    and @field_count == was.targets.size
    and was.targets.entry_list().is_prefix_of(now.targets.entry_list())
}

// Whether these joins, one after another, turned `start` into `end`.
spec fn leads_to(start: Forest, joins: [Join], end: Forest) -> Bool {
  last = joins.last() else return end.matches(start)
  last.led_to(end) and leads_to(start, joins[..joins.size - 1], last.before)
}

proof fn still_leads_to(start: Forest, joins: [Join], end: Forest, other_end: Forest) {
  require leads_to(start, joins, end) and other_end.matches(end)

  claim leads_to(start, joins, other_end)
}

spec fn root_count(parents: [Node]) -> Int {
  last = parents.last() else return 0
  root_count(parents[..parents.size - 1]) + if last == parents.size - 1 { 1 } else { 0 }
}

proof fn one_root_fewer(parents: [Node], kept: Node, absorbed: Node) {
  require absorbed < parents.size and parents[absorbed] == absorbed and kept != absorbed

  claim root_count(parents.with_item_at(absorbed, kept)) == root_count(parents) - 1

  if absorbed < parents.size - 1 { one_root_fewer(parents[..parents.size - 1], kept, absorbed) }
}

// Whether the pairs are the two targets of each field that's in both tables.
spec fn are_shared_fields(
  pairs: [Pair],
  lefts: Map<Field, Node>,
  rights: Map<Field, Node>,
) -> Bool {
  (every pair in pairs { pair.is_shared_by(lefts, rights) }) and every field: Field {
    if lefts.has(field) and rights.has(field) { has_field(pairs, field) }
  }
}

spec fn Pair.is_shared_by(self, lefts: Map<Field, Node>, rights: Map<Field, Node>) -> Bool {
  @field is some(field) and lefts.get(field) == @left and rights.get(field) == @right
}

spec fn has_field(pairs: [Pair], field: Field) -> Bool {
  any pair in pairs { pair.field == field }
}

spec fn Pair.has_cause_below(self, limit: Int) -> Bool {
  @cause is not some(cause) or cause < limit
}

spec fn causes_come_first(merges: [Pair]) -> Bool {
  every at, merge in merges { merge.has_cause_below(at) }
}

// Whether this is `before` with one group absorbed by another.
spec fn Forest.is_merged_from(self, before: Forest, kept: Node, absorbed: Node) -> Bool {
  before.are_roots(kept, absorbed)
    and @size() == before.size()
    and (every node, root in before.roots {
      @roots[node] == if root == absorbed { kept } else { root }
    })
    and (every node, group in before.groups {
      node == kept or node == absorbed or identical(@groups[node], group)
    })
    and @groups[kept].constant
      == (before.groups[kept].constant else before.groups[absorbed].constant)
    and every field: Field {
      @groups[kept].targets.get(field)
        == (before.groups[kept].targets.get(field) else before.groups[absorbed].targets.get(field))
    }
}

// Merging two groups says that they're the same, except for the pairs of targets that it leaves.
proof fn merging_keeps_shape(
  world: Forest,
  before: Forest,
  after: Forest,
  left: Node,
  right: Node,
  pairs: [Pair],
) {
  require after.is_merged_from(before, left, right) or after.is_merged_from(before, right, left)
  require are_shared_fields(pairs, before.groups[left].targets, before.groups[right].targets)

  claim (world.has_shape_of(before) and world.unites(left, right))
    == (world.has_shape_of(after) and world.unites_all(pairs))

  prove world.has_groups_of(after) == (world.has_groups_of(before) and world.unites(left, right))

  if world.has_groups_of(after) {
    if world.has_fields_of(before) {
      prove world.has_fields_of(after)
      prove world.unites_all(pairs)
    }

    if world.has_fields_of(after) and world.unites_all(pairs) { prove world.has_fields_of(before) }
  }
}

proof fn merging_keeps_constants(
  world: Forest,
  before: Forest,
  after: Forest,
  left: Node,
  right: Node,
) {
  require after.is_merged_from(before, left, right) or after.is_merged_from(before, right, left)
  require before.value_of(left) is none
    or before.value_of(right) is none
    or before.value_of(left) == before.value_of(right)

  claim if world.has_groups_of(after) {
    world.has_groups_of(before) and world.has_constants_of(after) == world.has_constants_of(before)
  }
}

proof fn merging_is_listed(
  start: Forest,
  before: Forest,
  after: Forest,
  declared: Pair?,
  merges: [Pair],
  pair: Pair,
) {
  require pair.left < before.size() and pair.right < before.size()

  spec left = before.roots[pair.left]
  spec right = before.roots[pair.right]

  require after.is_merged_from(before, left, right) or after.is_merged_from(before, right, left)
  require after.group_count == before.group_count - 1 and start.size() == before.size()
  require if merges.is_empty() and identical(before, start) and declared == pair.unlisted() {
    true
  } else {
    pair.field is not none and before.lists_merges(start, declared, merges)
  }

  claim after.lists_merges(
    start,
    declared,
    if pair.field is none { merges } else { merges + [pair] },
  )

  prove after.has_groups_of(start)
}

proof fn leads_within_groups(
  world: Forest,
  start: Int,
  other_start: Int,
  path: [Field],
  end: Int,
  other_end: Int,
) {
  require world.leads(start, path, end)
    and world.unites(start, other_start)
    and world.unites(end, other_end)

  claim world.leads(other_start, path, other_end)

  if path.first() is some(field) and world.target_of(start, field) is some(target) {
    leads_within_groups(world, target, target, path[1..], end, other_end)
  }
}
