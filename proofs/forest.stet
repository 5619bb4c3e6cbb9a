// The definitions and lemmas that only the forest's own proofs use.

part of forest

spec fn Forest.are_roots(self, a: Node, b: Node) -> Bool {
  a != b and a < @roots.size and b < @roots.size and @roots[a] == a and @roots[b] == b
}

// Whether `after` is the forest as this join left it, in every respect that undoing it relies on.
spec fn Join.led_to(self, after: Forest) -> Bool {
  before = @before
  before.are_roots(@kept, @absorbed)
    and after.roots.size == before.roots.size
    and after.group_count == before.group_count - 1
    and after.parents == before.parents.with_item_at(@absorbed, @kept)
    and after.next_members
      == before.next_members
        .with_item_at(@kept, before.next_members[@absorbed])
        .with_item_at(@absorbed, before.next_members[@kept])
    and (every node, group in before.groups {
      node == @kept or node == @absorbed or after.groups[node].matches(group)
    })
    and identical(@absorbed_group, before.groups[@absorbed])
    and @restores(before.groups[@kept], after.groups[@kept])
}

spec fn Join.restores(self, was: Group, now: Group) -> Bool {
  now.weight == was.weight + @absorbed_group.weight
    and @oldest == was.oldest
    and @constant == was.constant
    and @field_count == was.targets.size
    and was.targets.entry_list().is_prefix_of(now.targets.entry_list())
}

// Whether these joins, one after another, turned `start` into `end`.
spec fn leads_to(start: Forest, joins: [Join], end: Forest) -> Bool {
  last = joins.last() else return end.matches(start)
  last.led_to(end) and leads_to(start, joins[..joins.size - 1], last.before)
}

proof fn still_leads_to(start: Forest, joins: [Join], end: Forest, other_end: Forest) {
  require leads_to(start, joins, end) and other_end.matches(end)

  claim leads_to(start, joins, other_end)
}

spec fn root_count(parents: [Node]) -> Int {
  last = parents.last() else return 0
  root_count(parents[..parents.size - 1]) + if last == parents.size - 1 { 1 } else { 0 }
}

proof fn one_root_fewer(parents: [Node], kept: Node, absorbed: Node) {
  require absorbed < parents.size and parents[absorbed] == absorbed and kept != absorbed

  claim root_count(parents.with_item_at(absorbed, kept)) == root_count(parents) - 1

  if absorbed < parents.size - 1 { one_root_fewer(parents[..parents.size - 1], kept, absorbed) }
}
