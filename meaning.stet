// The terms that the forest's claims are written in. None of this is compiled.
//
// Think of a forest as a set of facts: which nodes are the same, where their fields point, and what
// their constants are. A declaration is handled rightly if any forest, here called a world, has all
// the facts afterward exactly when it has those from before and the one that was declared. One half
// of that says that no consequence is missed, and the other that nothing is made up.

part of forest

pub spec fn Forest.size(self) -> Int { @roots.size }

// Whether two nodes exist and are in one group.
pub spec fn Forest.unites(self, a: Int, b: Int) -> Bool {
  0 <= a < @roots.size and 0 <= b < @roots.size and @roots[a] == @roots[b]
}

// Whether `oldest` was the first of the members of a node's group to be added.
pub spec fn Forest.is_oldest_of(self, oldest: Int, node: Int) -> Bool {
  @unites(oldest, node) and every member in 0..oldest { not @unites(member, node) }
}

// How many groups the first `count` nodes are in.
pub spec fn Forest.groups_among(self, count: Int) -> Int {
  range_list(0, count).count(node => @is_oldest_of(node, node))
}

// Some member of the group that a field of a node's group points at.
pub spec fn Forest.target_of(self, node: Int, field: Field) -> Node? {
  if 0 <= node < @roots.size { @groups[@roots[node]].targets.get(field)?.node } else { none }
}

pub spec fn Forest.value_of(self, node: Int) -> Value? {
  if 0 <= node < @roots.size { @groups[@roots[node]].constant?.value } else { none }
}

// Whether a field of a node's group points at the group of `target`.
pub spec fn Forest.points(self, node: Int, field: Field, target: Int) -> Bool {
  @target_of(node, field) is some(found) and @unites(found, target)
}

// Whether a node exists, and has at least this constant and these fields.
pub spec fn Forest.has_node(self, node: Int, value: Value?, targets: Map<Field, Target>) -> Bool {
  0 <= node < @roots.size
    and (value is none or @value_of(node) == value)
    and every field, target in targets { @points(node, field, target.node) }
}

// Whether the nodes that `before` has are in the same groups, with the same fields and constants.
pub spec fn Forest.leaves_alone(self, before: Forest) -> Bool {
  every node in 0..before.size() {
    @value_of(node) == before.value_of(node)
      and (every field: Field { @target_of(node, field) == before.target_of(node, field) })
      and every other in 0..@size() { @unites(node, other) == before.unites(node, other) }
  }
}

// Whether this forest has every fact that `other` has.
pub spec fn Forest.includes(self, other: Forest) -> Bool {
  @has_shape_of(other) and @has_constants_of(other)
}

pub spec fn Forest.has_shape_of(self, other: Forest) -> Bool {
  @has_groups_of(other) and @has_fields_of(other)
}

pub spec fn Forest.has_groups_of(self, other: Forest) -> Bool {
  every node, root in other.roots { @unites(node, root) }
}

pub spec fn Forest.has_fields_of(self, other: Forest) -> Bool {
  every node in 0..other.size() {
    every field: Field {
      if other.target_of(node, field) is some(target) { @points(node, field, target) }
    }
  }
}

pub spec fn Forest.has_constants_of(self, other: Forest) -> Bool {
  every node in 0..other.size() {
    if other.value_of(node) is some(value) { @value_of(node) == value }
  }
}

pub spec fn Forest.has_fields_below(self, limit: Int) -> Bool {
  every node in 0..@size() {
    every field: Field { @target_of(node, field) is none or field < limit }
  }
}

pub spec fn Forest.has_values_below(self, limit: Int) -> Bool {
  every node in 0..@size() { @value_of(node) is not some(value) or value < limit }
}

pub spec fn Forest.has_numbers_below(self, field_count: Int, value_count: Int) -> Bool {
  @has_fields_below(field_count) and @has_values_below(value_count)
}

// Whether a field's number is no higher than one that's in use, so that it has a name too.
pub spec fn Forest.covers(self, field: Field) -> Bool { not @has_fields_below(field) }

// Whether no field or value has a higher number than those of `before`, or the one that's given.
pub spec fn Forest.has_numbers_of(self, before: Forest, field: Field?) -> Bool {
  opaque
  (every limit: Size {
    if before.has_fields_below(limit) and (field is not some(number) or number < limit) {
      @has_fields_below(limit)
    }
  })
    and every limit: Size {
      if before.has_values_below(limit) { @has_values_below(limit) }
    }
}

// Whether these are the merges that took `before` to this forest, apart from a declared pair.
pub spec fn Forest.lists_merges(self, before: Forest, declared: Pair?, merges: [Pair]) -> Bool {
  declared_count = if declared is some(pair) and not before.unites(pair.left, pair.right) {
    1
  } else {
    0
  }

  // Each one happened.
  @has_groups_of(before)
    and @unites_declared(declared)
    and (every merge in merges {
      merge.field is not none
        and @unites(merge.left, merge.right)
        and not before.unites(merge.left, merge.right)
    })
    // None is missing.
    and (every world: Forest {
      if world.has_groups_of(before)
          and world.unites_declared(declared)
          and world.unites_all(merges) {
        world.has_groups_of(self)
      }
    })
    // None is repeated, or follows from the others.
    and merges.size + declared_count == before.group_count - @group_count
}

pub spec fn Forest.unites_all(self, pairs: [Pair]) -> Bool {
  every pair in pairs { @unites(pair.left, pair.right) }
}

pub spec fn Forest.unites_declared(self, declared: Pair?) -> Bool {
  declared is not some(pair) or @unites(pair.left, pair.right)
}

// A pair that's declared is left out of the merges, unless a link made it.
pub spec fn Pair.unlisted(self) -> Pair? {
  if @field is none { self } else { none }
}

// The node whose field a pair came from. `origin` is the first node of the declaration.
pub spec fn Pair.owner(self, origin: Node, merges: [Pair]) -> Int {
  cause = @cause else return origin
  if cause < merges.size { merges[cause].left } else { -1 }
}

// Whether the reason that a pair gives is true of this forest.
pub spec fn Forest.explains(self, pair: Pair, origin: Node, merges: [Pair]) -> Bool {
  owner = pair.owner(origin, merges)
  if pair.field is some(field) {
    @points(owner, field, pair.left)
  } else {
    @unites(owner, pair.left)
  }
}

pub spec fn Forest.explains_all(self, pairs: [Pair], origin: Node, merges: [Pair]) -> Bool {
  every pair in pairs { @explains(pair, origin, merges) }
}

spec fn Pair.has_cause_below(self, limit: Int) -> Bool {
  @cause is not some(cause) or cause < limit
}

pub spec fn causes_come_first(merges: [Pair]) -> Bool {
  every at, merge in merges { merge.has_cause_below(at) }
}

// Orders pairs by their causes, with those that the declaration itself caused first.
spec fn Pair.turn(self) -> Int { @cause else -1 }

// Whether merges are in the order of their causes. As causes come first, that's nearest first.
pub spec fn are_nearest_first(merges: [Pair]) -> Bool {
  every later in 0..merges.size {
    every earlier in 0..later { merges[earlier].turn() <= merges[later].turn() }
  }
}

// Whether following a path of fields from one node ends in the group of another.
pub spec fn Forest.leads(self, start: Int, path: [Field], end: Int) -> Bool {
  field = path.first() else return @unites(start, end)
  @target_of(start, field) is some(target) and @leads(target, path[1..], end)
}

// Whether a clash's constants differ, and are those of the nodes that it names.
pub spec fn Forest.has_both(self, clash: Clash) -> Bool {
  clash.left.value != clash.right.value
    and @value_of(clash.left.holder) == clash.left.value
    and @value_of(clash.right.holder) == clash.right.value
}

pub spec fn Forest.leads_to_both(self, origin: Node, clash: Clash) -> Bool {
  @leads(origin, clash.path, clash.left.holder) and @unites(clash.left.holder, clash.right.holder)
}

// Whether two forests hold exactly the same. It isn't `identical`, since a Map whose new entries
// have been removed again may be left with a larger hash table, which no code can see.
pub spec fn Forest.matches(self, other: Forest) -> Bool {
  @roots == other.roots
    and @parents == other.parents
    and @next_members == other.next_members
    and @places.steps == other.places.steps
    and @group_count == other.group_count
    and every node, group in @groups { group.matches(other.groups[node]) }
}

spec fn Group.matches(self, other: Group) -> Bool {
  @weight == other.weight
    and @oldest == other.oldest
    and @constant == other.constant
    and @targets.entry_list() == other.targets.entry_list()
}
