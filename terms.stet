// The terms that the public claims are written in, which put the forest's facts (meaning.stet) in
// keys, names and values. They call none of the code that they judge, and aren't compiled.

part of congruence

// A key's node, or -1 if it has none.
spec fn Groups.node_of(self, key: K) -> Int { @keys.position(key) else -1 }

// Whether a failure names one of the keys that were given, and no node has that key.
spec fn Groups.is_missing(self, unknown: UnknownKey<K>, given: [K]) -> Bool {
  given.has(unknown.key) and @node_of(unknown.key) < 0
}

// Whether two keys exist and are in one group.
spec fn Groups.unites(self, a: K, b: K) -> Bool { @forest.unites(@node_of(a), @node_of(b)) }

// Whether a key is that of the first member to have been added to a node's group.
spec fn Groups.is_leader_of(self, key: K, node: Int) -> Bool {
  @forest.is_oldest_of(@node_of(key), node)
}

// Whether a lookup gave the leader of a node, or gave none if there's no node.
spec fn Groups.stands_for(self, answer: K?, found: Node?) -> Bool {
  node = found else return answer is none
  answer is some(key) and @is_leader_of(key, node)
}

// Some member of the group that a field of a node's group points at.
spec fn Groups.target_of(self, node: Int, name: F) -> Node? {
  @forest.target_of(node, Field(try @field_names.position(name)))
}

// Whether a field of a node's group points at the group of `target`.
spec fn Groups.points(self, node: Int, name: F, target: Int) -> Bool {
  @target_of(node, name) is some(found) and @forest.unites(found, target)
}

// Some member of the group that a path of fields ends in.
spec fn Groups.end_of(self, start: Node, path: [F]) -> Node? {
  last = path.last() else return start
  @target_of(try @end_of(start, path[..path.size - 1]), last)
}

// Whether a node's group has this constant, or has none if it's none.
spec fn Groups.has_constant(self, node: Int, constant: V?) -> Bool {
  value = constant else return @forest.value_of(node) is none
  @values.position(value) is some(number) and @forest.value_of(node) == number
}

// Whether keys are in the order that they were added, with no repeats.
spec fn Groups.are_in_order(self, keys: [K]) -> Bool {
  every at in 1..keys.size { @node_of(keys[at - 1]) < @node_of(keys[at]) }
}

// The number that an item has in a set, or else the first one that's free.
spec fn number_of<T: Key>(items: Set<T>, item: T) -> Size {
  if items.position(item) is some(number) { number } else { items.size }
}

// Whether `item` now has the number that was meant for it, and every other item is as it was.
spec fn has_gained<T: Key>(items: Set<T>, before: Set<T>, item: T) -> Bool {
  items.position(item) == number_of(before, item) and every other: T {
    other == item or items.position(other) == before.position(other)
  }
}

// Whether a new node could have these fields.
spec fn Groups.are_valid_fields(self, key: K, fields: [(F, K)]) -> Bool {
  fields.all_distinct(field => field.0)
    and every field in fields { field.1 == key or @node_of(field.1) >= 0 }
}

// Whether a field is listed more than once.
spec fn is_repeated<K, F: Key>(fields: [(F, K)], name: F) -> Bool {
  any later in 0..fields.size {
    fields[later].0 == name and any earlier in 0..later { fields[earlier].0 == name }
  }
}

// Whether a node's group has these fields, and no others.
spec fn Groups.has_just_fields(self, node: Int, fields: [(F, K)]) -> Bool {
  (every field in fields { @target_of(node, field.0) == @node_of(field.1) }) and every name: F {
    @target_of(node, name) is none or any field in fields { field.0 == name }
  }
}

// Whether the nodes that `before` has are in the same groups, with the same fields and constants.
spec fn Groups.leaves_alone(self, before: Groups<K, F, V>) -> Bool {
  every node in 0..before.forest.size() {
    (every other in 0..@forest.size() {
      @forest.unites(node, other) == before.forest.unites(node, other)
    })
      and (every name: F { @target_of(node, name) == before.target_of(node, name) })
      and every constant: V? {
        @has_constant(node, constant) == before.has_constant(node, constant)
      }
  }
}

// Whether no group has split since `before`, or lost a field or its constant.
spec fn Groups.includes(self, before: Groups<K, F, V>) -> Bool {
  @forest.has_groups_of(before.forest) and every node in 0..before.forest.size() {
    (every name: F {
      before.target_of(node, name) is not some(target) or @points(node, name, target)
    })
      and every value: V {
        not before.has_constant(node, value) or @has_constant(node, value)
      }
  }
}

// A merge in the forest's numbers. An unknown key or name gets one that the forest doesn't use.
spec fn Groups.numbered_merge(self, merge: Merge<K, F>) -> Pair {
  Pair {
    left: Node(number_of(@keys, merge.left)),
    right: Node(number_of(@keys, merge.right)),
    field: Field(number_of(@field_names, merge.field)),
    cause: merge.cause,
  }
}

// Whether these are all the further merges since `before`, each listed once with a true reason,
// nearest first. `first` is the declaration's first key, and `second` is the other key of an
// `equate`.
spec fn Groups.lists_merges(
  self,
  before: Groups<K, F, V>,
  first: K,
  second: K?,
  merges: [Merge<K, F>],
) -> Bool {
  origin = Node(number_of(@keys, first))
  declared = second.map(key => Pair { left: origin, right: Node(number_of(@keys, key)) })
  pairs = merges.map(merge => @numbered_merge(merge))
  @forest.lists_merges(before.forest, declared, pairs)
    and @forest.explains_all(pairs, origin, pairs)
    and forest.causes_come_first(pairs)
    and forest.are_nearest_first(pairs)
}

spec fn Groups.numbered_constant(self, constant: Constant<K, V>) -> forest.Constant {
  forest.Constant {
    holder: Node(number_of(@keys, constant.key)),
    value: Value(number_of(@values, constant.value)),
  }
}

spec fn Groups.numbered_clash(self, clash: Clash<K, F, V>) -> forest.Clash {
  forest.Clash {
    path: clash.path.map(name => Field(number_of(@field_names, name))),
    left: @numbered_constant(clash.left),
    right: @numbered_constant(clash.right),
  }
}

// Whether a constant is that of the key that it names.
spec fn Groups.holds(self, constant: Constant<K, V>) -> Bool {
  @has_constant(@node_of(constant.key), constant.value)
}

// Whether a clash's constants differ, and are those of the keys that it names.
spec fn Groups.has_both(self, clash: Clash<K, F, V>) -> Bool {
  clash.left.value != clash.right.value and @holds(clash.left) and @holds(clash.right)
}

// Whether, in a world, a clash's path leads from a key to the group with both of its keys.
spec fn Groups.leads_to_both(self, world: Forest, start: K, clash: Clash<K, F, V>) -> Bool {
  world.leads_to_both(Node(number_of(@keys, start)), @numbered_clash(clash))
}

spec fn keys_of<K: Owned + Copy, F: Owned + Copy, V: Owned + Copy>(
  declaration: Declaration<K, F, V>,
) -> [K] {
  match declaration {
    :equal(a, b) | :link(a, _, b) => [a, b]
    :constant(key, _) => [key]
  }
}

spec fn Groups.has_keys_of(self, declaration: Declaration<K, F, V>) -> Bool {
  every key in keys_of(declaration) { @node_of(key) >= 0 }
}

// A declaration in the forest's numbers. An unknown key, name or value gets one that nothing has.
spec fn Groups.in_numbers(self, declaration: Declaration<K, F, V>) -> declarations.Declaration {
  match declaration {
    :equal(a, b) => :equal(Node(number_of(@keys, a)), Node(number_of(@keys, b)))
    :link(key, field, target) => :link(
      Node(number_of(@keys, key)),
      Field(number_of(@field_names, field)),
      Node(number_of(@keys, target)),
    )
    :constant(key, value) =>
      :constant(Node(number_of(@keys, key)), Value(number_of(@values, value)))
  }
}

spec fn Groups.is_in_force(self, declaration: Declaration<K, F, V>) -> Bool {
  @history.ledger.has(@in_numbers(declaration))
}

// Whether the declarations in force are those of `before` and this one.
spec fn Groups.has_put_in_force(
  self,
  before: Groups<K, F, V>,
  declaration: Declaration<K, F, V>,
) -> Bool {
  @history.ledger.has_gained(before.history.ledger, @in_numbers(declaration))
}

// Whether this is now the only declaration in force about its constant or its field, and all the
// others are those of `before`.
spec fn Groups.has_corrected(
  self,
  before: Groups<K, F, V>,
  declaration: Declaration<K, F, V>,
) -> Bool {
  given = @in_numbers(declaration)
  every other: declarations.Declaration {
    @history.ledger.has(other)
      == if declarations.share_a_place(given, other) {
        other == given
      } else {
        before.history.ledger.has(other)
      }
  }
}

// Whether these are just the declarations that were in force in `before`, and no longer are.
spec fn Groups.has_taken_back(
  self,
  before: Groups<K, F, V>,
  listed: [Declaration<K, F, V>],
) -> Bool {
  every other: declarations.Declaration {
    (any it in listed { before.in_numbers(it) == other })
      == (before.history.ledger.has(other) and not @history.ledger.has(other))
  }
}

// Whether a declaration gives a new node its constant, or one of its fields.
spec fn Groups.describes(self, declaration: declarations.Declaration, node: Int) -> Bool {
  match declaration {
    :equal(_, _) => false
    :link(owner, field, target) => owner == node and @forest.target_of(node, field) == target
    :constant(holder, value) => holder == node and @forest.value_of(node) == value
  }
}

spec fn Answer.reasons(self) -> [Declaration<K, F, V>] {
  match self {
    :follows(given) | :refused(given) => given
    :neither => []
  }
}
