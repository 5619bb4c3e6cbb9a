// Disjoint sets whose members have named fields that point at other members. Declaring two nodes
// the same also merges whatever their matching fields point at.

pub module

part terms, proofs/congruence

import ./basis { Basis }
import ./declarations
import ./forest { Field, Forest, Node, Pair, Step, Target, Value }
import ./history { History }
import ./ledger { out_of_room }
import ./reasons
import ./rehearsal

// Nodes with keys of type K, fields named by F and constants of type V, in groups that are known
// to be the same.
pub type Groups<K: Key + Copy + Owned, F: Key + Copy + Owned, V: Key + Copy + Owned> {
  // The forest knows each key, field name and value by its position here.
  keys: Set<K>,
  field_names: Set<F>,
  values: Set<V>,
  forest: Forest,
  history: History,
}
  claim @keys.size == @forest.size() and @keys.size == @history.ledger.node_count()
  // Every number that's in use has a name, so a new name never gets another's fields or constant.
  claim @forest.has_fields_below(@field_names.size) and @forest.has_values_below(@values.size)
  claim @history.ledger.has_numbers_below(@field_names.size, @values.size)

// A further merge that a declaration caused. `left` and `right` were in different groups, and
// `field` had come to point at both. `cause` is the position of the earlier merge in the same list
// that brought that about, or none if the declaration itself did.
pub data Merge<K: Owned, F: Owned> { left: K, right: K, field: F, cause: Size? = none }

// A constant, and the node that was given it.
pub data Constant<K: Owned, V: Owned> { key: K, value: V }

// A declaration was refused, because it would have put two different constants in one group. Had it
// been accepted, `path` would have led to that group from the declaration's first key. If it takes
// other merges to bring the constants together, `follow` may not find them there, but their keys
// say where they are.
pub data Clash<K: Owned, F: Owned, V: Owned> {
  path: List<F>,
  left: Constant<K, V>,
  right: Constant<K, V>,
}

// What `equate`, `link` or `set_constant` declares. It's printed as `a = b`, `a.f -> b` or
// `a is 1`.
pub type Declaration<K: Owned, F: Owned, V: Owned> = equal(K, K) | link(K, F, K) | constant(K, V)

// What would come of a declaration. Reasons are declarations in force, as they were given and
// oldest first. They're enough by themselves, and wouldn't be without any one of them.
pub type Answer<K: Owned, F: Owned, V: Owned> =
  | follows(List<Declaration<K, F, V>>)
  | refused(List<Declaration<K, F, V>>)
  | neither

// What correcting a field did. `taken_back` is as it was given, and oldest first. `splits` is what
// came apart once all of that was gone, as `take_back` lists it, and `merges` is what the new
// target then caused, as `link` lists it.
pub data Correction<K: Owned, F: Owned, V: Owned> {
  taken_back: List<Declaration<K, F, V>> = [],
  splits: List<List<K>> = [],
  merges: List<Merge<K, F>> = [],
}

// No node has this key.
pub data UnknownKey<K: Owned> { key: K }

// A declaration can't be taken back, since it isn't in force, even if it follows from others.
pub data NotInForce<K: Owned, F: Owned, V: Owned> { declaration: Declaration<K, F, V> }

// A node already has this key.
pub data DuplicateKey<K: Owned> { key: K }

// A new node lists this field twice.
pub data DuplicateField<F: Owned> { field: F }

Clash<K: Shown + Owned, F: Shown + Owned, V: Shown + Owned> is Shown {
  fn text(self) -> Text {
    place = if @path.is_empty() { "" } else { " at {@path.map(field => "{field}").join(".")}" }
    "constants clash{place}: {@left.key} is {@left.value}, but {@right.key} is {@right.value}"
  }
}

Declaration<K: Shown + Owned, F: Shown + Owned, V: Shown + Owned> is Shown {
  fn text(self) -> Text {
    match self {
      :equal(a, b) => "{a} = {b}"
      :link(key, field, target) => "{key}.{field} -> {target}"
      :constant(key, value) => "{key} is {value}"
    }
  }
}

UnknownKey<K: Shown + Owned> is Shown {
  fn text(self) -> Text { "no node has the key {@key}" }
}

NotInForce<K: Shown + Owned, F: Shown + Owned, V: Shown + Owned> is Shown {
  fn text(self) -> Text { "the declaration {@declaration} isn't in force" }
}

DuplicateKey<K: Shown + Owned> is Shown {
  fn text(self) -> Text { "a node already has the key {@key}" }
}

DuplicateField<F: Shown + Owned> is Shown {
  fn text(self) -> Text { "the field {@field} is listed twice" }
}

pub fn Groups.new() -> Groups<K, F, V> {
  claim result.keys.is_empty()

  Groups {
    keys: Set(),
    field_names: Set(),
    values: Set(),
    forest: Forest.new(),
    history: History.new(),
  }
}

// Adds a node in a group of its own. Each field points at an earlier node, or at the new one.
// Use `link` to point at a later one.
pub fn Groups.add(edit self, take key: K, constant: V? = none, fields: [(F, K)] = [])
    fails DuplicateKey<K> | DuplicateField<F> | UnknownKey<K> {
  claim never panics except [out_of_room]
  claim terminates
  claim succeeds == (not (old self).has(old key) and (old self).are_valid_fields(old key, fields))
  claim if fails { identical(self, old self) }

  // A failure names something that's really wrong.
  claim if fails DuplicateKey(taken) { taken.key == old key and @has(taken.key) }
  claim if fails DuplicateField(repeat) { is_repeated(fields, repeat.field) }
  claim if fails UnknownKey(unknown) {
    unknown.key != old key and @is_missing(unknown, fields.map(field => field.1))
  }

  // The node has what it was given and nothing else, and no other node is changed.
  spec added = old @keys.size
  claim if succeeds {
    has_gained(@keys, old @keys, old key) and @keys.size == added + 1
  }

  claim if succeeds {
    @has_constant(added, constant) and @has_just_fields(added, fields)
  }

  claim if succeeds { @leaves_alone(old self) }

  // Its constant and its fields are now in force, as is all that was.
  claim if succeeds {
    every other: declarations.Declaration {
      @history.ledger.has(other) == ((old @history).ledger.has(other) or @describes(other, added))
    }
  }

  if @keys.has(key) { fail DuplicateKey { key } }
  if first_repeat(fields) is some(field) { fail DuplicateField { field } }
  nodes = fields.map(((_, target)) => if target == key { Node(@keys.size) } else { @node(target) })

  node = Node(@keys.size)
  value = constant.map(given => Value(number_for(@values, given)))
  @history.add_node(node, value)

  spec started = @history.ledger
  var targets = Map<Field, Target>()
  targets.reserve(fields.size)
  for at, (name, _) in fields {
    invariant @field_names.size >= old @field_names.size
    invariant every field, _ in targets { field < @field_names.size }
    invariant extends(@field_names, old @field_names)
    invariant @history.ledger.node_count() == node + 1
    invariant every other: declarations.Declaration {
      @history.ledger.has(other)
        == (started.has(other)
          or (other is :link(owner, field, target)
            and owner == node
            and targets.get(field)?.node == target))
    }

    invariant every done in 0..at {
      @field_names.position(fields[done].0) is some(number)
        and targets.get(Field(number))?.node == nodes[done]
    }

    invariant every field, _ in targets {
      any done in 0..at { @field_names.position(fields[done].0) == field }
    }

    number = Field(number_for(@field_names, name))
    targets[number] = Target { node: nodes[at], link: @history.add_field(node, number, nodes[at]) }
    @field_names.add(name)
  }

  _ = @forest.add(value, targets)
  if constant is some(given) { @values.add(given) }
  @keys.put(key)
}

// Declares that two nodes are the same. Returns the further merges that this caused, nearest first.
pub fn Groups.equate(edit self, a: K, b: K) -> ignorable List<Merge<K, F>>
    fails Clash<K, F, V> | UnknownKey<K> {
  claim never panics except [out_of_room]
  claim terminates
  claim fails UnknownKey == not (@has(a) and @has(b))
  claim if fails UnknownKey(unknown) { @is_missing(unknown, [a, b]) }
  claim if fails {
    @forest.matches(old @forest) and identical(@history, old @history)
  }

  claim identical(self, Groups { ..old self, forest: @forest, history: @history })

  // meaning.stet explains this form, which says that it makes just the merges that are forced.
  claim every world: Forest {
    if @keys.position(a) is some(left) and @keys.position(b) is some(right) {
      (succeeds and world.includes(@forest))
        == (world.includes(old @forest) and world.unites(left, right))
    }
  }

  claim if succeeds { @unites(a, b) and @includes(old self) }
  claim if succeeds { @lists_merges(old self, a, b, result) }
  claim if succeeds { @has_put_in_force(old self, :equal(a, b)) }

  // However the declaration were met, a clash's path would lead to both of its constants.
  claim if fails Clash(clash) {
    (old self).has_both(clash) and every world: Forest {
      if world.has_shape_of(old @forest) and world.unites(@node_of(a), @node_of(b)) {
        @leads_to_both(world, a, clash)
      }
    }
  }

  (left, right, id) = (@node(a), @node(b), @history.next_id())
  var steps = List<Step>()
  merges = @forest.equate(left, right, Basis.of_equal(id), edit steps) catch clash {
    fail @named_clash(clash)
  }

  @history.record(:equal(left, right), steps)
  prove @forest.includes(@forest)
  @named_merges(merges)
}

// Declares that a node's field points at a target. If the node's group already has that field, it
// isn't overwritten: the old target and the new one must be the same, so they're merged. Returns
// the merges that this caused, nearest first.
pub fn Groups.link(edit self, key: K, field: F, target: K) -> ignorable List<Merge<K, F>>
    fails Clash<K, F, V> | UnknownKey<K> {
  claim never panics except [out_of_room]
  claim terminates
  claim fails UnknownKey == not (@has(key) and @has(target))
  claim if fails UnknownKey(unknown) { @is_missing(unknown, [key, target]) }
  claim if fails {
    @forest.matches(old @forest) and identical(self, Groups { ..old self, forest: @forest })
  }

  claim every world: Forest {
    if @keys.position(key) is some(start) and @keys.position(target) is some(end) {
      (succeeds and world.includes(@forest))
        == (world.includes(old @forest)
          and world.points(start, Field(number_of(old @field_names, field)), end))
    }
  }

  claim if succeeds {
    has_gained(@field_names, old @field_names, field) and identical(self, Groups {
      ..old self,
      forest: @forest,
      history: @history,
      field_names: @field_names,
    })
  }

  claim if succeeds {
    @points(@node_of(key), field, @node_of(target)) and @includes(old self)
  }

  claim if succeeds { @lists_merges(old self, key, none, result) }
  claim if succeeds { @has_put_in_force(old self, :link(key, field, target)) }
  claim if fails Clash(clash) {
    (old self).has_both(clash) and every world: Forest {
      if world.has_shape_of(old @forest)
          and world.points(@node_of(key), Field(number_of(@field_names, field)), @node_of(target)) {
        @leads_to_both(world, key, clash)
      }
    }
  }

  (node, target_node) = (@node(key), @node(target))
  number = Field(number_for(@field_names, field))
  var steps = List<Step>()
  merges = @forest.link(node, number, target_node, @history.next_id(), edit steps) catch clash {
    fail @named_clash(clash)
  }

  @history.record(:link(node, number, target_node), steps)
  @field_names.add(field)
  prove @forest.includes(@forest)
  @named_merges(merges)
}

// Declares a node's constant. It's refused if the node's group has a different one.
pub fn Groups.set_constant(edit self, key: K, take value: V) fails Clash<K, F, V> | UnknownKey<K> {
  claim never panics except [out_of_room]
  claim terminates
  claim fails UnknownKey == not @has(key)
  claim if fails UnknownKey(unknown) { unknown.key == key }
  claim if fails { identical(self, old self) }
  claim every world: Forest {
    if @keys.position(key) is some(holder) {
      (succeeds and world.includes(@forest))
        == (world.includes(old @forest)
          and world.value_of(holder) == number_of(old @values, old value))
    }
  }

  claim if succeeds {
    has_gained(@values, old @values, old value) and identical(self, Groups {
      ..old self,
      forest: @forest,
      history: @history,
      values: @values,
    })
  }

  claim if succeeds {
    @has_constant(@node_of(key), old value) and @includes(old self)
  }

  claim if succeeds { @has_put_in_force(old self, :constant(key, old value)) }

  // A clash sets the group's constant against the one that was declared.
  claim if fails Clash(clash) {
    @holds(clash.left)
      and @unites(clash.left.key, key)
      and clash.left.value != old value
      and clash.right.key == key
      and clash.right.value == old value
      and clash.path.is_empty()
  }

  node = @node(key)
  number = Value(number_for(@values, value))
  @forest.set_constant(node, number) catch clash { fail @constant_clash(clash.left, key, value) }
  @history.record(:constant(node, number), [])
  @values.put(value)
  prove @forest.includes(@forest)
}

// Says whether a declaration follows already or would be refused, and why, without making it.
pub fn Groups.why(self, declaration: Declaration<K, F, V>) -> Answer<K, F, V> fails UnknownKey<K> {
  claim fails == not @has_keys_of(declaration)
  claim if fails UnknownKey(unknown) { @is_missing(unknown, keys_of(declaration)) }
  claim if succeeds {
    (result is :follows(_)) == declarations.holds(@forest, @in_numbers(declaration))
  }

  claim if succeeds {
    every reason in result.reasons() { @history.ledger.has_as_given(@in_numbers(reason)) }
  }

  (verdict, found) = reasons.why(@forest, @history, @numbered(declaration)) else return :neither
  named = found.map(reason => @named(reason))
  match verdict {
    :follows => :follows(named)
    :refused => :refused(named)
  }
}

// Withdraws a declaration, and all that no longer follows without it. Returns the leaders of the
// parts of each group that came apart. Groups and parts are in the order that those were added.
pub fn Groups.take_back(edit self, declaration: Declaration<K, F, V>) -> ignorable List<List<K>>
    fails NotInForce<K, F, V> | UnknownKey<K> {
  claim fails UnknownKey == not @has_keys_of(declaration)
  claim if fails UnknownKey(unknown) { @is_missing(unknown, keys_of(declaration)) }
  claim succeeds == (old self).is_in_force(declaration)
  claim if fails NotInForce(missing) { identical(missing.declaration, declaration) }
  claim if fails { identical(self, old self) }

  // The nodes stay, no other declaration goes, and none is made.
  claim identical(self, Groups { ..old self, forest: @forest, history: @history })
  claim every other: declarations.Declaration {
    declarations.are_alike(other, @in_numbers(declaration))
      or @history.ledger.has(other) == (old @history).ledger.has(other)
  }

  id = @history.ledger.find(@numbered(declaration)) else fail NotInForce { declaration }
  splits = @history.take_back(edit @forest, [id])
  @named_splits(splits)
}

// Takes back the constant that was declared for this very key, unless it's this value, and declares
// the value. Returns what it took back. If another member's constant clashes, nothing changes.
pub fn Groups.correct_constant(
  edit self,
  key: K,
  take value: V,
) -> ignorable List<Declaration<K, F, V>> fails Clash<K, F, V> | UnknownKey<K> {
  claim fails UnknownKey == not @has(key)
  claim if fails UnknownKey(unknown) { unknown.key == key }
  claim if fails { identical(self, old self) }
  claim identical(@keys, old @keys)
  claim if succeeds { @has_corrected(old self, :constant(key, old value)) }
  claim if succeeds { @has_taken_back(old self, result) }
  claim if succeeds { @has_constant(@node_of(key), old value) }

  node = @node(key)
  rivals = @history.ledger.rivals(:constant(node, Value(number_for(@values, value))))
  if rivals.is_empty() {
    @set_constant(key, value)
    return []
  }

  if rehearsal.constant_of_others(@forest, @history, node) is some(held) {
    fail @constant_clash(held, key, value)
  }

  taken_back = rivals.map(id => @named(@history.ledger.get(id)))
  _ = @history.take_back(edit @forest, rivals)
  @set_constant(key, value) catch _ { panic("no other member has a constant") }
  taken_back
}

// Takes back every other target that was declared for this field of this very key, and declares
// this one. If that would clash even without them, nothing changes.
pub fn Groups.correct_field(edit self, key: K, field: F, target: K) -> ignorable Correction<K, F, V>
    fails Clash<K, F, V> | UnknownKey<K> {
  claim fails UnknownKey == not (@has(key) and @has(target))
  claim if fails UnknownKey(unknown) { @is_missing(unknown, [key, target]) }
  claim if fails {
    @forest.matches(old @forest) and identical(self, Groups { ..old self, forest: @forest })
  }

  claim identical(@keys, old @keys)
  claim if succeeds { @has_corrected(old self, :link(key, field, target)) }
  claim if succeeds { @has_taken_back(old self, result.taken_back) }
  claim if succeeds { @points(@node_of(key), field, @node_of(target)) }

  (node, target_node) = (@node(key), @node(target))
  number = Field(number_for(@field_names, field))
  rivals = @history.ledger.rivals(:link(node, number, target_node))
  if rivals.is_empty() { return Correction { merges: @link(key, field, target) } }

  if rehearsal.clash_of_link(@forest, @history, node, number, target_node, rivals) is some(clash) {
    fail @named_clash(clash)
  }

  taken_back = rivals.map(id => @named(@history.ledger.get(id)))
  splits = @history.take_back(edit @forest, rivals)
  merges = @link(key, field, target) catch _ { panic("the rehearsal met no clash") }
  Correction { taken_back, splits: @named_splits(splits), merges }
}

pub fn Groups.has(self, key: K) -> Bool {
  claim result == (@node_of(key) >= 0)

  @keys.has(key)
}

pub fn Groups.node_count(self) -> Size {
  claim result == @forest.size()

  @keys.size
}

pub fn Groups.group_count(self) -> Size {
  claim result == @forest.groups_among(@forest.size())

  proof forest.every_group_is_counted(@forest)
  @forest.group_count
}

// Says whether two nodes are in one group.
pub fn Groups.same(self, a: K, b: K) -> Bool fails UnknownKey<K> {
  claim never panics
  claim terminates
  claim if @keys.position(a) is some(left) and @keys.position(b) is some(right) {
    succeeds and result == @forest.unites(left, right)
  } else {
    fails
  }

  claim if fails UnknownKey(unknown) { @is_missing(unknown, [a, b]) }

  @forest.same(@node(a), @node(b))
}

// Returns the key that stands for a node's group, which is that of the member that was added first.
pub fn Groups.leader(self, key: K) -> K fails UnknownKey<K> {
  claim never panics
  claim terminates
  claim fails == not @has(key)
  claim if fails UnknownKey(unknown) { unknown.key == key }
  claim if succeeds { @is_leader_of(result, @node_of(key)) }

  @leader_key(@node(key))
}

// Follows a path of fields, and returns the leader of the group where it ends, or none if a group
// on the way doesn't have the next field.
pub fn Groups.follow(self, key: K, path: [F]) -> K? fails UnknownKey<K> {
  claim never panics
  claim terminates
  claim fails == not @has(key)
  claim if fails UnknownKey(unknown) { unknown.key == key }
  claim if succeeds { @stands_for(result, @end_of(Node(@node_of(key)), path)) }

  var node = @node(key)
  spec start = node
  for at, name in path {
    invariant @end_of(start, path[..at]) == node

    proof dead_ends_stay_dead(self, start, path, at + 1)
    node = (try @forest.targets(node).get(Field(try @field_names.position(name)))).node
  }

  @leader_key(node)
}

// Returns the constant of a node's group, if any member has one.
pub fn Groups.constant(self, key: K) -> V? fails UnknownKey<K> {
  claim never panics
  claim terminates
  claim fails == not @has(key)
  claim if fails UnknownKey(unknown) { unknown.key == key }
  claim if succeeds { @has_constant(@node_of(key), result) }

  @value((try @forest.constant(@node(key))).value)
}

// Returns the fields of a node's group, each with the leader of its target.
pub fn Groups.fields(self, key: K) -> Map<F, K> fails UnknownKey<K> {
  claim never panics
  claim terminates
  claim fails == not @has(key)
  claim if fails UnknownKey(unknown) { unknown.key == key }
  claim if succeeds {
    every name: F {
      @stands_for(result.get(name), @target_of(@node_of(key), name))
    }
  }

  var fields = Map<F, K>()
  targets = @forest.targets(@node(key))
  for field, target in targets {
    invariant every name: F {
      if @field_names.position(name) is some(number) and not _rest.has(Field(number)) {
        @stands_for(fields.get(name), targets.get(Field(number))?.node)
      } else {
        not fields.has(name)
      }
    }

    fields.put(@field_name(field), @leader_key(target.node))
  }

  fields
}

// Returns the keys in a node's group, in the order that they were added.
pub fn Groups.members(self, key: K) -> List<K> fails UnknownKey<K> {
  claim never panics
  claim terminates
  claim fails == not @has(key)
  claim if fails UnknownKey(unknown) { unknown.key == key }
  claim if succeeds {
    @are_in_order(result) and every other: K { result.has(other) == @unites(other, key) }
  }

  @forest.members(@node(key)).map(member => @key(member))
}

// Returns the leader of every group, in the order that they were added.
pub fn Groups.leaders(self) -> List<K> {
  claim never panics
  claim terminates
  claim @are_in_order(result) and result.size == @group_count()
  claim every key: K { result.has(key) == @is_leader_of(key, @node_of(key)) }

  var leaders = List<K>()
  for position in 0..@keys.size {
    invariant leaders.size == @forest.groups_among(position)
    invariant @are_in_order(leaders) and every leader in leaders { @node_of(leader) < position }
    invariant every key: K {
      leaders.has(key) == (@node_of(key) < position and @is_leader_of(key, @node_of(key)))
    }

    node = Node(position)
    if @forest.oldest(node) == node { leaders.push(@key(node)) }
  }

  leaders
}

fn Groups.node(self, key: K) -> Node fails UnknownKey<K> {
  Node(@keys.position(key) else fail UnknownKey { key })
}

fn Groups.key(self, node: Node) -> K { @keys.key_at(node) }

fn Groups.leader_key(self, node: Node) -> K {
  claim @is_leader_of(result, node)

  @key(@forest.oldest(node))
}

fn Groups.field_name(self, field: Field) -> F { @field_names.key_at(field) }

fn Groups.value(self, value: Value) -> V { @values.key_at(value) }

// A name or a value that's never been used gets a number that nothing has.
fn Groups.numbered(self, declaration: Declaration<K, F, V>) -> declarations.Declaration
    fails UnknownKey<K> {
  match declaration {
    :equal(a, b) => :equal(@node(a), @node(b))
    :link(key, field, target) =>
      :link(@node(key), Field(number_for(@field_names, field)), @node(target))
    :constant(key, value) => :constant(@node(key), Value(number_for(@values, value)))
  }
}

fn Groups.named(self, declaration: declarations.Declaration) -> Declaration<K, F, V> {
  claim @in_numbers(result) == declaration

  match declaration {
    :equal(a, b) => :equal(@key(a), @key(b))
    :link(node, field, target) => :link(@key(node), @field_name(field), @key(target))
    :constant(node, value) => :constant(@key(node), @value(value))
  }
}

fn Groups.named_constant(self, constant: forest.Constant) -> Constant<K, V> {
  Constant { key: @key(constant.holder), value: @value(constant.value) }
}

// A refused value may have no number, so `named_clash` can't look it up.
fn Groups.constant_clash(self, held: forest.Constant, key: K, take value: V) -> Clash<K, F, V> {
  Clash { path: [], left: @named_constant(held), right: Constant { key, value } }
}

fn Groups.named_clash(self, clash: forest.Clash) -> Clash<K, F, V> {
  // This is checked as the program runs, since nothing is proved of a rehearsal's clash. It's
  // proved to pass for `equate` and `link`, whose clashes come from the forest.
  require @can_name_clash(clash)
  claim @numbered_clash(result) == clash
  claim never panics

  Clash {
    path: clash.path.map(field => @field_name(field)),
    left: @named_constant(clash.left),
    right: @named_constant(clash.right),
  }
}

// Says whether the numbers in a clash all stand for something.
fn Groups.can_name_clash(self, clash: forest.Clash) -> Bool {
  clash.path.all(field => field < @field_names.size)
    and clash.left.holder < @keys.size
    and clash.left.value < @values.size
    and clash.right.holder < @keys.size
    and clash.right.value < @values.size
}

fn Groups.named_splits(self, splits: [List<Node>]) -> List<List<K>> {
  splits.map(leaders => leaders.map(leader => @key(leader)))
}

fn Groups.named_merges(self, pairs: [Pair]) -> List<Merge<K, F>> {
  // Unlike a clash, merges only ever come from the forest, so every caller can prove this.
  proved require @can_name_merges(pairs)
  claim result.map(merge => @numbered_merge(merge)) == pairs
  claim never panics

  pairs.map(pair => @named_merge(pair))
}

fn Groups.named_merge(self, pair: Pair) -> Merge<K, F> {
  claim @numbered_merge(result) == pair

  field = pair.field else panic("the forest only lists merges that a field caused")
  Merge {
    left: @key(pair.left),
    right: @key(pair.right),
    field: @field_name(field),
    cause: pair.cause,
  }
}

// Returns an item's position in a set, or the one that it would get. A declaration adds the item
// only once it has been accepted, so that a refusal leaves nothing behind.
fn number_for<T: Key>(items: Set<T>, item: T) -> Size { items.position(item) else items.size }

fn first_repeat<K, F: Key + Copy + Owned>(fields: [(F, K)]) -> F? {
  claim (result is none) == fields.all_distinct(field => field.0)
  claim if result is some(repeat) { is_repeated(fields, repeat) }

  var seen = Set<F>()
  for at, (name, _) in fields {
    invariant fields[..at].all_distinct(field => field.0)
    invariant every other: F {
      seen.has(other) == any field in fields[..at] { field.0 == other }
    }

    if not seen.add(name) { return name }
  }

  none
}
