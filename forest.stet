// The groups themselves, as a union-find forest over numbered nodes, fields and values.

part meaning, proofs/forest, proofs/circles

import ./basis { Basis, Tie }
import ./ledger { Id }

pub type Node = u32
pub type Field = u32
pub type Value = u32

// A group's constant, and the member that was given it.
pub data Constant { holder: Node, value: Value }

// Where a group's field points, and the declaration that said so.
pub data Target { node: Node, link: Id }

// The two constants that a declaration would have equated, and the fields that led to them.
pub data Clash { path: List<Field>, left: Constant, right: Constant }

// Two nodes that have to be the same. Unless it's the pair that was declared, that's because
// `field` points at both. `cause` is then the position of the merge that made it so, or none if the
// declaration itself did.
pub data Pair { left: Node, right: Node, field: Field? = none, cause: Size? = none }

// Two roots that were joined, and the weight that this came to.
pub data JoinedRoots { kept: Node, absorbed: Node, weight: Int }

// A pair that a declaration led to, and what came of it. If a field points at both nodes, `source`
// was then the root of the group with that field, and `left` is the target of the link it dropped.
pub data Step {
  left: Node,
  right: Node,
  basis: Basis,
  source: Node? = none,
  joined: JoinedRoots? = none,
}

// What's known about a group. Only a root's entry is in use, and the others keep just a weight.
type Group {
  // The number of members. The lighter of two groups is the one that's absorbed, so a node gets
  // deeper only when its group at least doubles.
  weight: Int,
  oldest: Node,
  constant: Constant? = none,
  // Each target is some member of the group that the field points at.
  targets: Map<Field, Target> = Map(),
}

// The pairs that a declaration has led to, of which those from `next` on are still to be merged.
type Agenda { pending: List<Pair>, next: Size = 0, merges: List<Pair> = [] }

// What the pairs that come from one join have in common.
type Meeting { cause: Size?, source: Node, is_left_wider: Bool }

// What it takes to undo a join.
type Undo {
  kept: Node,
  absorbed: Node,
  // This holds the smaller of the two tables of fields, whichever group that came from.
  absorbed_group: Group,
  // These describe the group that was kept, as it was before.
  oldest: Node,
  constant: Constant?,
  // The root that had the larger table, and the size that it was.
  wider: Node,
  field_count: Size,
  before: ProofOnly<Forest>,
}

pub type Forest {
  // A root is its own parent. Paths are never compressed, so that a lookup only has to read.
  parents: List<Node> = [],
  // Links the members of each group in a circle.
  next_members: List<Node> = [],
  groups: List<Group> = [],
  pub readonly group_count: Size = 0,
  // Where each node's parents lead.
  roots: ProofOnly<List<Node>> = proof_only([]),
  places: ProofOnly<Places> = proof_only(Places { steps: [] }),
}
  claim @parents.size == @roots.size and @groups.size == @roots.size and @roots.size <= 1 << 32
  claim @next_members.size == @roots.size and @places.steps.size == @roots.size
  // Each circle goes through every member of one group, and nothing else.
  claim are_circles(@next_members, @roots, @places.steps)
  claim @group_count == root_count(@parents)
  // Parents lead to the root, and at least double in weight on the way, so the way is short.
  claim every root in @roots { root < @roots.size and @roots[root] == root }
  claim every node, parent in @parents {
    parent < @roots.size
      and @roots[parent] == @roots[node]
      and @groups[node].weight > 0
      and (parent == node) == (@roots[node] == node)
      and (parent == node or @groups[parent].weight >= 2 * @groups[node].weight)
  }
  // A weight counts a group's members, and nothing else.
  claim every root in @roots { @groups[root].weight == size_of_group(@roots, root) }
  // A group's oldest node and its constant's holder are members of it, and its targets exist.
  claim every root in @roots {
    @groups[root].constant is not some(constant) or @unites(constant.holder, root)
  }
  claim every node, root in @roots {
    @groups[root].oldest <= node and @roots[@groups[root].oldest] == root
  }
  claim every group in @groups {
    every _, target in group.targets { target.node < @roots.size }
  }

// Compares all that's stored. Without this, the proof-only field would leave tests with no `==`.
Forest is Equal {
  fn equals(self, other: Forest) -> Bool {
    (@parents, @next_members, @group_count)
        == (other.parents, other.next_members, other.group_count)
      and @groups == other.groups
  }
}

pub fn Forest.new() -> Forest { Forest {} }

// Adds a node in a group of its own. Nodes are numbered from 0, and a target may be the new node.
pub fn Forest.add(edit self, value: Value?, take targets: Map<Field, Target>) -> Node {
  proved require every _, target in targets { target.node <= @roots.size }
  claim result == old @roots.size and @roots.size == old @roots.size + 1
  claim every world: Forest {
    world.includes(self)
      == (world.includes(old self) and world.has_node(result, value, old targets))
  }

  claim @value_of(result) == value
  claim every field: Field { @target_of(result, field) == (old targets).get(field)?.node }
  claim @leaves_alone(old self)

  node = Node(@parents.size)
  proof adding_keeps_circles(@next_members, @roots, @places.steps, node)
  proof adding_keeps_sizes(@roots, node)
  @parents.push(node)
  @next_members.push(node)
  constant = value.map(given => Constant { holder: node, value: given })
  @groups.push(Group { weight: 1, oldest: node, constant, targets })
  @group_count += 1
  @roots = proof_only(@roots + [node])
  @places = proof_only(Places { steps: @places.steps + [0] })
  node
}

pub fn Forest.root(self, node: Node) -> Node {
  claim node < @roots.size and result == @roots[node]
  claim terminates

  var at = node
  while @parents[at] != at {
    invariant at == node or (node < @roots.size and at < @roots.size and @roots[at] == @roots[node])
    decreases Int.max_value() - (@groups.get(at)?.weight else 0)

    at = @parents[at]
  }

  at
}

// Returns the root that absorbed a node, or none if it's still a root.
pub fn Forest.parent(self, node: Node) -> Node? {
  if @parents[node] == node { none } else { @parents[node] }
}

// Returns the number of members in a node's group.
pub fn Forest.weight(self, node: Node) -> Int { @groups[@root(node)].weight }

pub fn Forest.same(self, a: Node, b: Node) -> Bool { @root(a) == @root(b) }

// Returns the first node that was added to the forest, of those in this node's group.
pub fn Forest.oldest(self, node: Node) -> Node {
  claim @is_oldest_of(result, node)

  @groups[@root(node)].oldest
}

pub fn Forest.targets(self, node: Node) -> read Map<Field, Target> { @groups[@root(node)].targets }

pub fn Forest.constant(self, node: Node) -> Constant? { @groups[@root(node)].constant }

// Returns the members of a node's group, oldest first.
pub fn Forest.members(self, node: Node) -> List<Node> {
  claim every member: Node { result.has(member) == @unites(member, node) }
  claim every at in 1..result.size { result[at - 1] < result[at] }
  claim result.all_distinct(member => member)
  claim terminates

  var members: List<Node> = [node], at = @next_members[node]
  while at != node {
    invariant @has_walked(node, members, at)
    decreases @member_count(node) - members.size

    members.push(at)
    at = @next_members[at]
  }

  proof walk_ends(self, node, members)
  members.sort()
  members
}

// Does the work of `equate` and `link`: merges a pair, and then all that this forces. Returns the
// merges that fields caused, nearest first. It merges as it goes, and undoes those merges if it
// meets a clash. `origin` is the node that a clash's path starts from. `steps` starts with that of
// the declared pair, and gains one for each further pair.
fn Forest.propagate(
  edit self,
  declared: Pair,
  origin: ProofOnly<Node>,
  edit steps: List<Step>,
) -> List<Pair> fails Clash {
  proved require declared.cause is none and @explains(declared, origin, [])
  proved require declared.right < @roots.size
  proved require steps.size == 1 and are_within(steps, @size())

  // It makes every merge that the declaration forces, and no others. It's refused only if there's
  // no way to meet it, and then it changes nothing.
  claim every world: Forest {
    (succeeds and world.includes(self))
      == (world.includes(old self) and world.unites(declared.left, declared.right))
  }

  claim if fails { @matches(old self) }

  // It lists the further merges, each with a true reason.
  claim if succeeds { @lists_merges(old self, declared.unlisted(), result) }
  claim if succeeds {
    @explains_all(result, origin, result)
      and causes_come_first(result)
      and are_nearest_first(result)
  }

  // However the declaration were met, a clash's path would lead to both of its constants.
  claim if fails Clash(clash) {
    (old self).has_both(clash) and every world: Forest {
      if world.has_shape_of(old self) and world.unites(declared.left, declared.right) {
        world.leads_to_both(origin, clash)
      }
    }
  }

  claim if succeeds { @has_numbers_of(old self, none) }
  claim if fails Clash(clash) {
    every field in clash.path { (old self).covers(field) }
  }

  claim @roots.size == old @roots.size and are_within(steps, @size())
  claim never panics
  claim terminates

  spec goal = Goal { start: self, declared, origin }
  var agenda = Agenda { pending: [declared] }, undos = List<Undo>()
  while agenda.next < agenda.pending.size {
    invariant goal.is_on_track(self, agenda) and were_made(goal.start, undos, self)
    invariant goal.start.covers_all(agenda.pending) and goal.start.covers_all(agenda.merges)
    invariant steps.size == agenda.pending.size and are_within(steps, goal.start.size())
    decreases (@group_count, agenda.pending.size - agenda.next)

    spec before = self
    spec planned = agenda
    pair = agenda.pending[agenda.next]
    agenda.next += 1
    (left, right) = (@root(pair.left), @root(pair.right))
    if left == right { continue }  // This is what ends a loop of fields.

    if @groups[left].constant is some(ours)
        and @groups[right].constant is some(theirs)
        and ours.value != theirs.value {
      clash = Clash { path: path_to(pair, agenda.merges, origin), left: ours, right: theirs }
      proof clash_is_forced(goal, self, planned, clash)
      @undo_all(undos, proof_only(goal.start))
      fail clash
    }

    var cause: Size? = none
    if pair.field is not none {
      cause = agenda.merges.size
      agenda.merges.push(pair)
    }

    (kept, absorbed) = if @groups[left].weight >= @groups[right].weight {
      (left, right)
    } else {
      (right, left)
    }

    meeting = Meeting { cause, source: kept, is_left_wider: @wider(kept, absorbed) == left }
    pair_targets(
      @groups[left].targets,
      @groups[right].targets,
      meeting,
      edit agenda.pending,
      edit steps,
    )
    undos.push(@join(kept, absorbed))
    steps[agenda.next - 1].joined = JoinedRoots { kept, absorbed, weight: @groups[kept].weight }
    proof merging_stays_on_track(goal, before, self, planned, agenda)
    proof shared_fields_are_covered(
      goal.start, before, left, right, planned.pending, agenda.pending,
    )
  }

  agenda.merges
}

// Makes two nodes the same, and returns the further merges. `basis` only goes into the first step.
pub inline fn Forest.equate(
  edit self,
  left: Node,
  right: Node,
  basis: Basis,
  edit steps: List<Step>,
) -> List<Pair> fails Clash {
  proved require left < @roots.size and right < @roots.size and steps.is_empty()

  steps.push(Step { left, right, basis })
  @propagate(Pair { left, right }, proof_only(left), edit steps)
}

// Points a group's field at a node. If it already has a target, the two targets are equated.
pub fn Forest.link(
  edit self,
  node: Node,
  field: Field,
  target: Node,
  id: Id,
  edit steps: List<Step>,
) -> List<Pair> fails Clash {
  proved require node < @roots.size and target < @roots.size and steps.is_empty()
  claim every world: Forest {
    (succeeds and world.includes(self))
      == (world.includes(old self) and world.points(node, field, target))
  }

  claim if fails { @matches(old self) }
  claim if succeeds { @lists_merges(old self, none, result) }
  claim if succeeds {
    @explains_all(result, node, result) and causes_come_first(result) and are_nearest_first(result)
  }

  claim if fails Clash(clash) {
    (old self).has_both(clash) and every world: Forest {
      if world.has_shape_of(old self) and world.points(node, field, target) {
        world.leads_to_both(node, clash)
      }
    }
  }

  claim if succeeds { @has_numbers_of(old self, field) }
  claim if fails Clash(clash) {
    every step in clash.path { (old self).covers(step) }
  }

  claim @roots.size == old @roots.size and are_within(steps, @size())
  claim never panics
  claim terminates

  root = @root(node)
  if @groups[root].targets.get(field) is some(known) {
    basis = Basis.of_tie(Tie { dropped: id, kept: known.link })
    steps.push(Step { left: target, right: known.node, basis, source: root })
    return @propagate(Pair { left: known.node, right: target, field }, proof_only(node), edit steps)
  }

  @groups[root].targets[field] = Target { node: target, link: id }
  []
}

// Gives a node's group a constant, unless it has one already.
pub fn Forest.set_constant(edit self, node: Node, value: Value) fails Clash {
  proved require node < @roots.size
  claim never panics
  claim every world: Forest {
    (succeeds and world.includes(self))
      == (world.includes(old self) and world.value_of(node) == value)
  }

  claim if fails { identical(self, old self) }
  claim @roots.size == old @roots.size

  declared = Constant { holder: node, value }
  root = @root(node)
  if @groups[root].constant is some(known) {
    if known.value != value { fail Clash { path: [], left: known, right: declared } }
  } else {
    @groups[root].constant = declared
  }
}

// Leaves each member of a node's group in a group of its own, with no fields and no constant.
pub fn Forest.dissolve(edit self, node: Node) {
  proved require node < @size()
  claim @size() == (old self).size() and @has_numbers_of(old self, none)

  spec before = self
  members = @members(node)
  for at, member in members {
    invariant @parents.size == before.size()
      and @next_members.size == before.size()
      and @groups.size == before.size()
    invariant every other in 0..before.size() {
      if members[..at].any(done => done == other) {
        @parents[other] == other and @next_members[other] == other and @groups[other].is_bare(other)
      } else {
        @parents[other] == before.parents[other]
          and @next_members[other] == before.next_members[other]
          and identical(@groups[other], before.groups[other])
      }
    }

    invariant root_count(@parents)
      == before.group_count + at - if members[..at].has(before.roots[node]) { 1 } else { 0 }

    proof one_root_more(@parents, member)
    @parents[member] = member
    @next_members[member] = member
    @groups[member] = Group { weight: 1, oldest: member }
  }

  @group_count += members.size - 1
  @roots = proof_only(before.scattered_roots(node))
  @places = proof_only(before.scattered_places(node))
  proof scattering_keeps_sizes(before.roots, @roots, before.roots[node])
  proof scattering_keeps_circles(before, node, @next_members)
  prove every other, root in before.roots {
    if root == before.roots[node] {
      @roots[other] == other and @parents[other] == other and @groups[other].is_bare(other)
    } else {
      @roots[other] == root
        and @parents[other] == before.parents[other]
        and identical(@groups[other], before.groups[other])
    }
  }

  prove every root in @roots { @groups[root].weight == size_of_group(@roots, root) } by {
    only_roots_have_members(before.roots, root)
  }
}

// Returns the fields that led from the declaration to a pair.
fn path_to(pair: Pair, merges: [Pair], origin: ProofOnly<Node>) -> List<Field> {
  proved require causes_come_first(merges) and pair.has_cause_below(merges.size)
  claim every world: Forest {
    if world.explains(pair, origin, merges) and world.explains_all(merges, origin, merges) {
      world.leads(origin, result, pair.left)
    }
  }

  claim every field in result { pair.field == field or has_field(merges, field) }
  claim terminates

  var path = List<Field>(), step = pair
  loop {
    invariant step == pair or merges.has(step)
    invariant every field in path { pair.field == field or has_field(merges, field) }
    invariant every world: Forest {
      if world.explains(pair, origin, merges) and world.explains_all(merges, origin, merges) {
        world.explains(step, origin, merges) and world.leads(step.left, path.reversed(), pair.left)
      }
    }

    decreases if step.cause is some(cause) { cause + 1 } else { 0 }

    spec later = path.reversed()
    if step.field is some(field) { path.push(field) }
    prove every world: Forest {
      if world.explains(step, origin, merges)
          and world.leads(step.left, later, pair.left)
          and pair.left < world.size() {
        world.leads(step.owner(origin, merges), path.reversed(), pair.left)
      }
    }

    step = merges[step.cause else break]
  }

  path.reverse()
  path
}

// Adds the two targets of each field that both groups have. It only visits the smaller table.
fn pair_targets(
  lefts: Map<Field, Target>,
  rights: Map<Field, Target>,
  meeting: Meeting,
  edit pending: List<Pair>,
  edit steps: List<Step>,
) {
  claim (old pending).is_prefix_of(pending)
  claim are_shared_fields(pending[old pending.size..], lefts, rights)
  claim every pair in pending[old pending.size..] { pair.cause == meeting.cause }
  claim (old steps).is_prefix_of(steps)
    and steps.size - old steps.size == pending.size - old pending.size
  claim every step in steps[old steps.size..] { step.comes_from(lefts, rights, meeting) }

  cause = meeting.cause
  pending.reserve(min(lefts.size, rights.size))
  steps.reserve(min(lefts.size, rights.size))
  if lefts.size <= rights.size {
    for field, left in lefts {
      invariant every pair in pending[old pending.size..] { pair.is_shared_by(lefts, rights) }
      invariant every done: Field {
        if lefts.has(done) and rights.has(done) and not _rest.has(done) {
          has_field(pending[old pending.size..], done)
        }
      }

      if rights.get(field) is some(right) {
        pending.push(Pair { left: left.node, right: right.node, field, cause })
        steps.push(meeting.step(left, right))
      }
    }
  } else {
    for field, right in rights {
      invariant every pair in pending[old pending.size..] { pair.is_shared_by(lefts, rights) }
      invariant every done: Field {
        if lefts.has(done) and rights.has(done) and not _rest.has(done) {
          has_field(pending[old pending.size..], done)
        }
      }

      if lefts.get(field) is some(left) {
        pending.push(Pair { left: left.node, right: right.node, field, cause })
        steps.push(meeting.step(left, right))
      }
    }
  }
}

fn Meeting.step(self, left: Target, right: Target) -> Step {
  (dropped, kept) = if @is_left_wider { (right, left) } else { (left, right) }
  basis = Basis.of_tie(Tie { dropped: dropped.link, kept: kept.link })
  Step { left: dropped.node, right: kept.node, basis, source: @source }
}

// Returns the root whose table of fields a join keeps.
fn Forest.wider(self, kept: Node, absorbed: Node) -> Node {
  if @groups[kept].targets.size >= @groups[absorbed].targets.size { kept } else { absorbed }
}

// Makes one group of two, which are given by their roots. A field that both have keeps just one of
// its targets, so the caller has to go on and merge the two.
fn Forest.join(edit self, kept: Node, absorbed: Node) -> Undo {
  proved require @are_roots(kept, absorbed) and @groups[kept].weight >= @groups[absorbed].weight
  claim identical(result.before, old self) and result.kept == kept and result.absorbed == absorbed
  claim result.led_to(self) and @is_merged_from(old self, kept, absorbed)

  spec before = self
  wider = @wider(kept, absorbed)
  var lighter =
    replace(edit @groups[absorbed], Group { weight: @groups[absorbed].weight, oldest: absorbed })
  edit group = @groups[kept]
  if wider == absorbed { swap(edit group.targets, edit lighter.targets) }
  (oldest, constant, field_count) = (group.oldest, group.constant, group.targets.size)
  group.weight += lighter.weight
  group.oldest = min(group.oldest, lighter.oldest)
  if constant is none { group.constant = lighter.constant }
  add_missing(edit group.targets, lighter.targets)
  @parents[absorbed] = kept
  @next_members.swap(kept, absorbed)  // This splices the two circles into one.
  @group_count -= 1
  proof one_root_fewer(before.parents, kept, absorbed)
  @roots = proof_only(@roots.map(root => if root == absorbed { kept } else { root }))
  proof sizes_add_up(before.roots, @roots, kept, absorbed)
  @places = proof_only(before.spliced_places(kept, absorbed))
  proof splicing_keeps_circles(before, kept, absorbed, @next_members, @roots)
  Undo {
    kept,
    absorbed,
    absorbed_group: lighter,
    oldest,
    constant,
    wider,
    field_count,
    before: proof_only(before),
  }
}

fn Forest.undo_all(edit self, take undos: List<Undo>, start: ProofOnly<Forest>) {
  proved require were_made(start, undos, self)
  claim @matches(start)

  // The most fields that each table which gained some has held, by the root that has it now.
  var peaks = Map<Node, Size>()
  while undos.pop() is some(undo) {
    invariant were_made(start, undos, self)
    invariant every root, _ in peaks { root < @roots.size }

    spec before = undo.before
    peak = peaks.swap_remove(undo.kept) else @groups[undo.kept].targets.size
    if peak > undo.field_count { peaks[undo.wider] = peak }
    @unjoin(undo)
    proof were_made_if_matching(start, undos, before, self)
  }

  for root, peak in peaks { @free_room(root, peak) }
}

// Keeps a refusal from leaving a small group with the room for a large one's fields. Shrinking
// visits the fields that are left, so it's only done if more than those were taken back.
fn Forest.free_room(edit self, root: Node, peak: Size) {
  claim @matches(old self)

  edit targets = @groups[root].targets
  if peak > 2 * targets.size { targets.shrink_to_fit() }
}

// Undoes the latest join that's still in force.
fn Forest.unjoin(edit self, take undo: Undo) {
  proved require undo.led_to(self)
  claim @matches(old undo.before)

  Undo { kept, absorbed, absorbed_group, oldest, constant, wider, field_count, before } = take undo
  edit group = @groups[kept]
  group.weight -= absorbed_group.weight
  group.oldest = oldest
  group.constant = constant
  truncate(edit group.targets, field_count)
  var lighter = absorbed_group
  if wider == absorbed { swap(edit group.targets, edit lighter.targets) }
  @groups[absorbed] = lighter
  @parents[absorbed] = absorbed
  @next_members.swap(kept, absorbed)
  @group_count += 1
  @roots = proof_only(before.roots)
  @places = proof_only(before.places)

  prove @groups[wider].targets.entry_list() == before.groups[wider].targets.entry_list()
}

// Adds the fields that `targets` doesn't have, after those that it does.
fn add_missing(edit targets: Map<Field, Target>, others: Map<Field, Target>) {
  // A join may be undone and made again any number of times, so it can't afford the larger table.
  proved require others.size <= targets.size
  claim (old targets).entry_list().is_prefix_of(targets.entry_list())
  claim every field: Field {
    targets.get(field) == ((old targets).get(field) else others.get(field))
  }

  for field, target in others { _ = targets.position_or_insert(field, target) }
}

// Keeps the entries that were added first.
fn truncate(edit targets: Map<Field, Target>, size: Size) {
  proved require size <= targets.size
  claim targets.entry_list() == (old targets).entry_list()[..size]

  while targets.size > size {
    invariant targets.entry_list() == (old targets).entry_list()[..targets.size]

    targets.swap_remove(targets.key_at(targets.size - 1))
  }
}
