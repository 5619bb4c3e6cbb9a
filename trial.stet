// Merges that are tried on top of a forest, which is only read. Nothing is copied but the smaller
// table of each join, so a trial costs what the declaration itself would.

import ./basis { Basis, Tie }
import ./causes { Cause, Causes, Join }
import ./declarations { Declaration }
import ./forest { Constant, Field, Forest, Node, Target }
import ./ledger { Id }

// A group that the trial has touched. Its fields are those that the forest has for the root
// `widest`, if any, and `gained`.
type Overlay { weight: Int, constant: Constant?, widest: Node?, gained: Map<Field, Target> = Map() }

const no_fields: Map<Field, Target> = Map()

pub type Trial {
  forest: read Forest,
  causes: read Causes,
  // These are by the root that was absorbed, and by the root that was kept.
  joins: Map<Node, Join> = Map(),
  groups: Map<Node, Overlay> = Map(),
  // These start on their own, with no fields and no constant, whatever the forest says.
  pub readonly dissolved: Set<Node> = Set(),
}

// A pair that would have to be the same, and the different constants of its two groups.
pub data Conflict { equation: Equation, left: Constant, right: Constant }

// Two nodes that have to be the same, and why.
pub data Equation { left: Node, right: Node, basis: Basis }

pub fn Trial.new(forest: read Forest, causes: read Causes) -> Trial { Trial { forest, causes } }

// Returns the join that absorbed a node, in the forest or in this trial.
pub fn Trial.join_of(self, node: Node) -> Join? {
  if @dissolved.has(node) { return @joins.get(node) }
  @causes.join_of(@forest, node) else @joins.get(node)
}

pub fn Trial.same(self, a: Node, b: Node) -> Bool { @root(a) == @root(b) }

// Breaks up a group that the trial hasn't touched yet, given all of its members.
pub fn Trial.dissolve(edit self, members: [Node]) { @dissolved.extend(members) }

// Returns the number of members in a node's group.
pub fn Trial.weight(self, node: Node) -> Int {
  root = @root(node)
  if @groups.get(root) is some(group) { return group.weight }
  if @dissolved.has(root) { 1 } else { @forest.weight(root) }
}

// Makes a declaration that's in force again, after its group was dissolved.
pub fn Trial.declare(edit self, declaration: Declaration, id: Id) -> Conflict? {
  match declaration {
    :equal(left, right) => @equate(Equation { left, right, basis: Basis.of_equal(id) })
    :link(node, field, target) => @link(node, field, Target { node: target, link: id })
    :constant(holder, value) => {
      @give(Constant { holder, value })
      none
    }
  }
}

// Gives a node's group a constant, unless it has one.
fn Trial.give(edit self, constant: Constant) {
  root = @root(constant.holder)
  var group = @take_group(root)
  group.constant = group.constant else constant
  @groups[root] = group
}

// Returns where a field of a node's group points.
pub fn Trial.target(self, node: Node, field: Field) -> Target? {
  root = @root(node)
  if @groups.get(root) is some(group) { return @target_in(group, field) }
  if @dissolved.has(root) { none } else { @forest.targets(root).get(field) }
}

// Points a group's field at a target, and equates that with any that it had.
fn Trial.link(edit self, node: Node, field: Field, target: Target) -> Conflict? {
  root = @root(node)
  var group = @take_group(root), pending = Deque<Equation>()
  @add_field(edit group, field, target, edit pending)
  @groups[root] = group
  @equate(try pending.pop_front())
}

// Merges a pair and all that this forces, and stops at the first conflict.
pub fn Trial.equate(edit self, declared: Equation) -> Conflict? {
  var pending = Deque<Equation>()
  pending.push_back(declared)
  while pending.pop_front() is some(equation) {
    (left, right) = (@root(equation.left), @root(equation.right))
    if left == right { continue }

    (lefts, rights) = (@take_group(left), @take_group(right))
    if lefts.constant is some(ours)
        and rights.constant is some(theirs)
        and ours.value != theirs.value {
      return Conflict { equation, left: ours, right: theirs }
    }

    (kept, absorbed) = if lefts.weight >= rights.weight { (left, right) } else { (right, left) }
    group = if @field_count(lefts) >= @field_count(rights) {
      @merged(lefts, rights, edit pending)
    } else {
      @merged(rights, lefts, edit pending)
    }

    // Only taking back needs ranks.
    cause = Cause { basis: equation.basis, rank: 0, weight: u32(group.weight) }
    @joins[absorbed] = Join { absorbed, kept, cause }
    @groups[kept] = group
  }

  none
}

pub fn Trial.root(self, node: Node) -> Node {
  var root = if @dissolved.has(node) { node } else { @forest.root(node) }
  while @joins.get(root) is some(join) { root = join.kept }
  root
}

fn Trial.take_group(edit self, root: Node) -> Overlay {
  if @groups.swap_remove(root) is some(group) { return group }
  if @dissolved.has(root) { return Overlay { weight: 1, constant: none, widest: none } }
  Overlay { weight: @forest.weight(root), constant: @forest.constant(root), widest: root }
}

fn Trial.table_of(self, root: Node?) -> read Map<Field, Target> {
  @forest.targets(root else return no_fields)
}

fn Trial.target_in(self, group: Overlay, field: Field) -> Target? {
  @table_of(group.widest).get(field) else group.gained.get(field)
}

fn Trial.field_count(self, group: Overlay) -> Int {
  @table_of(group.widest).size + group.gained.size
}

// Makes one group of two, and adds the two targets of each field that both have to `pending`.
fn Trial.merged(
  self,
  take wider: Overlay,
  narrower: Overlay,
  edit pending: Deque<Equation>,
) -> Overlay {
  wider.weight += narrower.weight
  wider.constant = wider.constant else narrower.constant
  for field, target in @table_of(narrower.widest) {
    @add_field(edit wider, field, target, edit pending)
  }

  for field, target in narrower.gained { @add_field(edit wider, field, target, edit pending) }
  wider
}

fn Trial.add_field(
  self,
  edit group: Overlay,
  field: Field,
  target: Target,
  edit pending: Deque<Equation>,
) {
  if @target_in(group, field) is some(known) {
    basis = Basis.of_tie(Tie { dropped: target.link, kept: known.link })
    pending.push_back(Equation { left: target.node, right: known.node, basis })
  } else {
    group.gained[field] = target
  }
}
