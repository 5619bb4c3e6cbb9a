// Compares the package with a plain model, which keeps only the declarations in force and works out
// the groups from scratch each time.
import congruence { Clash, Correction, Groups, Merge, NotInForce }
import random

type Name = f | g | h
type Subject = Groups<Size, Name, u8>

// Nodes are numbered from 0.
type Declaration = congruence.Declaration<Size, Name, u8>

type Model { size: Size = 0, declarations: List<Declaration> = [] }

fn are_alike(one: Declaration, other: Declaration) -> Bool {
  one == other or (one is :equal(a, b) and other == :equal(b, a))
}

fn Model.has(self, declaration: Declaration) -> Bool {
  @declarations.any(it => are_alike(it, declaration))
}

fn Model.plus(self, declaration: Declaration) -> Model {
  if @has(declaration) { return self }
  Model { ..self, declarations: @declarations + [declaration] }
}

fn Model.minus(self, declaration: Declaration) -> Model {
  Model { ..self, declarations: @declarations.filter(it => not are_alike(it, declaration)) }
}

fn Model.links(self) -> List<(Size, Name, Size)> {
  @declarations.filter_map(it => if it is :link(node, name, to) { (node, name, to) } else { none })
}

// Labels each node with the lowest number in its group.
fn Model.labels(self) -> List<Size> {
  var labels = List<Size>.filled_by(@size, node => node)
  for declaration in @declarations {
    if declaration is :equal(a, b) { _ = relabel(edit labels, a, b) }
  }

  links = @links()
  loop {
    var has_changed = false
    for (a, a_name, a_target) in links {
      for (b, b_name, b_target) in links {
        if labels[a] == labels[b]
            and a_name == b_name
            and relabel(edit labels, a_target, b_target) {
          has_changed = true
        }
      }
    }

    if not has_changed { return labels }
  }
}

// Puts two nodes in one group, and returns false if they already were.
fn relabel(edit labels: List<Size>, a: Size, b: Size) -> Bool {
  (low, high) = (min(labels[a], labels[b]), max(labels[a], labels[b]))
  for edit label in labels {
    if label == high { label = low }
  }

  low != high
}

fn Model.constants(self, labels: [Size], node: Size) -> Set<u8> {
  var values = Set<u8>()
  for declaration in @declarations {
    if declaration is :constant(holder, value) and labels[holder] == labels[node] {
      values.add(value)
    }
  }

  values
}

// The labels of all that one field of a node's group points at.
fn Model.targets(self, labels: [Size], node: Size, name: Name) -> List<Size> {
  @links().filter(link => labels[link.0] == labels[node] and link.1 == name).map(it => labels[it.2])
}

fn Model.follow(self, labels: [Size], start: Size, path: [Name]) -> Size? {
  var node = labels[start]
  for name in path { node = try @targets(labels, node, name).first() }
  node
}

fn Model.is_contradictory(self) -> Bool {
  labels = @labels()
  labels.any(node => @constants(labels, node).size > 1)
}

fn Model.implies(self, declaration: Declaration) -> Bool {
  labels = @labels()
  match declaration {
    :equal(a, b) => labels[a] == labels[b]
    :link(node, name, target) => @targets(labels, node, name).has(labels[target])
    :constant(node, value) => @constants(labels, node).has(value)
  }
}

fn Model.refuses(self, declaration: Declaration) -> Bool { @plus(declaration).is_contradictory() }

fn expect_same_answers(groups: Subject, model: Model) {
  labels = model.labels()
  nodes = List<Size>.filled_by(model.size, node => node)
  leaders = nodes.filter(node => labels[node] == node)
  expect groups.node_count() == model.size
  expect groups.leaders() == leaders and groups.group_count() == leaders.size
  for node in nodes {
    expect groups.leader(node) == labels[node]
    expect groups.members(node) == nodes.filter(other => labels[other] == labels[node])
    expect nodes.all(other => groups.same(node, other) == (labels[other] == labels[node]))
    expect groups.constant(node) == model.constants(labels, node).keys().first()
    fields = groups.fields(node)
    for name in Name.all {
      expect fields.get(name) == model.follow(labels, node, [name])
      expect groups.follow(node, [name, :f]) == model.follow(labels, node, [name, :f])
    }
  }
}

// Replays the listed merges. Each has to join two groups for the reason that it gives, and together
// they have to account for the whole change.
fn expect_right_merges(before: Model, declaration: Declaration, merges: [Merge<Size, Name>]) {
  after = before.plus(declaration)
  var labels = before.labels()
  if declaration is :equal(a, b) { _ = relabel(edit labels, a, b) }
  for at, merge in merges {
    expect merge.cause is not some(cause) or cause < at
    owner = if merge.cause is some(cause) { merges[cause].left } else { first_node(declaration) }
    targets = after.targets(labels, owner, merge.field)
    expect targets.has(labels[merge.left]) and targets.has(labels[merge.right])
    expect relabel(edit labels, merge.left, merge.right)
  }

  expect labels == after.labels()

  // Nearer merges come first.
  var depths = List<Int>()
  for merge in merges {
    depths.push(if merge.cause is some(cause) { depths[cause] + 1 } else { 1 })
  }

  expect depths.is_sorted()
}

fn expect_right_clash(before: Model, declaration: Declaration, clash: Clash<Size, Name, u8>) {
  after = before.plus(declaration)
  labels = after.labels()
  expect clash.left.value != clash.right.value
  for side in [clash.left, clash.right] {
    expect after.declarations.has(:constant(side.key, side.value))
    expect after.follow(labels, first_node(declaration), clash.path) == labels[side.key]
  }
}

fn first_node(declaration: Declaration) -> Size {
  match declaration {
    :equal(node, _) | :link(node, _, _) | :constant(node, _) => node
  }
}

fn declare(edit groups: Subject, declaration: Declaration) -> List<Merge<Size, Name>> {
  match declaration {
    :equal(a, b) => groups.equate(a, b)
    :link(node, name, target) => groups.link(node, name, target)
    :constant(node, value) => {
      groups.set_constant(node, value)
      []
    }
  }
}

fn declare_in_both(edit groups: Subject, edit model: Model, declaration: Declaration) {
  merges = declare(edit groups, declaration) catch Clash(clash) {
    expect model.plus(declaration).is_contradictory()
    expect_right_clash(model, declaration, clash)
    return
  }

  expect_right_merges(model, declaration, merges)
  model = model.plus(declaration)
  expect not model.is_contradictory()
}

fn expect_right_reasons(model: Model, reasons: [Declaration], are_enough: fn(Model) -> Bool) {
  // They're in force, as they were given, and oldest first.
  expect model.declarations.filter(it => reasons.has(it)) == reasons
  alone = Model { ..model, declarations: reasons }
  expect are_enough(alone)
  for reason in reasons { expect not are_enough(alone.minus(reason)) }
}

fn expect_right_answer(groups: Subject, model: Model, question: Declaration) {
  match groups.why(question) {
    :follows(reasons) => expect_right_reasons(model, reasons, it => it.implies(question))
    :refused(reasons) => expect_right_reasons(model, reasons, it => it.refuses(question))
    :neither => {
      expect not model.implies(question) and not model.refuses(question)
    }
  }
}

fn take_back_in_both(edit groups: Subject, edit model: Model, declaration: Declaration) {
  before = copy groups
  splits = groups.take_back(declaration) catch NotInForce(missing) {
    expect not model.has(declaration) and missing.declaration == declaration and groups == before
    return
  }

  expect model.has(declaration)
  expect splits == model.minus(declaration).splits_since(model)
  model = model.minus(declaration)
}

fn Model.splits_since(self, before: Model) -> List<List<Size>> {
  (old_labels, labels) = (before.labels(), @labels())
  leaders = List<Size>.filled_by(@size, node => node).filter(node => labels[node] == node)
  parts = leaders.map(leader => leaders.filter(other => old_labels[other] == leader))
  parts.filter(it => it.size > 1)
}

// Returns what a correction takes back, and the model without that.
fn Model.cleared_for(self, correction: Declaration) -> (List<Declaration>, Model) {
  taken_back = @declarations.filter(
    it => it != correction and match correction {
      :constant(node, _) => it is :constant(holder, _) and holder == node
      :link(node, name, _) => it is :link(owner, field, _) and (owner, field) == (node, name)
      :equal(_, _) => false
    }
  )
  (taken_back, Model { ..self, declarations: @declarations.filter(it => not taken_back.has(it)) })
}

fn correct(edit groups: Subject, correction: Declaration) -> Correction<Size, Name, u8> {
  match correction {
    :constant(node, value) => Correction { taken_back: groups.correct_constant(node, value) }
    :link(node, name, target) => groups.correct_field(node, name, target)
    :equal(_, _) => Correction { merges: declare(edit groups, correction) }
  }
}

fn correct_in_both(edit groups: Subject, edit model: Model, correction: Declaration) {
  before = copy groups
  (taken_back, cleared) = model.cleared_for(correction)
  answer = correct(edit groups, correction) catch Clash(clash) {
    expect cleared.refuses(correction) and groups == before
    expect_right_clash(cleared, correction, clash)
    return
  }

  expect answer.taken_back == taken_back and answer.splits == cleared.splits_since(model)
  expect_right_merges(cleared, correction, answer.merges)
  model = cleared.plus(correction)
  expect not model.is_contradictory()
}

fn add_to_both(edit groups: Subject, edit model: Model, edit rng: random.Rng) {
  node = model.size
  model.size += 1
  constant: u8? = if rng.below(4) == 0 { u8(rng.below(3)) } else { none }
  if constant is some(value) { model.declarations.push(:constant(node, value)) }

  var fields = List<(Name, Size)>()
  for name in Name.all {
    if rng.below(2) == 0 { fields.push((name, rng.below(model.size))) }
  }

  for (name, target) in fields { model.declarations.push(:link(node, name, target)) }
  groups.add(node, constant, fields)
}

fn random_declaration(edit rng: random.Rng, size: Size) -> Declaration {
  (a, b) = (rng.below(size), rng.below(size))
  match rng.below(8) {
    0 => :constant(a, u8(rng.below(3)))
    1..=4 => :link(a, Name.all[rng.below(Name.all.size)], b)
    else => :equal(a, b)
  }
}

// Most nodes come first, so that one declaration has room to cause a long run of merges.
fn random_history(edit rng: random.Rng) -> (Subject, Model) {
  var groups = Subject.new(), model = Model {}
  for _ in 0..=rng.below(20) { add_to_both(edit groups, edit model, edit rng) }
  for _ in 0..rng.below(20) {
    if rng.below(4) == 0 { add_to_both(edit groups, edit model, edit rng) }
    declare_in_both(edit groups, edit model, random_declaration(edit rng, model.size))
    expect_same_answers(groups, model)
  }

  (groups, model)
}

test "every answer, list of merges and clash agrees with the model" (seed: u64) {
  var rng = random.new(seed)
  _ = random_history(edit rng)
}

// Makes, takes back and asks about declarations, in any order.
fn revise(edit groups: Subject, edit model: Model, edit rng: random.Rng, declaration: Declaration) {
  match rng.below(8) {
    0..=3 => declare_in_both(edit groups, edit model, declaration)
    4 => take_back_in_both(edit groups, edit model, declaration)
    else =>
      take_back_in_both(edit groups, edit model, rng.choice(model.declarations) else declaration)
  }

  expect_same_answers(groups, model)
  expect_right_answer(groups, model, declaration)
  expect_right_answer(groups, model, random_declaration(edit rng, model.size))
}

test "asking why and taking back agree with the model" (seed: u64) {
  var rng = random.new(seed)
  (started, first_model) = random_history(edit rng)
  var groups = started, model = first_model
  for _ in 0..40 {
    if rng.below(8) == 0 { add_to_both(edit groups, edit model, edit rng) }
    revise(edit groups, edit model, edit rng, random_declaration(edit rng, model.size))
  }

  // With nothing in force, nothing is left.
  while rng.choice(model.declarations) is some(declaration) {
    take_back_in_both(edit groups, edit model, copy declaration)
    expect_same_answers(groups, model)
  }
}

// Usually gives something that's in force another value or target.
fn random_correction(edit rng: random.Rng, model: Model) -> Declaration {
  fresh = random_declaration(edit rng, model.size)
  match rng.choice(model.declarations + [fresh]) else fresh {
    :constant(node, _) => :constant(node, u8(rng.below(4)))
    :link(node, name, _) => :link(node, name, rng.below(model.size))
    :equal(_, _) => fresh
  }
}

test "corrections agree with the model, among all the other calls" (seed: u64) {
  var rng = random.new(seed)
  (started, first_model) = random_history(edit rng)
  var groups = started, model = first_model
  for _ in 0..30 {
    if rng.below(8) == 0 { add_to_both(edit groups, edit model, edit rng) }
    correction = random_correction(edit rng, model)
    correct_in_both(edit groups, edit model, correction)
    expect_same_answers(groups, model)
    expect_right_answer(groups, model, correction)
    revise(edit groups, edit model, edit rng, random_declaration(edit rng, model.size))
  }
}

fn add_copies(
  edit groups: Subject,
  edit model: Model,
  edit rng: random.Rng,
  copies: Size,
  size: Size,
) {
  model.size = copies * size
  for node in 0..model.size { groups.add(node) }
  for node in 0..size {
    for name in Name.all[..1 + rng.below(2)] {
      target = rng.below(size)
      for at in 0..copies {
        declare_in_both(edit groups, edit model, :link(at * size + node, name, at * size + target))
      }
    }
  }
}

// Random declarations soon make one large group. Copies of one graph keep many small ones, in long
// chains and loops, which are held together in several ways at once.
test "matching the copies of a graph, and taking matches back, agrees with the model" (seed: u64) {
  var rng = random.new(seed), groups = Subject.new(), model = Model {}
  (copies, size) = (2 + rng.below(2), 3 + rng.below(6))
  add_copies(edit groups, edit model, edit rng, copies, size)
  var matches = List<Declaration>()
  for _ in 0..40 {
    node = rng.below(size)
    matches.push(:equal(rng.below(copies) * size + node, rng.below(copies) * size + node))
    declare_in_both(edit groups, edit model, matches[matches.size - 1])
    while rng.below(6) < matches.size {
      take_back_in_both(edit groups, edit model, matches.swap_remove(rng.below(matches.size)))
      expect_same_answers(groups, model)
    }

    expect_right_answer(groups, model, :equal(node, size + node))
    if rng.below(8) == 0 {
      revise(edit groups, edit model, edit rng, random_declaration(edit rng, model.size))
    }
  }
}

// Here a correction splits long chains and loops, and a few constants decide whether it's refused.
test "correcting the matched copies of a graph agrees with the model" (seed: u64) {
  var rng = random.new(seed), groups = Subject.new(), model = Model {}
  (copies, size) = (2 + rng.below(2), 3 + rng.below(6))
  add_copies(edit groups, edit model, edit rng, copies, size)
  for _ in 0..40 {
    node = rng.below(size)
    (a, b) = (rng.below(copies) * size + node, rng.below(copies) * size + node)
    declare_in_both(
      edit groups,
      edit model,
      if rng.below(2) == 0 { :equal(a, b) } else { :constant(a, u8(node)) },
    )
    correct_in_both(edit groups, edit model, random_correction(edit rng, model))
    expect_same_answers(groups, model)
    expect_right_answer(groups, model, :equal(a, b))
  }
}

test "the declarations that were accepted give the same answers in any order" (seed: u64) {
  var rng = random.new(seed)
  (_, model) = random_history(edit rng)
  var declarations = copy model.declarations, groups = Subject.new()
  rng.shuffle(edit declarations)
  for node in 0..model.size { groups.add(node) }
  for declaration in declarations { _ = declare(edit groups, declaration) }
  expect_same_answers(groups, model)
}

// Adds a random tree, and returns its root.
fn add_tree(edit groups: Subject, edit rng: random.Rng, depth: Int) -> Size {
  var fields = List<(Name, Size)>()
  for name in Name.all {
    if depth > 0 and rng.below(4) > 0 {
      fields.push((name, add_tree(edit groups, edit rng, depth - 1)))
    }
  }

  root = groups.node_count()
  groups.add(root, if rng.below(2) == 0 { u8(rng.below(2)) } else { none }, fields)
  root
}

// The length of the shortest path that leads from two trees to different constants.
fn nearest_difference(groups: Subject, a: Size, b: Size) -> Int? {
  if groups.constant(a) is some(left) and groups.constant(b) is some(right) and left != right {
    return 0
  }

  lengths = Name.all.filter_map(
    name => nearest_difference(groups, try groups.follow(a, [name]), try groups.follow(b, [name]))
  )
  (try lengths.min()) + 1
}

test "between two trees, a clash's path is a shortest one, and can be followed from both" (
  seed: u64,
) {
  var rng = random.new(seed), groups = Subject.new()
  (a, b) = (add_tree(edit groups, edit rng, 3), add_tree(edit groups, edit rng, 3))
  nearest = nearest_difference(groups, a, b)
  groups.equate(a, b) catch Clash(clash) {
    expect clash.path.size == nearest
    expect groups.follow(a, clash.path) == clash.left.key
    expect groups.follow(b, clash.path) == clash.right.key
    return
  }

  expect nearest is none
}

test "when a link clashes between two trees, its path begins with the linked field" (seed: u64) {
  var rng = random.new(seed), groups = Subject.new()
  (a, b) = (add_tree(edit groups, edit rng, 3), add_tree(edit groups, edit rng, 3))
  (nearest, owner) = (nearest_difference(groups, a, b), groups.node_count())
  groups.add(owner, fields: [(:g, a)])
  groups.link(owner, :g, b) catch Clash(clash) {
    expect clash.path.size - 1 == nearest
    expect groups.follow(owner, clash.path) == clash.left.key
    expect groups.follow(b, clash.path[1..]) == clash.right.key
    return
  }

  expect nearest is none
}

test "when a correction clashes between two trees, its left is the side of the target that stays" (
  seed: u64,
) {
  var rng = random.new(seed), groups = Subject.new()
  (a, b) = (add_tree(edit groups, edit rng, 3), add_tree(edit groups, edit rng, 3))
  (nearest, owner) = (nearest_difference(groups, a, b), groups.node_count())
  groups.add(owner, fields: [(:g, a)])
  groups.add(owner + 1)
  groups.add(owner + 2, fields: [(:g, owner + 1)])
  groups.equate(owner, owner + 2)
  groups.correct_field(owner + 2, :g, b) catch Clash(clash) {
    expect clash.path.size - 1 == nearest
    expect groups.follow(owner, clash.path) == clash.left.key
    expect groups.follow(b, clash.path[1..]) == clash.right.key
    return
  }

  expect nearest is none
}
