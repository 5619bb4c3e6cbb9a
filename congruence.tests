type Records = Groups<Text>

fn with_nodes(keys: [Str]) -> Records {
  var groups = Records.new()
  for key in keys { groups.add(key) }
  groups
}

test "a new container is empty" {
  groups = Records.new()
  expect groups.node_count() == 0 and groups.group_count() == 0
  expect groups.leaders().is_empty() and not groups.has("a")
}

test "declarations chain, and a group is led by its oldest member" {
  var groups = with_nodes(["a", "b", "c", "d"])
  groups.equate("d", "c")
  groups.equate("c", "a")
  expect groups.same("a", "d") and not groups.same("a", "b")
  expect groups.leader("d") == "a" and groups.leaders() == ["a", "b"]
  expect groups.members("c") == ["a", "c", "d"] and groups.members("b") == ["b"]
  expect groups.node_count() == 4 and groups.group_count() == 2
}

test "declaring what's already known changes nothing" {
  var groups = with_nodes(["a", "b"])
  groups.equate("a", "b")
  before = copy groups
  groups.equate("b", "a")
  groups.equate("a", "a")
  expect groups == before
}

test "a key has to be new to be added, and known to be used" {
  var groups = with_nodes(["a"])
  before = copy groups
  expect groups.add("a") fails DuplicateKey { key: "a" }
  expect groups.equate("a", "z") fails UnknownKey { key: "z" }
  expect groups.same("z", "a") fails UnknownKey { key: "z" }
  expect groups.leader("z") fails UnknownKey { key: "z" }
  expect groups.members("z") fails UnknownKey { key: "z" }
  expect groups == before
}
