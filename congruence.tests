// Examples of declaring, and of looking up.
import ./tests/helpers { Records, with_nodes }

test "a new container is empty" {
  groups = Records.new()
  expect groups.node_count() == 0 and groups.group_count() == 0
  expect groups.leaders().is_empty() and not groups.has("a")
}

test "declarations chain, and a group is led by its oldest member" {
  var groups = with_nodes(["a", "b", "c", "d"])
  groups.equate("d", "c")
  groups.equate("c", "a")
  expect groups.same("a", "d") and not groups.same("a", "b")
  expect groups.leader("d") == "a" and groups.leaders() == ["a", "b"]
  expect groups.members("c") == ["a", "c", "d"] and groups.members("b") == ["b"]
  expect groups.node_count() == 4 and groups.group_count() == 2
}

test "declaring what already follows changes no group" {
  var groups = with_nodes(["a", "b"])
  groups.equate("a", "b")
  before = copy groups
  groups.equate("a", "a")
  expect groups.forest == before.forest
}

test "repeating a declaration that's in force adds nothing" {
  var groups = with_nodes(["a"])
  groups.add("b", 1, [("f", "a")])
  groups.equate("a", "b")
  groups.equate("a", "a")
  groups.link("a", "f", "b")
  before = copy groups
  groups.equate("b", "a")
  groups.equate("a", "a")
  groups.link("a", "f", "b")
  groups.link("b", "f", "a")
  groups.set_constant("b", 1)
  expect groups == before
}

test "a key has to be new to be added, and known to be used" {
  var groups = with_nodes(["a"])
  before = copy groups
  expect groups.add("a") fails DuplicateKey { key: "a" }
  expect groups.equate("a", "z") fails UnknownKey { key: "z" }
  expect groups.same("z", "a") fails UnknownKey { key: "z" }
  expect groups.leader("z") fails UnknownKey { key: "z" }
  expect groups.members("z") fails UnknownKey { key: "z" }
  expect groups == before
}

test "two records of one company have one head office, in one city" {
  var groups = with_nodes(["Leeds", "LDS"])
  groups.add("1 Mill St", fields: [("city", "Leeds")])
  groups.add("Mill Street", fields: [("city", "LDS")])
  groups.add("Acme", fields: [("office", "1 Mill St")])
  groups.add("ACME Ltd", fields: [("office", "Mill Street")])
  expect groups.equate("Acme", "ACME Ltd") == [
    Merge { left: "1 Mill St", right: "Mill Street", field: "office" },
    Merge { left: "Leeds", right: "LDS", field: "city", cause: 0 },
  ]
  expect groups.follow("ACME Ltd", ["office", "city"]) == "Leeds"
  expect groups.equate("Acme", "ACME Ltd").is_empty()
}

test "sharing a head office doesn't make two companies the same" {
  var groups = with_nodes(["x", "y"])
  groups.add("a", fields: [("office", "x")])
  groups.add("b", fields: [("office", "y")])
  expect groups.equate("x", "y").is_empty()
  expect not groups.same("a", "b")
}

test "a group has the fields of all its members" {
  var groups = with_nodes(["x", "y", "z"])
  groups.add("a", fields: [("office", "x")])
  groups.add("b", fields: [("owner", "y")])
  groups.add("c", fields: [("owner", "z")])
  expect groups.equate("a", "b").is_empty()
  expect groups.fields("a") == Map.of_pairs([("office", "x"), ("owner", "y")])
  expect groups.equate("c", "a") == [Merge { left: "z", right: "y", field: "owner" }]
}

test "a path may be empty, or lead nowhere" {
  var groups = with_nodes(["x"])
  groups.add("a", fields: [("office", "x")])
  expect groups.follow("a", []) == "a"
  expect groups.follow("a", ["office", "office"]) is none
  expect groups.follow("a", ["never used"]) is none
  expect groups.follow("z", []) fails UnknownKey { key: "z" }
  expect groups.fields("z") fails UnknownKey { key: "z" }
}

test "a node that points at itself swallows a chain" {
  var groups = with_nodes(["c"])
  groups.add("b", fields: [("next", "c")])
  groups.add("a", fields: [("next", "b")])
  groups.add("loop", fields: [("next", "loop")])
  expect groups.equate("loop", "a").size == 2
  expect groups.group_count() == 1
}

test "a node with a bad field isn't added" {
  var groups = with_nodes(["x", "y"])
  before = copy groups
  expect groups.add("a", fields: [("f", "x"), ("g", "z")]) fails UnknownKey { key: "z" }
  expect groups.add("a", fields: [("f", "x"), ("f", "y")]) fails DuplicateField { field: "f" }
  expect groups == before
}

test "a field can't be listed twice even with one target, and the refused key is still free" {
  var groups = with_nodes(["x"])
  expect groups.add("a", 1, [("f", "x"), ("f", "x")]) fails DuplicateField { field: "f" }
  expect not groups.has("a")
  groups.add("a", 2, [("f", "x")])
  expect groups.constant("a") == 2
}

test "linking a field again merges its targets" {
  var groups = with_nodes(["a", "x", "y", "p", "q"])
  expect groups.link("x", "city", "p").is_empty() and groups.link("y", "city", "q").is_empty()
  expect groups.link("a", "office", "x").is_empty() and groups.link("a", "office", "x").is_empty()
  expect groups.link("a", "office", "y") == [
    Merge { left: "x", right: "y", field: "office" },
    Merge { left: "p", right: "q", field: "city", cause: 0 },
  ]
}

test "a link to or from an unknown node changes nothing" {
  var groups = with_nodes(["a"])
  before = copy groups
  expect groups.link("a", "f", "z") fails UnknownKey { key: "z" }
  expect groups.link("z", "f", "a") fails UnknownKey { key: "z" }
  expect groups == before
}

fn add_loop(edit groups: Records, name: Str, length: Size) {
  for at in 0..length { groups.add("{name}{at}") }
  for at in 0..length {
    groups.link("{name}{at}", "next", "{name}{(at + 1) % length}")
  }
}

test "two loops fold into one, whose length divides both of theirs" {
  (first, second) = (each(1..=9), each(1..=9))
  var groups = Records.new()
  add_loop(edit groups, "a", first)
  add_loop(edit groups, "b", second)
  length = first.gcd(second)
  expect groups.equate("a0", "b0").size == first + second - length - 1
  expect groups.group_count() == length
  expect groups.follow("b0", List.filled(length, Text("next"))) == "a0"
}

test "a constant spreads to its whole group, and equal constants don't merge groups" {
  var groups = with_nodes(["blank"])
  groups.add("one", 1)
  groups.add("uno", 1)
  expect groups.constant("blank") is none
  groups.equate("blank", "one")
  expect groups.constant("blank") == 1 and not groups.same("one", "uno")
  groups.equate("uno", "blank")
  expect groups.group_count() == 1 and groups.constant("uno") == 1
  expect groups.constant("z") fails UnknownKey { key: "z" }
}

fn clash(path: List<Text>, left: (Str, Int), right: (Str, Int)) -> Clash<Text, Text, Int> {
  Clash {
    path,
    left: Constant { key: left.0, value: left.1 },
    right: Constant { key: right.0, value: right.1 },
  }
}

// Returns the clash that a declaration is refused with, and checks that it changed nothing.
fn refusal(
  groups: Records,
  declare: fn(edit Records) fails Clash<Text, Text, Int> | UnknownKey<Text>,
) -> Clash<Text, Text, Int>? {
  var after = copy groups
  declare(edit after) catch Clash(found) {
    expect after == groups
    return found
  }

  none
}

test "a clash gives its path, and undoes the merges on the way" {
  var groups = with_nodes(["ann", "bo"])
  groups.add("Leeds", 113)
  groups.add("York", 1904)
  groups.add("x", fields: [("city", "Leeds")])
  groups.add("y", fields: [("city", "York"), ("landlord", "bo")])
  groups.add("a", 7, [("owner", "ann"), ("office", "x")])
  groups.add("b", fields: [("owner", "bo"), ("office", "y"), ("parent", "a")])
  expect refusal(groups, (edit g) => { g.equate("Leeds", "York") })
    == clash([], ("Leeds", 113), ("York", 1904))
  expect refusal(groups, (edit g) => { g.equate("a", "b") })
    == clash(["office", "city"], ("Leeds", 113), ("York", 1904))
  expect refusal(groups, (edit g) => { g.equate("b", "a") })
    == clash(["office", "city"], ("York", 1904), ("Leeds", 113))
  expect refusal(groups, (edit g) => { g.link("a", "office", "y") })
    == clash(["office", "city"], ("Leeds", 113), ("York", 1904))
}

test "a clash is found even if no one path leads to both constants" {
  var groups = with_nodes(["x"])
  groups.add("one", 1)
  groups.add("two", 2)
  groups.add("a", fields: [("f", "x"), ("g", "x")])
  groups.add("b", fields: [("f", "one"), ("g", "two")])
  expect refusal(groups, (edit g) => { g.equate("a", "b") }) == clash(["g"], ("one", 1), ("two", 2))
}

test "a clash is found on the second lap of a loop" {
  var groups = Records.new()
  add_loop(edit groups, "a", 2)
  groups.add("b4", 2)
  groups.add("b3", fields: [("next", "b4")])
  groups.add("b2", fields: [("next", "b3")])
  groups.add("b1", fields: [("next", "b2")])
  groups.add("b0", 1, [("next", "b1")])
  expect refusal(groups, (edit g) => { g.equate("a0", "b0") })
    == clash(["next", "next", "next", "next"], ("b0", 1), ("b4", 2))
}

test "a constant can be declared later, but not changed" {
  var groups = with_nodes(["a", "b"])
  groups.equate("a", "b")
  groups.set_constant("b", 1)
  groups.set_constant("a", 1)
  expect groups.constant("a") == 1
  expect refusal(groups, (edit g) => g.set_constant("a", 2)) == clash([], ("b", 1), ("a", 2))
  expect groups.set_constant("z", 1) fails UnknownKey { key: "z" }
}

test "each failure says what went wrong" {
  expect "{clash(["office", "city"], ("Leeds", 113), ("York", 1904))}"
    == "constants clash at office.city: Leeds is 113, but York is 1904"
  expect "{clash([], ("a", 1), ("b", 2))}" == "constants clash: a is 1, but b is 2"
  expect "{UnknownKey { key: 7 }}" == "no node has the key 7"
  expect "{DuplicateKey { key: 7 }}" == "a node already has the key 7"
  expect "{DuplicateField { field: 7 }}" == "the field 7 is listed twice"
}

// This has no way to be shown, which mustn't stop it from being a key.
type Place { row: Int, column: Int }

test "keys, fields and constants can be records" {
  (a, b) = (Place { row: 0, column: 0 }, Place { row: 0, column: 1 })
  var groups = Groups<Place, Place, Place>.new()
  groups.add(a, a, [(b, a)])
  groups.add(b, b)
  expect groups.follow(a, [b, b]) == a
  expect groups.equate(a, b) fails Clash { .. }
}
