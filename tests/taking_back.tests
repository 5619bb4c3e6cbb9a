// Examples of taking a declaration back.
import congruence { Clash, Constant, Merge, NotInForce, UnknownKey }
import ./helpers { Records, three_companies, why, with_nodes }

test "taking back a wrong match lets the right one be accepted" {
  var groups = three_companies()
  expect groups.equate("B", "C") fails Clash { .. }
  expect groups.take_back(:equal("B", "A")) == [["p", "q"], ["A", "B"]]
  expect groups.group_count() == 6 and groups.constant("q") is none
  expect groups.follow("B", ["office"]) == "q"
  expect groups.equate("B", "C") == [Merge { left: "q", right: "r", field: "office" }]
}

test "what still follows stays, but can't be taken back again" {
  var groups = with_nodes(["a", "b", "c"])
  for (a, b) in [("a", "b"), ("b", "c"), ("a", "c"), ("b", "a")] { groups.equate(a, b) }
  expect groups.take_back(:equal("a", "b")).is_empty()
  expect why(groups, :equal("a", "b")) == "follows: b = c, a = c"

  before = copy groups
  expect groups.take_back(:equal("a", "b")) fails NotInForce { declaration: :equal("a", "b") }
  expect groups.take_back(:equal("a", "z")) fails UnknownKey { key: "z" }
  expect groups.take_back(:link("a", "never used", "b")) fails NotInForce { .. }
  expect groups.take_back(:constant("a", 1)) fails NotInForce { .. }
  expect groups == before

  expect groups.take_back(:equal("a", "c")) == [["a", "b"]]
  expect groups.leader("c") == "b" and groups.members("b") == ["b", "c"]
}

test "a match that merged no cities holds them together once another is taken back" {
  var groups = with_nodes(["p", "q", "r"])
  for (key, city) in [("A", "p"), ("B", "q"), ("C", "q"), ("D", "r"), ("E", "p"), ("F", "r")] {
    groups.add(key, fields: [("city", city)])
  }

  for (a, b) in [("A", "B"), ("C", "D"), ("E", "F")] { groups.equate(a, b) }
  expect groups.take_back(:equal("A", "B")) == [["A", "B"]]
  expect groups.take_back(:equal("C", "D")) == [["p", "q"], ["C", "D"]]
  expect groups.take_back(:equal("E", "F")) == [["p", "r"], ["E", "F"]]
}

test "a loop doesn't hold itself together" {
  var groups = with_nodes(["a", "b", "c"])
  for (key, next) in [("a", "b"), ("b", "c"), ("c", "a")] { groups.link(key, "next", next) }
  groups.equate("a", "b")
  expect groups.group_count() == 1
  expect why(groups, :equal("a", "c")) == "follows: a.next -> b, b.next -> c, a = b"
  expect groups.take_back(:equal("a", "b")) == [["a", "b", "c"]]
  expect groups.follow("a", ["next"]) == "b"
}

test "either link of one field can be taken back" {
  var groups = with_nodes(["p", "q"])
  groups.add("A", fields: [("office", "p")])
  expect groups.link("A", "office", "q").size == 1
  expect groups.take_back(:link("A", "office", "p")) == [["p", "q"]]
  expect groups.follow("A", ["office"]) == "q"
  expect groups.take_back(:link("A", "office", "q")).is_empty()
  expect groups.fields("A").is_empty()
}

test "a group keeps its constant while any member holds it" {
  var groups = Records.new()
  for (key, value) in [("a", 1), ("b", 1), ("c", 2)] { groups.add(key, value) }
  groups.equate("a", "b")
  expect groups.take_back(:constant("a", 1)).is_empty() and groups.constant("a") == 1
  expect groups.equate("a", "c") fails Clash {
    path: [],
    left: Constant { key: "b", value: 1 },
    right: Constant { key: "c", value: 2 },
  }

  groups.take_back(:constant("b", 1))
  groups.equate("a", "c")
  expect ["a", "b", "c"].all(key => groups.constant(key) == 2)
}

test "a declaration that's made again is the newest" {
  var groups = three_companies()
  groups.take_back(:constant("p", 1))
  groups.set_constant("p", 1)
  expect why(groups, :constant("q", 1)) == "follows: A.office -> p, B.office -> q, A = B, p is 1"
}

test "a pair that's made again is given the new way round" {
  var groups = with_nodes(["a", "b", "c"])
  groups.equate("a", "b")
  groups.equate("b", "c")
  expect groups.take_back(:equal("a", "b")) == [["a", "b"]]
  groups.equate("b", "a")
  expect why(groups, :equal("a", "c")) == "follows: b = c, b = a"
}

test "offices that were also declared the same stay so when their companies come apart" {
  var groups = with_nodes(["A", "B", "C", "p", "q", "r"])
  for (key, office) in [("A", "p"), ("B", "q"), ("C", "r")] { groups.link(key, "office", office) }
  for (a, b) in [("A", "B"), ("B", "C"), ("q", "r")] { groups.equate(a, b) }
  expect groups.take_back(:equal("B", "C")) == [["A", "C"]]
  expect groups.take_back(:equal("A", "B")) == [["A", "B"], ["p", "q"]]
  expect groups.leaders() == ["A", "B", "C", "p", "q"]
}

test "what a node's link to itself merged comes apart, and loses the node's constant" {
  var groups = with_nodes(["x"])
  groups.add("a", 1, [("next", "a")])
  groups.add("b", fields: [("next", "x")])
  expect groups.equate("a", "b") == [Merge { left: "a", right: "x", field: "next" }]
  expect groups.constant("x") == 1
  expect groups.take_back(:link("a", "next", "a")) == [["x", "a"]]
  expect groups.constant("x") is none and groups.follow("a", ["next"]) == "x"
  expect groups.take_back(:constant("a", 1)).is_empty()
  expect groups.constant("b") is none
}

test "a declaration that isn't in force is named" {
  missing = NotInForce<Text, Text, Int> { declaration: :link("a", "f", "b") }
  expect "{missing}" == "the declaration a.f -> b isn't in force"
}
