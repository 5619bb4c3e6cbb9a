// Examples of asking why, and of taking back.
import congruence { Clash, Constant, Declaration, Groups, Merge, NotInForce, UnknownKey }

pub type Records = Groups<Text, Text, Int>

pub fn with_nodes(keys: [Str]) -> Records {
  var groups = Records.new()
  for key in keys { groups.add(key) }
  groups
}

pub fn why(groups: Records, declaration: Declaration<Text, Text, Int>) -> Text {
  match groups.why(declaration) {
    :follows(reasons) => "follows: {reasons.map(reason => "{reason}").join(", ")}"
    :refused(reasons) => "refused: {reasons.map(reason => "{reason}").join(", ")}"
    :neither => "neither"
  }
}

// A and B are matched, and C's office has another constant than theirs.
fn three_companies() -> Records {
  var groups = Records.new()
  groups.add("p", 1)
  groups.add("q")
  groups.add("r", 2)
  for (company, office) in [("A", "p"), ("B", "q"), ("C", "r")] {
    groups.add(company, fields: [("office", office)])
  }

  groups.equate("A", "B")
  groups
}

test "a declaration follows, would be refused, or is neither" {
  groups = three_companies()
  expect why(groups, :equal("B", "C"))
    == "refused: p is 1, r is 2, A.office -> p, C.office -> r, A = B"
  expect why(groups, :constant("q", 1)) == "follows: p is 1, A.office -> p, B.office -> q, A = B"
  expect groups.why(:equal("A", "A")) == :follows([])
  expect why(groups, :link("A", "owner", "C")) == "neither"
  expect groups.follow("A", ["owner"]) is none
}

test "links and constants can be asked about, even with a value that's never been used" {
  groups = three_companies()
  expect why(groups, :link("B", "office", "q")) == "follows: B.office -> q"
  expect why(groups, :link("B", "office", "p")) == "follows: A.office -> p, A = B"
  expect why(groups, :link("C", "office", "p")) == "refused: p is 1, r is 2, C.office -> r"
  expect why(groups, :link("C", "office", "A")) == "neither"
  expect why(groups, :constant("p", 3)) == "refused: p is 1"
  expect why(groups, :constant("A", 3)) == "neither"
}

test "asking about an unknown key fails" {
  groups = three_companies()
  expect groups.why(:equal("y", "z")) fails UnknownKey { key: "y" }
  expect groups.why(:link("A", "owner", "z")) fails UnknownKey { key: "z" }
  expect groups.why(:constant("z", 1)) fails UnknownKey { key: "z" }
}

test "a reason is as it was first given" {
  var groups = with_nodes(["a", "b", "c"])
  groups.equate("c", "b")
  groups.equate("a", "b")
  groups.equate("b", "c")
  expect why(groups, :equal("a", "c")) == "follows: c = b, a = b"
}

test "a fact that was also declared outright is its own reason" {
  var groups = three_companies()
  groups.equate("q", "p")
  expect why(groups, :constant("q", 1)) == "follows: p is 1, q = p"
  groups.set_constant("q", 1)
  expect why(groups, :constant("q", 1)) == "follows: q is 1"
}

test "the reasons for a refusal tell what no one path does" {
  var groups = with_nodes(["x"])
  groups.add("u", 1)
  groups.add("v", 2)
  groups.add("a", fields: [("f", "x"), ("g", "x")])
  groups.add("b", fields: [("f", "u"), ("g", "v")])
  expect why(groups, :equal("a", "b"))
    == "refused: u is 1, v is 2, a.f -> x, a.g -> x, b.f -> u, b.g -> v"
}

test "taking back a wrong match lets the right one be accepted" {
  var groups = three_companies()
  expect groups.equate("B", "C") fails Clash { .. }
  expect groups.take_back(:equal("B", "A")) == [["p", "q"], ["A", "B"]]
  expect groups.group_count() == 6 and groups.constant("q") is none
  expect groups.follow("B", ["office"]) == "q"
  expect groups.equate("B", "C") == [Merge { left: "q", right: "r", field: "office" }]
}

test "what still follows stays, but can't be taken back again" {
  var groups = with_nodes(["a", "b", "c"])
  for (a, b) in [("a", "b"), ("b", "c"), ("a", "c"), ("b", "a")] { groups.equate(a, b) }
  expect groups.take_back(:equal("a", "b")).is_empty()
  expect why(groups, :equal("a", "b")) == "follows: b = c, a = c"

  before = copy groups
  expect groups.take_back(:equal("a", "b")) fails NotInForce { declaration: :equal("a", "b") }
  expect groups.take_back(:equal("a", "z")) fails UnknownKey { key: "z" }
  expect groups.take_back(:link("a", "never used", "b")) fails NotInForce { .. }
  expect groups.take_back(:constant("a", 1)) fails NotInForce { .. }
  expect groups == before

  expect groups.take_back(:equal("a", "c")) == [["a", "b"]]
  expect groups.leader("c") == "b" and groups.members("b") == ["b", "c"]
}

test "a match that merged no cities holds them together once another is taken back" {
  var groups = with_nodes(["p", "q", "r"])
  for (key, city) in [("A", "p"), ("B", "q"), ("C", "q"), ("D", "r"), ("E", "p"), ("F", "r")] {
    groups.add(key, fields: [("city", city)])
  }

  for (a, b) in [("A", "B"), ("C", "D"), ("E", "F")] { groups.equate(a, b) }
  expect groups.take_back(:equal("A", "B")) == [["A", "B"]]
  expect groups.take_back(:equal("C", "D")) == [["p", "q"], ["C", "D"]]
  expect groups.take_back(:equal("E", "F")) == [["p", "r"], ["E", "F"]]
}

test "a loop doesn't hold itself together" {
  var groups = with_nodes(["a", "b", "c"])
  for (key, next) in [("a", "b"), ("b", "c"), ("c", "a")] { groups.link(key, "next", next) }
  groups.equate("a", "b")
  expect groups.group_count() == 1
  expect why(groups, :equal("a", "c")) == "follows: a.next -> b, b.next -> c, a = b"
  expect groups.take_back(:equal("a", "b")) == [["a", "b", "c"]]
  expect groups.follow("a", ["next"]) == "b"
}

test "either link of one field can be taken back" {
  var groups = with_nodes(["p", "q"])
  groups.add("A", fields: [("office", "p")])
  expect groups.link("A", "office", "q").size == 1
  expect groups.take_back(:link("A", "office", "p")) == [["p", "q"]]
  expect groups.follow("A", ["office"]) == "q"
  expect groups.take_back(:link("A", "office", "q")).is_empty()
  expect groups.fields("A").is_empty()
}

test "a group keeps its constant while any member holds it" {
  var groups = Records.new()
  for (key, value) in [("a", 1), ("b", 1), ("c", 2)] { groups.add(key, value) }
  groups.equate("a", "b")
  expect groups.take_back(:constant("a", 1)).is_empty() and groups.constant("a") == 1
  expect groups.equate("a", "c") fails Clash {
    path: [],
    left: Constant { key: "b", value: 1 },
    right: Constant { key: "c", value: 2 },
  }

  groups.take_back(:constant("b", 1))
  groups.equate("a", "c")
  expect ["a", "b", "c"].all(key => groups.constant(key) == 2)
}

test "a declaration that's made again is the newest" {
  var groups = three_companies()
  groups.take_back(:constant("p", 1))
  groups.set_constant("p", 1)
  expect why(groups, :constant("q", 1)) == "follows: A.office -> p, B.office -> q, A = B, p is 1"
}

test "a declaration that isn't in force is named" {
  missing = NotInForce<Text, Text, Int> { declaration: :link("a", "f", "b") }
  expect "{missing}" == "the declaration a.f -> b isn't in force"
}

test "the README's example finds the wrong match, and takes it back" {
  var records = Records.new()
  records.add("Mill St", constant: 113)
  records.add("somewhere")
  records.add("Minster Yard", constant: 1904)
  records.add("Acme", fields: [("office", "Mill St")])
  records.add("AB Ltd", fields: [("office", "somewhere")])
  records.add("Bakery", fields: [("office", "Minster Yard")])
  records.equate("Acme", "AB Ltd")

  :refused(reasons) = records.why(:equal("AB Ltd", "Bakery")) else panic("it's refused")
  expect reasons.map(reason => "{reason}") == [
    "Mill St is 113",
    "Minster Yard is 1904",
    "Acme.office -> Mill St",
    "Bakery.office -> Minster Yard",
    "Acme = AB Ltd",
  ]
  expect records.take_back(reasons[4]) == [["Mill St", "somewhere"], ["Acme", "AB Ltd"]]
  expect records.equate("AB Ltd", "Bakery").size == 1
}
