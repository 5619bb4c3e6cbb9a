// What the examples of the public calls share.
import congruence { Declaration, Groups }

pub type Records = Groups<Text, Text, Int>

pub fn with_nodes(keys: [Str]) -> Records {
  var groups = Records.new()
  for key in keys { groups.add(key) }
  groups
}

pub fn why(groups: Records, declaration: Declaration<Text, Text, Int>) -> Text {
  match groups.why(declaration) {
    :follows(reasons) => "follows: {reasons.map(reason => "{reason}").join(", ")}"
    :refused(reasons) => "refused: {reasons.map(reason => "{reason}").join(", ")}"
    :neither => "neither"
  }
}

// A and B are matched, and C's office has another constant than theirs.
pub fn three_companies() -> Records {
  var groups = Records.new()
  groups.add("p", 1)
  groups.add("q")
  groups.add("r", 2)
  for (company, office) in [("A", "p"), ("B", "q"), ("C", "r")] {
    groups.add(company, fields: [("office", office)])
  }

  groups.equate("A", "B")
  groups
}
