test "a reason goes if later ones do its work" {
  reasons: List<Declaration> = [:equal(10, 30), :equal(10, 20), :link(20, 0, 40), :equal(30, 20)]
  expect needed(reasons, :equal(30, 10), :follows) == [:equal(10, 20), :equal(30, 20)]
  expect needed(reasons, :equal(50, 50), :follows).is_empty()
}

test "a refusal keeps both constants, and the way between them" {
  reasons: List<Declaration> = [:constant(1, 5), :constant(2, 6), :link(0, 0, 1), :constant(0, 5)]
  expect needed(reasons, :link(0, 0, 2), :refused) == reasons[..3]
}

test "a needed reason is kept wherever it is in a long run of spare ones" {
  var reasons = List<Declaration>.filled_by(40, at => :equal(Node(at), Node(at + 1)))
  reasons.insert(each(0..=40), :constant(99, 1))
  expect needed(reasons, :constant(99, 1), :follows) == [:constant(99, 1)]
}
