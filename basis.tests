type LedgerId = Id where it < ledger.no_id

test "a basis is of the kind that it was made from" (id: LedgerId, other: LedgerId) {
  tie = Tie { dropped: id, kept: other }
  expect id == other or Basis.of_tie(tie).kind() == :tie(tie)
  expect Basis.of_equal(id).kind() == :equal(id)
  expect Basis.of_proposal().kind() == :proposal
}
