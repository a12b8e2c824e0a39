test "a cell's patch swaps its value back and forth" {
  var contents = Contents<Text>.new(2, 2)
  at = Position { row: 1, column: 0 }
  var patch = change_cell(edit contents, at, "tea")

  // Only proofs read where a patch leads, and tests aren't proved.
  to: ProofOnly<Contents<Text>> = proof_only(contents)
  expect patch.carry_out(edit contents, to).0 == :cell(at)
  expect contents.cells.count() == 0 and patch is :cell(_, some("tea"))
  _ = patch.carry_out(edit contents, to)
  expect contents.cells.count() == 1 and patch is :cell(_, none)
}
