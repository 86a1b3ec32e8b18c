test "each picture in the playbook is made of the shape that it teaches" {
  counts =
    SetPiece.all.map(shown => SetPiece.all.map(piece => piece.count_in(shown.picture().tally)))
  expect counts == [[5, 0, 0], [0, 1, 0], [0, 0, 1]]
}
