test "a bend's openings go round with it" {
  bend = Piece { shape: :bend, facing: :north_west }
  expect bend.open_sides() == [:east, :north_west]
  expect bend.turned().open_sides() == [:south_east, :north_east]
}

test "there's a piece for any one, two or three sides" {
  wanted = Set.of([Side.all[each(0..6)], Side.all[each(0..6)], Side.all[each(0..6)]])
  expect all.any(piece => Set.of(piece.open_sides()) == wanted)
}
