const first = Cell { x: 0, y: 0 }
const fossil = Cell { x: 2, y: 0 }

fn small_layout() -> Layout { Layout(Crest.from_picture(" . S . .\nT")) }

test "pieces join only where both are open" {
  var layout = small_layout()
  layout.put(fossil, Piece { shape: :straight })
  layout.put(first, Piece { shape: :bend })
  expect layout.joined_sides(first) == [:east, :south_west]
  expect layout.joined_sides(throat) == [:north_east]
  expect layout.joined_sides(fossil) == [:west]
  layout.turn(fossil)
  expect layout.joined_sides(first) == [:south_west]
}

test "a fossil stays as it is, and nothing goes outside the crest" {
  var layout = small_layout()
  layout.remove(fossil)
  layout.put(each(fossil, throat, Cell { x: 1, y: -1 }), Piece { shape: :bend })
  expect layout == small_layout()
}
