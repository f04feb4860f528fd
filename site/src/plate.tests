import ./helpers { dot, grid }

test "a blank drawing has no scratches and no glints" {
  blank = Plate { step: :exact }
  expect etch(Drawing {}, Settings(:fine, :exact)) == blank and blank.glints(0.0).is_empty()
}

test "every stroke of a full plate gets its arcs" {
  plate = etch(Drawing { strokes: grid().map(at => dot(at)) }, Settings(:fine, :exact))
  expect plate.arcs.map(arc => arc.sample.at) == grid() and plate.crowded_out == 0
  expect plate.glints(-40.0).size == 100 and plate.glints(40.0).size == 100
}
