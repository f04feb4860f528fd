import ./drawing { Drawing }
import ./helpers { box, line, point, solid }

test "needles that are close together take turns among the sheets" {
  drawing = Drawing { strokes: [line(point(400, 600), point(680, 600))] }
  pile = sheets(plate.etch(drawing, :by_hand))
  expect pile.map(sheet => sheet.arcs.map(arc => arc.sample.at.x).sorted())
    == [[400, 480, 560, 640], [440, 520, 600, 680]]
}

test "an arc that's wholly hidden isn't printed, and a blank plate has no sheets" {
  wall = solid(box(200, 200, 1400, 1000))
  etched =
    plate.etch(Drawing { strokes: [wall, line(point(800, 600), point(900, 600), 0)] }, :by_hand)
  expect sheets(etched).all(sheet => sheet.arcs.all(arc => arc.radius() == 100))
  expect sheets(etched).sum(sheet => sheet.arcs.size) == 100
  expect sheets(Plate {}).is_empty()
}
