import ./depth_steps { DepthStep }
import ./drawing { Drawing, Stroke }
import ./examples { Example }
import ./helpers { box, dot, line, point, scribbles, solid }
import ./sampling { Detail }
import ./settings { Settings }

test "needles that are close together take turns among the sheets" {
  drawing = Drawing { strokes: [line(point(400, 600), point(680, 600))] }
  pile = sheets(plate.etch(drawing, Settings(:by_hand, :exact)))
  expect pile.map(sheet => sheet.arcs.map(arc => arc.sample.at.x).sorted())
    == [[400, 480, 560, 640], [440, 520, 600, 680]]
}

test "an arc that's wholly hidden isn't printed, and a blank plate has no sheets" {
  wall = solid(box(200, 200, 1400, 1000))
  etched = plate.etch(
    Drawing { strokes: [wall, line(point(800, 600), point(900, 600), 0)] },
    Settings(:by_hand, :exact),
  )
  expect sheets(etched).all(sheet => sheet.arcs.all(arc => arc.radius() == 100))
  expect sheets(etched).sum(sheet => sheet.arcs.size) == 100
  expect sheets(Plate { step: :exact }).is_empty()
}

fn stepped_sheets(take strokes: List<Stroke>, step: DepthStep) -> List<Sheet> {
  sheets(plate.etch(Drawing { strokes }, Settings(:by_hand, step)))
}

test "nicks come first, and then each radius with its arcs above and below together" {
  ramp = Stroke { ..line(point(200, 600), point(1400, 600), depth: 0), lean_across: 20 }
  pile = stepped_sheets([ramp], :five_mm)
  expect pile.map(sheet => (sheet.setting(), sheet.arcs.size))
    == [(none, 7), (some(50), 12), (some(100), 12)]
  expect pile.map(sheet => sheet.is_nicks()) == [true, false, false] and setting_count(pile) == 2
}

test "crosses with no labels share a sheet if they're 2 mm apart, across or down" {
  for (right, down, count) in [(20, 0, 1), (0, 20, 1), (19, 19, 2)] {
    pair: List<Stroke> = [dot(point(400, 600)), dot(point(400 + right, 600 + down))]
    pile = stepped_sheets(pair, :two_mm)
    expect pile.size == count and setting_count(pile) == 1
  }
}

test "arcs above and below that share a needle go on two sheets" {
  pair: List<Stroke> = [dot(point(400, 700), depth: 100), dot(point(400, 500), depth: -100)]
  expect stepped_sheets(pair, :five_mm).map(sheet => sheet.setting()) == [some(100), some(100)]
}

test "Planet at 2 mm has a sheet of nicks, and 13 settings from 2 mm to 30 mm" {
  pile = stepped_sheets(Example.planet.drawing().strokes, :two_mm)
  expect (pile.sum(sheet => sheet.arcs.size), pile.size, setting_count(pile)) == (216, 17, 13)
  expect pile[0].is_nicks() and pile[0].arcs.size == 19
  expect pile[1].setting() == 20 and pile[16].setting() == 300
}

// The model takes one radius at a time, and fills each sheet before it starts the next.
fn modeled_sheets(etched: Plate) -> List<List<Arc>> {
  var pile = List<List<Arc>>()
  for radius in 1..=400 {
    var waiting = etched.arcs.filter(arc => arc.radius() == radius).sorted_by(it => it.sample.at.x)
    while not waiting.is_empty() {
      var sheet = List<Arc>(), left_over = List<Arc>()
      for arc in waiting {
        gaps = sheet.map(other => other.center() - arc.center())
        if gaps.any(gap => gap.x.abs() < 20.0 and gap.y.abs() < 20.0) {
          left_over.push(arc)
        } else {
          sheet.push(arc)
        }
      }

      pile.push(sheet)
      waiting = left_over
    }
  }

  pile
}

test "stepped sheets are shared out as a plain model does it" (seed: u64, detail: Detail) {
  step = each(DepthStep.two_mm, DepthStep.five_mm)
  etched = plate.etch(Drawing { strokes: scribbles(seed, 3, 3) }, Settings(detail, step))
  pile = sheets(etched)
  expect pile.map(sheet => copy sheet.arcs) == modeled_sheets(etched)
  expect setting_count(pile)
    == Set.of(etched.arcs.map(arc => arc.radius()).filter(radius => radius >= 20)).size
}
