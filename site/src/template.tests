import ./depth_steps { DepthStep }
import ./drawing { Drawing, Stroke }
import ./examples { Example }
import ./helpers { box, dot, line, point, scribbles, solid }
import ./sampling { Detail }
import ./settings { Settings }

test "needles that are close together take turns among the sheets" {
  drawing = Drawing { strokes: [line(point(400, 600), point(680, 600))] }
  pile = Template(plate.etch(drawing, Settings(:by_hand, :exact))).sheets
  expect pile.map(sheet => sheet.arcs.map(arc => arc.sample.at.x).sorted())
    == [[400, 480, 560, 640], [440, 520, 600, 680]]
}

test "an arc that's wholly hidden isn't printed, and a blank plate has no sheets" {
  wall = solid(box(200, 200, 1400, 1000))
  etched = plate.etch(
    Drawing { strokes: [wall, line(point(800, 600), point(900, 600), 0)] },
    Settings(:by_hand, :exact),
  )
  expect Template(etched).sheets.all(sheet => sheet.arcs.all(arc => arc.radius() == 100))
  expect Template(etched).sheets.sum(sheet => sheet.arcs.size) == 100
  expect Template(Plate { step: :exact }).sheets.is_empty()
}

fn stepped(take strokes: List<Stroke>, step: DepthStep) -> Template {
  Template(plate.etch(Drawing { strokes }, Settings(:by_hand, step)))
}

test "nicks come first, and then each radius with its arcs above and below together" {
  ramp = Stroke { ..line(point(200, 600), point(1400, 600), depth: 0), lean_across: 20 }
  template = stepped([ramp], :five_mm)
  expect template.sheets.map(sheet => (sheet.kind, sheet.arcs.size))
    == [(Kind.nicks, 7), (:setting(50), 12), (:setting(100), 12)]
  expect template.setting_count() == 2
}

test "crosses with no labels share a sheet if they're 2 mm apart, across or down" {
  for (right, down, count) in [(20, 0, 1), (0, 20, 1), (19, 19, 2)] {
    pair: List<Stroke> = [dot(point(400, 600)), dot(point(400 + right, 600 + down))]
    template = stepped(pair, :two_mm)
    expect template.sheets.size == count and template.setting_count() == 1
  }
}

test "arcs above and below that share a needle go on two sheets" {
  pair: List<Stroke> = [dot(point(400, 700), depth: 100), dot(point(400, 500), depth: -100)]
  expect stepped(pair, :five_mm).sheets.map(sheet => sheet.kind) == [:setting(100), :setting(100)]
}

test "Planet at 2 mm has a sheet of nicks, and 13 settings from 2 mm to 30 mm" {
  template = stepped(Example.planet.drawing().strokes, :two_mm)
  pile = template.sheets
  expect (template.arc_count(), pile.size, template.setting_count()) == (216, 17, 13)
  expect pile[0].kind == :nicks and pile[0].arcs.size == 19
  expect pile[1].kind == :setting(20) and pile[16].kind == :setting(300)
}

// The model takes one radius at a time, and fills each sheet before it starts the next.
fn modeled_sheets(etched: Plate) -> List<List<Arc>> {
  var pile = List<List<Arc>>()
  for radius in 1..=400 {
    var waiting = etched.arcs.filter(arc => arc.radius() == radius).sorted_by(it => it.sample.at.x)
    while not waiting.is_empty() {
      var sheet = List<Arc>(), left_over = List<Arc>()
      for arc in waiting {
        gaps = sheet.map(other => other.center() - arc.center())
        if gaps.any(gap => gap.x.abs() < 20.0 and gap.y.abs() < 20.0) {
          left_over.push(arc)
        } else {
          sheet.push(arc)
        }
      }

      pile.push(sheet)
      waiting = left_over
    }
  }

  pile
}

test "stepped sheets are shared out as a plain model does it" (seed: u64, detail: Detail) {
  step = each(DepthStep.two_mm, DepthStep.five_mm)
  etched = plate.etch(Drawing { strokes: scribbles(seed, 3, 3) }, Settings(detail, step))
  template = Template(etched)
  expect template.sheets.map(sheet => copy sheet.arcs) == modeled_sheets(etched)
  expect template.setting_count()
    == Set.of(etched.arcs.map(arc => arc.radius()).filter(radius => radius >= 20)).size
}
