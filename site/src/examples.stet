// Drawings to start from.
import ./drawing { Drawing, Name, Stroke, StrokeDepth }
import ./geometry { Vector }
import ./shapes { around, oval, star }

pub table Example | title: Str {
  planet          | "Planet"
  cage            | "Caged star"
  boat            | "Night sail"
}

pub fn Example.drawing(self) -> Drawing {
  Drawing {
    strokes: match self {
      :planet => planet()
      :cage => caged_star()
      :boat => night_sail()
    },
  }
}

fn at(x: Int, y: Int) -> Vector { Vector { x: F64(x), y: F64(y) } }

fn wire(name: Name, places: [Vector], depth: StrokeDepth) -> Stroke {
  Stroke { name, points: shapes.outline(places, is_closed: false), depth }
}

fn hoop(name: Name, places: [Vector], depth: StrokeDepth) -> Stroke {
  Stroke { name, points: shapes.outline(places, is_closed: true), depth, is_closed: true }
}

fn solid(name: Name, places: [Vector], depth: StrokeDepth) -> Stroke {
  Stroke { ..hoop(name, places, depth), is_solid: true }
}

fn turned(place: Vector, degrees: F64) -> Vector {
  (sin, cos) = (degrees.to_radians().sin(), degrees.to_radians().cos())
  Vector { x: place.x * cos - place.y * sin, y: place.x * sin + place.y * cos }
}

// Each star is given as its x, its y, its size and its depth.
fn stars(sky: [(Int, Int, F64, StrokeDepth)]) -> List<Stroke> {
  List.filled_by(sky.size, i => {
    (x, y, size, depth) = sky[i]
    solid("Star {i + 1}", star(at(x, y), size, size), depth)
  })
}

// The rings lean through the planet, so it hides their far side.
fn planet() -> List<Stroke> {
  middle = at(800, 610)
  var strokes: List<Stroke> = [solid("Planet", oval(middle, 290.0, 290.0), -70)]
  for (name, size) in [("Inner ring", 480.0), ("Outer ring", 600.0)] {
    places = oval(Vector {}, size, size * 0.3).map(place => middle + turned(place, -16.0))
    strokes.push(Stroke { ..hoop(name, places, -70), lean_across: 22, lean_down: 76 })
  }

  for (name, height, width, depth) in [
    ("Low cloud", -70, 280.0, -40), ("High cloud", -180, 226.0, -40),
  ] {
    places =
      List.filled_by(25, i => around(at(0, height), width, width * 0.3, 0.25 + F64(i) / 48.0))
    strokes.push(Stroke {
      ..wire(name, places.map(it => middle + turned(it, -16.0)), depth),
      lean_across: 22,
      lean_down: 76,
    })
  }

  strokes.push(solid("Moon", oval(at(1120, 860), 85.0, 85.0), 280))
  strokes + stars([(330, 250, 90.0, -300), (1130, 240, 70.0, -280), (480, 1000, 60.0, -220)])
}

fn caged_star() -> List<Stroke> {
  middle = at(800, 600)
  var strokes: List<Stroke> = [solid("Star", star(middle + at(0, 20), 300.0, 300.0), -50)]

  // Each bit of a corner's number picks one of two opposite faces, so an edge changes one bit.
  for corner in 0..8 {
    for bit in [1, 2, 4] {
      if (corner & bit) == 0 {
        strokes.push(bar("Bar {strokes.size}", cube_corner(corner), cube_corner(corner + bit)))
      }
    }
  }

  strokes
}

// A corner of a cube that's turned and tipped, as a place and a depth. Its depth is squeezed so
// that no edge leans too steeply.
fn cube_corner(number: Int) -> (Vector, F64) {
  sides = [1, 2, 4].map(bit => if (number & bit) == 0 { -310.0 } else { 310.0 })
  from_above = turned(Vector { x: sides[0], y: sides[2] }, 28.0)
  from_side = turned(Vector { x: sides[1], y: from_above.y }, -20.0)
  (at(800, 600) + Vector { x: from_above.x, y: from_side.x }, from_side.y * 0.65)
}

// A straight line between two places at different depths.
fn bar(name: Name, from: (Vector, F64), to: (Vector, F64)) -> Stroke {
  along = to.0 - from.0
  slope = along * (100.0 * (to.1 - from.1) / along.dot(along))
  Stroke {
    ..wire(name, [from.0, to.0], ((from.1 + to.1) / 2.0).round().to_int_clamped(-300, 300)),
    lean_across: slope.x.round().to_int_clamped(-100, 100),
    lean_down: slope.y.round().to_int_clamped(-100, 100),
  }
}

fn wave(name: Name, left: Int, right: Int, height: Int, depth: StrokeDepth) -> Stroke {
  var places = List<Vector>()
  for x in left..=right by 20 {
    places.push(at(x, height) - Vector { y: 18.0 * (F64(x - left) / 45.0).sin() })
  }

  wire(name, places, depth)
}

fn night_sail() -> List<Stroke> {
  hills = [at(230, 720), at(470, 400), at(590, 540), at(680, 470), at(860, 720)]
  var strokes: List<Stroke> = [
    solid("Moon", oval(at(560, 370), 150.0, 150.0), -300),
    solid("Island", hills, -160),
    wire("Horizon", [at(200, 680), at(1400, 680)], -240),
    solid("Mainsail", [at(990, 250), at(990, 790), at(700, 790)], 60),
    solid("Jib", [at(1030, 330), at(1260, 790), at(1030, 790)], 60),
    solid("Hull", [at(680, 830), at(1290, 830), at(1190, 940), at(760, 940)], 60),
    wave("Far wave", 220, 780, 850, -40),
    wave("Near wave", 540, 1380, 980, 170),
    wave("Nearest wave", 240, 940, 1080, 280),
  ]
  strokes + stars([(1270, 220, 60.0, -300), (240, 250, 50.0, -300)])
}
