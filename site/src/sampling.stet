// Picks the points of a stroke that may each become a scratch: its corners, and plain points that
// are evenly spaced between them.
import json { Json }

import ./depth_steps { DepthStep }
import ./drawing { Pane, Stroke, max_radius }
import ./geometry { Point, Vector }

// A stroke has a corner wherever it turns by more than this.
pub const corner_degrees = 35.0

// The spacing is the distance between neighboring points of a stroke.
pub table Detail | title: Str | spacing: Int {
  fine           | "Fine"     | 12
  medium         | "Medium"   | 20
  by_hand        | "By hand"  | 40
}

pub Detail is Json

// A point's depth is the radius of its arc, so it can't be zero.
pub type Depth = Int where -max_radius <= it <= max_radius and it != 0

// A point that's at the surface has this depth instead, which makes its arc a mere nick.
pub const nick_radius = 1

// Plain points of a higher rank are given up later, so that a crowded line thins out evenly.
pub type Rank = Int where 0 <= it <= 2

pub data Sample {
  at: Point,
  depth: Depth,
  is_corner: Bool = false,
  rank: Rank = 0,
  // The depth that the point had before it went to a step.
  stepped_from: Depth? = none,
}

pub fn Sample.drawn_depth(self) -> Depth { @stepped_from else @depth }

pub fn Sample.stepped(self, step: DepthStep) -> Sample {
  claim result.at == @at and result.is_corner == @is_corner and result.drawn_depth() == @depth
  claim result.depth == if step.nearest(@depth) == 0 { 1 } else { step.nearest(@depth) }

  // No point moves by more than half a step, even a nick. So at Exact, none moves at all.
  claim match step {
    :exact => result.depth == @depth
    :two_mm => (result.depth - @depth).abs() <= 10
    :five_mm => (result.depth - @depth).abs() <= 25
  }

  Sample { ..self, depth: off_surface(step.nearest(@depth)), stepped_from: @depth }
}

fn off_surface(depth: Int) -> Depth {
  if depth == 0 { nick_radius } else { depth }
}

pub fn sample(stroke: Stroke, detail: Detail) -> List<Sample> {
  // Each of the stroke's corners is sampled as a corner, and no other point is.
  claim every i, at in stroke.points {
    if is_corner(stroke, i) { result.any(it => it.is_corner and it.at == at) }
  }

  claim every found in result {
    if found.is_corner {
      any i, at in stroke.points { at == found.at and is_corner(stroke, i) }
    }
  }

  // No stroke goes unsampled, and an open one is sampled to both its ends.
  claim result.any(it => it.at == stroke.points[0])
  claim if not stroke.is_closed and not stroke.is_solid {
    every end in [stroke.points[0], stroke.points[stroke.points.size - 1]] {
      result.any(it => it.is_corner and it.at == end)
    }
  }

  // Every point is at the depth of the stroke's pane.
  claim every found in result { found.depth == on_pane(stroke.pane(), found.at).depth }

  (pane, path) = (stroke.pane(), stroke.path())
  var samples = List<Sample>(), start = 0
  for i in 0..path.size {
    invariant i == 0 or samples.any(it => it.at == stroke.points[0])

    if i > 0 and i < path.size - 1 and not is_corner(stroke, i) { continue }
    for step, place in spaced_along(path[start..=i], detail.spacing) {
      samples.push(Sample { ..on_pane(pane, place), rank: rank_of(step + 1) })
    }

    // A loop's path ends at its first point, which has been sampled already.
    if i < stroke.points.size {
      samples.push(Sample { ..on_pane(pane, path[i]), is_corner: is_corner(stroke, i) })
    }

    start = i
  }

  samples
}

pub proof fn favor_changes_no_point(stroke: Stroke, is_favored: Bool, detail: Detail) {
  claim sample(Stroke { ..stroke, is_favored }, detail) == sample(stroke, detail)
}

// The ends of an open stroke count as corners, since losing one would shorten it.
fn is_corner(stroke: Stroke, index: Int) -> Bool {
  require 0 <= index < stroke.points.size

  here = stroke.points[index].vector()
  arriving = here - (neighbor(stroke, index, -1) else return true).vector()
  leaving = (neighbor(stroke, index, 1) else return true).vector() - here
  arriving.dot(leaving) < corner_degrees.to_radians().cos() * arriving.length() * leaving.length()
}

// The next point along the stroke in one direction, or none at its end. This passes over repeats of
// the point itself, which have no direction and so would hide a turn.
fn neighbor(stroke: Stroke, index: Int, direction: Int) -> Point? {
  count = stroke.points.size
  for steps in 1..count {
    position = index + direction * steps
    other =
      try stroke.points.get(if stroke.is_loop() { position.floor_mod(count) } else { position })
    if other != stroke.points[index] { return other }
  }

  none
}

pub fn on_pane(pane: Pane, at: Point) -> Sample {
  claim result.at == at and not result.is_corner

  // A stroke's own points are within `max_radius`, but a place between two of them has been
  // rounded, and on a steep pane that can put it a tenth of a millimeter beyond.
  depth = pane.depth_at(at.vector()).round().to_int_clamped(-max_radius, max_radius)
  Sample { at, depth: off_surface(depth) }
}

// Every fourth point outranks every second one, which outranks the rest.
fn rank_of(step: Int) -> Rank {
  if step % 4 == 0 { 2 } else if step % 2 == 0 { 1 } else { 0 }
}

// The places that cut a path into equal lengths of about `spacing`, leaving out its two ends.
fn spaced_along(path: [Point], spacing: Int) -> List<Point> {
  var length = 0.0
  for i in 1..path.size { length += (path[i].vector() - path[i - 1].vector()).length() }
  parts = (length / F64(spacing)).round().to_int_clamped(low: 1)
  step = length / F64(parts)

  var places = List<Point>(), walked = 0.0
  for i in 1..path.size {
    from = path[i - 1].vector()
    along: Vector = path[i].vector() - from
    while places.size < parts - 1 and F64(places.size + 1) * step <= walked + along.length() {
      share = (F64(places.size + 1) * step - walked) / along.length()
      places.push((from + along * share).nearest_point())
    }

    walked += along.length()
  }

  places
}
