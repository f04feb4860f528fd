// Takes the steps of pixels out of a pen's trail, and leaves the turns that were meant.
//
// The line stays within 1 mm of the trail. That's `max_drift` and `bevel`, and what's lost by
// rounding the trail and the line to points.
import ./geometry { Vector }
import ./sampling { corner_degrees }

// A turn is sharp if it's more than this, between the trail this far before it and this far after.
// Over that distance, the steps of a pixel even out, and a curve of radius 10 mm turns by only 17°.
const sharp_degrees = 40.0
const turn_span = 30.0

// A bump that's smaller than this isn't a turn at all.
const smallest_bump = 9.0

// A sharp turn's tip sticks out farther than any place that's this near to it along the trail.
const tip_length = 20.0

// A place may be this far from the line, which is a pixel in the smallest of windows.
const max_drift = 6.0

// Some of that goes to making a curve of straight sides, and the rest to smoothing it.
const side_tolerance = 2.5

// A bend is cut off by at most this much.
const bevel = 2.5

// A bend that's sharper than this belongs to a detail that's too small to be smoothed.
const sharpest_bevel_degrees = 60.0

// A side may be cut at both its ends. Each cut takes at most one part in three, so that a straight
// part at least as long is left between them.
const parts_of_a_side = 3.0

// Rounding its ends to points can shift one end of a side by about this much against the other.
const rounding_shift = 1.0

// The line that a pen has drawn. A closed one gets back to its first place by itself.
pub fn steadied(places: [Vector], is_closed: Bool) -> List<Vector> {
  trail = Trail(if is_closed { places + [places[0]] } else { places })
  var line: List<Vector> = [places[0]], first = 0
  for last in trail.sharp_turns() + [trail.places.size - 1] {
    sides = smooth_run(trail.places[first..=last])
    for i in 1..sides.size - 1 { line.extend(bend(sides[i - 1], sides[i], sides[i + 1])) }
    line.push(trail.places[last])
    first = last
  }

  if not is_closed or trail.sharpness(places[0], trail.length(), 0.0) > 0.0 { return line }
  bend(line[line.size - 2], line[0], line[1]) + line[1..line.size - 1]
}

// A few places that stand for a stretch of trail with no sharp turn in it. Its ends don't move.
fn smooth_run(places: [Vector]) -> List<Vector> {
  (start, end) = (places[0], places[places.size - 1])
  if places.all(place => place.distance_to_segment(start, end) <= max_drift) { return [start, end] }

  trail = Trail(places)
  var smooth: List<Vector> = [start]
  for i, distance in trail.distances {
    if max_drift < distance < trail.length() - max_drift { smooth.push(trail.smoothed(i)) }
  }

  simplified(smooth + [end], side_tolerance).map(place => place.nearest_point().vector())
}

// Where two sides of a curve meet at about the angle that's sampled as a corner, this makes two
// gentler turns of it.
fn bend(before: Vector, here: Vector, after: Vector) -> List<Vector> {
  degrees = turn_degrees(before, here, after)
  arms = [before - here, after - here]
  room = min(arms[0].length(), arms[1].length()) / parts_of_a_side

  // When the next bends are cut and rounded to points, that can sharpen this one a little. A small
  // shift at one end of a side turns it by the shift over the side's length, in radians, and no cut
  // leaves a side that's shorter than `room`.
  rounding_degrees = (rounding_shift / room).to_degrees()
  if degrees + rounding_degrees <= corner_degrees or degrees > sharpest_bevel_degrees {
    return [here]
  }

  cut = min(bevel / (degrees / 2.0).to_radians().sin(), room)
  arms.map(arm => here + arm * (cut / arm.length()))
}

fn turn_degrees(before: Vector, here: Vector, after: Vector) -> F64 {
  (arriving, leaving) = (here - before, after - here)
  arriving.cross(leaving).abs().atan2(arriving.dot(leaving)).to_degrees()
}

// Each place has its distance along the trail, and the trail's integral up to there.
type Trail { places: List<Vector>, distances: List<F64>, integrals: List<Vector> }

fn Trail.new(take places: List<Vector>) -> Trail {
  var distances: List<F64> = [0.0], integrals: List<Vector> = [Vector {}]
  for i in 1..places.size {
    step = (places[i] - places[i - 1]).length()
    distances.push(distances[i - 1] + step)
    integrals.push(integrals[i - 1] + (places[i - 1] + places[i]) * (step / 2.0))
  }

  Trail { places, distances, integrals }
}

fn Trail.length(self) -> F64 { @distances[@distances.size - 1] }

fn Trail.count_up_to(self, distance: F64) -> Int {
  @distances.partition_point(it => it <= distance)
}

// The trail's average over a stretch that's `turn_span` long. Going by distance, and not by the
// places that were reported, makes it the same at any speed.
fn Trail.average_at(self, distance: F64) -> Vector {
  (@integral_to(distance + turn_span / 2.0) - @integral_to(distance - turn_span / 2.0)) / turn_span
}

// Beyond its ends, the trail is taken to stay where it is.
fn Trail.integral_to(self, distance: F64) -> Vector {
  next = @count_up_to(distance)
  i = max(next - 1, 0)
  beyond = distance - @distances[i]
  var middle = @places[i]
  if 0 < next < @places.size {
    middle += (@places[next] - @places[i]) * (beyond / 2.0 / (@distances[next] - @distances[i]))
  }

  @integrals[i] + middle * beyond
}

// Moves an inner place toward the average of the trail round it. Between two long moves, that would
// only shrink the curve.
fn Trail.smoothed(self, index: Int) -> Vector {
  (place, distance) = (@places[index], @distances[index])
  if min(distance - @distances[index - 1], @distances[index + 1] - distance) > 2.0 * turn_span {
    return place
  }

  pull = @average_at(distance) - place
  most = max_drift - side_tolerance
  place + if pull.length() > most { pull * (most / pull.length()) } else { pull }
}

// How far a place sticks out at a sharp turn, or zero if the trail doesn't turn sharply there. It
// arrives and leaves at the same distance along, except where a loop joins up.
fn Trail.sharpness(self, place: Vector, arriving: F64, leaving: F64) -> F64 {
  (before, after) = (@average_at(arriving - turn_span), @average_at(leaving + turn_span))
  bump = place.distance_to_segment(before, after)
  if bump > smallest_bump and turn_degrees(before, place, after) > sharp_degrees {
    bump
  } else {
    0.0
  }
}

// The position of each sharp turn's tip.
fn Trail.sharp_turns(self) -> List<Int> {
  bumps = List.filled_by(@places.size, i => @sharpness(@places[i], @distances[i], @distances[i]))
  var tips = List<Int>()
  for i, bump in bumps {
    if bump == 0.0 { continue }
    from = @count_up_to(@distances[i] - tip_length)
    to = @count_up_to(@distances[i] + tip_length)
    if bumps[from..i].all(it => it < bump) and bumps[i..to].all(it => it <= bump) { tips.push(i) }
  }

  tips
}

// Leaves out the places that are within `tolerance` of a straight line between the ones that stay.
// This is the method of Douglas and Peucker.
fn simplified(places: [Vector], tolerance: F64) -> List<Vector> {
  var kept: List<Vector> = [places[0]]
  var stretches: List<(Int, Int)> = [(0, places.size - 1)]
  while stretches.pop() is some((first, last)) {
    var farthest = first, distance = tolerance
    for i in first + 1..last {
      off_line = places[i].distance_to_segment(places[first], places[last])
      if off_line > distance { (farthest, distance) = (i, off_line) }
    }

    if farthest == first {
      kept.push(places[last])
    } else {
      stretches.extend([(farthest, last), (first, farthest)])
    }
  }

  kept
}
