// Decides whether a pen has come back to its start, and where the loop then ends.
import ./geometry { Vector, least_width }

// A curve that ends this near its start is a loop.
const closing_gap = 40.0

// So is one that passes its start, and then only retraces this much of its own beginning.
const overshoot = 200.0

// But then the loop has to be wider than this, or it's more likely to be part of a letter.
const letter_width = 50.0

// A hand that shakes by less than this adds nothing to the length of a curve's beginning.
const tremor = 10.0

// The part of a curve that makes a loop, or none if it stays open.
pub fn as_loop(places: [Vector]) -> List<Vector>? {
  start = places[0]
  away = try places.find_where(place => (place - start).length() > 2.0 * closing_gap)
  if (places[places.size - 1] - start).length() <= closing_gap { return places }

  // This works back from the end, for as long as the curve retraces its beginning. A quick pen may
  // be closest to the start between two of its places.
  retraced = beginning(places)
  var closest: (Int, Vector)? = none, gap = closing_gap
  for i in reverse away + 1..places.size {
    passing = start.nearest_on_segment(places[i - 1], places[i])
    if not stays_near(retraced, passing, places[i]) { break }
    if (passing - start).length() <= gap {
      (closest, gap) = ((i, passing), (passing - start).length())
    }

    if not stays_near(retraced, places[i - 1], passing) { break }
  }

  (count, end) = try closest
  round = places[..count] + [end]
  if least_width(round) > letter_width { round } else { none }
}

// As much of a curve as a loop may run over again.
fn beginning(places: [Vector]) -> List<Vector> {
  var path: List<Vector> = [places[0]], left = overshoot
  for place in places {
    from = path[path.size - 1]
    length = (place - from).length()
    if length < tremor { continue }
    if length >= left { return path + [from + (place - from) * (left / length)] }
    path.push(place)
    left -= length
  }

  path
}

// Whether all of a straight move is within `closing_gap` of a path, to the plate's smallest unit.
fn stays_near(path: [Vector], from: Vector, to: Vector) -> Bool {
  steps = (to - from).length().ceil().to_int_clamped(low: 1)
  for step in 0..=steps {
    place = from + (to - from) * (F64(step) / F64(steps))
    if place.distance_to_path(path) > closing_gap { return false }
  }

  true
}
