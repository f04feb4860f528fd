// The points of a drawing that may each become an arc, in the order of their claim on room.
import ./drawing { Drawing, Stroke }
import ./sampling { Sample }
import ./settings { Settings }

// The points of favored strokes come before all the others.
pub fn candidates(drawing: Drawing, settings: Settings) -> List<Sample> {
  claim are_the_points_of(result, drawing.strokes, settings)

  // Favoring every stroke, or none, puts no point ahead of another.
  claim if drawing.strokes.all(it => it.is_favored)
      or drawing.strokes.all(it => not it.is_favored) {
    result == by_rank(drawing.strokes, settings)
  }

  by_rank(drawing.strokes.filter(it => it.is_favored), settings)
    + by_rank(drawing.strokes.filter(it => not it.is_favored), settings)
}

// Among points of one rank, those that were drawn nearer come first, since the farther ones may be
// partly hidden anyway.
pub fn by_rank(strokes: [Stroke], settings: Settings) -> List<Sample> {
  claim are_the_points_of(result, strokes, settings)

  strokes
    .flat_map(stroke => points_of(stroke, settings))
    .sorted_by(it => (-it.rank, -it.drawn_depth()))
}

pub fn points_of(stroke: Stroke, settings: Settings) -> List<Sample> {
  // Every point that's sampled goes to its step, and there are no others.
  spec drawn = sampling.sample(stroke, settings.detail)
  claim result.size == drawn.size
  claim every i, point in result { point == drawn[i].stepped(settings.step) }

  sampling.sample(stroke, settings.detail).map(it => it.stepped(settings.step))
}

// The list has the points of these strokes, and no others.
spec fn are_the_points_of(points: [Sample], strokes: [Stroke], settings: Settings) -> Bool {
  strokes.all(stroke => points_of(stroke, settings).all(it => points.has(it)))
    and points.all(it => strokes.any(stroke => points_of(stroke, settings).has(it)))
    and points.size == strokes.sum(stroke => sampling.sample(stroke, settings.detail).size)
}
