// Turns a drawing into scratches, and finds the glints that a candle makes on them.
import ./arcs { Arc, Span }
import ./crowding
import ./depth_steps { DepthStep }
import ./drawing { Drawing, Stroke }
import ./light { Notch }
import ./sampling { Sample }
import ./settings { Settings }
import ./solids

pub data Plate {
  step: DepthStep,
  arcs: List<Arc> = [],
  // How many samples would never glint, wherever the candle was.
  hidden: Int = 0,
  // How many of the others there was no room for.
  crowded_out: Int = 0,
}

pub fn etch(drawing: Drawing, settings: Settings) -> Plate {
  // Any drawing can be etched.
  claim never panics
  claim terminates
  claim result.step == settings.step

  spec scratched = result.arcs.map(arc => arc.sample)
  spec blockers = solids.solids_in(drawing, settings.step)
  spec points = candidates(drawing, settings)

  // Each point that can show and has room has exactly one arc, and there are no other arcs.
  claim scratched
    == crowding.thin(points.filter(it => arcs.can_show(it, blockers)), settings.detail)
  claim every i in 0..result.arcs.size {
    every j in 0..i {
      not crowding.is_same_arc(result.arcs[i].sample, result.arcs[j].sample)
    }
  }

  // Every arc is for a point of some stroke, at its stepped depth, and leaves a mark.
  claim every sample in scratched {
    any stroke in drawing.strokes { points_of(stroke, settings).has(sample) }
  }

  claim every arc in result.arcs { not arc.spans.is_empty() }

  // No arc's depth is more than half a step from that of a point that was drawn in its place.
  claim every sample in scratched {
    any stroke in drawing.strokes {
      sampling.sample(stroke, settings.detail).any(
        drawn => drawn.at == sample.at
          and 2 * (drawn.depth - sample.depth).abs() <= settings.step.size
      )
    }
  }

  // A point that would glint is lost only to points that are really scratched.
  claim every stroke in drawing.strokes {
    every sample in points_of(stroke, settings) {
      if arcs.can_show(sample, blockers) {
        crowding.is_accounted_for(sample, scratched, settings.detail)
      }
    }
  }

  // A plain point is never the reason that a stroke loses a corner.
  claim every stroke in drawing.strokes {
    every sample in points_of(stroke, settings) {
      if sample.is_corner and arcs.can_show(sample, blockers) {
        crowding.is_accounted_for(sample, scratched.filter(it => it.is_corner), settings.detail)
      }
    }
  }

  // A favored stroke never pays for one that isn't, unless it's a plain point for a corner.
  spec favored = by_rank(drawing.strokes.filter(it => it.is_favored), settings)
  claim every stroke in drawing.strokes {
    every sample in points_of(stroke, settings) {
      if stroke.is_favored and arcs.can_show(sample, blockers) {
        crowding.yields_only_to(sample, favored, scratched, settings.detail)
      }
    }
  }

  // If nothing is crowded out, every point that would glint has its own arc, favored or not.
  claim if result.crowded_out == 0 {
    every sample in points {
      if arcs.can_show(sample, blockers) { scratched.has(sample) }
    }
  }

  // Every point that has no arc is counted, under the right reason.
  claim result.hidden == points.count(it => not arcs.can_show(it, blockers))
  claim result.arcs.size + result.hidden + result.crowded_out
    == drawing.strokes.sum(stroke => sampling.sample(stroke, settings.detail).size)

  // An arc is cut away just where it would leave the plate, or a nearer solid would hide its glint.
  claim every arc in result.arcs {
    every notch: Notch {
      arcs.is_scratched(arc.spans, notch) == arcs.should_show(arc.sample, blockers, notch)
    }
  }

  // Every stroke of the drawing has its say in that, wherever it comes in the list.
  claim every arc in result.arcs {
    every notch: Notch {
      arcs.is_scratched(arc.spans, notch)
        == (arcs.is_within_rim(arc.sample, notch)
          and not drawing.strokes.any(
            stroke => solids.hides(stroke, settings.step, arc.sample, notch)
          ))
    }
  }

  samples = candidates(drawing, settings)
  in_the_way = solids.solids_in(drawing, settings.step)

  // A point that's always hidden leaves no scratch, so it mustn't take up room.
  visible = samples.filter(it => arcs.can_show(it, in_the_way))
  kept = crowding.thin(visible, settings.detail)

  // The favored points come first, so nothing else is ahead of any of them.
  spec first = favored.filter(it => arcs.can_show(it, in_the_way))
  prove first.size <= visible.size and visible[..first.size] == first
  prove every i, sample in first {
    crowding.yields_only_to(sample, favored, kept, settings.detail)
  } by {
    crowding.more_rivals(sample, visible[..=i], favored, kept, settings.detail)
  }

  prove every stroke in drawing.strokes {
    if stroke.is_favored { points_of(stroke, settings).all(it => favored.has(it)) }
  }

  prove every sample in favored {
    if arcs.can_show(sample, in_the_way) {
      crowding.yields_only_to(sample, favored, kept, settings.detail)
    }
  }

  prove kept.map(sample => Arc(sample, in_the_way)).map(arc => arc.sample) == kept

  Plate {
    step: settings.step,
    arcs: kept.map(sample => Arc(sample, in_the_way)),
    hidden: samples.size - visible.size,
    crowded_out: visible.size - kept.size,
  }
}

fn points_of(stroke: Stroke, settings: Settings) -> List<Sample> {
  // Every point that's sampled goes to its step, and there are no others.
  spec drawn = sampling.sample(stroke, settings.detail)
  claim result.size == drawn.size
  claim every i, point in result { point == drawn[i].stepped(settings.step) }

  sampling.sample(stroke, settings.detail).map(it => it.stepped(settings.step))
}

// The points of favored strokes come before all the others, and so have an earlier claim on room.
fn candidates(drawing: Drawing, settings: Settings) -> List<Sample> {
  claim every stroke in drawing.strokes {
    every sample in points_of(stroke, settings) { result.has(sample) }
  }

  claim every sample in result {
    any stroke in drawing.strokes { points_of(stroke, settings).has(sample) }
  }

  claim result.size == drawing.strokes.sum(stroke => sampling.sample(stroke, settings.detail).size)

  // Favoring every stroke, or none, puts no point ahead of another.
  claim if drawing.strokes.all(it => it.is_favored)
      or drawing.strokes.all(it => not it.is_favored) {
    result == by_rank(drawing.strokes, settings)
  }

  by_rank(drawing.strokes.filter(it => it.is_favored), settings)
    + by_rank(drawing.strokes.filter(it => not it.is_favored), settings)
}

// Among points of one rank, those that were drawn nearer come first, since the farther ones may be
// partly hidden anyway.
fn by_rank(strokes: [Stroke], settings: Settings) -> List<Sample> {
  // It has the points of these strokes, and of no others.
  claim every stroke in strokes {
    every sample in points_of(stroke, settings) { result.has(sample) }
  }

  claim every sample in result {
    any stroke in strokes { points_of(stroke, settings).has(sample) }
  }

  claim result.size == strokes.sum(stroke => sampling.sample(stroke, settings.detail).size)

  strokes
    .flat_map(stroke => points_of(stroke, settings))
    .sorted_by(it => (-it.rank, -it.drawn_depth()))
}

// A glint is known by its arc's position in the plate, and the piece of that arc that it's on.
pub data Glint { arc: Size, span: Span }

pub fn Plate.glints(self, bearing: F64) -> List<Glint> {
  claim never panics

  // A glint is always on a piece that was scratched.
  claim every glint in result {
    glint.arc < @arcs.size
      and @arcs[glint.arc].spans.has(glint.span)
      and glint.span.start() <= bearing < glint.span.end()
  }

  // An arc has one glint if it's scratched at this bearing, and never two.
  claim every i, arc in @arcs {
    result.count(glint => glint.arc == i) == if arc.span_at(bearing) is none { 0 } else { 1 }
  }

  var glints = List<Glint>()
  for i, arc in @arcs {
    if arc.span_at(bearing) is some(span) { glints.push(Glint { arc: i, span }) }
  }

  glints
}

// The arcs that have lost some of their length.
pub fn Plate.trimmed_count(self) -> Int {
  whole = Span { first: -light.max_bearing, last: light.max_bearing }
  @arcs.count(arc => not arc.spans.has(whole))
}
