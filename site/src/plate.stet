// Turns a drawing into scratches, and finds the glints that a candle makes on them.
import ./arcs { Arc, Span }
import ./candidates { by_rank, candidates, points_of }
import ./crowding
import ./depth_steps { DepthStep }
import ./drawing { Drawing }
import ./light
import ./plate_rules as rules
import ./settings { Settings }
import ./solids

pub data Plate {
  step: DepthStep,
  arcs: List<Arc> = [],
  // How many samples would never glint, wherever the candle was.
  hidden: Int = 0,
  // How many of the others there was no room for.
  crowded_out: Int = 0,
}

// Each "Rule" is one of README.md's, and plate_rules.stet spells out each claim.
pub fn etch(drawing: Drawing, settings: Settings) -> Plate {
  // Rule: Each sampled point has exactly one arc.
  claim rules.arcs_come_from_strokes(result, drawing, settings)
  claim rules.no_arc_is_repeated(result)
  claim rules.no_arc_is_empty(result)
  claim rules.lost_points_are_counted(result, drawing, settings)
  claim rules.only_crowding_loses_a_visible_point(result, drawing, settings)

  // Rule: No point's depth moves by more than half a step.
  claim result.step == settings.step
  claim rules.arcs_are_within_half_a_step(result, drawing, settings)

  // Rule: Arcs are trimmed for the angles at which a nearer solid should hide them.
  claim rules.arcs_are_cut_just_where_hidden(result, drawing, settings)

  // Rule: Crowded areas lose plain points before they lose corners.
  claim rules.just_the_visible_points_are_thinned(result, drawing, settings)
  claim rules.points_yield_only_to_arcs(result, drawing, settings)
  claim rules.corners_yield_only_to_corners(result, drawing, settings)

  // Rule: Other strokes thin out before a favored one does, though corners still come first.
  claim rules.favor_yields_only_to_favor_or_corners(result, drawing, settings)

  // Rule: No drawing can crash the etching.
  claim never panics
  claim terminates

  points = candidates(drawing, settings)
  in_the_way = solids.solids_in(drawing, settings.step)

  // A point that's always hidden leaves no scratch, so it mustn't take up room.
  visible = points.filter(it => arcs.can_show(it, in_the_way))
  kept = crowding.thin(visible, settings.detail)
  plate = Plate {
    step: settings.step,
    arcs: kept.map(sample => Arc(sample, in_the_way)),
    hidden: points.size - visible.size,
    crowded_out: visible.size - kept.size,
  }

  // This only helps the proof.
  proof {
    prove rules.scratched(plate) == kept
    spec favored = by_rank(drawing.strokes.filter(it => it.is_favored), settings)
    rules.favored_points_come_first(favored, points, in_the_way, kept, settings.detail)
    prove every stroke in drawing.strokes {
      if stroke.is_favored { points_of(stroke, settings).all(it => favored.has(it)) }
    }
  }

  plate
}

// A glint is known by its arc's position in the plate, and the piece of that arc that it's on.
pub data Glint { arc: Size, span: Span }

pub fn Plate.glints(self, bearing: F64) -> List<Glint> {
  claim never panics

  // A glint is always on a piece that was scratched.
  claim every glint in result {
    glint.arc < @arcs.size
      and @arcs[glint.arc].spans.has(glint.span)
      and glint.span.start() <= bearing < glint.span.end()
  }

  // An arc has one glint if it's scratched at this bearing, and never two.
  claim every i, arc in @arcs {
    result.count(glint => glint.arc == i) == if arc.span_at(bearing) is none { 0 } else { 1 }
  }

  var glints = List<Glint>()
  for i, arc in @arcs {
    if arc.span_at(bearing) is some(span) { glints.push(Glint { arc: i, span }) }
  }

  glints
}

// The arcs that have lost some of their length.
pub fn Plate.trimmed_count(self) -> Int {
  whole = Span { first: -light.max_bearing, last: light.max_bearing }
  @arcs.count(arc => not arc.spans.has(whole))
}
