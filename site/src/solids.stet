// What a solid shape hides.
import ./depth_steps { DepthStep }
import ./drawing { Drawing, Pane, Stroke }
import ./geometry { Point, Vector }
import ./light { Notch }
import ./region { Region }
import ./sampling { Depth, Sample }

// A solid has to be more than this much nearer than a point to hide it. Otherwise rounding would
// let a shape hide its own outline, or that of a shape that shares an edge with it.
const clearance = 5.0

// `drawn` decides what's behind the solid, and `seen` decides where it appears.
pub type Solid { drawn: Pane, seen: Pane, inside: Region }

// Whether this stroke is a solid shape that's in front of the point's glint.
pub spec fn hides(stroke: Stroke, step: DepthStep, sample: Sample, notch: Notch) -> Bool {
  stroke.is_solid
    and stroke.points.size >= 3
    and Solid(stroke, step).is_nearer_than(sample)
    and Solid(stroke, step).covers(sample, notch)
}

// Steps never change what's in front of what, even when both go to the same one.
pub proof fn steps_keep_the_order(stroke: Stroke, at: Point, depth: Depth, step: DepthStep) {
  claim Solid(stroke, step).is_nearer_than(Sample { at, depth }.stepped(step))
    == Solid(stroke, :exact).is_nearer_than(Sample { at, depth })
}

pub fn solids_in(drawing: Drawing, step: DepthStep) -> List<Solid> {
  // The solids hide all that the drawing's strokes do, and nothing else.
  claim every sample: Sample {
    every notch: Notch {
      result.any(solid => solid.is_nearer_than(sample) and solid.covers(sample, notch))
        == drawing.strokes.any(stroke => hides(stroke, step, sample, notch))
    }
  }

  drawing.strokes.filter(it => it.hides_things()).map(it => Solid(it, step))
}

fn Solid.new(stroke: Stroke, step: DepthStep) -> Solid {
  drawn = stroke.pane()
  seen = match one_step_of(stroke, step) {
    some(depth) => Pane { ..drawn, depth: F64(depth), slope: Vector {} }
    none => drawn
  }

  Solid { drawn, seen, inside: Region(stroke.path()) }
}

// The step that the stroke's whole outline goes to, if it all goes to the same one.
fn one_step_of(stroke: Stroke, step: DepthStep) -> Int? {
  if step == :exact { return none }
  pane = stroke.pane()
  depths = stroke.points.map(at => step.nearest(sampling.on_pane(pane, at).depth))
  if depths.all(depth => depth == depths[0]) { depths[0] } else { none }
}

// A pane never turns edge-on, so a point that's behind it is behind it for every bearing.
pub fn Solid.is_nearer_than(self, sample: Sample) -> Bool {
  @drawn.depth_at(sample.at.vector()) > F64(sample.drawn_depth()) + clearance
}

// Whether the solid appears over the place where the point's glint would be.
pub fn Solid.covers(self, sample: Sample, notch: Notch) -> Bool {
  // This follows the line of sight from the point to where it meets the pane.
  slide = light.slide_at(notch)
  gap = @seen.depth_at(sample.at.vector()) - F64(sample.depth)
  meeting = sample.at.vector() - slide * (gap / (1.0 + @seen.slope.dot(slide)))
  meeting.is_on_plate() and @inside.contains(meeting.nearest_point())
}
