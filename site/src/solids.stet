// What a solid shape hides.
import ./drawing { Drawing, Pane, Stroke }
import ./light { Notch }
import ./region { Region }
import ./sampling { Sample }

// A solid has to be more than this much nearer than a point to hide it. Otherwise rounding would
// let a shape hide its own outline, or that of a shape that shares an edge with it.
const clearance = 5.0

pub type Solid { pane: Pane, inside: Region }

// Whether this stroke is a solid shape that's in front of the point's glint.
pub spec fn hides(stroke: Stroke, sample: Sample, notch: Notch) -> Bool {
  stroke.is_solid
    and stroke.points.size >= 3
    and Solid(stroke).is_nearer_than(sample)
    and Solid(stroke).covers(sample, notch)
}

pub fn solids_in(drawing: Drawing) -> List<Solid> {
  // The solids hide all that the drawing's strokes do, and nothing else.
  claim every sample: Sample {
    every notch: Notch {
      result.any(solid => solid.is_nearer_than(sample) and solid.covers(sample, notch))
        == drawing.strokes.any(stroke => hides(stroke, sample, notch))
    }
  }

  drawing.strokes.filter(it => it.hides_things()).map(it => Solid(it))
}

fn Solid.new(stroke: Stroke) -> Solid {
  Solid { pane: stroke.pane(), inside: Region(stroke.path()) }
}

// A pane never turns edge-on, so a point that's behind it is behind it for every bearing.
pub fn Solid.is_nearer_than(self, sample: Sample) -> Bool {
  @pane.depth_at(sample.at.vector()) > F64(sample.depth) + clearance
}

// Whether the solid appears over the place where the point's glint would be.
pub fn Solid.covers(self, sample: Sample, notch: Notch) -> Bool {
  // This follows the line of sight from the point to where it meets the pane.
  slide = light.slide_at(notch)
  gap = @pane.depth_at(sample.at.vector()) - F64(sample.depth)
  meeting = sample.at.vector() - slide * (gap / (1.0 + @pane.slope.dot(slide)))
  meeting.is_on_plate() and @inside.contains(meeting.nearest_point())
}
