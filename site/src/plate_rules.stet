// What `etch` claims of its plate, in the order of README.md's rules. None of this is ever run.
// A point is *visible* if it would glint at some bearing, given room.
import ./arcs
import ./candidates { by_rank, candidates, points_of }
import ./crowding
import ./drawing { Drawing }
import ./light { Notch }
import ./plate { Plate }
import ./sampling { Detail, Sample }
import ./settings { Settings }
import ./solids { Solid }

// The points that have an arc.
pub spec fn scratched(plate: Plate) -> [Sample] { plate.arcs.map(arc => arc.sample) }

// Every arc is for a point of some stroke, at its stepped depth.
pub spec fn arcs_come_from_strokes(plate: Plate, drawing: Drawing, settings: Settings) -> Bool {
  every sample in scratched(plate) {
    any stroke in drawing.strokes { points_of(stroke, settings).has(sample) }
  }
}

pub spec fn no_arc_is_repeated(plate: Plate) -> Bool {
  every i in 0..plate.arcs.size {
    every j in 0..i {
      not crowding.is_same_arc(plate.arcs[i].sample, plate.arcs[j].sample)
    }
  }
}

pub spec fn no_arc_is_empty(plate: Plate) -> Bool {
  every arc in plate.arcs { not arc.spans.is_empty() }
}

// Every point that has no arc is counted, under the right reason.
pub spec fn lost_points_are_counted(plate: Plate, drawing: Drawing, settings: Settings) -> Bool {
  in_the_way = solids.solids_in(drawing, settings.step)
  plate.hidden == candidates(drawing, settings).count(it => not arcs.can_show(it, in_the_way))
    and plate.arcs.size + plate.hidden + plate.crowded_out
      == drawing.strokes.sum(stroke => sampling.sample(stroke, settings.detail).size)
}

// If nothing is crowded out, every visible point has its own arc, favored or not.
pub spec fn only_crowding_loses_a_visible_point(
  plate: Plate,
  drawing: Drawing,
  settings: Settings,
) -> Bool {
  in_the_way = solids.solids_in(drawing, settings.step)
  plate.crowded_out != 0 or every sample in candidates(drawing, settings) {
    if arcs.can_show(sample, in_the_way) { scratched(plate).has(sample) }
  }
}

// No arc's depth is more than half a step from that of a point that was drawn in its place.
pub spec fn arcs_are_within_half_a_step(
  plate: Plate,
  drawing: Drawing,
  settings: Settings,
) -> Bool {
  every sample in scratched(plate) {
    any stroke in drawing.strokes {
      any drawn in sampling.sample(stroke, settings.detail) {
        drawn.at == sample.at and 2 * (drawn.depth - sample.depth).abs() <= settings.step.size
      }
    }
  }
}

// An arc is cut away just where it would leave the plate, or a nearer solid would hide its glint.
// Every stroke of the drawing has its say in that, wherever it comes in the list.
pub spec fn arcs_are_cut_just_where_hidden(
  plate: Plate,
  drawing: Drawing,
  settings: Settings,
) -> Bool {
  every arc in plate.arcs {
    every notch: Notch {
      arcs.is_scratched(arc.spans, notch)
        == (arcs.is_within_rim(arc.sample, notch)
          and not drawing.strokes.any(it => solids.hides(it, settings.step, arc.sample, notch)))
    }
  }
}

// So all that `crowding.thin` claims is true of the plate, and a point that's always hidden takes
// no room.
pub spec fn just_the_visible_points_are_thinned(
  plate: Plate,
  drawing: Drawing,
  settings: Settings,
) -> Bool {
  in_the_way = solids.solids_in(drawing, settings.step)
  scratched(plate) == crowding.thin(
    candidates(drawing, settings).filter(it => arcs.can_show(it, in_the_way)),
    settings.detail,
  )
}

// A visible point is lost only to points that are really scratched.
pub spec fn points_yield_only_to_arcs(plate: Plate, drawing: Drawing, settings: Settings) -> Bool {
  in_the_way = solids.solids_in(drawing, settings.step)
  every stroke in drawing.strokes {
    every sample in points_of(stroke, settings) {
      if arcs.can_show(sample, in_the_way) {
        crowding.is_accounted_for(sample, scratched(plate), settings.detail)
      }
    }
  }
}

// A plain point is never the reason that a stroke loses a corner.
pub spec fn corners_yield_only_to_corners(
  plate: Plate,
  drawing: Drawing,
  settings: Settings,
) -> Bool {
  in_the_way = solids.solids_in(drawing, settings.step)
  corners = scratched(plate).filter(it => it.is_corner)
  every stroke in drawing.strokes {
    every sample in points_of(stroke, settings) {
      if sample.is_corner and arcs.can_show(sample, in_the_way) {
        crowding.is_accounted_for(sample, corners, settings.detail)
      }
    }
  }
}

// A favored stroke never pays for one that isn't, unless it's a plain point for a corner.
pub spec fn favor_yields_only_to_favor_or_corners(
  plate: Plate,
  drawing: Drawing,
  settings: Settings,
) -> Bool {
  in_the_way = solids.solids_in(drawing, settings.step)
  favored = by_rank(drawing.strokes.filter(it => it.is_favored), settings)
  every stroke in drawing.strokes {
    every sample in points_of(stroke, settings) {
      if stroke.is_favored and arcs.can_show(sample, in_the_way) {
        crowding.yields_only_to(sample, favored, scratched(plate), settings.detail)
      }
    }
  }
}

// This is no rule, but a step in the proof of the last one. Thinning gives up a point only for
// earlier ones, and all that's ahead of a favored point is favored too.
pub proof fn favored_points_come_first(
  favored: [Sample],
  points: [Sample],
  in_the_way: [Solid],
  kept: [Sample],
  detail: Detail,
) {
  spec visible = points.filter(it => arcs.can_show(it, in_the_way))

  require favored.size <= points.size and points[..favored.size] == favored
  require every i, sample in visible {
    crowding.yields_only_to(sample, visible[..=i], kept, detail)
  }

  claim every sample in favored {
    if arcs.can_show(sample, in_the_way) { crowding.yields_only_to(sample, favored, kept, detail) }
  }

  spec first = favored.filter(it => arcs.can_show(it, in_the_way))

  // The favored points are still first once the hidden ones have been set aside.
  prove first.size <= visible.size and visible[..first.size] == first
  prove every i, sample in first { crowding.yields_only_to(sample, favored, kept, detail) } by {
    crowding.more_rivals(sample, visible[..=i], favored, kept, detail)
  }
}
