// Rounds depths to a few values, so that a compass has to be set only a few times.
import json { Json }

import ./drawing { max_radius }

// Depths are whole tenths of a millimeter, so Exact's step moves none of them.
pub table DepthStep | title: Str | size: Int {
  exact             | "Exact"    | 1
  two_mm            | "2 mm"     | 20
  five_mm           | "5 mm"     | 50
}

pub DepthStep is Json

pub fn DepthStep.nearest(self, depth: Int) -> Int {
  require -max_radius <= depth <= max_radius

  // It's the nearest multiple of the step, and a half goes away from the plate.
  claim result % @size == 0 and 2 * (result - depth).abs() <= @size
  claim if 2 * (result - depth).abs() == @size { result.abs() > depth.abs() }

  // No arc outgrows the template's paper.
  claim -max_radius <= result <= max_radius

  distance = (depth.abs() + @size / 2) / @size * @size
  if depth < 0 { -distance } else { distance }
}
