import ./helpers { point }

// Points at the same spot and different depths, which crowd their patch without coinciding.
fn stack(count: Int, x: Int, is_corner: Bool) -> List<Sample> {
  List.filled_by(count, i => Sample { at: point(x, 40), depth: 10 + 10 * i, is_corner })
}

test "a crowded patch keeps its corners, even those that were drawn last" {
  kept = thin(stack(30, 10, false) + stack(4, 60, true), :medium)
  expect kept == stack(4, 60, true) + stack(6, 10, false)
}

test "a patch that has too many corners keeps no plain point" {
  expect thin(stack(3, 10, false) + stack(12, 60, true), :medium) == stack(10, 60, true)
}

test "a full patch costs the next one nothing" {
  kept = thin(stack(12, 79, true) + stack(3, 80, false), :medium)
  expect kept == stack(10, 79, true) + stack(3, 80, false)
}

test "a patch is a square that's four points wide, at each detail" {
  for (detail, side) in [(Detail.fine, 48), (:medium, 80), (:by_hand, 160)] {
    crowd = List.filled_by(10, i => Sample { at: point(side, side), depth: 20 + 20 * i })
    for x in [side - 1, side, 2 * side - 1, 2 * side] {
      for y in [side - 1, side, 2 * side - 1, 2 * side] {
        is_in_patch = x / side == 1 and y / side == 1
        kept = thin(crowd + [Sample { at: point(x, y), depth: -100 }], detail)
        expect kept.size == if is_in_patch { 10 } else { 11 }
      }
    }
  }
}

test "a plain point gives way to a corner in the same place, but not to one at another depth" {
  plain = Sample { at: point(40, 40), depth: 100 }
  corner = Sample { at: point(46, 34), depth: 106, is_corner: true }
  expect thin([plain, corner], :medium) == [corner]
  expect thin([plain, Sample { ..corner, depth: 107 }], :medium).size == 2
  expect thin([plain, Sample { ..corner, at: point(47, 40) }], :medium).size == 2
  expect thin([plain, Sample { ..corner, at: point(40, 33) }], :medium).size == 2
}

test "a point is right beside another if it's within a third of the spacing" {
  first = Sample { at: point(10, 10), depth: 100 }
  for (detail, reach) in [(Detail.fine, 4), (:medium, 6), (:by_hand, 13)] {
    expect thin([first, Sample { ..first, at: point(10 + reach, 10) }], detail).size == 1
    expect thin([first, Sample { ..first, at: point(11 + reach, 10) }], detail).size == 2
  }
}

test "corners that are a hair apart are both kept, and identical ones are kept once" {
  corner = Sample { at: point(40, 40), depth: 100, is_corner: true }
  beside = Sample { ..corner, at: point(41, 40) }
  expect thin([corner, beside, corner], :by_hand) == [corner, beside]
}
