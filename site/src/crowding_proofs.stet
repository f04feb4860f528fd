// What helps to prove the claims about crowding. There's no rule here.
part of crowding

// What's true of the kept points once each corner among the first `count` samples has been tried.
spec fn has_tried_corners(kept: [Sample], samples: [Sample], count: Int, detail: Detail) -> Bool {
  require 0 <= count <= samples.size

  tried = samples[..count]
  keeps_only_tried = every point in kept {
    point.is_corner and samples.has(point) and tried.has(point)
  }

  accounts_for_all = every seen in tried {
    if seen.is_corner { is_accounted_for(seen, kept, detail) }
  }

  goes_in_order = every j, seen in samples {
    if seen.is_corner and j < count { yields_only_to(seen, samples[..=j], kept, detail) }
  }

  most = tried.count(it => it.is_corner)
  keeps_all = every seen in tried {
    if seen.is_corner { kept.has(seen) }
  }

  keeps_only_tried
    and accounts_for_all
    and goes_in_order
    and (kept.size < most or (kept.size == most and keeps_all))
}

// The same once every corner has been tried, and then each plain point among the first `count`.
spec fn has_tried_plain_points(
  kept: [Sample],
  samples: [Sample],
  count: Int,
  detail: Detail,
) -> Bool {
  require 0 <= count <= samples.size

  keeps_only_tried = every point in kept {
    samples.has(point) and (point.is_corner or samples[..count].has(point))
  }

  accounts_for_all = every j, seen in samples {
    if seen.is_corner or j < count { is_accounted_for(seen, kept, detail) }
  }

  goes_in_order = every j, seen in samples {
    if seen.is_corner or j < count { yields_only_to(seen, samples[..=j], kept, detail) }
  }

  most = count + samples[count..].count(it => it.is_corner)
  keeps_all = every j, seen in samples {
    if seen.is_corner or j < count { kept.has(seen) }
  }

  keeps_only_tried
    and accounts_for_all
    and goes_in_order
    and (kept.size < most or (kept.size == most and keeps_all))
}

// A point that yields only to a few rivals also yields only to any list that includes them.
pub proof fn more_rivals(
  sample: Sample,
  few: [Sample],
  many: [Sample],
  kept: [Sample],
  detail: Detail,
) {
  require yields_only_to(sample, few, kept, detail) and few.all(it => many.has(it))
  claim yields_only_to(sample, many, kept, detail)
}

// If only corners account for a corner that's lost, they fill its patch.
proof fn corners_fill_the_patch(sample: Sample, kept: [Sample], detail: Detail) {
  spec neighbors = in_patch(kept, patch_of(sample, detail), detail)

  require neighbors.size <= patch_room

  claim if sample.is_corner
      and is_accounted_for(sample, kept.filter(it => it.is_corner), detail)
      and not kept.any(it => it.at == sample.at and it.depth == sample.depth) {
    neighbors.all(it => it.is_corner)
  }

  prove in_patch(kept.filter(it => it.is_corner), patch_of(sample, detail), detail)
    == neighbors.filter(it => it.is_corner)
}
