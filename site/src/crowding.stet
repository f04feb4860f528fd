// Thins out the places where too many scratches would run together. The plate is divided into
// square patches, and each has room for only so many points.
import ./sampling { Detail, Sample }

part crowding_proofs

pub const patch_room = 10

type Patch = (Int, Int)

// A patch is four points wide, so it has room for about two lines.
fn patch_of(sample: Sample, detail: Detail) -> Patch {
  side = 4 * detail.spacing
  (sample.at.x / side, sample.at.y / side)
}

// Where strokes run along each other at one depth, their points would make the same scratch twice
// over, so a point that's kept does for those right beside it. A corner has to match exactly.
fn stands_in_for(kept: Sample, sample: Sample, detail: Detail) -> Bool {
  // Only the very same corner does for a corner.
  claim if sample.is_corner {
    result == (kept.at == sample.at and kept.depth == sample.depth)
  }

  // A point is never given up for one that's half a step away, whether across, down or in depth.
  claim if result {
    [kept.at.x - sample.at.x, kept.at.y - sample.at.y, kept.depth - sample.depth].all(
      gap => -detail.spacing < 2 * gap < detail.spacing
    )
  }

  reach = if sample.is_corner { 0 } else { detail.spacing / 3 }
  (kept.at.x - sample.at.x).abs() <= reach
    and (kept.at.y - sample.at.y).abs() <= reach
    and (kept.depth - sample.depth).abs() <= reach
}

pub spec fn is_same_arc(a: Sample, b: Sample) -> Bool { a.at == b.at and a.depth == b.depth }

spec fn in_patch(samples: [Sample], patch: Patch, detail: Detail) -> [Sample] {
  samples.filter(sample => patch_of(sample, detail) == patch)
}

// A point is either kept, or has another in its place, or is in a patch that's full.
pub spec fn is_accounted_for(sample: Sample, kept: [Sample], detail: Detail) -> Bool {
  neighbors = in_patch(kept, patch_of(sample, detail), detail)
  neighbors.size == patch_room or neighbors.any(it => stands_in_for(it, sample, detail))
}

// A corner may cost any plain point its place. Otherwise only one of the point's rivals may.
spec fn may_displace(kept: Sample, sample: Sample, rivals: [Sample]) -> Bool {
  if kept.is_corner == sample.is_corner { rivals.has(kept) } else { kept.is_corner }
}

// The point is accounted for by those that may displace it, without the help of any others.
pub spec fn yields_only_to(
  sample: Sample,
  rivals: [Sample],
  kept: [Sample],
  detail: Detail,
) -> Bool {
  opaque
  neighbors = in_patch(kept, patch_of(sample, detail), detail)
  (neighbors.size == patch_room and neighbors.all(it => may_displace(it, sample, rivals)))
    or neighbors.any(it => stands_in_for(it, sample, detail) and may_displace(it, sample, rivals))
}

// This is part of the rule for crowded areas: only points that are close together compete for room.
pub proof fn patches_are_small(a: Sample, b: Sample, detail: Detail) {
  claim if patch_of(a, detail) == patch_of(b, detail) {
    (a.at.x - b.at.x).abs() < 4 * detail.spacing and (a.at.y - b.at.y).abs() < 4 * detail.spacing
  }
}

// Returns the samples that there's room for. Corners have the first claim on it, and then the
// samples that come earlier. Each "Rule" is one of README.md's, and heads the claims that give it.
pub fn thin(samples: [Sample], detail: Detail) -> List<Sample> {
  // Rule: Each sampled point has exactly one arc.
  // Nothing is made up.
  claim every kept in result { samples.has(kept) }

  // No arc is repeated.
  claim every i in 0..result.size {
    every j in 0..i { not is_same_arc(result[i], result[j]) }
  }

  // If the count says that no point is lost, then none is.
  claim if result.size == samples.size {
    every sample in samples { result.has(sample) }
  }

  // Rule: Crowded areas lose plain points before they lose corners.
  // No patch is overfull.
  claim every patch: Patch { in_patch(result, patch, detail).size <= patch_room }

  // No point is lost without a reason.
  claim every sample in samples { is_accounted_for(sample, result, detail) }

  // A plain point is never the reason that a corner is lost.
  claim every sample in samples {
    if sample.is_corner {
      is_accounted_for(sample, result.filter(it => it.is_corner), detail)
    }
  }

  // So a patch that has lost a corner has no plain point left.
  claim every sample in samples {
    if sample.is_corner and not result.any(it => it.at == sample.at and it.depth == sample.depth) {
      in_patch(result, patch_of(sample, detail), detail).all(it => it.is_corner)
    }
  } by {
    corners_fill_the_patch(sample, result, detail)
  }

  // Rule: Other strokes thin out before a favored one does, though corners still come first.
  // Among corners, and among plain points, none is ever lost to one that comes later.
  claim every i, sample in samples { yields_only_to(sample, samples[..=i], result, detail) }

  // From here on, the `invariant`, `spec` and `prove` lines only help the proof.
  var crowd = Crowd { detail }
  for i, sample in samples {
    invariant crowd.detail == detail and has_tried_corners(crowd.kept, samples, i, detail)

    if sample.is_corner { crowd.admit(sample) }
  }

  spec corners = crowd.kept
  for i, sample in samples {
    invariant crowd.detail == detail and crowd.kept.filter(it => it.is_corner) == corners
    invariant has_tried_plain_points(crowd.kept, samples, i, detail)

    if not sample.is_corner {
      crowd.admit(sample)
      prove every kept in crowd.kept { may_displace(kept, sample, samples[..=i]) }
      prove yields_only_to(sample, samples[..=i], crowd.kept, detail)
    }
  }

  crowd.kept
}

// The points that have been kept so far, with an index to find those in one patch.
type Crowd { detail: Detail, kept: List<Sample> = [], patches: Map<Patch, List<Sample>> = Map() }
  claim every patch: Patch {
    (@patches.get(patch) else []) == in_patch(@kept, patch, @detail)
  }
  claim every patch: Patch { in_patch(@kept, patch, @detail).size <= patch_room }
  claim every i in 0..@kept.size {
    every j in 0..i { not is_same_arc(@kept[i], @kept[j]) }
  }

fn Crowd.admit(edit self, sample: Sample) {
  // These claims only help the proof of `thin`.
  claim @detail == old @detail
  claim @kept == old @kept or @kept == old @kept + [sample]
  claim is_accounted_for(sample, @kept, @detail)
  claim every other: Sample {
    if is_accounted_for(other, old @kept, @detail) { is_accounted_for(other, @kept, @detail) }
  }

  claim every other: Sample {
    every rivals: [Sample] {
      if yields_only_to(other, rivals, old @kept, @detail) {
        yields_only_to(other, rivals, @kept, @detail)
      }
    }
  }

  detail = @detail
  edit neighbors = @patches.get_or_insert(patch_of(sample, detail), [])
  if neighbors.size >= patch_room or neighbors.any(it => stands_in_for(it, sample, detail)) {
    return
  }

  neighbors.push(sample)
  @kept.push(sample)
}
