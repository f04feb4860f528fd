// The scratch that stands for one point: part of a circle that passes through the point, and whose
// radius is the point's depth.
import ./geometry { Vector, plate_height, plate_width }
import ./light { Notch, max_bearing }
import ./sampling { Sample }
import ./solids { Solid }

// Arcs stop this far from the plate's edge, which is more than half a degree of the largest.
const rim = 4.0

// An unbroken piece of an arc. It runs for half a degree beyond its first and last notches.
pub data Span { first: Notch, last: Notch } where first <= last

pub fn Span.start(self) -> F64 { F64(@first) - 0.5 }
pub fn Span.end(self) -> F64 { F64(@last) + 0.5 }

// Trimming may leave an arc in several pieces, or in none.
pub data Arc { sample: Sample, spans: List<Span> }

pub fn Arc.radius(self) -> Int { @sample.depth.abs() }

// Where the needle of a compass would go, which may be off the plate.
pub fn Arc.center(self) -> Vector { Vector { x: F64(@sample.at.x), y: F64(@center_y()) } }
pub fn Arc.center_y(self) -> Int { @sample.at.y - @sample.depth }

// The place on the arc's circle that faces a candle at this bearing.
pub fn Arc.place_at(self, bearing: F64) -> Vector {
  @sample.at.vector() + light.slide(bearing) * F64(@sample.depth)
}

// The piece of the scratch that a candle at this bearing lights, if any.
pub fn Arc.span_at(self, bearing: F64) -> Span? {
  claim if result is some(span) { @spans.has(span) and span.start() <= bearing < span.end() }
  claim if result is none {
    every span in @spans { not (span.start() <= bearing < span.end()) }
  }

  @spans.first_where(span => span.start() <= bearing < span.end())
}

// Trimming speaks of notches, and glints and painting of bearings, so the two have to agree.
pub proof fn a_piece_has_just_its_notches(span: Span, notch: Notch) {
  claim (span.start() <= F64(notch) < span.end()) == (span.first <= notch <= span.last)
}

pub spec fn is_scratched(spans: [Span], notch: Int) -> Bool {
  spans.any(span => span.first <= notch <= span.last)
}

// This is the rule for trimming.
pub spec fn should_show(sample: Sample, solids: [Solid], notch: Notch) -> Bool {
  opaque
  is_within_rim(sample, notch)
    and not solids.any(solid => solid.is_nearer_than(sample) and solid.covers(sample, notch))
}

// Whether trimming would leave anything of the point's arc.
pub fn can_show(sample: Sample, solids: [Solid]) -> Bool {
  claim result == any notch: Notch { should_show(sample, solids, notch) }

  // The solid that covered the point at one notch is likely to at the next, so it's asked first.
  var cover: Int? = none
  nearer = nearer_than(sample, solids)
  for notch in -max_bearing..=max_bearing {
    invariant if cover is some(i) { nearer.has(i) }
    invariant every earlier: Notch { earlier >= notch or not should_show(sample, solids, earlier) }

    if not is_within_rim(sample, notch) { continue }
    if cover is some(i) and solids[i].covers(sample, notch) { continue }
    cover = nearer.first_where(i => solids[i].covers(sample, notch))
    if cover is none { return true }
  }

  false
}

// Which solids are nearer is the same at every notch, so their positions are found once.
fn nearer_than(sample: Sample, solids: [Solid]) -> List<Int> {
  List.filled_by(solids.size, i => i).filter(i => solids[i].is_nearer_than(sample))
}

pub fn Arc.new(sample: Sample, solids: [Solid]) -> Arc {
  claim result.sample == sample
  claim every notch: Notch {
    is_scratched(result.spans, notch) == should_show(sample, solids, notch)
  }

  // No part of the arc is scratched twice.
  claim every i in 1..result.spans.size { result.spans[i - 1].last + 1 < result.spans[i].first }

  nearer = nearer_than(sample, solids)
  var spans = List<Span>()
  for notch in -max_bearing..=max_bearing {
    shows = is_within_rim(sample, notch) and not nearer.any(i => solids[i].covers(sample, notch))
    prove shows == should_show(sample, solids, notch)
    if shows { extend(edit spans, notch) }
  }

  Arc { sample, spans }
}

// Adds a notch to the last piece if it follows on from that, and otherwise starts a new piece.
fn extend(edit spans: List<Span>, notch: Notch) {
  proved require every span in spans { span.last < notch }
  claim every span in spans { span.last <= notch }
  claim every other: Int {
    is_scratched(spans, other) == (other == notch or is_scratched(old spans, other))
  }

  if spans.size > 0 and spans[spans.size - 1].last == notch - 1 {
    spans[spans.size - 1].last = notch
  } else {
    spans.push(Span { first: notch, last: notch })
  }
}

pub fn is_within_rim(sample: Sample, notch: Notch) -> Bool {
  place = sample.at.vector() + light.slide_at(notch) * F64(sample.depth)
  rim <= place.x <= F64(plate_width) - rim and rim <= place.y <= F64(plate_height) - rim
}
