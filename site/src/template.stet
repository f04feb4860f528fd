// Shares a plate's arcs out among sheets of paper. Each arc is printed with a cross for the needle
// of a compass and its radius beside that, so arcs whose labels would overlap go on different
// sheets.
import ./arcs { Arc }
import ./plate { Plate }
import ./sampling { Sample }

// The room that a cross and its label need.
const label_width = 66
const label_height = 28

pub type Sheet { pub readonly arcs: List<Arc> }
  claim every i in 0..@arcs.size {
    every j in 0..i { are_apart(@arcs[j], @arcs[i]) }
  }
  // No needle mark is printed over another.
  claim every i in 0..@arcs.size {
    every j in 0..i { not marks_collide(@arcs[j].sample, @arcs[i].sample) }
  }

// On paper, a cross and the longest label take 6.6 by 2.8 mm, which sheet_view.tests measures. The
// figures are written out here so that a slip in the constants above can't change the claim too.
spec fn marks_collide(a: Sample, b: Sample) -> Bool {
  -66 < a.at.x - b.at.x < 66 and -28 < (a.at.y - a.depth) - (b.at.y - b.depth) < 28
}

fn are_apart(a: Arc, b: Arc) -> Bool {
  (a.sample.at.x - b.sample.at.x).abs() >= label_width
    or (a.center_y() - b.center_y()).abs() >= label_height
}

pub fn sheets(plate: Plate) -> List<Sheet> {
  claim never panics

  // Each arc that has any length is printed once, and nothing else is.
  claim every arc: Arc {
    result.sum(sheet => sheet.arcs.count(it => it == arc))
      == if arc.spans.is_empty() { 0 } else { plate.arcs.count(it => it == arc) }
  }

  // No sheet is blank.
  claim every sheet in result { not sheet.arcs.is_empty() }

  // Going from left to right leaves the fewest gaps, and so takes fewer sheets.
  var pile = List<Sheet>()
  in_order = plate.arcs.sorted_by(it => it.sample.at.x)
  for i, arc in in_order {
    invariant every other: Arc {
      pile.sum(sheet => sheet.arcs.count(it => it == other))
        == if other.spans.is_empty() { 0 } else { in_order[..i].count(it => it == other) }
    }

    if arc.spans.is_empty() { continue }
    if pile.find_where(sheet => sheet.arcs.all(other => are_apart(other, arc))) is some(index) {
      pile[index].arcs.push(arc)
    } else {
      pile.push(Sheet { arcs: [arc] })
    }
  }

  pile
}
