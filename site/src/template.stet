// Shares a plate's arcs out among sheets of paper. Each arc is printed with a cross for the needle
// of a compass. At Exact its radius is beside that, so arcs whose labels would overlap go on
// different sheets. With depth steps, a sheet has just one radius, and so needs no labels.
import ./arcs { Arc }
import ./plate { Plate }
import ./sampling { Sample, nick_radius }

// The room that a cross and its label need.
const label_width = 66
const label_height = 28

// The room that a cross needs by itself.
const cross_room = 20

// `radius` is none if the sheet has any mixture of them, with a label for each.
pub type Sheet { pub readonly radius: Int?, pub readonly arcs: List<Arc> }
  // The radius in a sheet's heading is that of every arc on it.
  claim if @radius is some(radius) { @arcs.all(arc => arc.sample.depth.abs() == radius) }
  claim every i in 0..@arcs.size {
    every j in 0..i { are_apart(@arcs[j], @arcs[i], @radius is none) }
  }
  // No needle mark is printed over another.
  claim every i in 0..@arcs.size {
    every j in 0..i {
      not marks_collide(@arcs[j].sample, @arcs[i].sample, @radius is none)
    }
  }

pub fn Sheet.is_nicks(self) -> Bool { @radius == nick_radius }

// What the compass is set to for the whole sheet. Nicks aren't a setting.
pub fn Sheet.setting(self) -> Int? {
  if @is_nicks() { none } else { @radius }
}

// On paper, a cross and the longest label take 6.6 by 2.8 mm, which sheet_view.tests measures. The
// figures are written out here so that a slip in the constants above can't change the claim too.
spec fn marks_collide(a: Sample, b: Sample, has_labels: Bool) -> Bool {
  (across, down) = (a.at.x - b.at.x, (a.at.y - a.depth) - (b.at.y - b.depth))
  if has_labels {
    -66 < across < 66 and -28 < down < 28
  } else {
    -20 < across < 20 and -20 < down < 20
  }
}

fn are_apart(a: Arc, b: Arc, has_labels: Bool) -> Bool {
  (width, height) = if has_labels { (label_width, label_height) } else { (cross_room, cross_room) }
  (a.sample.at.x - b.sample.at.x).abs() >= width or (a.center_y() - b.center_y()).abs() >= height
}

fn Sheet.has_room_for(self, arc: Arc) -> Bool {
  (@radius is none or @radius == arc.radius())
    and @arcs.all(other => are_apart(other, arc, @radius is none))
}

pub fn sheets(plate: Plate) -> List<Sheet> {
  claim never panics

  // Each arc that has any length is printed once, and nothing else is.
  claim every arc: Arc {
    result.sum(sheet => sheet.arcs.count(it => it == arc))
      == if arc.spans.is_empty() { 0 } else { plate.arcs.count(it => it == arc) }
  }

  // No sheet is blank.
  claim every sheet in result { not sheet.arcs.is_empty() }

  // With a step, each sheet has one radius, and at Exact each has labels.
  claim every sheet in result { (sheet.radius is none) == (plate.step == :exact) }

  // Someone who works through those sheets in order never has to close the compass again.
  claim if plate.step != :exact {
    every later in 0..result.size {
      every earlier in 0..later {
        every done in result[earlier].arcs {
          every arc in result[later].arcs { done.radius() <= arc.radius() }
        }
      }
    }
  }

  // Going from left to right leaves the fewest gaps, and so takes fewer sheets.
  var pile = List<Sheet>()
  is_stepped = plate.step != :exact
  in_order = plate.arcs.sorted_by(it => (if is_stepped { it.radius() } else { 0 }, it.sample.at.x))
  for i, arc in in_order {
    invariant every other: Arc {
      pile.sum(sheet => sheet.arcs.count(it => it == other))
        == if other.spans.is_empty() { 0 } else { in_order[..i].count(it => it == other) }
    }

    // The radii never shrink, since no sheet so far has a larger one than the next arc.
    invariant if is_stepped {
      every later in 0..pile.size {
        every earlier in 0..later { (pile[earlier].radius else 0) <= (pile[later].radius else 0) }
      }
    }

    invariant if is_stepped and i < in_order.size {
      every sheet in pile { (sheet.radius else 0) <= in_order[i].radius() }
    }

    if arc.spans.is_empty() { continue }
    if pile.find_where(sheet => sheet.has_room_for(arc)) is some(index) {
      pile[index].arcs.push(arc)
    } else {
      pile.push(Sheet { radius: if is_stepped { arc.radius() } else { none }, arcs: [arc] })
    }
  }

  pile
}

// How many times the compass has to be set for these sheets. One with labels isn't counted.
pub fn setting_count(pile: [Sheet]) -> Int { Set.of(pile.filter_map(it => it.setting())).size }
