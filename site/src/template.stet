// Shares a plate's arcs out among sheets of paper. Each arc is printed with a cross for the needle
// of a compass. At Exact its radius is beside that, so arcs whose labels would overlap go on
// different sheets. With depth steps, a sheet has just one radius, and so needs no labels.
import ./arcs { Arc }
import ./plate { Plate }
import ./sampling { Sample, nick_radius }

// The room that a cross and its label need.
const label_width = 66
const label_height = 28

// The room that a cross needs by itself.
const cross_room = 20

pub type Kind =
  // Any mixture of radii, with a label for each.
  | labeled
  // Nicks, which need no compass.
  | nicks
  // Arcs that are all made with the compass set to this radius.
  | setting(radius: Int)

// The kind of sheet that an arc goes on.
fn kind_for(arc: Arc, has_labels: Bool) -> Kind {
  if has_labels { return :labeled }
  if arc.radius() == nick_radius { :nicks } else { :setting(arc.radius()) }
}

pub type Sheet { pub readonly kind: Kind, pub readonly arcs: List<Arc> }
  // A sheet's heading is true of every arc on it.
  claim every arc in @arcs {
    match @kind {
      :labeled => true
      :nicks => arc.sample.depth.abs() == nick_radius
      :setting(radius) => arc.sample.depth.abs() == radius and radius != nick_radius
    }
  }
  claim every i in 0..@arcs.size {
    every j in 0..i { are_apart(@arcs[j], @arcs[i], @kind) }
  }
  // No needle mark is printed over another.
  claim every i in 0..@arcs.size {
    every j in 0..i { not marks_collide(@arcs[j].sample, @arcs[i].sample, @kind) }
  }

// On paper, a cross and the longest label take 6.6 by 2.8 mm, which sheet_view.tests measures. The
// figures are written out here so that a slip in the constants above can't change the claim too.
spec fn marks_collide(a: Sample, b: Sample, kind: Kind) -> Bool {
  (across, down) = (a.at.x - b.at.x, (a.at.y - a.depth) - (b.at.y - b.depth))
  match kind {
    :labeled => -66 < across < 66 and -28 < down < 28
    :nicks | :setting(_) => -20 < across < 20 and -20 < down < 20
  }
}

fn are_apart(a: Arc, b: Arc, kind: Kind) -> Bool {
  (width, height) = match kind {
    :labeled => (label_width, label_height)
    :nicks | :setting(_) => (cross_room, cross_room)
  }

  (a.sample.at.x - b.sample.at.x).abs() >= width or (a.center_y() - b.center_y()).abs() >= height
}

fn Sheet.has_room_for(self, arc: Arc) -> Bool { @arcs.all(other => are_apart(other, arc, @kind)) }

// A blank plate's template has no sheets, but its instructions still go by `has_labels`.
pub type Template { pub readonly has_labels: Bool, pub readonly sheets: List<Sheet> }
  claim every sheet in @sheets { (sheet.kind is :labeled) == @has_labels }

pub fn Template.new(plate: Plate) -> Template {
  claim never panics

  // Each arc is printed once, and nothing else is.
  claim every arc: Arc {
    result.sheets.sum(sheet => sheet.arcs.count(it => it == arc))
      == plate.arcs.count(it => it == arc)
  }

  // No sheet is blank.
  claim every sheet in result.sheets { not sheet.arcs.is_empty() }

  // With a step, each sheet has one radius, and at Exact each has labels.
  claim result.has_labels == (plate.step == :exact)

  // Someone who works through stepped sheets in order never has to close the compass again.
  claim if plate.step != :exact {
    every later in 0..result.sheets.size {
      every earlier in 0..later {
        every done in result.sheets[earlier].arcs {
          every arc in result.sheets[later].arcs { done.radius() <= arc.radius() }
        }
      }
    }
  }

  // Going from left to right leaves the fewest gaps, and so takes fewer sheets.
  var sheets = List<Sheet>()
  has_labels = plate.step == :exact
  in_order = plate.arcs.sorted_by(it => (if has_labels { 0 } else { it.radius() }, it.sample.at.x))
  for i, arc in in_order {
    invariant every other: Arc {
      sheets.sum(sheet => sheet.arcs.count(it => it == other))
        == in_order[..i].count(it => it == other)
    }

    // The radii never shrink, since no sheet so far has a larger one than the next arc.
    invariant every later in 0..sheets.size {
      every earlier in 0..later {
        radius_of(sheets[earlier].kind) <= radius_of(sheets[later].kind)
      }
    }

    invariant if i < in_order.size {
      every sheet in sheets { radius_of(sheet.kind) <= in_order[i].radius() }
    }

    kind = kind_for(arc, has_labels)
    if sheets.find_where(sheet => sheet.kind == kind and sheet.has_room_for(arc)) is some(index) {
      sheets[index].arcs.push(arc)
    } else {
      sheets.push(Sheet { kind, arcs: [arc] })
    }
  }

  Template { has_labels, sheets }
}

// This only helps the proof above. Sheets with labels are in no order of radius, so they all tie.
spec fn radius_of(kind: Kind) -> Int {
  match kind {
    :labeled => 0
    :nicks => nick_radius
    :setting(radius) => radius
  }
}

pub fn Template.arc_count(self) -> Int { @sheets.sum(sheet => sheet.arcs.size) }

// How many times the compass has to be set. A sheet with labels isn't counted.
pub fn Template.setting_count(self) -> Int {
  Set.of(@sheets.map(sheet => sheet.kind).filter(kind => kind is :setting(_))).size
}

pub fn Template.has_nicks(self) -> Bool { @sheets.any(sheet => sheet.kind is :nicks) }

pub fn Template.is_all_nicks(self) -> Bool {
  @has_nicks() and @sheets.all(sheet => sheet.kind is :nicks)
}
