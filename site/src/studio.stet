// The drawing that's being worked on, its history, and the plate that's made from it.
import storage
import extra/undo

import ./drawing { Drawing, Stroke }
import ./examples { Example }
import ./plate { Plate }
import ./sampling { Detail }

live saved = storage.slot("drawing", Example.planet.drawing(), on.outside_change: start_afresh())

var history = undo.History<Drawing>.new(max_steps: 100)

pub var detail = Detail.fine

pub live artwork: Drawing = @saved.value
pub live etched: Plate = plate.etch(@artwork, @detail)
pub live can_undo = @history.can_undo()
pub live can_redo = @history.can_redo()

pub fn set_detail(chosen: Detail) { @detail = chosen }

// Puts another drawing on the plate, as a step that can be undone.
pub fn open(take other: Drawing) { save(other) }

// Returns false if the plate is full.
pub fn add(take stroke: Stroke) -> Bool {
  var changed = copy @saved.value
  if not changed.add(stroke) { return false }
  save(changed)
  true
}

pub fn step_back() {
  var earlier = copy @saved.value
  if @history.undo(edit earlier) { @saved.set(earlier) }
}

pub fn step_forward() {
  var later = copy @saved.value
  if @history.redo(edit later) { @saved.set(later) }
}

fn save(changed: Drawing) {
  if changed == @saved.value { return }
  @history.record(@saved.value)
  @saved.set(changed)
}

// Undoing a step after another tab has changed the drawing would erase that tab's work.
fn start_afresh() { @history.clear() }
