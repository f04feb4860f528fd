// The drawing that's being worked on, its history, and the plate that's made from it.
import storage
import extra/undo
import widgets/dialog

import ./depth_steps { DepthStep }
import ./drawing { Drawing, Stroke }
import ./examples { Example }
import ./plate { Plate }
import ./sampling { Detail }
import ./settings { Settings }

live saved = storage.slot("drawing", Example.planet.drawing(), on.outside_change: start_afresh())

var history = undo.History<Drawing>.new(max_steps: 100)

// These have slots of their own, so that changing one doesn't end Undo in another tab.
live saved_detail = storage.slot("detail", Detail.fine)
live saved_step = storage.slot("depth_step", DepthStep.exact)
pub live settings: Settings = Settings(@saved_detail.value, @saved_step.value)

// The position of the stroke that's being edited.
pub var selected: Int? = none

// The selected stroke as it looks partway through a drag. The whole drag is saved as one step.
var trial: Stroke? = none

pub live artwork: Drawing = match (@selected, @trial) {
  (some(index), some(stroke)) => @saved.value.replacing(index, stroke)
  else => @saved.value
}

pub live selected_stroke: Stroke? = @artwork.strokes.get(try @selected)
pub live etched: Plate = plate.etch(@artwork, @settings)

live has_own_work =
  not @artwork.strokes.is_empty() and not Example.all.any(example => example.drawing() == @artwork)

pub live can_undo = @history.can_undo() or @artwork != @saved.value
pub live can_redo = @history.can_redo()

pub fn set_detail(chosen: Detail) { @saved_detail.set(chosen) }
pub fn set_depth_step(chosen: DepthStep) { @saved_step.set(chosen) }

pub fn select(index: Int?) {
  settle()
  @selected = index
}

// Shows a change to the selected stroke, without saving it yet. The change is made to the stroke as
// it was saved, so it takes the place of any that's being tried.
pub fn try_out(change: fn(edit Stroke)) {
  var stroke = @saved.value.strokes[@selected else return]
  change(edit stroke)
  @trial = stroke
}

pub fn abandon() { @trial = none }

pub fn settle() {
  save(@artwork)
  @trial = none
}

pub fn delete_selected() {
  index = @selected else return
  select(none)
  var changed = copy @saved.value
  _ = changed.strokes.remove(index)
  save(changed)
}

// Only one drawing is saved, so this asks before another takes the place of someone's own.
pub fn may_open(other: Drawing, question: Str, accept: Str) -> Bool {
  if not @has_own_work or other == @artwork { return true }
  await dialog.confirm(
    question,
    detail: "It will replace the one on your plate, and only one is saved. "
      + "To keep yours, choose Keep mine and then Copy link.",
    accept: accept,
    decline: "Keep mine",
  )
}

// Puts another drawing on the plate, as a step that can be undone. If it comes with settings, those
// are chosen too, and Undo leaves them so.
pub fn open(other: Drawing, its_settings: Settings? = none) {
  // A link can be made to take minutes to etch. Trying it first means that someone who closes the
  // frozen tab still has the drawing that they had, and not one that freezes every visit.
  claim before save(saving) {
    saving != other or plate.etch(other, Settings { detail: :fine, step: :exact }) returned _
  }

  claim before save(saving) {
    if saving == other and its_settings is some(its) { plate.etch(other, its) returned _ }
  }

  claim before set_detail(chosen) {
    its_settings is some(its) and chosen == its.detail and plate.etch(other, its) returned _
  }

  claim before set_depth_step(chosen) {
    its_settings is some(its) and chosen == its.step and plate.etch(other, its) returned _
  }

  // Later visits will etch it as it's shown now, or at Fine and Exact once those are chosen.
  (shown, finest) = (its_settings else @settings, Settings(:fine, :exact))
  _ = plate.etch(other, finest)
  if shown != finest { _ = plate.etch(other, shown) }

  select(none)
  save(other)
  if its_settings is some(chosen) {
    set_detail(chosen.detail)
    set_depth_step(chosen.step)
  }
}

// Adds a stroke and selects it. Returns false if the plate is full.
pub fn add(take stroke: Stroke) -> Bool {
  settle()
  var changed = copy @saved.value
  if not changed.add(stroke) { return false }
  save(changed)
  @selected = changed.strokes.size - 1
  true
}

pub fn step_back() {
  settle()
  var earlier = copy @saved.value
  if @history.undo(edit earlier) { restore(earlier) }
}

pub fn step_forward() {
  settle()
  var later = copy @saved.value
  if @history.redo(edit later) { restore(later) }
}

// The selection lasts only if its position still holds the same stroke.
fn restore(other: Drawing) {
  if @selected is some(index) and other.strokes.get(index)?.name != @selected_stroke?.name {
    @selected = none
  }

  @saved.set(other)
}

fn save(changed: Drawing) {
  if changed == @saved.value { return }
  @history.record(@saved.value)
  @saved.set(changed)
}

// Undoing a step after another tab has changed the drawing would erase that tab's work.
fn start_afresh() {
  @history.clear()
  @selected = none
  @trial = none
}
