// The glider that's being worked on, with its history and its copy in the browser's storage.
import page { Window }
import storage
import extra/undo
import widgets/toasts
import ./rules/design { Design, edit_ended_weigh_in }
import ./rules/estimate { Estimate }
import ./rules/gesture { Gesture }
import ./rules/grid { Cell }
import ./rules/samples { Sample }
import ./rules/saved { SavedGlider }
import ./rules/survey { Survey }
import ./storage_keys

live stored = storage.slot(
  storage_keys.glider,
  SavedGlider(Sample.trainer.build()),
  on.outside_change: take_stored(),
)

var kept: Design = @stored.value.restore()
var history = undo.History<Design>.new(max_steps: 200)

// A gesture shows at once, but isn't kept until it ends. So one that's interrupted leaves no trace.
var under_way: Gesture? = none

pub live glider: Design = @under_way?.applied_to(@kept) else @kept

// The estimate reads only this, so it waits for a stroke's end, and isn't made again when an item
// or the range changes.
live frame = @kept.airframe
pub live estimate = Estimate(@frame)

pub live figures = Survey(@glider, @estimate)
pub live is_mid_gesture = @under_way is not none
pub live can_undo = @history.can_undo()
pub live can_redo = @history.can_redo()

// Makes a change to the glider as it's shown, as one step that can be undone. Any gesture ends, and
// what it has done so far is part of that step.
pub fn change_ending_gesture(make_change: fn(edit Design)) {
  var next = copy @glider
  make_change(edit next)
  cancel_gesture()
  record_step(next)
}

// Makes a change as a step of its own, while any gesture goes on to be the next. That's for a field
// beside the mat, whose entry can be reported just after a touch has begun a gesture.
pub fn change_sparing_gesture(make_change: fn(edit Design)) {
  var next = copy @kept
  make_change(edit next)
  record_step(next)
}

// A field reports its entry when it loses the focus, but not if it's taken away first. And a finger
// that drags leaves the focus where it was, so whatever can be dragged calls this when it's
// touched.
pub fn finish_typing() {
  for (id, _) in Window.find("input[id]:focus", "id") { Window.report_change(id) }
}

task keep_typing_on_leaving {
  loop {
    await Window.wait_for(["pagehide"])
    finish_typing()
  }
}

pub fn begin_gesture(begun: Gesture) { @under_way = begun }

pub fn continue_gesture(cell: Cell) {
  if edit @under_way is some(begun) { begun.move_to(cell) }
}

pub fn finish_gesture() {
  change_ending_gesture(_ => {})
}

pub fn cancel_gesture() { @under_way = none }

pub fn step_back() {
  if @is_mid_gesture { return cancel_gesture() }
  if @history.undo(edit @kept) { store() }
}

pub fn step_forward() {
  cancel_gesture()
  before = copy @kept
  if not @history.redo(edit @kept) { return }
  store()
  if edit_ended_weigh_in(before, @kept) { announce_end_of_weigh_in() }
}

fn record_step(take next: Design) {
  if next == @kept { return }
  if next.end_stale_weigh_in() { announce_end_of_weigh_in() }
  @history.record(@kept)
  @kept = next
  store()
}

fn announce_end_of_weigh_in() {
  toasts.show(
    "The weigh-in has ended, since the airframe has changed. Undo brings it back.",
    kind: :warning,
    duration: 10s,
  )
}

fn store() { @stored.set(SavedGlider(@kept)) }

// Another tab has changed the glider, and an Undo here mustn't erase its work. But if the stored
// copy has been cleared or damaged, this one is all there is.
fn take_stored() {
  found = @stored.found else return
  cancel_gesture()
  @kept = found.restore()
  @history.clear()
}
