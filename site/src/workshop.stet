// The glider that's being worked on, with its history and its copy in the browser's storage.
import storage
import extra/undo
import ./rules/design { Design }
import ./rules/samples { Sample }
import ./rules/saved { SavedGlider }
import ./rules/survey { Survey }

live stored =
  storage.slot("glider", SavedGlider(Sample.trainer.build()), on.outside_change: take_stored())

pub var glider: Design = @stored.value.restore()
var history = undo.History<Design>.new(max_steps: 200)

pub live figures = Survey(@glider)
pub live can_undo = @history.can_undo()
pub live can_redo = @history.can_redo()

// Makes a change as one step that can be undone.
pub fn set(next: Design) {
  if next == @glider { return }
  @history.record(@glider)
  @glider = next
  store()
}

pub fn change(make_change: fn(edit Design)) {
  var next = copy @glider
  make_change(edit next)
  set(next)
}

pub fn step_back() {
  if @history.undo(edit @glider) { store() }
}

pub fn step_forward() {
  if @history.redo(edit @glider) { store() }
}

fn store() { @stored.set(SavedGlider(@glider)) }

// Another tab has changed the glider, and an Undo here mustn't erase its work.
fn take_stored() {
  @glider = @stored.value.restore()
  @history.clear()
}
