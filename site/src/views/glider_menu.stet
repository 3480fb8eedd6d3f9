// Starting another glider, and keeping one in a file.
import icons { Icon }
import json
import page { Files }
import storage
import uploads
import widgets/menus
import widgets/toasts
import ../rules/design { Design }
import ../rules/samples { Sample }
import ../rules/saved { SavedGlider }
import ../rules/shelf { Shelf }
import ../rules/weight { weigh }
import ../storage_keys
import ../workshop
import ./wording { grams_text, title }

// A glider that fills the mat takes about 11 KB.
const largest_file = 1_000_000

// Undo doesn't outlast a reload, so a glider that's replaced is kept here too.
live put_aside = storage.slot(storage_keys.shelf, Shelf {})

fn start(glider: Design) {
  replaced = copy workshop.glider
  if glider == replaced { return }
  @put_aside.change(it => it.put(replaced))
  workshop.change_ending_gesture(it => it = glider)
  toasts.show("Undo brings back the glider that you had.")
}

fn save_file() {
  text = json.encode(SavedGlider(workshop.glider))
  Files.download(Files.from_bytes("{title(workshop.glider)}.json", "application/json", text))
}

action open_file(file: File) {
  queue if running

  text = if Files.size(file) > largest_file { none } else { await Files.read_text(file) }
  match json.try_decode<SavedGlider>(text else "") {
    some(found) => start(found.restore())
    none => toasts.show("That file isn't a glider saved from this page.", kind: :error)
  }
}

pub view GliderMenu() {
  <menus.Menu class="ghost" aria-label="New">
    view label() { <Icon name={icons.plane}/>"New" }
    <menus.MenuItem on.click={start(Design {})}>"Empty mat"</menus.MenuItem>
    for sample in Sample.all {
      <menus.MenuItem on.click={start(sample.build())}>{sample.label}</menus.MenuItem>
    }
    for i, kept in @put_aside.value.gliders key i {
      glider = kept.restore()
      <menus.MenuItem on.click={start(kept.restore())}>
        "Back to {title(glider)}, {grams_text(weigh(glider).micrograms)}"
      </menus.MenuItem>
    }
  </menus.Menu>
  <uploads.FileButton
    class="ghost icon"
    aria-label="Open a file"
    data-tip="Open a file"
    accept=".json"
    multiple={false}
    on.files={for file in value { open_file(file) }}
  >
    <Icon name={icons.folder_open}/>
  </uploads.FileButton>
  <button
    class="ghost icon"
    aria-label="Save as a file"
    data-tip="Save as a file"
    on.click={save_file()}
  >
    <Icon name={icons.download}/>
  </button>
}
