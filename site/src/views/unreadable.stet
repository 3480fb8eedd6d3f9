// Offers what the browser has stored but the page can't read, until the person dismisses it.
import json
import page { Files, Storage }
import storage
import ../rules/saved { SavedGlider }
import ../rules/shelf { Shelf }
import ../storage_keys

// The page's slots, by their keys in the browser's storage.
table Slot | key: Str            | notice: Str {
  glider   | storage_keys.glider | "Your stored glider couldn't be read."
  shelf    | storage_keys.shelf  | "The gliders that you put aside couldn't be read."
}

fn Slot.can_read(self, text: Str) -> Bool {
  match self {
    :glider => json.try_decode<SavedGlider>(text) is not none
    :shelf => json.try_decode<Shelf>(text) is not none
  }
}

// Before a slot saves over a text that it can't read, it copies the text to this key.
fn Slot.copy_key(self) -> Text { "{@key}.unread" }

// The slot's own key, and those of the copies.
fn Slot.keys(self) -> List<Text> {
  Storage.keys(:local).filter(key => key == @key or key.starts_with(@copy_key()))
}

// The next copy would replace the last, so that's moved to a key of its own.
fn Slot.protect_copy(self) {
  text = Storage.get(:local, @copy_key()) else return
  if Storage.set(:local, "{@copy_key()}.{page.uuid()}", text) {
    _ = Storage.set(:local, @copy_key(), none)
  }
}

data Offer { slot: Slot, text: Text }

fn find_offers() -> List<Offer> {
  var found = List<Offer>()
  for slot in Slot.all {
    slot.protect_copy()
    for key in slot.keys() {
      text = Storage.get(:local, key) else continue
      if key == slot.key and slot.can_read(text) { continue }
      if not found.has(Offer { slot, text }) { found.push(Offer { slot, text }) }
    }
  }

  found
}

fn download(offer: Offer) {
  name = "unreadable-{offer.slot.key}.json"
  Files.download(Files.from_bytes(name, "application/json", offer.text))
}

fn delete(offer: Offer) {
  for key in offer.slot.keys() {
    if Storage.get(:local, key) == offer.text { _ = Storage.set(:local, key, none) }
  }
}

pub view UnreadableNotices() {
  var offers = find_offers()
  live other_tabs = storage.watch("", on.outside_change: @offers = find_offers())

  fn dismiss(offer: Offer, click: PointerEvent) {
    // The next notice slides under the pointer, where a double click would delete its text too.
    if click.click_count > 1 { return }
    delete(offer)
    @offers = find_offers()
  }

  <div class="notices">
    for i, offer in @offers key i {
      <div class="unreadable alert warning" role="alert">
        <p>
          <strong>{offer.slot.notice}</strong>
          " You can keep the text as a file. Dismissing this deletes it from the browser."
        </p>
        <button on.click={download(offer)}>"Download it"</button>
        <button class="ghost" on.click={dismiss(offer, event)}>"Dismiss"</button>
      </div>
    }
  </div>
}
