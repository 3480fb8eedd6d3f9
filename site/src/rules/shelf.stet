// The gliders that were last put aside for another, with the latest first.
import json { Json }
import ./design { Design }
import ./samples { Sample }
import ./saved { SavedGlider }

const most_gliders = 10

pub data Shelf is Json { gliders: List<SavedGlider> = [] }

// An empty mat or an untouched sample can be had again, so it doesn't push out anyone's work.
pub fn Shelf.put(edit self, glider: Design) {
  if glider == Design {} or Sample.all.any(sample => sample.build() == glider) { return }

  @gliders.retain(other => other.restore() != glider)
  @gliders.insert(0, SavedGlider(glider))
  @gliders.truncate(most_gliders)
}
