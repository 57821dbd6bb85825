// The cuts that the producer has kept. No verdict is saved with them, so none can go stale.
import json { Json }
import storage
import widgets/toasts
import ./archive/archive
import ./rules/clips { Clip }
import ./rules/cuts { Cut }

data Saved { cuts: List<Cut> = [] }
Saved is Json

// `:unsent` outlasts a crash. It starts from any list that an earlier version of the page saved.
live earlier = storage.slot("cuts", Saved {})
live saved = storage.slot("cuts", @earlier.value, area: :unsent)

// A cut has no clip if that has left the archive.
pub live entries: List<(Clip?, Cut)> =
  @saved.value.cuts.map(cut => (archive.find(cut.clip_id), cut))

pub fn has(cut: Cut) -> Bool { @saved.value.cuts.has(cut) }

pub fn add(cut: Cut) {
  @saved.change(it => if not it.cuts.has(cut) { it.cuts.push(cut) })
}

pub action remove(cut: Cut) {
  overlap if running

  place = @saved.value.cuts.find(cut) else return
  @saved.change(it => it.cuts.retain(other => other != cut))
  if not await toasts.show_with_button("Cut removed", "Undo") { return }

  // The list may have become shorter meanwhile.
  @saved.change(it => if not it.cuts.has(cut) { it.cuts.insert(min(place, it.cuts.size), cut) })
}
