// The cuts that the producer has kept. No verdict is saved with them, so none can go stale.
import json { Json }
import storage
import widgets/toasts
import ./agreement_list
import ./rules/clips { Clip }
import ./rules/cuts { Cut }

data Saved { cuts: List<Cut> = [] }
Saved is Json

// The page has always written `cuts`, so text without that is damaged, and isn't an empty list.
fn read_saved(text: Str) -> Saved? {
  _ = json.parse(text).at("cuts").items() catch _ { return none }
  json.try_decode<Saved>(text)
}

// `:unsent` outlasts a crash. It starts from any list that an earlier version of the page saved.
live earlier = storage.slot("cuts", Saved {}, from_text: read_saved)
live saved = storage.slot("cuts", @earlier.value, from_text: read_saved, area: :unsent)

pub live is_unreadable = @saved.is_unreadable or (@saved.found is none and @earlier.is_unreadable)
live kept: List<Cut> = if @is_unreadable { [] } else { @saved.value.cuts }

// A cut has no clip if that has left the archive.
pub live entries: List<(Clip?, Cut)> =
  @kept.map(cut => (agreement_list.find_clip(cut.clip_id), cut))

pub fn has(cut: Cut) -> Bool { @kept.has(cut) }

// The switch for spare seconds is saved by itself, so that using it can't touch the cuts.
live spare = storage.slot("spare", false, area: :unsent)
pub live has_spare = @spare.value

pub fn set_spare(is_on: Bool) { @spare.set(is_on) }

// This looks afresh, since a tab that was frozen may not have heard of a write.
fn can_read_now() -> Bool {
  @earlier.read_again()
  @saved.read_again()
  not @is_unreadable
}

// Only this may replace a list that can't be read.
pub fn add(cut: Cut) {
  if not can_read_now() { return @saved.set(Saved { cuts: [cut] }) }
  @saved.change(it => if not it.cuts.has(cut) { it.cuts.push(cut) })
}

pub action remove(cut: Cut) {
  overlap if running

  if not can_read_now() { return }
  place = @kept.find(cut) else return
  @saved.change(it => it.cuts.retain(other => other != cut))
  if not await toasts.show_with_button("Cut removed", "Undo") { return }
  if not can_read_now() { return }

  // The list may have become shorter meanwhile.
  @saved.change(it => if not it.cuts.has(cut) { it.cuts.insert(min(place, it.cuts.size), cut) })
}
