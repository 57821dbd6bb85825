// The agreements that the producer has recorded, and the archive as it stands with them.
import storage
import widgets/toasts
import ./archive/archive
import ./rules/clips { Clip, Layer }
import ./rules/drafts { Draft }
import ./rules/register { Entry, Register }

// `:unsent` outlasts a crash.
live saved = storage.slot("agreements", register.empty, area: :unsent)

live kept: Register = @saved.value
pub live entries: List<Entry> = @kept.entries

// Every screen judges these, and not the archive's own.
pub live clips: List<Clip> = archive.all.map(clip => @kept.attach(clip))

pub fn find_clip(id: Str) -> Clip? { @clips.first_where(clip => clip.id == id) }

// It's checked against the newest saved list, which another tab may have added to.
pub fn record(clip: Clip, layer: Layer, draft: Draft) {
  @saved.change(it => it.record(clip, layer, draft))
}

pub fn amend(entry: Entry, draft: Draft) {
  @saved.change(it => it.amend(entry, archive.all, draft))
}

pub action remove(entry: Entry) {
  overlap if running

  @saved.read_again()
  if not @entries.has(entry) { return }
  @saved.change(it => it.remove(entry))
  reference = entry.recorded.terms.reference
  if not await toasts.show_with_button("{reference} removed", "Undo") { return }
  if not @saved.change(it => it.restore(entry)) {
    toasts.show(
      "{reference} can’t be put back, since its reference has been reused on {entry.material}.",
      kind: :error,
    )
  }
}
