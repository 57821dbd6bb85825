// The agreements that the producer has recorded, and the archive as it stands with them.
import storage
import widgets/toasts
import ./archive/archive
import ./rules/clips { Clip, Layer }
import ./rules/drafts { Draft, Refusal }
import ./rules/register { Entry, Register }

// `:unsent` outlasts a crash.
live saved = storage.slot("agreements", register.empty, area: :unsent)

pub live is_unreadable = @saved.is_unreadable
live kept: Register = if @is_unreadable { register.empty } else { @saved.value }
pub live entries: List<Entry> = @kept.entries

// Every screen judges these, and not the archive's own.
pub live clips: List<Clip> = archive.all.map(clip => @kept.attach(clip))

pub fn find_clip(id: Str) -> Clip? { @clips.first_where(clip => clip.id == id) }

// This looks afresh, since a tab that was frozen may not have heard of a write.
fn can_read_now() -> Bool {
  @saved.read_again()
  not @is_unreadable
}

// Only this may replace a register that can't be read, and only if the draft is accepted.
pub fn record(clip: Clip, layer: Layer, draft: Draft) {
  if can_read_now() { return @saved.change(it => it.record(clip, layer, draft)) }
  var fresh = register.empty
  fresh.record(clip, layer, draft)
  @saved.set(fresh)
}

pub fn amend(entry: Entry, draft: Draft) {
  if not can_read_now() { fail Refusal.out_of_date }
  @saved.change(it => it.amend(entry, archive.all, draft))
}

pub action remove(entry: Entry) {
  overlap if running

  if not can_read_now() or not @entries.has(entry) { return }
  @saved.change(it => it.remove(entry))
  reference = entry.recorded.terms.reference
  if not await toasts.show_with_button("{reference} removed", "Undo") { return }
  if not can_read_now() { return }
  if not @saved.change(it => it.restore(entry)) {
    toasts.show(
      "{reference} can’t be put back, since its reference has been reused on {entry.material}.",
      kind: :error,
    )
  }
}
