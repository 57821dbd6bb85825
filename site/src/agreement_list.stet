// The agreements that the producer has recorded, and the archive as it stands with them.
import storage
import ./archive/archive
import ./rules/clips { Clip, Layer }
import ./rules/drafts { Draft }
import ./rules/register { Entry, Register }

// `:unsent` outlasts a crash.
live saved = storage.slot("agreements", register.empty, area: :unsent)

live kept: Register = @saved.value
pub live entries: List<Entry> = @kept.entries

// Every screen judges these, and not the archive's own.
pub live clips: List<Clip> = archive.all.map(clip => @kept.attach(clip))

pub fn find_clip(id: Str) -> Clip? { @clips.first_where(clip => clip.id == id) }

// It's checked against the newest saved list, which another tab may have added to.
pub fn record(clip: Clip, layer: Layer, draft: Draft) {
  @saved.change(it => it.record(clip, layer, draft))
}
