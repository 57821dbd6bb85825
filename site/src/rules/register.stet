// The agreements that the producer has recorded, and how they join the archive's.
import json { Json }
import ./clips { Clip, Layer, Recorded }
import ./drafts { Draft, Refusal }
import ./rights { Agreement }

// `material` is a layer's title. `serial` counts up, so a removed entry can find its place again.
pub data Entry { serial: Size, clip_id: Text, material: Text, recorded: Recorded }
  where is_filled_in(recorded.terms)

// The form refuses anything else, so a saved entry that fails this has been damaged.
fn is_filled_in(terms: Agreement) -> Bool {
  terms.reference != ""
    and not drafts.has_space(terms.reference)
    and terms.licensor != ""
    and not terms.countries.is_empty()
    and not terms.outlets.is_empty()
}

// Oldest first. Neither field has a default, so that saved text which lacks one can't be read.
pub data Register { entries: List<Entry>, next_serial: Size }
pub Register is Json

pub const empty = Register { entries: [], next_serial: 0 }

// This is none if its clip or its material has left the archive.
pub fn Entry.source(self, archive: [Clip]) -> (Clip, Layer)? {
  clip = try archive.first_where(it => it.id == @clip_id)
  (clip, try clip.layers.first_where(it => it.title == @material))
}

// The clip, with each entry for it on its own material.
pub fn Register.attach(self, clip: Clip) -> Clip {
  claim result == Clip { ..clip, layers: result.layers }
  claim result.layers.size == clip.layers.size
  claim every i, layer in clip.layers { result.layers[i] == @attach_layer(clip.id, layer) }

  Clip { ..clip, layers: clip.layers.map(layer => @attach_layer(clip.id, layer)) }
}

fn Register.attach_layer(self, clip_id: Str, layer: Layer) -> Layer {
  claim result == Layer { ..layer, recorded: result.recorded }
  claim every recorded: Recorded {
    result.recorded.has(recorded) == any it in @entries {
      it.clip_id == clip_id and it.material == layer.title and it.recorded == recorded
    }
  }

  own = @entries.filter(it => it.clip_id == clip_id and it.material == layer.title)
  Layer { ..layer, recorded: own.map(it => it.recorded) }
}

pub fn Register.record(edit self, clip: Clip, layer: Layer, draft: Draft) {
  spec attached = (old self).attach_layer(clip.id, layer)
  claim succeeds == draft.read(clip, attached) returns _
  claim if fails { identical(self, old self) }
  claim if succeeds {
    draft.read(clip, attached) returns recorded
      and @entries
        == old @entries
          + [Entry { serial: old @next_serial, clip_id: clip.id, material: layer.title, recorded }]
  }

  recorded = draft.read(clip, @attach_layer(clip.id, layer))
  @entries.push(Entry { serial: @next_serial, clip_id: clip.id, material: layer.title, recorded })
  @next_serial += 1
}

// `entry` is as the form found it, so an edit can't undo what another tab has done since.
pub fn Register.amend(edit self, entry: Entry, archive: [Clip], draft: Draft) {
  claim if fails { identical(self, old self) }
  claim if succeeds {
    (old @entries).find(entry) is some(place)
      and entry.source(archive) is some((clip, layer))
      and draft.read(clip, (old self).without(entry).attach_layer(clip.id, layer)) returns recorded
      and @entries.size == old @entries.size
      and every i, it in old @entries {
        @entries[i] == if i == place { Entry { ..entry, recorded } } else { it }
      }
  }

  place = @entries.find(entry) else fail Refusal.out_of_date
  (clip, layer) = entry.source(archive) else fail Refusal.out_of_date
  recorded = draft.read(clip, @without(entry).attach_layer(clip.id, layer))
  @entries[place] = Entry { ..entry, recorded }
}

pub fn Register.remove(edit self, entry: Entry) {
  claim self == (old self).without(entry)

  @entries.retain(it => it != entry)
}

pub fn Register.without(self, entry: Entry) -> Register {
  Register { ..self, entries: @entries.filter(it => it != entry) }
}

// Returns false if its reference has been reused on its material.
pub fn Register.restore(edit self, entry: Entry) -> Bool {
  claim result == not any it in old @entries { it.clashes_with(entry) }
  claim if not result { identical(self, old self) }
  claim if result {
    any place in 0..=old @entries.size {
      @entries == (old @entries)[..place] + [entry] + (old @entries)[place..]
    }
  }

  if @entries.any(it => it.clashes_with(entry)) { return false }
  place = @entries.find_where(it => it.serial > entry.serial) else @entries.size
  @entries.insert(place, entry)
  true
}

fn Entry.clashes_with(self, other: Entry) -> Bool {
  @clip_id == other.clip_id
    and @material == other.material
    and drafts.is_same_reference(@recorded.terms.reference, other.recorded.terms.reference)
}
