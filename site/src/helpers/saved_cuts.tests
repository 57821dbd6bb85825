// Cuts as the page saves them, for a test to put in storage.
import json

// Narvik isn't in the archive.
pub const narvik_cut = `{"clip_id":"narvik","span":{"from":5,"to":25},"sound":"muted"}`
pub const bergen_cut = `{"clip_id":"bergen","span":{"from":14,"to":46},"sound":"kept"}`

pub fn cut_with_sound(clip_id: Text, from: Int, to: Int) -> Text {
  json.fill(`{"clip_id":?,"span":{"from":?,"to":?},"sound":"kept"}`, clip_id, from, to)
}

pub fn saved_list(cuts: [Text]) -> Text { `{"cuts":[` + cuts.join(",") + "]}" }
