import ./samples { draft, licensed, unlicensed }

// The two clips have material of the same titles.
const first_clip = samples.clip(9, [licensed(:footage, 0, 9), unlicensed(:music, 0, 9)])
const second_clip = Clip { ..first_clip, id: "other" }
const both: List<Clip> = [first_clip, second_clip]

fn with_references(references: [Str]) -> Register {
  var made = empty
  for it in references {
    made.record(first_clip, first_clip.layers[1], draft(it, 0, 9))
  }

  made
}

fn references(kept: Register) -> Text {
  kept.entries.map(it => it.recorded.terms.reference).join(" ")
}

test "an agreement is for its own material in its own clip, and only there is its reference taken" {
  var kept = with_references(["R-1"])
  expect kept.attach(first_clip).layers.map(it => it.recorded.size) == [0, 1]
  expect kept.attach(second_clip) == second_clip
  expect with_references(["R-1", "r-1"]) fails Refusal.taken_reference
  kept.record(first_clip, first_clip.layers[0], draft("R-1", 0, 9))
  kept.record(second_clip, second_clip.layers[1], draft("R-1", 0, 9))
  expect references(kept) == "R-1 R-1 R-1"
}

test "an edit keeps its place, and may keep its reference but not take another's" {
  var kept = with_references(["R-1", "R-2", "R-3"])
  middle = kept.entries[1]
  expect kept.amend(middle, both, draft("r-3", 0, 4)) fails Refusal.taken_reference
  expect kept.amend(middle, both, draft("R-2", 0, 10)) fails Refusal.outside_clip
  kept.amend(middle, both, draft("r-2", 0, 4))
  expect references(kept) == "R-1 r-2 R-3"
}

test "an entry can't be edited once it has lost its material, changed or been removed" {
  var kept = with_references(["R-1", "R-2"])
  (first, second, typed) = (kept.entries[0], kept.entries[1], draft("R-9", 0, 4))
  expect kept.amend(first, [samples.clip(9, [])], typed) fails Refusal.out_of_date
  kept.amend(first, both, draft("R-1", 0, 8))
  expect kept.amend(first, both, typed) fails Refusal.out_of_date
  kept.remove(second)
  expect kept.amend(second, both, typed) fails Refusal.out_of_date
}

test "a removal isn't undone if its material has reused the reference" {
  entry = with_references(["R-1"]).entries[0]
  var reused = with_references(["r-1"]), elsewhere = empty
  expect not reused.restore(entry) and references(reused) == "r-1"
  elsewhere.record(second_clip, second_clip.layers[1], draft("R-1", 0, 9))
  elsewhere.record(first_clip, first_clip.layers[0], draft("R-1", 0, 9))
  expect elsewhere.restore(entry) and elsewhere.entries.size == 3
}

type Step = record | remove(u8) | undo(u8)

// The model keeps every reference in the order that it was recorded, and marks those removed.
test "removals and Undos in any order leave the rest oldest first" (steps: List<Step>) {
  var kept = empty, ever = List<(Entry, Bool)>()
  for i, step in steps {
    match step {
      :record => {
        kept.record(first_clip, first_clip.layers[1], draft("R-{i}", 0, 9))
        ever.push((kept.entries[kept.entries.size - 1], true))
      }
      :remove(pick) | :undo(pick) => {
        if ever.is_empty() { continue }
        at = Int(pick) % ever.size
        is_undo = step is :undo(_)
        if ever[at].1 == is_undo { continue }
        ever[at].1 = is_undo
        if is_undo { expect kept.restore(ever[at].0) } else { kept.remove(ever[at].0) }
      }
    }

    expect kept.entries == ever.filter(it => it.1).map(it => it.0)
  }
}
