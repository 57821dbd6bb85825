import ./archive/archive

test "any trim comes back from its name, and a part of the name opens nothing" (
  pick: u8,
  a: u8,
  b: u8,
  sound: Sound,
) {
  clip = archive.all[Int(pick) % archive.all.size]
  (one, other) = (Int(a) % (clip.length + 1), Int(b) % (clip.length + 1))
  trim = Trim { range: Range { low: min(one, other), high: max(one, other) }, sound }
  page = write_page(clip, trim)
  expect read_page(page, archive.all) == some((clip, some(trim)))
  for size in 0..page.size {
    expect read_page(page.first_bytes(size), archive.all) is none
  }
}

test "a trim that the handles can't be set to opens nothing" {
  expect read_page("0_64_kept_bergen", archive.all) is not none
  expect read_page(
    "{each("-1_9_kept", "9_8_kept", "0_65_kept", "0_9_loud", "0_9")}_bergen",
    archive.all,
  ) is none
}
