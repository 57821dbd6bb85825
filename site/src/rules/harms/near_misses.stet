// A clip that's nearly usable isn't passed over, or blamed on the wrong material.
part of harms

// A producer doesn't pass over a clip when all but two pieces of a long enough cut are permitted.
pub proof fn two_letters_are_never_out_of_reach(
  clip: Clip,
  request: Request,
  sound: Sound,
  span: Span,
  one: Int,
  other: Int,
) {
  require span.length() >= request.seconds and clip.has_footage_throughout(span)
  require every i, layer in clip.layers {
    every second in span.from..span.to {
      if i != one and i != other and layer.is_aired(sound) and layer.is_at(second) {
        clearance.is_permitted_at(layer, request, second)
      }
    }
  }

  claim Finding { clip, verdict: verdicts.judge(clip, request) }.group() != :far_off

  window = Span { from: span.from, to: span.from + request.seconds }
  at_most_two(clip.layers, layer => verdicts.blocks(layer, request, sound, window), one, other)
  shortlist.groups_mean_what_they_say(clip, request)
}

// Nor is she sent to ask for a sound that won't be heard.
pub proof fn a_muted_miss_blames_no_sound(clip: Clip, request: Request) {
  claim if verdicts.judge(clip, request) is :blocked(miss) and miss.sound == :muted {
    every layer in miss.blockers { layer.kind is :footage | :artwork | :performance }
  }
}
