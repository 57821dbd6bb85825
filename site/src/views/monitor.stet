// Plays the cut, with a lamp that says whether the second on screen is cleared.
import icons { Icon }
import ../pictures/frame { Frame }
import ../rules/clearance { Request }
import ../rules/clips { Clip }
import ../trims { Trim }
import ../wording

// A hidden tab gets no frames, and shouldn't skip ahead when it's shown again.
const longest_frame_ms = 250.0

pub view Monitor(clip: Clip, request: Request, trim: Trim, edit time: F64) {
  var is_playing = false
  live second = @time.floor().to_int_clamped(0, clip.length - 1)
  live heard = clip.layers.filter(layer => not layer.kind.is_seen and layer.is_at(@second))

  // The sound is a value of its own, so that moving a handle doesn't judge the clip again.
  live sound = trim.sound
  live cleared = clearance.cleared_seconds(clip, request, @sound)

  task play {
    run while @is_playing

    if not (trim.range.low <= @second < trim.range.high - 1) { @time = F64(trim.range.low) }
    var last_frame = await Window.next_frame()
    loop {
      now = await Window.next_frame()
      next = @time + min(now - last_frame, longest_frame_ms) / 1000.0
      if next >= F64(trim.range.high) { break }
      (@time, last_frame) = (next, now)
    }

    @is_playing = false
  }

  <section class="monitor" aria-label="Preview">
    <Frame clip={clip} time={@time}/>
    <p class="tally" class.lit={@cleared[@second]}>
      "{wording.timecode(@second)} "
      if @cleared[@second] { "is cleared" } else { "is not cleared" }
    </p>
    <div class="transport">
      <p class="heard">
        if @sound == :muted {
          <Icon name={icons.volume_x}/>"Muted"
        } else if not @heard.is_empty() {
          <Icon name={icons.volume_2}/>{@heard.map(layer => layer.title).join(" · ")}
        }
      </p>
      <button
        class="icon"
        aria-label={if @is_playing { "Pause" } else { "Play the cut" }}
        on.click={@is_playing = not @is_playing}
      >
        <Icon name={if @is_playing { icons.pause } else { icons.play }}/>
      </button>
      <input
        type="range"
        aria-label="Playhead"
        min="0"
        max={clip.length - 1}
        value={@second}
        on.input={
          @time = F64(value)
          @is_playing = false
        }
      />
    </div>
  </section>
}
