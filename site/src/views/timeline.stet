// A track for each piece of material in a clip, and the handles that trim it.
import widgets/range_slider { Range }
import ../rules/clearance { Request }
import ../rules/clips { Clip, Layer, Sound }
import ../rules/spans { Span }
import ../trims { Trim }
import ../wording
import ./card { KindIcon }
import ./strip { Bar, Legend, Strip, percent }

pub view Timeline(clip: Clip, request: Request, time: F64, edit trim: Trim) {
  <section class="timeline" aria-label="Timeline">
    <div class="lane ruler" aria-hidden="true">
      for second in 0..=clip.length by 10 {
        <span style.left="{percent(clip, second)}%">{wording.timecode(second)}</span>
      }
    </div>
    <div class="tracks">
      for layer in clip.layers {
        <Track clip={clip} layer={layer} request={request} sound={@trim.sound}/>
      }
      <b class="name">"All together"</b>
      <div class="lane"><Strip clip={clip} request={request}/></div>
      <div class="overlay">
        <span class="playhead" style.left="{100.0 * time / F64(clip.length)}%"></span>
        if @trim.span() is some(span) {
          <Bar clip={clip} span={span} class="selection"/>
        }
      </div>
    </div>
    <b class="name">"Trim"</b>
    <Handles length={clip.length} range={edit @trim.range}/>
    <div class="lane"><Legend/></div>
  </section>
}

// `undecided` has the point where it came down.
type Touch = trimming | undecided(x: F64, y: F64) | scrolling

// A browser lets a finger stray by up to this many pixels before it decides whether to scroll.
const touch_slop = 16.0

// The browser moves a handle to wherever a finger lands, even one that goes on to scroll. So that
// move is held back from the trim until the finger has gone sideways, or lifts from a tap.
view Handles(length: Int, edit range: Range) {
  var touch = Touch.trimming
  var handles = @range

  task follow_range {
    restart on @range

    @handles = @range
  }

  task settle {
    restart on @handles, @touch

    match @touch {
      :trimming => @range = @handles
      :undecided(_, _) => {}
      :scrolling => @handles = @range
    }
  }

  fn press(pointer: PointerEvent) {
    can_scroll = pointer.touch or pointer.pen
    @touch = if can_scroll { :undecided(pointer.client_x, pointer.client_y) } else { :trimming }
  }

  fn move(pointer: PointerEvent) {
    :undecided(x, y) = @touch else return
    sideways = (pointer.client_x - x).abs() - (pointer.client_y - y).abs()
    if sideways > touch_slop { @touch = :trimming }
    if sideways < -touch_slop { @touch = :scrolling }
  }

  // A scroll cancels the pointer, but the slider goes on hearing the finger until its touch ends.
  // A finger that lands during a scroll has a touch, and no pointer.
  <div
    class="lane handles"
    on.pointerdown={press(event)}
    on.pointermove={move(event)}
    on.pointerup={@touch = :trimming}
    on.pointercancel={@touch = :scrolling}
    on.touchstart={if @touch is :trimming { @touch = :scrolling }}
    on.touchend={@touch = :trimming}
    on.touchcancel={@touch = :trimming}
  >
    <range_slider.Slider
      aria-label="Trim"
      low_label="In"
      high_label="Out"
      max={length}
      value={edit @handles}
    />
  </div>
}

view Track(clip: Clip, layer: Layer, request: Request, sound: Sound) {
  live pieces = pieces_of(clip, layer, request, sound)

  <span class="name" data-tip={layer.kind.label}><KindIcon layer={layer}/>{layer.title}</span>
  <div class="lane track">
    for (span, state) in @pieces key span.from {
      <Bar clip={clip} span={span} class="piece" data-state={state} data-tip={wording.span(span)}>
        {state}<span class="sr-only">" {wording.span(span)}"</span>
      </Bar>
    }
  </div>
}

// Each run of a layer's seconds that stand alike, in order.
fn pieces_of(clip: Clip, layer: Layer, request: Request, sound: Sound) -> List<(Span, Text)> {
  if not layer.is_aired(sound) { return layer.spans.map(span => (span, Text("Muted"))) }
  uncleared = clearance.uncleared_spans(layer, request)
  lacking = List.filled_by(clip.length, second => uncleared.any(span => span.has(second)))
  cleared = List.filled_by(clip.length, second => layer.is_at(second) and not lacking[second])
  pieces = spans.runs(cleared).map(span => (span, Text("Cleared")))
    + spans.runs(lacking).map(span => (span, Text("Not cleared")))
  pieces.sorted_by(((span, _)) => span.from)
}
