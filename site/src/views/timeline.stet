// A track for each piece of material in a clip, with the trim drawn over them.
import ../rules/clearance { Request }
import ../rules/clips { Clip, Layer, Sound }
import ../rules/spans { Span }
import ../trims { Trim }
import ../wording
import ./handles { Handles }
import ./kind_icon { KindIcon }
import ./strip { Bar, Legend, Strip, percent }

pub view Timeline(clip: Clip, request: Request, time: F64, edit trim: Trim) {
  <section class="timeline" aria-label="Timeline">
    <div class="lane ruler" aria-hidden="true">
      for second in 0..=clip.length by 10 {
        <span style.left="{percent(clip, second)}%">{wording.timecode(second)}</span>
      }
    </div>
    <div class="tracks">
      for layer in clip.layers {
        <Track clip={clip} layer={layer} request={request} sound={@trim.sound}/>
      }
      <b class="name">"All together"</b>
      <div class="lane"><Strip clip={clip} request={request}/></div>
      <div class="overlay">
        <span class="playhead" style.left="{100.0 * time / F64(clip.length)}%"></span>
        if @trim.span() is some(span) {
          <Bar clip={clip} span={span} class="selection"/>
        }
      </div>
    </div>
    <b class="name">"Trim"</b>
    <Handles class="lane" length={clip.length} range={edit @trim.range}/>
    <div class="lane"><Legend/></div>
  </section>
}

// timeline.css colors a state by its name.
table State | label: Str {
  cleared   | "Cleared"
  lacking   | "Not cleared"
  muted     | "Muted"
}

view Track(clip: Clip, layer: Layer, request: Request, sound: Sound) {
  live states = states_of(clip, layer, request, sound)

  <span class="name" data-tip={layer.kind.label}><KindIcon layer={layer}/>{layer.title}</span>
  <div class="lane track">
    for (span, state) in @states key span.from {
      times = wording.span(span)
      <Bar clip={clip} span={span} class="piece" data-state={state.name} data-tip={times}>
        {state.label}<span class="sr-only">" {times}"</span>
      </Bar>
    }
  </div>
}

// Each run of a layer's seconds that stand alike, in order.
fn states_of(clip: Clip, layer: Layer, request: Request, sound: Sound) -> List<(Span, State)> {
  if not layer.is_aired(sound) { return layer.spans.map(span => (span, State.muted)) }
  uncleared = clearance.uncleared_spans(layer, request)
  by_second = List.filled_by(clip.length, second => state_at(second, layer, uncleared))
  spans.runs(by_second).filter_map(((span, state)) => (span, try state))
}

fn state_at(second: Int, layer: Layer, uncleared: [Span]) -> State? {
  if not layer.is_at(second) { return none }
  if uncleared.any(span => span.has(second)) { :lacking } else { :cleared }
}
