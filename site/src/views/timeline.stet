// A track for each piece of material in a clip, with the trim drawn over them.
import ../rules/clearance { Request }
import ../rules/clips { Clip, Layer, Sound }
import ../rules/spans { Span }
import ../trims { Trim }
import ../wording
import ./card { KindIcon }
import ./handles { Handles }
import ./strip { Bar, Legend, Strip, percent }

pub view Timeline(clip: Clip, request: Request, time: F64, edit trim: Trim) {
  <section class="timeline" aria-label="Timeline">
    <div class="lane ruler" aria-hidden="true">
      for second in 0..=clip.length by 10 {
        <span style.left="{percent(clip, second)}%">{wording.timecode(second)}</span>
      }
    </div>
    <div class="tracks">
      for layer in clip.layers {
        <Track clip={clip} layer={layer} request={request} sound={@trim.sound}/>
      }
      <b class="name">"All together"</b>
      <div class="lane"><Strip clip={clip} request={request}/></div>
      <div class="overlay">
        <span class="playhead" style.left="{100.0 * time / F64(clip.length)}%"></span>
        if @trim.span() is some(span) {
          <Bar clip={clip} span={span} class="selection"/>
        }
      </div>
    </div>
    <b class="name">"Trim"</b>
    <Handles class="lane" length={clip.length} range={edit @trim.range}/>
    <div class="lane"><Legend/></div>
  </section>
}

view Track(clip: Clip, layer: Layer, request: Request, sound: Sound) {
  live pieces = pieces_of(clip, layer, request, sound)

  <span class="name" data-tip={layer.kind.label}><KindIcon layer={layer}/>{layer.title}</span>
  <div class="lane track">
    for (span, state) in @pieces key span.from {
      <Bar clip={clip} span={span} class="piece" data-state={state} data-tip={wording.span(span)}>
        {state}<span class="sr-only">" {wording.span(span)}"</span>
      </Bar>
    }
  </div>
}

// Each run of a layer's seconds that stand alike, in order.
fn pieces_of(clip: Clip, layer: Layer, request: Request, sound: Sound) -> List<(Span, Text)> {
  if not layer.is_aired(sound) { return layer.spans.map(span => (span, Text("Muted"))) }
  uncleared = clearance.uncleared_spans(layer, request)
  lacking = List.filled_by(clip.length, second => uncleared.any(span => span.has(second)))
  cleared = List.filled_by(clip.length, second => layer.is_at(second) and not lacking[second])
  pieces = spans.runs(cleared).map(span => (span, Text("Cleared")))
    + spans.runs(lacking).map(span => (span, Text("Not cleared")))
  pieces.sorted_by(((span, _)) => span.from)
}
