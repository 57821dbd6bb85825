// A clip's seconds as one colored line.
import ../rules/clearance { Request, Standing }
import ../rules/clips { Clip }
import ../rules/spans { Span }
import ../wording

pub view Strip(clip: Clip, request: Request, marked: Span? = none) {
  <div class="strip">
    for (span, standing) in spans.runs(clearance.standings(clip, request)) key span.from {
      words = "{standing.label} {wording.span(span)}"
      <Bar clip={clip} span={span} class="segment is-{standing.name}" data-tip={words}>
        <span class="sr-only">{words}</span>
      </Bar>
    }
    if marked is some(span) { <Bar clip={clip} span={span} class="bracket"/> }
  </div>
}

// Covers a span's part of an element that's as wide as the whole clip.
pub view Bar(clip: Clip, span: Span, children: view(), ...span) {
  <span style.left="{percent(clip, span.from)}%" style.width="{percent(clip, span.length())}%" ...>
    children()
  </span>
}

pub fn percent(clip: Clip, seconds: Int) -> F64 { 100.0 * F64(seconds) / F64(clip.length) }

pub view Legend() {
  <ul class="legend" aria-label="Key to the colors">
    for standing in Standing.all {
      <li><span class="swatch is-{standing.name}"></span>{standing.label}</li>
    }
  </ul>
}
