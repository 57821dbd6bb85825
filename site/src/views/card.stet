// One clip in the results.
import ../desk
import ../pictures/frame { Frame }
import ../rules/clearance { Request }
import ../rules/clips { Clip }
import ../rules/shortlist { Finding }
import ../rules/spans
import ../rules/verdicts { Verdict }
import ../wording
import ./blockers { Blockers }
import ./strip { Strip }
import ./ways_round { WaysRound }

pub view Card(finding: Finding, request: Request) {
  clip = finding.clip

  <article class="result" id="clip-{clip.id}">
    <div class="still">
      <Frame clip={clip} time={still_time(finding)}/>
      <span class="length">{wording.timecode(clip.length)}</span>
    </div>
    <div class="about">
      <header>
        <h3><a href={desk.link(clip.id)}>{clip.title}</a></h3>
        <p>"{clip.place} · {clip.year}"</p>
      </header>
      <Strip clip={clip} request={request} marked={finding.verdict.span()}/>
      <Outcome clip={clip} verdict={finding.verdict} request={request}/>
      <WaysRound clip={clip}/>
    </div>
  </article>
}

// The still is from the middle of the part that the card is about.
fn still_time(finding: Finding) -> F64 {
  span = finding.verdict.span() else return 0.0
  F64(span.from + span.to) / 2.0
}

view Outcome(clip: Clip, verdict: Verdict, request: Request) {
  live with_sound = spans.length_of(clearance.longest_stretch(clip, request, :kept))
  live muted = spans.length_of(clearance.longest_stretch(clip, request, :muted))

  <p class="outcome">
    match verdict {
      :ready(span) => {
        <strong>"{span.length()} s cleared"</strong>" at {wording.span(span)}."
      }
      :if_muted(span) => {
        <strong>"{span.length()} s if muted"</strong>
        " at {wording.span(span)}, against {@with_sound} s with sound."
      }
      :blocked(miss) => {
        <strong>
          "{miss.blockers.size.with_noun("permission", "permissions")} away"
          if miss.sound == :muted { " if muted" }
        </strong>
        " at {wording.span(miss.window)}. "
        if miss.sound == :muted and verdicts.closest_miss(clip, request, :kept) is some(unmuted) {
          "With sound it’s {unmuted.blockers.size} away at {wording.span(unmuted.window)}: "
          "{wording.series(unmuted.blockers.map(layer => layer.title))}. "
        }
        if @with_sound == 0 {
          "No second is cleared yet."
        } else {
          "The longest cleared stretch is {@with_sound} s."
        }
      }
      :too_short => {
        <strong>"Too short."</strong>
        " It doesn’t have {request.seconds} s of logged footage in one piece."
      }
    }
    if verdict is :ready(_) | :blocked(_) and @muted > @with_sound {
      <span class="gain">" Muting makes it {@muted} s."</span>
    }
  </p>
  match verdict {
    :if_muted(span) => <Blockers
      layers={verdicts.blockers(clip, request, :kept, span)}
      request={request}
      window={span}
    />
    :blocked(miss) => <Blockers layers={miss.blockers} request={request} window={miss.window}/>
    else => {}
  }
}
