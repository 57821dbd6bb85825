// Says whether the trimmed piece may be aired, and if not, why.
import icons { Icon }
import ../cut_list
import ../rules/clearance { Request }
import ../rules/clips { Clip, Layer }
import ../rules/cuts { Cut }
import ../rules/spans { Span }
import ../rules/verdicts
import ../trims { Trim }
import ../wording
import ./blockers { Blockers }

pub view CutPanel(clip: Clip, request: Request, edit trim: Trim) {
  live cut = @trim.cut(clip)
  live is_cleared = @cut is some(cut) and cut.fitness(clip, request) != :blocked
  live is_kept = @cut is some(cut) and cut_list.has(cut)

  // The sound is a value of its own, so that new seconds don't start this search again.
  live sound = @trim.sound
  live longest = clearance.longest_stretch(clip, request, @sound)

  fn trim_to_longest() {
    span = @longest else return
    @trim = trims.of_span(span, @sound)
  }

  <section class="cut" aria-label="Your cut">
    <div class="judgment" role="status">
      if @cut is some(cut) {
        <Judgment clip={clip} request={request} cut={cut}/>
      } else {
        <h2>"Nothing selected"</h2>
        <p>"Pull the two handles under the timeline apart."</p>
      }
    </div>
    <label>
      <input
        type="checkbox"
        role="switch"
        checked={@sound == :muted}
        on.change={@trim.sound = if checked { :muted } else { :kept }}
      />
      "Mute the sound"
    </label>
    <div class="row">
      <button
        class="primary"
        disabled={@is_kept or not @is_cleared}
        on.click={cut_list.add(@cut else return)}
      >
        if @is_kept {
          <Icon name={icons.check}/>"In your cut list"
        } else {
          <Icon name={icons.plus}/>"Add to cut list"
        }
      </button>
      <button disabled={@longest is none} on.click={trim_to_longest()}>
        <Icon name={icons.scissors}/>"Longest cleared stretch"
      </button>
    </div>
  </section>
}

view Judgment(clip: Clip, request: Request, cut: Cut) {
  length = cut.span.length()

  <p class="extent">"Your cut: {wording.span(cut.span)}, {wording.seconds(length)}"</p>
  match cut.fitness(clip, request) {
    :usable => <h2 class="usable">
      if cut.sound == :muted { "Cleared to air, muted" } else { "Cleared to air" }
    </h2>
    :short => <h2 class="short">"Cleared, but {request.seconds - length} s short"</h2>
    :blocked => <h2 class="blocked">"Not cleared"</h2>
  }
  if cut.fitness(clip, request) == :blocked {
    <Causes
      layers={verdicts.blockers(clip, request, cut.sound, cut.span)}
      request={request}
      window={cut.span}
    />
  } else {
    <p>
      "Everything in these seconds is permitted for every country, outlet and day you asked for."
    </p>
  }
  if not clip.has_footage_throughout(cut.span) {
    <p>"Some of these seconds have no footage logged, so they have no permission either."</p>
  }
}

// There's room beside the monitor to explain one blocker. Several are only named.
view Causes(layers: [Layer], request: Request, window: Span) {
  if layers.size <= 1 {
    <Blockers layers={layers} request={request} window={window}/>
  } else {
    <p>
      <b>{wording.series(layers.map(layer => layer.title))}</b>
      " lack permission. The details are below."
    </p>
  }
}
