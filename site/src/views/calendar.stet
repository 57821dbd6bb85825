// Shows how agreements piece together over the wanted days, and where they leave gaps.
import ../rules/clearance { Request }
import ../rules/clips { Layer }
import ../rules/days { Days }
import ../rules/rights { Agreement, Outlet, Showing }
import ../rules/shortfalls
import ../rules/spans { Span }
import ../wording

pub view Calendar(layer: Layer, request: Request, window: Span) {
  live agreements = layer.counting_within(window).terms()
  live missing = shortfalls.missing(layer, request, window)

  <div class="calendar">
    for outlet in Outlet.all {
      showings = request.showings.filter(showing => showing.outlet == outlet)
      wanted = showings.first()?.days else continue
      <div class="outlet">
        <h3>{outlet.label}</h3>
        <p class="ends">
          <span>{wording.day(wanted.first)}</span><span>{wording.day(wanted.last)}</span>
        </p>
        for showing in showings key showing.country {
          <span>{showing.country.label}</span>
          <Line agreements={@agreements} missing={@missing} showing={showing}/>
        }
      </div>
    }
  </div>
}

view Line(agreements: [Agreement], missing: [Showing], showing: Showing) {
  wanted = showing.days
  gaps = rights.days_among(missing, showing)

  <div class="line" id="line-{showing.outlet.name}-{showing.country.name}">
    for i, agreement in agreements {
      covered = agreement.part_of(showing) else continue

      // One that's for only some of the seconds isn't drawn on days that the others lack.
      for part in days.gaps(covered, gaps) key part.first {
        <Run
          part={part}
          within={wanted}
          class="term shade-{i % 4}"
          data-tip="{agreement.reference} runs {wording.period(agreement.term)}"
        >
          {agreement.reference}
        </Run>
      }
    }
    for gap in gaps key gap.first {
      <Run part={gap} within={wanted} class="gap" data-tip="Nothing {wording.period(gap)}">
        <b>{gap.count().with_noun("day", "days")}</b>
        <span class="sr-only">" missing"</span>
      </Run>
    }
  </div>
}

view Run(part: Days, within: Days, children: view(), ...span) {
  day_width = 100.0 / F64(within.count())

  <span
    style.left="{day_width * F64(part.first - within.first)}%"
    style.width="{day_width * F64(part.count())}%"
    ...
  >
    children()
  </span>
}
