// Shows how agreements piece together over the wanted days, and where they leave gaps.
import ../rules/clearance { Request }
import ../rules/days { Days }
import ../rules/rights { Agreement, Outlet, Showing }
import ../wording

pub view Calendar(agreements: [Agreement], request: Request) {
  <div class="calendar">
    for outlet in Outlet.all {
      showings = request.showings.filter(showing => showing.outlet == outlet)
      wanted = showings.first()?.days else continue
      <div class="outlet">
        <h3>{outlet.label}</h3>
        <p class="ends">
          <span>{wording.day(wanted.first)}</span><span>{wording.day(wanted.last)}</span>
        </p>
        for showing in showings key showing.country {
          <span>{showing.country.label}</span>
          <Line agreements={agreements} showing={showing}/>
        }
      </div>
    }
  </div>
}

view Line(agreements: [Agreement], showing: Showing) {
  wanted = showing.days

  <div class="line" id="line-{showing.outlet.name}-{showing.country.name}">
    for i, agreement in agreements {
      covered = agreement.part_of(showing) else continue
      <Run
        part={covered}
        within={wanted}
        class="term shade-{i % 4}"
        data-tip="{agreement.reference} runs {wording.period(agreement.term)}"
      >
        {agreement.reference}
      </Run>
    }
    for gap in rights.missing_days(agreements, showing) key gap.first {
      <Run part={gap} within={wanted} class="gap" data-tip="Nothing {wording.period(gap)}">
        <b>{gap.count().with_noun("day", "days")}</b>
        <span class="sr-only">" missing"</span>
      </Run>
    }
  </div>
}

view Run(part: Days, within: Days, children: view(), ...span) {
  day_width = 100.0 / F64(within.count())

  <span
    style.left="{day_width * F64(part.first - within.first)}%"
    style.width="{day_width * F64(part.count())}%"
    ...
  >
    children()
  </span>
}
