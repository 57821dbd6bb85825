// Where the producer says what she needs. The results follow each change.
import icons { Icon }
import ../desk { ask }
import ../rules/dates { Dates }
import ../rules/rights { Outlet }
import ../rules/search { Booking, Search }
import ./countries { Countries }
import ./date_fields { DateFields }

pub view SearchForm() {
  asked = desk.asked

  <div class="fields">
    <label>
      "Footage of"
      <input
        type="search"
        placeholder="Anything: try fjord or winter"
        value={asked.words}
        on.input={desk.look_for(value)}
      />
    </label>
    <label>
      "Seconds in one piece"
      <input
        type="number"
        min="1"
        value={asked.seconds}
        on.input={ask(Search { ..desk.asked, seconds: value })}
      />
    </label>
    <Countries chosen={asked.countries} on.choose={ask(Search { ..desk.asked, countries: value })}/>
    <fieldset>
      <legend>"Outlets"</legend>
      for outlet in Outlet.all { <OutletRow outlet={outlet}/> }
    </fieldset>
    <fieldset>
      <legend>
        "Dates"
        if asked.bookings.any(it => it.own_dates is not none) { " for other outlets" }
      </legend>
      <DateFields dates={asked.dates} on.choose={ask(Search { ..desk.asked, dates: value })}/>
      <Terms dates={asked.dates} on.choose={ask(Search { ..desk.asked, dates: value })}/>
    </fieldset>
  </div>
}

view OutletRow(outlet: Outlet) {
  live booking = desk.asked.booking(outlet)
  live own_dates = @booking?.own_dates

  fn book(dates: Dates?) {
    ask(desk.asked.with_booking(Booking { outlet, own_dates: dates }))
  }

  <div class="outlet">
    <label>
      <input
        type="checkbox"
        checked={@booking is not none}
        on.change={if checked { book(none) } else { ask(desk.asked.without_outlet(outlet)) }}
      />
      {outlet.label}
    </label>
    if @booking is not none {
      <button
        class="small ghost"
        aria-label="Own dates for {outlet.noun}"
        aria-pressed={@own_dates is not none}
        on.click={if @own_dates is none { book(desk.asked.dates) } else { book(none) }}
      >
        <Icon name={if @own_dates is none { icons.calendar_plus } else { icons.x }}/>"Own dates"
      </button>
    }
  </div>
  if @own_dates is some(dates) {
    <DateFields dates={dates} suffix=" of {outlet.noun}" on.choose={book(value)}/>
  }
}

// Buttons that set the last day from the first.
view Terms(dates: Dates, on.choose: Dates) {
  <div class="segmented">
    for (label, months) in [("1 month", 1), ("6 months", 6), ("1 year", 12), ("5 years", 60)]
        key months {
      term = dates.lasting(months)
      <button
        class="small"
        disabled={term is none}
        aria-pressed={term == dates}
        on.click={on.choose(term else return)}
      >
        {label}
      </button>
    }
  </div>
}
