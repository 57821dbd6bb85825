// Where the producer says what she needs. The results follow each change.
import icons { Icon }
import text_search
import time { Date }
import widgets/combobox { MultiSelect, Option }
import ../desk { ask }
import ../rules/dates { Dates }
import ../rules/rights { Country, Outlet }
import ../rules/search { Booking, Search }

pub view SearchForm() {
  asked = desk.asked

  <div class="fields">
    <label>
      "Footage of"
      <input
        type="search"
        placeholder="Anything: try fjord or winter"
        value={asked.words}
        on.input={desk.look_for(value)}
      />
    </label>
    <label>
      "Seconds in one piece"
      <input
        type="number"
        min="1"
        value={asked.seconds}
        on.input={ask(Search { ..desk.asked, seconds: value })}
      />
    </label>
    <Countries chosen={asked.countries} on.choose={ask(Search { ..desk.asked, countries: value })}/>
    <fieldset>
      <legend>"Outlets"</legend>
      for outlet in Outlet.all { <OutletRow outlet={outlet}/> }
    </fieldset>
    <fieldset>
      <legend>
        "Dates"
        if asked.bookings.any(it => it.own_dates is not none) { " for other outlets" }
      </legend>
      <DateFields dates={asked.dates} on.choose={ask(Search { ..desk.asked, dates: value })}/>
      <Terms dates={asked.dates} on.choose={ask(Search { ..desk.asked, dates: value })}/>
    </fieldset>
  </div>
}

pub view Countries(chosen: [Country], on.choose: List<Country>) {
  var typed = ""

  <fieldset>
    <legend>"Countries"</legend>
    <MultiSelect
      aria-label="Add a country"
      placeholder="Add…"
      chosen={chosen.map(option)}
      options={Country.all.filter(it => begins_with(it, @typed)).map(option)}
      on.search={@typed = value}
      on.change={on.choose(value.filter_map(it => Country.from_name(it.value)))}
    />
    <div class="presets">
      <button type="button" class="small" on.click={on.choose([:norway, :sweden, :denmark])}>
        "Scandinavia"
      </button>
      <button
        type="button"
        class="small"
        on.click={on.choose(Country.all.filter(it => it.is_nordic))}
      >
        "All Nordic"
      </button>
    </div>
  </fieldset>
}

// Enter adds the first that's offered, so "Den" mustn't find Sweden.
fn begins_with(country: Country, typed: Str) -> Bool {
  text_search.fold(country.label).starts_with(text_search.fold(typed))
}

fn option(country: Country) -> Option { Option { value: country.name, label: country.label } }

view OutletRow(outlet: Outlet) {
  live booking = desk.asked.booking(outlet)
  live own_dates = @booking?.own_dates

  fn book(dates: Dates?) {
    ask(desk.asked.with_booking(Booking { outlet, own_dates: dates }))
  }

  <div class="outlet">
    <label>
      <input
        type="checkbox"
        checked={@booking is not none}
        on.change={if checked { book(none) } else { ask(desk.asked.without_outlet(outlet)) }}
      />
      {outlet.label}
    </label>
    if @booking is not none {
      <button
        class="small ghost"
        aria-label="Own dates for {outlet.noun}"
        aria-pressed={@own_dates is not none}
        on.click={if @own_dates is none { book(desk.asked.dates) } else { book(none) }}
      >
        <Icon name={if @own_dates is none { icons.calendar_plus } else { icons.x }}/>"Own dates"
      </button>
    }
  </div>
  if @own_dates is some(dates) {
    <DateFields dates={dates} suffix=" of {outlet.noun}" on.choose={book(value)}/>
  }
}

pub view DateFields(dates: Dates, suffix: Str = "", on.choose: Dates) {
  <div class="dates">
    <DateField
      label="First day"
      suffix={suffix}
      date={dates.first}
      on.choose={on.choose(Dates { ..dates, first: value })}
    />
    <DateField
      label="Last day"
      suffix={suffix}
      date={dates.last}
      on.choose={on.choose(Dates { ..dates, last: value })}
    />
  </div>
}

// The field is read as text, so that a half-erased date counts as blank, and not as the old one.
view DateField(label: Str, suffix: Str, date: Date?, on.choose: Date?) {
  <label>
    {label}
    <input
      type="date"
      max="9999-12-31"
      aria-label="{label}{suffix}"
      value={date?.text() else ""}
      on.input={on.choose(Date.parse(value))}
    />
  </label>
}

// Buttons that set the last day from the first.
view Terms(dates: Dates, on.choose: Dates) {
  <div class="segmented">
    for (label, months) in [("1 month", 1), ("6 months", 6), ("1 year", 12), ("5 years", 60)]
        key months {
      term = dates.lasting(months)
      <button
        class="small"
        disabled={term is none}
        aria-pressed={term == dates}
        on.click={on.choose(term else return)}
      >
        {label}
      </button>
    }
  </div>
}
