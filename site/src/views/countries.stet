// Chooses countries, for the search or for an agreement.
import text_search
import widgets/combobox { MultiSelect, Option }
import ../rules/rights { Country }

pub view Countries(chosen: [Country], on.choose: List<Country>) {
  var typed = ""

  <fieldset>
    <legend>"Countries"</legend>
    <MultiSelect
      aria-label="Add a country"
      placeholder="Add…"
      chosen={chosen.map(option)}
      options={Country.all.filter(it => begins_with(it, @typed)).map(option)}
      on.search={@typed = value}
      on.change={on.choose(value.filter_map(it => Country.from_name(it.value)))}
    />
    <div class="presets">
      <button type="button" class="small" on.click={on.choose([:norway, :sweden, :denmark])}>
        "Scandinavia"
      </button>
      <button
        type="button"
        class="small"
        on.click={on.choose(Country.all.filter(it => it.is_nordic))}
      >
        "All Nordic"
      </button>
    </div>
  </fieldset>
}

// Enter adds the first that's offered, so "Den" mustn't find Sweden.
fn begins_with(country: Country, typed: Str) -> Bool {
  text_search.fold(country.label).starts_with(text_search.fold(typed))
}

fn option(country: Country) -> Option { Option { value: country.name, label: country.label } }
