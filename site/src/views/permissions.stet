// The paperwork behind each piece of material in a clip.
import fields
import icons { Icon }
import time { Date }
import extra/data_table
import widgets/tabs
import ../letter
import ../rules/clearance { Request }
import ../rules/clips { Clip, Layer, Recorded }
import ../rules/rights { Agreement }
import ../rules/spans { Span }
import ../rules/verdicts
import ../trims { Trim }
import ../wording
import ./ask_button { AskButton }
import ./calendar { Calendar }
import ./record_button { RecordButton }

pub view Permissions(clip: Clip, request: Request, trim: Trim) {
  var chosen = first_to_show(clip, request, trim)

  <section class="permissions">
    <h2>"Permissions"</h2>
    <tabs.Tabs
      id="layers"
      aria-label="Material"
      items={clip.layers.map(layer => layer.title)}
      selected={@chosen}
      on.select={@chosen = value}
    >
      view label(title) {
        layer = clip.layers.first_where(it => it.title == title) else return
        if clearance.is_uncleared_within(layer, request, trim.window_for(clip, layer)) {
          <span class="lacking" role="img" aria-label="Not cleared:">
            <Icon name={icons.circle_alert}/>
          </span>
        } else {
          <span class="whole" role="img" aria-label="Cleared:">
            <Icon name={icons.circle_check}/>
          </span>
        }
        {title}
      }
    </tabs.Tabs>
    <tabs.Panel id="layers" class="paperwork">
      for layer in clip.layers if layer.title == @chosen {
        <Paperwork
          clip={clip}
          layer={layer}
          request={request}
          window={trim.window_for(clip, layer)}
        />
      }
    </tabs.Panel>
  </section>
}

// The title of whatever blocks the cut, or would with its sound, or else of the first layer.
fn first_to_show(clip: Clip, request: Request, trim: Trim) -> Text {
  span = trim.span() else return clip.layers.first()?.title else ""
  blockers = [trim.sound, :kept].flat_map(sound => verdicts.blockers(clip, request, sound, span))
  (blockers + clip.layers).first()?.title else ""
}

view Paperwork(clip: Clip, layer: Layer, request: Request, window: Span) {
  live is_lacking = clearance.is_uncleared_within(layer, request, window)

  <header>
    <p class="standing">
      <b>"{layer.kind.label}. "</b>
      if @is_lacking {
        {wording.blocking(layer, request, window)}
      } else {
        "Permitted for every country, outlet and day you asked for."
      }
    </p>
    if @is_lacking {
      <AskButton letter={letter.write(clip, layer, request, window)}/>
    }
    <RecordButton clip={clip} layer={layer} start={letter.expected_answer(layer, request, window)}/>
  </header>
  if layer.has_signed_record() and layer.spans_within(window) != layer.spans {
    <p class="scope muted">
      "This goes by {wording.times(layer.spans_within(window))}. Its other seconds may differ."
    </p>
  }
  <Calendar layer={layer} request={request} window={window}/>
  if not layer.agreements.is_empty() or not layer.recorded.is_empty() {
    <Agreements layer={layer}/>
  }
}

// `note` is blank for the archive's own.
data Row {
  reference: Text,
  note: Text,
  licensor: Text,
  countries: Text,
  outlets: Text,
  first: Date,
  last: Date,
}

pub Row is fields.Fields

fn rows_of(layer: Layer) -> List<Row> {
  layer.agreements.map(it => row_of(it, ""))
    + layer.recorded.map(it => row_of(it.terms, note_on(it)))
}

fn note_on(recorded: Recorded) -> Text {
  note = "Recorded here · {wording.span(recorded.span)} · {wording.signing(recorded)}"
  if recorded.terms.has_short_year() { "{note} · {wording.short_year_mark}" } else { note }
}

fn row_of(agreement: Agreement, note: Str) -> Row {
  Row {
    reference: agreement.reference,
    note,
    licensor: agreement.licensor,
    countries: agreement.countries.map(country => country.code).join(" "),
    outlets: agreement.outlets.map(outlet => outlet.label).join(", "),
    first: Date.from_day_number(agreement.term.first),
    last: Date.from_day_number(agreement.term.last),
  }
}

view Agreements(layer: Layer) {
  live columns = [
    data_table.column("reference", "Agreement", cell_class: "wrap"),
    data_table.column("licensor", "Licensor", cell_class: "wrap"),
    data_table.column("countries", "Countries", cell_class: "wrap"),
    data_table.column("outlets", "Outlets", cell_class: "wrap"),
    data_table.column("first", "From"),
    data_table.column("last", "Through"),
  ]
  live table = data_table.table(rows_of(layer), row => "{row.reference} {row.note}", @columns)

  <data_table.Table table={@table} label="Agreements on record" class="in-pane">
    view cell(row, field) {
      match field {
        "reference" => <div>
          {row.reference}
          if row.note != "" { <small class="note">{row.note}</small> }
        </div>
        "first" => "{wording.day(row.first.day_number())}"
        "last" => "{wording.day(row.last.day_number())}"
        else => "{@table.cell_text(row, field)}"
      }
    }
  </data_table.Table>
  if @table.page_count > 1 { <data_table.Footer table={@table}/> }
}
