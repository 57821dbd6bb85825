// The register: every agreement that the producer has recorded, to edit or remove.
import fields
import icons { Icon }
import extra/data_table
import ../agreement_list
import ../archive/archive
import ../desk
import ../rules/clips { Recorded }
import ../rules/dates { Dates }
import ../rules/drafts { Draft }
import ../rules/register { Entry }
import ../wording
import ./agreement_form { AgreementForm }
import ./lead { ScreenTitle }

pub view RegisterPage() {
  // It's kept above the rows, so that the typing outlasts a change from another tab.
  var editing: Entry? = none

  <header class="lead">
    <ScreenTitle>"Recorded agreements"</ScreenTitle>
    <p class="purpose">"They’re kept in this browser, and each counts once it’s signed."</p>
  </header>
  if agreement_list.is_unreadable {
    <p class="empty">"Recording an agreement will start a new register."</p>
  } else if agreement_list.entries.is_empty() {
    <p class="empty">"Open a clip, and record an agreement under its Permissions."</p>
  } else {
    <EntryTable on.edit={@editing = value}/>
  }
  if @editing is some(entry) and entry.source(archive.all) is some((clip, layer)) {
    <AgreementForm
      clip={clip}
      layer={layer}
      start={draft_of(entry.recorded)}
      editing={entry}
      on.close={@editing = none}
    />
  }
}

fn draft_of(recorded: Recorded) -> Draft {
  terms = recorded.terms
  Draft {
    reference: terms.reference,
    licensor: terms.licensor,
    countries: terms.countries,
    outlets: terms.outlets,
    dates: Dates.of(terms.term),
    from: wording.timecode(recorded.span.from),
    to: wording.timecode(recorded.span.to),
    is_signed: recorded.is_signed,
  }
}

// `position` is the entry's place in the register. A clip that's gone goes by its saved name.
data Row {
  position: Int,
  reference: Text,
  licensor: Text,
  clip: Text,
  material: Text,
  terms: Text,
  seconds: Text,
  signing: Text,
}

pub Row is fields.Fields

fn rows_of(entries: [Entry]) -> List<Row> {
  List.filled_by(entries.size, position => {
    entry = entries[position]
    Row {
      position,
      reference: entry.recorded.terms.reference,
      licensor: entry.recorded.terms.licensor,
      clip: archive.find(entry.clip_id)?.title else entry.clip_id,
      material: entry.material,
      terms: wording.terms(entry.recorded.terms),
      seconds: wording.span(entry.recorded.span),
      signing: wording.signing(entry.recorded),
    }
  })
}

view EntryTable(on.edit: Entry) {
  live columns = [
    data_table.column("reference", "Agreement", cell_class: "wrap"),
    data_table.column("material", "Material", cell_class: "wrap"),
    data_table.column("terms", "Terms", sortable: false, cell_class: "wrap"),
    data_table.column("seconds", "Seconds"),
    data_table.column("signing", "Status", cell_class: "wrap"),
    data_table.actions_column("Edit or remove", width: 96),
  ]
  live table = data_table.table(
    rows_of(agreement_list.entries),
    row => "{row.reference} {row.material} {row.clip}",
    @columns,
  )

  <data_table.Table table={@table} label="Recorded agreements" class="in-pane">
    view cell(row, field) {
      entry = agreement_list.entries.get(row.position) else return
      is_gone = entry.source(archive.all) is none
      has_short_year = entry.recorded.terms.has_short_year()
      match field {
        "reference" => <div>{row.reference}" "<small>{row.licensor}</small></div>
        "material" => <div>
          {row.material}" "
          <small>
            if is_gone { {row.clip} } else { <a href={desk.link(entry.clip_id)}>{row.clip}</a> }
          </small>
        </div>
        "signing" => if is_gone or has_short_year {
          <div>
            if is_gone {
              <span class="status danger">"No longer in the archive"</span>" "
            }
            if has_short_year {
              <span class="status danger">{wording.short_year_mark}</span>" "
            }
            <small>{row.signing}</small>
          </div>
        } else {
          <span class="status {if entry.recorded.is_signed { "success" } else { "warning" }}">
            {row.signing}
          </span>
        }
        "actions" => <div class="buttons">
          name = "{row.reference} on {row.material}"
          if not is_gone {
            <button class="icon ghost" aria-label="Edit {name}" on.click={on.edit(entry)}>
              <Icon name={icons.pencil}/>
            </button>
          }
          <button
            class="icon ghost"
            aria-label="Remove {name}"
            on.click={agreement_list.remove(entry)}
          >
            <Icon name={icons.trash}/>
          </button>
        </div>
        "terms" => <div class="terms">{row.terms}</div>
        else => "{@table.cell_text(row, field)}"
      }
    }
  </data_table.Table>
  if @table.page_count > 1 { <data_table.Footer table={@table}/> }
}
