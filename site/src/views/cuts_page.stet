// The cut list, judged afresh against whatever the search now asks for.
import browser
import fields
import icons { Icon }
import extra/data_table
import ../cut_list
import ../desk
import ../pictures/frame { Frame }
import ../rules/clearance { Request }
import ../rules/clips { Clip }
import ../rules/cuts { Cut }
import ../rules/verdicts
import ../sheet
import ../trims
import ../wording
import ./lead { Purpose, ScreenTitle }

pub view CutsPage(request: Request) {
  fn download() {
    text = sheet.write(cut_list.entries, request, has_spare: cut_list.has_spare)
    Files.download(File([text], "clearance-sheet.csv"))
  }

  <header class="lead">
    <ScreenTitle>
      if cut_list.is_unreadable {
        "Your saved cut list couldn’t be read"
      } else {
        "{headline(cut_list.entries, request)}"
      }
    </ScreenTitle>
    <Purpose request={request}/>
  </header>
  if cut_list.is_unreadable {
    <p class="empty">"Keeping a cut will start a new list."</p>
  } else if cut_list.entries.is_empty() {
    <p class="empty">"Open a clip, trim it to a cleared stretch, and add that to the list."</p>
  } else {
    <CutTable request={request}/>
    <div class="row">
      <button class="primary" on.click={download()}>
        <Icon name={icons.download}/>"Download clearance sheet"
      </button>
      <label>
        <input
          type="checkbox"
          role="switch"
          checked={cut_list.has_spare}
          on.change={cut_list.set_spare(checked)}
        />
        "Spare seconds for dissolves"
      </label>
      <p class="muted">"Change the search, and every cut is checked again."</p>
    </div>
  }
}

fn headline(entries: [(Clip?, Cut)], request: Request) -> Text {
  if entries.is_empty() { return "Your cut list is empty" }
  cleared = entries.filter(((source, cut)) => cut.is_cleared(source, request))
  seconds = cleared.sum(((_, cut)) => Int(cut.span.length()))
  "{cleared.size} of {entries.size.with_noun("cut", "cuts")} cleared, running {wording.seconds(seconds)}"
}

// `position` is the cut's place in the list.
data Row { position: Int, title: Text, extent: Text, seconds: Int, sound: Text }
pub Row is fields.Fields

fn rows_of(entries: [(Clip?, Cut)]) -> List<Row> {
  List.filled_by(entries.size, position => {
    (source, cut) = entries[position]
    sound = if cut.sound == :muted { "Muted" } else { "On" }
    Row {
      position,
      title: wording.clip_name(source, cut),
      extent: wording.span(cut.span),
      seconds: cut.span.length(),
      sound,
    }
  })
}

view CutTable(request: Request) {
  live columns = [
    data_table.column("title", "Clip", cell_class: "wrap"),
    data_table.column("extent", "Cut"),
    data_table.column("seconds", "Seconds"),
    data_table.column("sound", "Sound"),
    data_table.column("standing", "Clearance", cell_class: "wrap", has_data: false),
    data_table.actions_column("Remove"),
  ]
  live table = data_table.table(
    rows_of(cut_list.entries),
    row => "{row.title} {row.extent} {row.sound}",
    @columns,
  )

  <data_table.Table table={@table} label="Cut list" class="in-pane">
    view cell(row, field) {
      (source, cut) = cut_list.entries.get(row.position) else return
      match field {
        "title" => if source is some(clip) {
          <a class="source" href={desk.link(trims.write_page(clip, trims.of_cut(cut)))}>
            <span class="thumb"><Frame clip={clip} time={F64(cut.span.from)}/></span>{clip.title}
          </a>
        } else {
          "{row.title}"
        }
        "extent" => {
          "{row.extent}"
          if cut_list.has_spare {
            <SpareTimes source={source} cut={cut} request={request}/>
          }
        }
        "standing" => <CutStanding source={source} cut={cut} request={request}/>
        "actions" => {
          <button
            class="icon ghost"
            aria-label="Remove {row.title}, {row.extent}"
            on.click={cut_list.remove(cut)}
          >
            <Icon name={icons.trash}/>
          </button>
        }
        else => "{@table.cell_text(row, field)}"
      }
    }
  </data_table.Table>
  if @table.page_count > 1 { <data_table.Footer table={@table}/> }
}

view SpareTimes(source: Clip?, cut: Cut, request: Request) {
  wider = cut.with_spare(source, request)

  <small class="spare">
    if wider == cut { "No spare seconds" } else { "With spare: {wording.span(wider.span)}" }
  </small>
}

view CutStanding(source: Clip?, cut: Cut, request: Request) {
  if cut.is_cleared(source, request) {
    <span class="status success">"Cleared"</span>
  } else if source is some(clip) {
    titles = verdicts.blockers(clip, request, cut.sound, cut.span).map(layer => layer.title)
    cause = if titles.is_empty() { "unlogged seconds" } else { wording.series(titles) }
    <span class="status danger">"Blocked by {cause}"</span>
  } else {
    <span class="status danger">"No longer in the archive"</span>
  }
}
