// Reads a table on the page, or the clearance sheet, by the names of its columns.
import csv
import test_tabs { BrowserTab, css }

// The rows of the screen's table, with "|" between their cells.
pub fn table_rows(tab: BrowserTab, columns: [Text]) -> List<Text> {
  headings = tab.texts(css("thead th"))
  tab.texts(css("tbody td, tbody th"))
    .chunks(headings.size)
    .map(row => pick(row, headings, columns).join("|"))
}

pub fn sheet_cells(sheet: Str, columns: [Text]) -> List<List<Text>> {
  rows = csv.rows(sheet, ',')
  rows[1..].map(row => pick(row, rows[0], columns))
}

pub fn sheet_rows(sheet: Str, columns: [Text]) -> List<Text> {
  sheet_cells(sheet, columns).map(cells => cells.join("|"))
}

// The cut list has to be on screen.
pub fn download_sheet(tab: BrowserTab) -> Text {
  before = tab.downloads().size
  tab.click("Download clearance sheet")
  tab.downloads().get(before)?.text() else panic("nothing was downloaded")
}

fn pick(row: [Text], headings: [Text], columns: [Text]) -> List<Text> {
  columns.map(name => row[headings.find(name) else panic("no such column")])
}
