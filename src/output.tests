// For tests that compile a plan, and read what's printed.
import csv
import ./impose
import ./plan
import ./report

pub fn sheets_for(text: Str) -> Text {
  source = plan.parse(text)
  report.sheets(source, impose.impose(source))
}

pub fn csv_for(text: Str) -> Text {
  source = plan.parse(text)
  report.csv(source, impose.impose(source))
}

// Returns the text in each cell of the diagram that follows a heading.
pub fn read_diagram(output: Str, heading: Str) -> List<List<Text>> {
  // A color plate is named in the summary too, but not after an empty line.
  (_, some(rest)) = output.cut_text("\n\n  {heading}") else panic("no diagram for {heading}")
  var rows = List<List<Text>>()
  for line in rest.cut_text("└").0.lines() {
    cells = line.split_text("│").list()
    if cells.size > 1 {
      rows.push(cells[1..cells.size - 1].map(cell => "{cell.trim()}"))
    }
  }

  rows
}

pub data Row {
  page: Text,
  section: Text,
  side: Text,
  column: Int,
  row: Int,
  rotation: Int,
  color: Text,
}

pub Row is csv.Csv

pub fn read_rows(table_text: Str) -> List<Row> { csv.decode<Row>(table_text, ',') }
