// Writes rows of text as CSV that a spreadsheet shows as they are.
import csv
import unicode

pub type Row = List<Text>

pub fn text_of(rows: [Row]) -> Text {
  // Any column can hold a name, which has to stay as it's written. Plain digits are still numbers.
  width = rows.map(row => row.size).max() else 0
  var writer = csv.Writer.for_people(',', List.filled(width, csv.ColumnFormat.words))
  for row in rows { writer.write_row(row.map(uncovered)) }

  // Without this mark, Excel garbles accents.
  "\u{feff}{writer.take_text()}"
}

// A spreadsheet may skip NULs and leading spaces, and find a formula behind them that the writer
// didn't mark.
fn uncovered(cell: Text) -> Text { unicode.trim(cell.replace("\0", "")) }
