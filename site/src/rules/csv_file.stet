// Writes rows as a CSV file that's safe to open in a spreadsheet.
import csv

// Whether a text reads back as just these rows, apart from the marks that stop a formula running.
pub spec fn is_file_of(text: [u8], rows: [List<Text>]) -> Bool {
  opaque

  csv.is_written_table(text, rows, ',', true) and csv.is_formula_free(text)
}

pub fn write_table(rows: [List<Text>]) -> Text {
  proved require every row in rows { row.size > 0 }
  claim is_file_of(result, rows)

  var out = csv.Writer.for_people(',')
  for at, row in rows {
    spec before = out.pending_text()
    out.write_row(row)
    proof csv.written_table_grows(out.pending_text(), before, rows, at, out)
  }

  out.take_text()
}
