// A made-up month, which is also the example of the file's format.
import ../rules/expense { Expense }
import ./merging
import ./sheet

const bytes: [u8] = embed "sample.csv"

pub fn text() -> Text { bytes.utf8_lossy() }

pub fn expenses() -> List<Expense> {
  merging.new_lines([], sheet.read_sheet(text(), :dollar, none).expenses)
}

expect expenses().size == 24
