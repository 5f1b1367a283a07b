// A made-up month, which is also the example of the file's format.
import ./sheet { Sheet, read_sheet }

const bytes: [u8] = embed "sample.csv"

pub fn text() -> Text { bytes.utf8_lossy() }

pub fn as_sheet() -> Sheet { read_sheet(text(), :dollar, none) }

expect as_sheet().expenses.size == 24
