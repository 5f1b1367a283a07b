// Reads a CSV file, or rows pasted from a spreadsheet. Each row becomes an expense or a problem.
import csv
import ../rules/expense { Category, Expense }
import ../rules/money { Currency }
import ./cells { DateOrder }
import ./old_categories { OldReadings }
import ./quotes
import ./row { Layout, Problem, Row, first_line }

pub data Sheet {
  expenses: List<Expense> = [],
  // How each of their categories was read, by the file's words for it.
  categories: Map<Text, Category> = Map(),
  problems: List<Text> = [],
  // The headings of the columns that aren't read, as the file has them.
  unread: List<Text> = [],
  // A date has its year last and no order was chosen, so nothing has been read.
  needs_order: Bool = false,
  old_readings: OldReadings = OldReadings(),
}

pub fn read_sheet(text: Str, currency: Currency, order: DateOrder?) -> Sheet {
  read_rows(text, currency, order) catch error {
    message = match error {
      Problem(problem) => problem.message
      csv.ParseError(broken) => "This isn’t valid CSV: {broken}."
    }

    Sheet { problems: [message] }
  }
}

fn read_rows(file: Str, currency: Currency, order: DateOrder?) -> Sheet {
  // An old Mac ends its lines with a lone CR.
  text = if first_line(file).has('\r') { file.replace("\r", "\n") } else { Text(file) }

  separator = quotes.separator_in(first_line(text))
  repaired = quotes.as_csv(text, separator, currency)
  var reader = csv.reader(repaired, separator), sheet = Sheet {}
  if not reader.next() { return sheet }
  layout = Layout(reader.row, separator)
  sheet.unread = layout.unread_headings(reader.row)

  while reader.next() {
    if reader.row.all(cell => cell.is_blank()) { continue }
    if order is none and layout.has_year_last(reader.row) { return Sheet { needs_order: true } }
    sheet.add(Row(reader.row, layout, currency), currency, order) catch problem {
      sheet.problems.push("Line {reader.line}: {problem.message}")
    }
  }

  sheet
}

fn Sheet.add(edit self, row: Row, currency: Currency, order: DateOrder?) {
  // The line is held to the limit that its category names, which is the one that the preview shows.
  claim if succeeds {
    row.text(:category) returns written
      and @expenses.last()?.category == cells.category_named(written)
      and @categories.get(written) == cells.category_named(written)
  }

  expense = row.expense(currency, order)
  @categories[row.text(:category)] = expense.category
  @expenses.push(expense)
  @old_readings.add(expense, row, currency, order)
}
