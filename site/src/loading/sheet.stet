// Reads a CSV file, or rows pasted from a spreadsheet. Each row becomes an expense or a problem.
import csv { Separator }
import ../rules/expense { Category, Expense, Nights }
import ../rules/money { Currency }
import ./cells { DateOrder }
import ./quotes

table Column | is_required: Bool | headings: Str {
  date       | true              | "date,day,expense date,transaction date"
  claimant   | true              | "claimant,employee,name,person,submitted by"
  category   | true              | "category,type,kind,expense type"
  merchant   | true              | "merchant,vendor,supplier,payee,place"
  amount     | true              | "amount,total,cost"
  guests     | false             | "guests,attendees,diners,guest"
  nights     | false             | "nights"
  note       | false             | "note,notes,description,purpose,memo"
  currency   | false             | "currency,currency code"
}

pub data Sheet {
  expenses: List<Expense> = [],
  // How each of their categories was read, by the file's words for it.
  categories: Map<Text, Category> = Map(),
  // How an earlier version would have saved an expense, where that's different.
  formerly: Map<Expense, Expense> = Map(),
  problems: List<Text> = [],
  // The headings of the columns that aren't read, as the file has them.
  unread: List<Text> = [],
  // A date has its year last and no order was chosen, so nothing has been read.
  needs_order: Bool = false,
}

type Problem { message: Text }

// What the first row says about the others.
type Layout { separator: Separator, width: Size, positions: Map<Column, Int> }

type Row { cells: Map<Column, Text> }

pub fn read_sheet(text: Str, currency: Currency, order: DateOrder?) -> Sheet {
  read_rows(text, currency, order) catch error {
    message = match error {
      Problem(problem) => problem.message
      csv.ParseError(broken) => "This isn’t valid CSV: {broken}."
    }

    Sheet { problems: [message] }
  }
}

fn read_rows(file: Str, currency: Currency, order: DateOrder?) -> Sheet {
  // An old Mac ends its lines with a lone CR.
  text = if first_line(file).has('\r') { file.replace("\r", "\n") } else { Text(file) }

  separator = separator_in(first_line(text))
  layouts = possible_layouts(text, separator)
  repaired = quotes.as_csv(text, separator, line => {
    layouts.any(layout => is_claim(line, layout, currency))
  })

  var reader = csv.reader(repaired, separator), sheet = Sheet {}
  if not reader.next() { return sheet }
  layout = Layout(reader.row, separator)
  sheet.unread = unread_headings(reader.row, layout.positions)

  while reader.next() {
    if reader.row.all(cell => cell.is_blank()) { continue }
    if order is none and has_year_last(reader.row, layout) { return Sheet { needs_order: true } }
    sheet.add(Row(reader.row, layout, currency), currency, order) catch problem {
      sheet.problems.push("Line {reader.line}: {problem.message}")
    }
  }

  sheet
}

fn first_line(text: Str) -> Str { text.trim().cut('\n').0.trim_end() }

// Only the heading is used, since a list of guests may have separators of its own. A quote without
// a partner would hide those that follow it.
fn separator_in(heading: Str) -> Separator {
  is_paired = heading.bytes.count(byte => byte == '"') % 2 == 0
  csv.guess_separator(if is_paired { Text(heading) } else { heading.replace(`"`, "") })
}

// The heading's own quotes may be stray or meant, so it's read both as one line and as several.
fn possible_layouts(text: Str, separator: Separator) -> List<Layout> {
  [first_line(text), text].filter_map(one => Layout(first_row(one, separator), separator) catch _ {
    none
  })
}

fn first_row(text: Str, separator: Separator) -> List<Text> {
  repaired = quotes.as_csv(text, separator, _ => false)
  var reader = csv.reader(repaired, separator)
  if reader.next() { reader.row } else { [] }
}

// Whether a line would be a claim by itself. Either order of dates will do, so that the choice
// can't hide a line.
fn is_claim(line: Str, layout: Layout, currency: Currency) -> Bool {
  row = Row(first_row(line, layout.separator), layout, currency) catch _ { return false }
  DateOrder.all.any(order => {
    _ = row.expense(currency, order) catch _ { return false }
    true
  })
}

fn has_year_last(texts: [Text], layout: Layout) -> Bool {
  texts.get(layout.positions[:date]) is some(date) and cells.has_year_last(cells.tidy(date))
}

fn Sheet.add(edit self, row: Row, currency: Currency, order: DateOrder?) {
  // The line is held to the limit that its category names, which is the one that the preview shows.
  claim if succeeds {
    row.text(:category) returns written
      and @expenses.last()?.category == cells.category_named(written)
      and @categories.get(written) == cells.category_named(written)
  }

  expense = row.expense(currency, order)
  @categories[row.text(:category)] = expense.category
  @expenses.push(expense)

  // A row that the earlier version refused can't be in a saved month.
  former = row.expense(currency, order, ignoring: cells.newer_words) catch Problem(_) { return }
  if former != expense { @formerly[expense] = former }
}

fn Layout.new(heading: [Text], separator: Separator) -> Layout {
  names = heading.map(cell => cells.tidy(cell).lower_ascii())
  var positions = Map<Column, Int>(), missing = List<Text>()
  for column in Column.all {
    match column.headings.split(',').list().filter_map(name => names.find(name)).first() {
      some(position) => positions[column] = position
      none => if column.is_required { missing.push(column.name) }
    }
  }

  if not missing.is_empty() {
    fail Problem {
      message: "The first line has to name the columns. It’s missing: {missing.join(", ")}.",
    }
  }

  Layout { separator, width: heading.size, positions }
}

fn unread_headings(heading: [Text], positions: Map<Column, Int>) -> List<Text> {
  var unread = List<Text>()
  for at, cell in heading {
    name = cells.tidy(cell)
    if name != "" and not positions.values().has(at) { unread.push(name) }
  }

  unread
}

// A row may leave off its last cells, so the comma in an unquoted 1,200.00 needn't make it too
// wide.
fn refuse_split_amount(
  texts: [Text],
  positions: Map<Column, Int>,
  width: Size,
  currency: Currency,
) {
  at = positions.get(:amount) else panic("the amount's column is required")
  next = cells.tidy(texts.get(at + 1) else return)
  joined = "{cells.tidy(texts[at])},{next}"
  if next.size < 3 or cells.read_amount(joined, currency) is none { return }

  // In a complete row, a column that isn't read may well hold a number, such as a cost center.
  if texts.size < width
      or positions.any((column, its) => its == at + 1 and not column.is_required) {
    fail Problem {
      message: "the amount may be {joined}. If so put quotes round it, and if not write its cents.",
    }
  }
}

fn Row.new(texts: [Text], layout: Layout, currency: Currency) -> Row {
  Layout { separator, width, positions } = layout
  if separator == ',' { refuse_split_amount(texts, positions, width, currency) }

  // Otherwise an unquoted 1,200.00 would be read as 1.
  if texts.size > width {
    fail Problem {
      message: "it has more cells than there are columns. Put quotes round any that has a comma.",
    }
  }

  Row { cells: Map.of_pairs(positions.map((column, at) => (column, Text(texts.get(at) else "")))) }
}

fn Row.text(self, column: Column) -> Text {
  text = cells.tidy(@cells.get(column) else "")
  if text.is_empty() and column.is_required {
    fail Problem { message: "the {column.name} is missing." }
  }

  text
}

fn Row.is_not(self, column: Column, wanted: Str) -> Problem {
  Problem { message: "“{@text(column)}” isn’t {wanted}." }
}

fn Row.expense(self, currency: Currency, order: DateOrder?, ignoring: [Text] = []) -> Expense {
  code = @text(:currency).upper_ascii()
  if code != "" and code != currency.code and code != currency.sign {
    fail @is_not(:currency, "this month’s currency, {currency.code}")
  }

  category = cells.read_category(@text(:category), ignoring: ignoring)
  date = cells.read_date(@text(:date), order) else fail @is_not(:date, "a date")
  nights: Nights = if category == :hotel { @nights() } else { 1 }
  if date.plus_days(nights) is none { fail @is_not(:date, "a real date") }

  // An unquoted list of guests runs on into the next column.
  if category == :meal and not cells.read_names(@text(:nights)).is_empty() {
    fail @is_not(:nights, "a number of nights. Put quotes round a list of guests")
  }

  Expense {
    date,
    claimant: @text(:claimant),
    category,
    merchant: @text(:merchant),
    amount: cells.read_amount(@text(:amount), currency)
      else fail @is_not(:amount, "an amount above zero in {currency.code}"),
    guests: if category == :meal {
      cells.read_names(@cells.get(:guests) else "", like: @text(:claimant))
    } else {
      []
    },
    nights,
    note: @text(:note),
  }
}

fn Row.nights(self) -> Nights {
  if @text(:nights).is_empty() { return 1 }
  count = @text(:nights).to_int() else fail @is_not(:nights, "a number of nights")
  Nights.of(count) else fail @is_not(:nights, "from 1 to 366 nights")
}
