// Finds the columns by their headings, and reads one row as an expense. Either may fail with a
// problem, in words for the manager.
import csv { Separator }
import ../rules/expense { Expense, Nights }
import ../rules/money { Currency }
import ./cells { DateOrder }

pub table Column | is_required: Bool | headings: Str {
  date           | true              | "date,day,expense date,transaction date"
  claimant       | true              | "claimant,employee,name,person,submitted by"
  category       | true              | "category,type,kind,expense type"
  merchant       | true              | "merchant,vendor,supplier,payee,place"
  amount         | true              | "amount,total,cost"
  guests         | false             | "guests,attendees,diners,guest"
  nights         | false             | "nights"
  note           | false             | "note,notes,description,purpose,memo"
  currency       | false             | "currency,currency code"
}

pub data Problem { message: Text }

// What the first row says about the others.
pub type Layout { pub readonly separator: Separator, width: Size, positions: Map<Column, Int> }

pub type Row { cells: Map<Column, Text> }

pub fn first_line(text: Str) -> Str { text.trim().cut('\n').0.trim_end() }

pub fn Layout.new(heading: [Text], separator: Separator) -> Layout {
  names = heading.map(cell => cells.tidy(cell).lower_ascii())
  var positions = Map<Column, Int>(), missing = List<Text>()
  for column in Column.all {
    match column.headings.split(',').list().filter_map(name => names.find(name)).first() {
      some(position) => positions[column] = position
      none => if column.is_required { missing.push(column.name) }
    }
  }

  if not missing.is_empty() {
    fail Problem {
      message: "The first line has to name the columns. It’s missing: {missing.join(", ")}.",
    }
  }

  Layout { separator, width: heading.size, positions }
}

pub fn Layout.unread_headings(self, heading: [Text]) -> List<Text> {
  var unread = List<Text>()
  for at, cell in heading {
    name = cells.tidy(cell)
    if name != "" and not @positions.values().has(at) { unread.push(name) }
  }

  unread
}

pub fn Layout.has_year_last(self, texts: [Text]) -> Bool {
  texts.get(@positions[:date]) is some(date) and cells.has_year_last(cells.tidy(date))
}

// A row may leave off its last cells, so the comma in an unquoted 1,200.00 needn't make it too
// wide.
fn refuse_split_amount(
  texts: [Text],
  positions: Map<Column, Int>,
  width: Size,
  currency: Currency,
) {
  at = positions.get(:amount) else panic("the amount's column is required")
  next = cells.tidy(texts.get(at + 1) else return)
  joined = "{cells.tidy(texts[at])},{next}"
  if next.size < 3 or cells.read_amount(joined, currency) is none { return }

  // In a complete row, a column that isn't read may well hold a number, such as a cost center.
  if texts.size < width
      or positions.any((column, its) => its == at + 1 and not column.is_required) {
    fail Problem {
      message: "the amount may be {joined}. If so put quotes round it, and if not write its cents.",
    }
  }
}

pub fn Row.new(texts: [Text], layout: Layout, currency: Currency) -> Row {
  Layout { separator, width, positions } = layout
  if separator == ',' { refuse_split_amount(texts, positions, width, currency) }

  // Otherwise an unquoted 1,200.00 would be read as 1.
  if texts.size > width {
    fail Problem {
      message: "it has more cells than there are columns. Put quotes round any that has a comma.",
    }
  }

  Row { cells: Map.of_pairs(positions.map((column, at) => (column, Text(texts.get(at) else "")))) }
}

pub fn Row.text(self, column: Column) -> Text {
  text = cells.tidy(@cells.get(column) else "")
  if text.is_empty() and column.is_required {
    fail Problem { message: "the {column.name} is missing." }
  }

  text
}

pub fn Row.with_text(self, column: Column, text: Str) -> Row {
  var changed = self
  changed.cells[column] = text
  changed
}

fn Row.is_not(self, column: Column, wanted: Str) -> Problem {
  Problem { message: "“{@text(column)}” isn’t {wanted}." }
}

pub fn Row.expense(self, currency: Currency, order: DateOrder?) -> Expense {
  code = @text(:currency).upper_ascii()
  if code != "" and code != currency.code and code != currency.sign {
    fail @is_not(:currency, "this month’s currency, {currency.code}")
  }

  category = cells.read_category(@text(:category))
  date = cells.read_date(@text(:date), order) else fail @is_not(:date, "a date")
  nights: Nights = if category == :hotel { @nights() } else { 1 }
  if date.plus_days(nights) is none { fail @is_not(:date, "a real date") }

  // An unquoted list of guests runs on into the next column.
  if category == :meal and not cells.read_names(@text(:nights)).is_empty() {
    fail @is_not(:nights, "a number of nights. Put quotes round a list of guests")
  }

  Expense {
    date,
    claimant: @text(:claimant),
    category,
    merchant: @text(:merchant),
    amount: cells.read_amount(@text(:amount), currency)
      else fail @is_not(:amount, "an amount above zero in {currency.code}"),
    guests: if category == :meal {
      cells.read_names(@cells.get(:guests) else "", like: @text(:claimant))
    } else {
      []
    },
    nights,
    note: @text(:note),
  }
}

fn Row.nights(self) -> Nights {
  if @text(:nights).is_empty() { return 1 }
  count = @text(:nights).to_int() else fail @is_not(:nights, "a number of nights")
  Nights.of(count) else fail @is_not(:nights, "from 1 to 366 nights")
}
