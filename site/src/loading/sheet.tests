import ../rules/examples { hotel, march, meal, purchase }
import ../rules/expense { Nights }
import ../rules/money { Amount }

fn sheet_of(text: Str) -> Sheet { read_sheet(text, :dollar, :month_first) }

test "columns are found by their usual names, in any order" {
  sheet = sheet_of(
    "\u{feff}Total,Employee,Vendor,Type,Date,Attendees,Nights\r\n\"1,200.00\",Ana,Inn,Lodging,3/2/2026,Ben,3\r\n,,,,\r\n45, Ben ,Luca,Dinner,2026-03-02,Ana; Cy\r\n"
  )
  expect sheet == Sheet {
    expenses: [hotel("Ana", 1200_00, nights: 3), meal("Ben", 45_00, guests: ["Ana", "Cy"])],
    categories: Map.of_pairs([(Text("Lodging"), Category.hotel), ("Dinner", :meal)]),
  }
}

test "rows may be separated by tabs or semicolons" {
  text = "date,claimant,category,merchant,amount\n2026-03-02,Ana,Taxi,Shop,9.50"
  expect sheet_of(text.replace(",", each("\t", ";"))).expenses == [purchase("Ana", 9_50)]
}

test "each bad row is reported by its line, and the rest are kept" {
  sheet = sheet_of("""
    date,claimant,category,merchant,nights,currency,amount
    2026-03-32,Ana,meal,Luca,,,5
    2026-03-02,,meal,Luca,,,5
    2026-03-02,Ana,meal,Luca,,usd,5
    2026-03-02,Ana,meal,Luca,,EUR,5
    2026-03-02,Ana,meal,Luca,,,-5
    2026-03-02,Ana,hotel,Inn,0,,5
    2026-03-02,Ana,hotel,Inn,1,,1,200.00
    """)
  expect sheet.expenses == [meal("Ana", 5_00)]
  expect sheet.problems == [
    "Line 2: “2026-03-32” isn’t a date.",
    "Line 3: the claimant is missing.",
    "Line 5: “EUR” isn’t this month’s currency, USD.",
    "Line 6: “-5” isn’t an amount above zero in USD.",
    "Line 7: “0” isn’t from 1 to 366 nights.",
    "Line 8: it has more cells than there are columns. Put quotes round any that has a comma.",
  ]
}

expect sheet_of("") == Sheet {}

expect sheet_of("date,name,amount").problems
  == ["The first line has to name the columns. It’s missing: category, merchant."]

test "no text makes it panic" (rest: Text) {
  _ = sheet_of("date,claimant,category,merchant,amount\n{rest}")
}

test "a stay can't run off the end of the calendar" {
  expect sheet_of("date,name,type,place,cost,nights\n9999-12-31,Ana,hotel,Inn,5,3").expenses == []
}

type Day = Int where 1 <= it <= 31
type Flaw = date | amount | merchant | currency
data Written { day: Day, category: Category, amount: Amount, nights: Nights, flaw: Flaw? }

test "every row becomes just the line that was written, or is reported by its number" (
  written: List<Written>,
  first_column: u8,
  order: DateOrder,
) {
  var rows: List<List<Text>> = [
    ["date", "claimant", "category", "merchant", "amount", "guests", "nights", "note", "currency"],
  ]
  var expenses = List<Expense>(), reported = List<Text>()
  for one in written {
    rows.push([
      if one.flaw == :date {
        "3/2026"
      } else if order == :day_first {
        "{one.day}/3/26"
      } else {
        "3/{one.day}/26"
      },
      "Ruiz, Ana",
      one.category.label,
      if one.flaw == :merchant { " " } else { `The "Inn"; Leeds` },
      Currency.dollar.show(if one.flaw == :amount { -one.amount } else { one.amount }),
      "Okafor, Ben; Li, Cy",
      "{one.nights}",
      "Trip {one.day}",
      if one.flaw == :currency { "GBP" } else { "USD" },
    ])
    if one.flaw is not none {
      reported.push("Line {rows.size}")
      continue
    }

    expenses.push(Expense {
      date: march(one.day),
      claimant: "Ruiz, Ana",
      category: one.category,
      merchant: `The "Inn"; Leeds`,
      amount: one.amount,
      guests: if one.category == :meal { ["Okafor, Ben", "Li, Cy"] } else { [] },
      nights: if one.category == :hotel { one.nights } else { 1 },
      note: "Trip {one.day}",
    })
  }

  var out = csv.Writer.for_programs(each(',', ';', '\t'))
  for row in rows {
    out.write_row(row[first_column % row.size..] + row[..first_column % row.size])
  }

  sheet = read_sheet(out.take_text(), :dollar, order)
  expect sheet.expenses == expenses
  expect sheet.problems.map(problem => Text(problem.cut(':').0)) == reported
}

test "nights in words are refused, and not taken for one" {
  expect sheet_of("date,name,type,place,cost,nights\n2026-03-02,Ana,hotel,Inn,300,two").problems
    == ["Line 2: “two” isn’t a number of nights."]
}

const all_columns = "date,claimant,category,merchant,amount,guests,nights,note"

test "an unquoted 1,200.00 isn't read as 1, when the row leaves off its last cells" {
  sheet = sheet_of("{all_columns}\n2026-03-02,Ana,Equipment,Shop,1,200.00")
  expect sheet.expenses == [] and sheet.problems.size == 1
}

test "a guest after an unquoted comma isn't lost among a meal's nights" {
  sheet = sheet_of("{all_columns}\n2026-03-02,Ana,Dinner,Luca,140,Ben,Cy")
  expect sheet.expenses == [] and sheet.problems.size == 1
}

test "a row that's typed without quotes is read as it was meant, or else reported" (
  amount: Amount,
  guest_count: Day,
) {
  columns = each(all_columns, "date,claimant,category,merchant,amount,note,guests,nights,project")
  guests = List.filled_by(guest_count % 4, at => Text("Guest {at}"))
  shown = Currency.dollar.show(amount)
  written = each(shown, shown.replace("$", ""), shown.replace(".00", ""), shown.replace(",", ""))
  gap = if columns == all_columns { "" } else { "," }
  rest = if guests.is_empty() { "" } else { ",{gap}{guests.join(each(", ", "; "))}" }

  sheet = sheet_of("{columns}\n2026-03-02,Ana,Dinner,Luca,{written}{rest}")
  if sheet.problems.is_empty() {
    expect sheet.expenses == [meal("Ana", amount, guests: guests)]
  } else {
    expect sheet.expenses == [] and (written.has(',') or rest.contains(", "))
  }
}

test "a number beside a whole amount is no cause to refuse a row that's complete" {
  (columns, cells) = each(
    ("amount,guests,nights", "140,3,"),
    ("amount,guests,nights", "140,12,n/a"),
    ("amount,cost center", "140,410"),
    ("amount,note", "140.00,410"),
  )
  sheet = sheet_of("date,claimant,category,merchant,{columns}\n2026-03-02,Ana,Lunch,Luca,{cells}")
  expect sheet.expenses.map(expense => Int(expense.amount)) == [140_00]
}

// Each heading has a cell, and another that would change a meal or a stay if its column were read.
const more_columns: List<(Text, Text, Text)> = [
  ("Guests", "Ben", "Cy"),
  ("Guest", "Ben", "Cy"),
  ("Others present", "Ben", "Cy"),
  ("Currency", "USD", "EUR"),
  ("CURRENCY CODE", "USD", "EUR"),
  ("Paid in", "USD", "EUR"),
  ("Nights", "1", "2"),
  ("Memo", "Trip", "Fair"),
  ("Note", "Trip", "Fair"),
  ("Total", "5.00", "6.00"),
  ("Employee", "Ana", "Dee"),
]

fn sheet_with(columns: [(Text, Text, Text)], changed: Int? = none) -> Sheet {
  headings = columns.map(column => ",{column.0}").join("")
  rest = List.filled_by(
    columns.size,
    at => ",{if at == changed { columns[at].2 } else { columns[at].1 }}",
  )
  sheet_of("""
    date,claimant,category,merchant,amount{headings}
    2026-03-02,Ana,Lunch,Luca,5.00{rest.join("")}
    2026-03-02,Ana,Hotel,Inn,5.00{rest.join("")}
    """)
}

// The test reads the file again for each column.
type Picks = List<u8> where it.size <= 16

test "a heading is named as unread exactly when its cells make no difference" (picks: Picks) {
  columns = picks.map(pick => more_columns[pick % more_columns.size])
  sheet = sheet_with(columns)
  var ignored = List<Text>()
  for at, column in columns {
    if sheet_with(columns, changed: at) == sheet { ignored.push(column.0) }
  }

  expect sheet.expenses.size == 2 and sheet.unread == ignored
}

expect sheet_of("\u{feff}date,name,type,place,cost, Paid  in ,, ").unread == ["Paid in"]
