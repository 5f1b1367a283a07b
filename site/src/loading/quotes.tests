import ../rules/examples { purchase }
import ./sheet { Sheet, read_sheet }

const all_columns = "date,claimant,category,merchant,amount,guests,nights,note"

fn sheet_of(text: Str) -> Sheet { read_sheet(text, :dollar, :month_first) }

fn four_taxis(notes: [Text]) -> Text {
  """
    {all_columns}
    2026-12-01,Ana Ruiz,Taxi,Cabs,10,,,{notes[0]}
    2026-12-02,Ana Ruiz,Taxi,Cabs,20,,,{notes[1]}
    2026-12-03,Ben Okafor,Taxi,Cabs,40,,,{notes[2]}
    2026-12-04,Cy Dale,Taxi,Cabs,80,,,{notes[3]}
    """
}

test "a quote that would swallow a claim is text" {
  dittos: List<Text> = ["Client visit", `"`, `"`, "Airport"]
  inches: List<Text> = [`"Pro model`, "", "", `Monitor 27"`]
  notes = each(dittos, inches)
  sheet = sheet_of(four_taxis(notes).replace(",", each(",", "\t")))
  expect sheet.expenses.map(expense => Int(expense.amount)) == [10_00, 20_00, 40_00, 80_00]
  expect sheet.expenses.map(expense => expense.note) == notes and sheet.problems == []
}

test "any other quoted cell may run over several lines" {
  sheet = sheet_of(four_taxis(["\"To the airport,\nand back\"", "", "", ""]))
  expect sheet.expenses.map(expense => expense.note) == ["To the airport, and back", "", "", ""]
  expect sheet.problems == []
}

table Jotting  | typed: Str {
  plain        | "Airport"
  ditto        | `"`
  spaced_ditto | `" `
  three_quotes | `"""`
  opening      | `"Pro model`
  closing      | `Monitor 27"`
  quoted       | `"Hotel, ""Inn"""`
  two_lines    | "\"To the airport,\nand back\""
}

data Ride { note: Jotting, is_refund: Bool, has_year_last: Bool }

test "wherever quotes stray, every line that would be a claim by itself is loaded" (
  rides: [Ride; 5],
  has_stray_heading: Bool,
  column: u8,
) {
  separator = each(",", ";", "\t")
  var rows: List<List<Text>> = [["date", "claimant", "category", "merchant", "amount", "guests"]]
  var claimed = List<Int>()
  rows[0].insert(column % 7, if has_stray_heading { `"note` } else { "note" })
  for at, ride in rides {
    date = if ride.has_year_last { "3/2/2026" } else { "2026-03-02" }
    rows.push([date, "Ana", "Taxi", "Cabs", if ride.is_refund { "-5" } else { "{at + 1}" }, ""])
    rows[at + 1].insert(column % 7, ride.note.typed)
    if not ride.is_refund { claimed.push((at + 1) * 1_00) }
  }

  sheet = sheet_of(rows.map(row => row.join(separator)).join(each("\n", "\r\n", "\r")))

  // A refund's quote may close the heading's, which swallows no claim but leaves no columns.
  if has_stray_heading and rides[0].is_refund and sheet.expenses.is_empty() and claimed.size > 0 {
    expect sheet.problems[0].starts_with("The first line has to name the columns.")
    return
  }

  expect sheet.expenses.map(expense => Int(expense.amount)) == claimed
}

test "a quote that's never closed is text, in the last line or the heading" {
  notes: List<Text> = ["", "", "", `"`]
  expect sheet_of(four_taxis(notes)).expenses.map(expense => expense.note) == notes

  sheet = sheet_of("\"id;date;name;type;place;cost\r7;2026-03-02;Ana;Taxi;Shop;5")
  expect sheet.expenses == [purchase("Ana", 5_00)] and sheet.unread == [`"id`]
}

test "a quote can still swallow a line that's no claim, and a note's line that is one is split off" {
  refund = "2026-12-02,Ana,Kit,Depot,-20,,,"
  swallowed = sheet_of("{all_columns}\n2026-12-01,Ana,Kit,Depot,20,,,\"\n{refund}\"")
  expect swallowed.expenses.map(expense => expense.note) == [refund] and swallowed.problems == []

  quoted = sheet_of(four_taxis(["\"As on\n2026-11-02,Ana,Taxi,Cabs,5,,,then\"", "", "", ""]))
  expect quoted.expenses.map(expense => expense.note)[..3] == [`"As on`, `then"`, ""]
}
