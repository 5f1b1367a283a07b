// Every open claim in one table, to search, filter and sort.
import fields
import locale
import time { Date }
import extra/data_table { DataTable, column }
import ../desk
import ../frame
import ../rules/line { Line }

data Row {
  id: Size,
  merchant: Text,
  date: Date,
  claimant: Text,
  category: Text,
  doubts: Text,
  status: Text,
  claimed: Int,
  approved: Int,
  // More text for the search to find, such as the guests and the note.
  details: Text,
}

pub Row is fields.Fields

// It's kept here so that a search outlasts a visit to one of its claims.
var query = data_table.Query {}

pub view AllClaims() {
  live columns = [
    column("merchant", "Claim", also_shows: ["details"]),
    column("date", "Date"),
    column("claimant", "Claimant", filter: true),
    column("category", "Category", filter: true),
    column("doubts", "Doubts"),
    column("status", "Status", filter: true),
    column("claimed", "Claimed", searchable: false),
    column("approved", "Approved", searchable: false),
  ]
  live rows = desk.open_lines.map(line => row_for(line))
  live table =
    data_table.table(@rows, row => "{row.id}", @columns, @query, on.query: @query = value)

  <section class="panel">
    <DataTable table={@table} label="All claims">
      view cell(row, field) {
        line = desk.review.lines.get(row.id) else return
        match field {
          "merchant" => <button class="link" on.click={frame.go_to_claim(row.id)}>
            "{line.number()} {row.merchant}"
          </button>
          "date" => "{locale.date(row.date)}"
          "status" => <span class="badge {line.status().tone}">{row.status}</span>
          "claimed" => "{desk.money(row.claimed)}"
          "approved" => if line.is_pending() { "–" } else { "{desk.money(row.approved)}" }
          else => "{@table.cell_text(row, field)}"
        }
      }
    </DataTable>
  </section>
}

fn row_for(line: Line) -> Row {
  expense = line.expense
  Row {
    id: line.id,
    merchant: expense.merchant,
    date: expense.date,
    claimant: expense.claimant,
    category: expense.category.label,
    doubts: desk.places[line.id].doubts.map(doubt => Text(doubt.kind.label)).join(" · "),
    status: line.status().label,
    claimed: expense.amount,
    approved: line.approved(),
    details: "{line.number()} {desk.money(expense.amount)} {expense.guests.join(" ")} {expense.note}",
  }
}
