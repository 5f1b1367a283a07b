// The closed months, each with its repayment list and its claims to read.
import fields
import icons { Icon }
import extra/data_table { column }
import ../desk
import ../frame { Reading }
import ../rules/line { Line, totals_of }
import ./deciding { Outcome }
import ./questions { Questions }
import ./receipt { Receipt }
import ./repaying { Repaying }
import ./starting_over { StartOver }
import ./tally { Tally }

data Row { at: Size, name: Text, claims: Int, claimed: Int, approved: Int, refused: Int }

pub Row is fields.Fields

pub view PastMonths() {
  <div id="past" class="past" tabindex="-1">
    // Undo or another tab may have taken back what was being read.
    match frame.reading {
      :month(at) if at < desk.books.past.months.size => <OneMonth at={at}/>
      :closed_claim(id) if desk.books.past.has(id) => <OneClaim line={desk.review.lines[id]}/>
      else => <Months/>
    }
  </div>
}

view Months() {
  live columns = [
    column("name", "Month", sortable: false),
    column("claims", "Claims", sortable: false),
    column("claimed", "Claimed", sortable: false),
    column("approved", "Approved", sortable: false),
    column("refused", "Refused", sortable: false),
  ]
  live rows = List.filled_by(desk.books.past.months.size, at => row_for(at)).reversed()
  live table = data_table.table(@rows, row => "{row.at}", @columns, is_paged: false)

  <header><h2 id="past-top">"Past months"</h2><StartOver/></header>
  <section class="panel">
    <data_table.Table table={@table} label="Closed months, newest first">
      view cell(row, field) {
        match field {
          "name" => <button class="link" on.click={frame.go_to_past(:month(row.at))}>
            {row.name}
          </button>
          "claimed" => "{desk.money(row.claimed)}"
          "approved" => "{desk.money(row.approved)}"
          "refused" => "{desk.money(row.refused)}"
          else => "{@table.cell_text(row, field)}"
        }
      }
    </data_table.Table>
  </section>
}

fn row_for(at: Size) -> Row {
  lines = desk.review.lines_in(at)
  totals = totals_of(lines)
  Row {
    at,
    name: desk.name_of(at),
    claims: lines.size,
    claimed: totals.claimed,
    approved: totals.approved,
    refused: totals.refused,
  }
}

view OneMonth(at: Size) {
  <Back to={:months} label="All past months"/>
  <Tally totals={totals_of(desk.review.lines_in(at))}/>
  <Repaying month={at}/>
}

view OneClaim(line: Line) {
  at = line.closed_in else return
  entry = line.entry else return

  <Back to={:month(at)} label={desk.name_of(at)}/>
  <article aria-label="Claim {line.number()}">
    <Receipt line={line}/>
    <Questions line={line}/>
    <Outcome line={line} entry={entry}/>
  </article>
}

view Back(to: Reading, label: Str) {
  <button id="past-top" class="ghost back" on.click={frame.go_to_past(to)}>
    <Icon name={icons.arrow_left}/><span class="clipped">{label}</span>
  </button>
}
