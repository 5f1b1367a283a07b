// The result of the month: what each person is repaid, and why that isn't more.
import csv
import ./line { Line, Totals, totals_of }
import ./money { plain }
import ./reasons { reason_for }
import ./review { Review }

pub data Statement { key person: Text, lines: List<Line>, totals: Totals }

pub fn statements_for(lines: [Line]) -> List<Statement> {
  // Each person is repaid for their own claims, and together that's all that was approved.
  claim every statement in result {
    own = lines.filter(line => line.expense.claimant == statement.person)
    statement.totals.approved == own.sum(line => line.approved())
      and statement.totals.claimed == own.sum(line => line.expense.amount)
  }

  claim result.sum(statement => statement.totals.approved) == lines.sum(line => line.approved())

  groups = lines.group_by(line => line.expense.claimant)
  proof sum_by_groups(lines, line => line.expense.claimant, groups, line => line.approved())
  groups.map((person, own) => Statement { person, lines: own, totals: totals_of(own) })
}

// What the list says beside a claim. It's empty only for a plain approval.
pub fn remark_on(line: Line, review: Review) -> Text {
  claim if line.refused() > 0 { not result.is_empty() }

  if line.entry is some(entry) { return reason_for(entry, review.policy()) }
  if line.open_question() is some(question) {
    "Waiting for an answer: {question}"
  } else {
    "Not decided yet."
  }
}

// A row for each person, for whoever makes the payments.
pub fn payments_csv(review: Review) -> Text {
  var out = csv.Writer.for_people(',')
  out.write_row(["claimant", "currency", "claimed", "repay", "refused", "pending"])
  for statement in statements_for(review.lines) {
    out.write_cell(statement.person)
    write_totals(edit out, statement.totals, review)
    out.end_row()
  }

  out.take_text()
}

// A row for each claim, with its reason.
pub fn details_csv(review: Review) -> Text {
  var out = csv.Writer.for_people(',')
  out.write_row([
    "claimant", "claim", "date", "merchant", "currency", "claimed", "repay", "refused", "pending",
    "reason",
  ])
  for line in statements_for(review.lines).flat_map(statement => statement.lines) {
    out.write_cell(line.expense.claimant)
    out.write_cell(line.number())
    out.write_cell("{line.expense.date}")
    out.write_cell(line.expense.merchant)
    write_totals(edit out, totals_of([line]), review)
    out.write_cell(remark_on(line, review))
    out.end_row()
  }

  out.take_text()
}

fn write_totals(edit out: csv.Writer, totals: Totals, review: Review) {
  out.write_cell(review.policy().currency.code)
  for cents in [totals.claimed, totals.approved, totals.refused, totals.pending] {
    out.write_cell(plain(cents))
  }
}
