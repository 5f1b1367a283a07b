// The result of a month: what each person is repaid, and why that isn't more.
import ./books { Books }
import ./csv_file { is_file_of, write_table }
import ./decision { Decision }
import ./expense { Policy }
import ./line { Line, Totals, totals_of }
import ./money { plain, spells }
import ./reasons { explains, names_item, reason_for }
import ./review { Review }

// One month's claims, and the limits that their reasons name.
pub data RepaymentList { lines: List<Line>, policy: Policy }

// The list of a closed month, or with none, that of the open one.
pub fn list_of(review: Review, month: Size?) -> RepaymentList {
  claim identical(result.lines, review.lines.filter(line => line.closed_in == month))
  claim result.policy
    == if month is some(at) { review.ledger.past.months.get(at)?.policy } else { review.policy() }

  RepaymentList { lines: review.lines_in(month), policy: review.policy_in(month) }
}

pub data Statement { key person: Text, lines: List<Line>, totals: Totals }

spec fn own_lines(person: Text, lines: [Line]) -> [Line] {
  lines.filter(line => line.expense.claimant == person)
}

pub fn statements_for(lines: [Line]) -> List<Statement> {
  // Each person is repaid for their own claims, and together that's all that was approved.
  claim every statement in result {
    own = lines.filter(line => line.expense.claimant == statement.person)
    statement.totals.approved == own.sum(line => line.approved())
      and statement.totals.claimed == own.sum(line => line.expense.amount)
  }

  claim result.sum(statement => statement.totals.approved) == lines.sum(line => line.approved())

  // Everyone who claims has one statement, which lists all of their claims.
  claim every line in lines {
    any statement in result { statement.person == line.expense.claimant }
  }

  claim every later, statement in result {
    identical(statement.lines, own_lines(statement.person, lines))
      and not statement.lines.is_empty()
      and every earlier in 0..later { result[earlier].person != statement.person }
  }

  claim result.sum(statement => Int(statement.lines.size)) == lines.size

  groups = lines.group_by(line => line.expense.claimant)
  proof sum_by_groups(lines, line => line.expense.claimant, groups, line => line.approved())
  proof sum_by_groups(lines, line => line.expense.claimant, groups, _ => 1)
  groups.map((person, own) => Statement { person, lines: own, totals: totals_of(own) })
}

// What the list says beside a claim. It's empty only for a plain approval.
pub fn remark_on(line: Line, policy: Policy) -> Text {
  claim if line.refused() > 0 { not result.is_empty() }
  claim if line.entry is some(entry) {
    explains(result, entry, policy)
  } else {
    not result.is_empty()
  }

  if line.entry is some(entry) { return reason_for(entry, policy) }
  if line.open_question() is some(question) {
    "Waiting for an answer: {question}"
  } else {
    "Not decided yet."
  }
}

// Whatever the limits are, and whether its month is open or closed, what a decision that stands has
// taken off is refused to the cent, and the list says what it was for.
pub proof fn what_is_taken_off_is_never_repaid(books: Books, decision: Decision, policy: Policy) {
  require (books.past.decisions() + books.standing()).has(decision)
  claim if decision.verdict is :take_off(cents, item) and Review(books) returns review {
    review.lines.get(decision.id) is some(line)
      and line.expense == books.expenses[decision.id]
      and line.status() == :part_paid
      and line.refused() == cents
      and 0 < line.approved() == line.expense.amount - cents
      and if remark_on(line, policy) returns remark { names_item(remark, cents, item, policy) }
  }
}

// Whether the cells are the currency, and then the lines' claimed, repaid, refused and pending
// sums.
spec fn are_figures_of(cells: [Text], lines: [Line], policy: Policy) -> Bool {
  opaque

  cells.size == 5
    and cells[0] == policy.currency.code
    and spells(cells[1], lines.sum(line => line.expense.amount))
    and spells(cells[2], lines.sum(line => line.approved()))
    and spells(cells[3], lines.sum(line => line.refused()))
    and spells(cells[4], lines.sum(line => if line.entry is none {
      line.expense.amount
    } else {
      0
    }))
}

spec fn is_payments_table(rows: [List<Text>], list: RepaymentList) -> Bool {
  rows.size > 0
    and rows[0] == ["claimant", "currency", "claimed", "repay", "refused", "pending"]
    and (every row in rows[1..] { is_payment_row(row, list) })
    and (every line in list.lines {
      any row in rows[1..] { row.first() == line.expense.claimant }
    })
    and every later in 1..rows.size {
      every earlier in 1..later { rows[earlier].first() != rows[later].first() }
    }
}

spec fn is_payment_row(row: [Text], list: RepaymentList) -> Bool {
  person = row.first() else return false
  own = own_lines(person, list.lines)
  own.size > 0 and are_figures_of(row[1..], own, list.policy)
}

spec fn is_details_table(rows: [List<Text>], list: RepaymentList) -> Bool {
  rows.size == list.lines.size + 1
    and rows[0] == [
      "claimant", "claim", "date", "merchant", "currency", "claimed", "repay", "refused", "pending",
      "reason",
    ]
    and (every row in rows[1..] {
      any line in list.lines { is_row_of(row, line, list.policy) }
    })
    and every line in list.lines {
      any row in rows[1..] { is_row_of(row, line, list.policy) }
    }
}

spec fn is_row_of(row: [Text], line: Line, policy: Policy) -> Bool {
  opaque

  claim if result { row.size == 10 }

  row.size == 10
    and row[0] == line.expense.claimant
    and row[1] == "#" + signed_decimal(line.id + 1)
    and row[2] == "{line.expense.date}"
    and row[3] == line.expense.merchant
    and are_figures_of(row[4..9], [line], policy)
    and row[9] == remark_on(line, policy)
}

// A row for each person, for whoever makes the payments.
pub fn payments_csv(list: RepaymentList) -> Text {
  claim any rows: List<List<Text>> { is_file_of(result, rows) and is_payments_table(rows, list) }

  var rows: List<List<Text>> = [["claimant", "currency", "claimed", "repay", "refused", "pending"]]
  statements = statements_for(list.lines)
  rows += statements.map(statement => payment_row(statement, list.policy))
  prove is_payments_table(rows, list)
  write_table(rows)
}

fn payment_row(statement: Statement, policy: Policy) -> List<Text> {
  claim result.first() == statement.person and are_figures_of(result[1..], statement.lines, policy)

  [statement.person] + figures_of(statement.lines, policy)
}

// A row for each claim, with its reason.
pub fn details_csv(list: RepaymentList) -> Text {
  claim any rows: List<List<Text>> { is_file_of(result, rows) and is_details_table(rows, list) }

  var rows: List<List<Text>> = [
    [
      "claimant", "claim", "date", "merchant", "currency", "claimed", "repay", "refused", "pending",
      "reason",
    ],
  ]
  lines = by_person(list.lines)
  rows += lines.map(line => details_row(line, list.policy))
  prove every at, line in lines { is_row_of(rows[1..][at], line, list.policy) }
  prove is_details_table(rows, list)
  write_table(rows)
}

spec fn is_among(line: Line, lines: [Line]) -> Bool {
  any one in lines { identical(one, line) }
}

fn by_person(lines: [Line]) -> List<Line> {
  claim result.size == lines.size
  claim every line in lines { is_among(line, result) }
  claim every line in result { is_among(line, lines) }

  statements = statements_for(lines)
  var listed = List<Line>()
  for at, statement in statements {
    invariant listed.size == statements[..at].sum(one => Int(one.lines.size))
    invariant every line in lines {
      is_among(line, listed)
        or every one in statements[..at] { one.person != line.expense.claimant }
    }

    prove every line in statement.lines { is_among(line, lines) }

    listed += statement.lines
  }

  listed
}

fn details_row(line: Line, policy: Policy) -> List<Text> {
  claim is_row_of(result, line, policy)

  expense = line.expense
  var row: List<Text> = [expense.claimant, line.number(), "{expense.date}", expense.merchant]
  row += figures_of([line], policy)
  row.push(remark_on(line, policy))
  row
}

fn figures_of(lines: [Line], policy: Policy) -> List<Text> {
  claim result.size == 5 and are_figures_of(result, lines, policy)

  totals = totals_of(lines)
  [
    Text(policy.currency.code),
    plain(totals.claimed),
    plain(totals.approved),
    plain(totals.refused),
    plain(totals.pending),
  ]
}
