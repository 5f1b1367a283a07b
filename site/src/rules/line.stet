// One claim as it stands, and the totals of any number of them.
import ./books { Question }
import ./decision { TakeOff }
import ./expense { Expense }
import ./ledger { Entry, Ledger }
import ./shares { Allowance, Shares, draws_on, shares_of }
import ./terms

pub table Status | label: Str  | tone: Literal {
  waiting        | "To review" | "neutral"
  asked          | "Asked"     | "asking"
  approved       | "Approved"  | "success"
  trimmed        | "Trimmed"   | "warning"
  part_paid      | "Part paid" | "warning"
  rejected       | "Rejected"  | "danger"
}

pub type Line {
  pub readonly id: Size,
  pub readonly expense: Expense,
  pub readonly shares: Shares,
  // This is none while the claim is pending.
  pub readonly entry: Entry?,
  pub readonly questions: List<Question>,
  // All that has been taken off it, even by a decision that has gone. The oldest is first.
  pub readonly take_offs: List<TakeOff>,
  // Its month's position among the closed ones. This is none while it's in the open month.
  pub readonly closed_in: Size?,
}
  claim if @entry is some(entry) { entry.expense == @expense and entry.decision.id == @id }
  claim if @expense.category == :purchase {
    any _, cents in @shares { cents == @expense.amount }
  }
  claim every allowance: Allowance {
    @shares.has(allowance) == draws_on(@expense, allowance)
      and (@shares.get(allowance) else 0) == terms.share(@expense, allowance)
  }

pub fn Line.new(id: Size, ledger: Ledger, questions: [Question], take_offs: [TakeOff]) -> Line {
  expense = ledger.expenses[id]
  Line {
    id,
    expense,
    shares: shares_of(expense),
    entry: ledger.entry_about(id),
    questions,
    take_offs,
    closed_in: ledger.past.claims.get(id)?.month,
  }
}

pub fn Line.number(self) -> Text { "#{@id + 1}" }

// The other diners, once each.
pub fn Line.guests(self) -> List<Text> {
  claim every person: Text {
    result.has(person) == (person != @expense.claimant and @expense.has_diner(person))
  }

  prove every person: Text {
    if @expense.has_diner(person) {
      @shares.keys().has(Allowance { category: :meal, person, day: @expense.day() })
    }
  }

  @shares.keys().map(allowance => allowance.person).filter(person => person != @expense.claimant)
}

pub fn Line.is_pending(self) -> Bool { @entry is none }

pub fn Line.is_closed(self) -> Bool { @closed_in is not none }

pub fn Line.open_question(self) -> Text? {
  @questions.first_where(question => question.answer is none)?.text
}

pub fn Line.status(self) -> Status {
  entry = @entry else return if @open_question() is none { :waiting } else { :asked }
  match entry.decision.verdict {
    :approve => :approved
    :trim(_) => :trimmed
    :take_off(_, _) => :part_paid
    :reject => :rejected
  }
}

pub fn Line.approved(self) -> Int {
  claim result == match @entry?.decision.verdict {
    some(:approve) => Int(@expense.amount)
    some(:trim(to)) => to
    some(:take_off(cents, _)) => @expense.amount - cents
    some(:reject) | none => 0
  }

  @entry?.repays() else 0
}

pub fn Line.refused(self) -> Int {
  claim if @entry?.decision.verdict is some(:take_off(cents, _)) { result == cents }

  if @is_pending() { 0 } else { @expense.amount - @approved() }
}

pub fn Line.pending(self) -> Int {
  if @is_pending() { @expense.amount } else { 0 }
}

// What has been approved, or still could be.
pub fn Line.standing(self) -> Int {
  claim result == if @entry is none { Int(@expense.amount) } else { @approved() }

  @approved() + @pending()
}

pub fn Line.share(self, allowance: Allowance) -> Int { @shares.get(allowance) else 0 }

// What's been paid from an allowance, or is asked of it while the claim is pending.
pub fn Line.weight(self, allowance: Allowance) -> Int {
  @entry?.charge(allowance) else @share(allowance)
}

pub type Totals {
  pub readonly claimed: Int,
  pub readonly approved: Int,
  pub readonly refused: Int,
  pub readonly pending: Int,
}
  claim @approved + @refused + @pending == @claimed
  claim @approved >= 0 and @refused >= 0 and @pending >= 0

pub fn totals_of(lines: [Line]) -> Totals {
  claim result.claimed == lines.sum(line => line.expense.amount)
  claim result.approved == lines.sum(line => line.approved())
  claim result.refused == lines.sum(line => line.refused())
  claim result.pending
    == lines.sum(line => if line.entry is none { line.expense.amount } else { 0 })

  Totals {
    claimed: lines.sum(line => Int(line.expense.amount)),
    approved: lines.sum(line => line.approved()),
    refused: lines.sum(line => line.refused()),
    pending: lines.sum(line => line.pending()),
  }
}
