// Shows that a closed claim's record gives back the entry that it had.
part of closing

proof fn same_record(one: Entry, other: Entry) {
  require one.expense == other.expense
    and one.decision == other.decision
    and one.fitted == other.fitted
  require shares_of(one.expense) returns _
  claim one == other

  prove every allowance: Allowance { one.paid.get(allowance) == other.paid.get(allowance) }
}

proof fn closed_lines_are_recorded(review: Review) {
  claim every id, _ in review.ledger.past.claims { id < review.lines.size }
  claim every line in review.lines {
    if line.is_closed() {
      line.entry is some(entry) and review.ledger.past.records(entry)
    }
  }

  prove every id, _ in review.ledger.past.claims {
    any entry in review.ledger.entries {
      entry.decision.id == id and review.ledger.past.records(entry)
    }
  }
}

proof fn closed_lines_stay(before: Review, after: Review, month: Size) {
  require after.ledger.past.keeps(before.ledger.past) and month < before.ledger.past.months.size
  require every id, _ in before.ledger.past.claims {
    after.ledger.expenses.get(id) == before.ledger.expenses.get(id)
  }

  claim has_same_list(before, after, month)

  closed_lines_are_recorded(before)
  closed_lines_are_recorded(after)
  prove every line in before.lines {
    if line.is_closed() {
      line.id < after.lines.size and after.lines[line.id].entry == line.entry
    }
  } by {
    if line.is_closed() and line.entry is some(was) and after.lines[line.id].entry is some(now) {
      same_closed_entry(before.ledger.past, was, after.ledger.past, now)
    }
  }
}

proof fn same_closed_entry(before: Past, was: Entry, after: Past, now: Entry) {
  require after.keeps(before) and before.records(was) and after.records(now)
  require now.decision.id == was.decision.id and now.expense == was.expense
  claim now == was

  prove every allowance: Allowance { now.fitted.get(allowance) == was.fitted.get(allowance) }

  same_record(now, was)
}

spec fn is_closing(before: Ledger, after: Ledger) -> Bool {
  after.expenses == before.expenses
    and after.spending.policy == before.spending.policy
    and after.decisions() == before.decisions()
    and after.past.decisions() == before.decisions()
    and after.past.keeps(before.past)
    and every entry in before.open_entries() { after.past.records(entry) }
}

proof fn same_entries(before: Ledger, after: Ledger) {
  require is_closing(before, after)
  claim after.entries == before.entries

  prove every at, entry in before.entries { after.entries[at] == entry } by {
    prove after.entries[at].decision == entry.decision and after.past.records(after.entries[at])

    // It had closed already, or else it has just been recorded.
    if at < before.past.claims.size {
      same_closed_entry(before.past, entry, after.past, after.entries[at])
    } else {
      same_closed_entry(after.past, entry, after.past, after.entries[at])
    }
  }
}

proof fn decided_lines_close(before: Review, after: Review) {
  require is_closing(before.ledger, after.ledger) and after.ledger.entries == before.ledger.entries
  require after.ledger.past.months.size == before.ledger.past.months.size + 1
  claim has_closed_the_decided(before, after)

  closed_lines_are_recorded(after)
  prove every id, line in before.lines {
    after.lines[id].entry == line.entry and after.ledger.past.has(id) == not line.is_pending()
  } by {
    if before.ledger.entries.find_where(entry => entry.decision.id == id) is some(at) {
      prove after.ledger.entries[at] == before.ledger.entries[at]
      prove after.ledger.entries.find_where(entry => entry.decision.id == id) == at
      prove after.ledger.past.records(after.ledger.entries[at])
    } else {
      prove after.lines[id].entry is none
    }
  }
}

proof fn same_room(before: Ledger, after: Ledger) {
  require is_closing(before, after) and after.entries == before.entries
  claim have_same_room(before.terms(), after.terms(), after.decisions())

  prove every allowance: Allowance {
    charged(after.entries, allowance) == charged(before.entries, allowance)
  }
}

spec fn have_same_room(before: Terms, after: Terms, made: [Decision]) -> Bool {
  every allowance: Allowance {
    if allowance.category != :purchase {
      after.left(made, allowance) == before.left(made, allowance)
    }
  }
}

proof fn same_answer(before: Terms, after: Terms, made: [Decision], decision: Decision) {
  require after.policy == before.policy and after.expenses == before.expenses
  require have_same_room(before, after, made)
  claim after.allows(made, decision) == before.allows(made, decision)
}
