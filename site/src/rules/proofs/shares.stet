// Shows which amounts fit, from the order in which their cents are dealt out.
part of shares

spec fn dealt(amount: Int, count: Int, turn: Int) -> Int {
  amount / count + if turn < amount % count { 1 } else { 0 }
}

spec fn is_dealt(shares: Shares, amount: Int, allowances: [Allowance]) -> Bool {
  opaque

  shares.keys() == allowances
    and every turn, one in shares.entry_list() { one.value == dealt(amount, allowances.size, turn) }
}

proof fn one_fits(amount: Int, count: Int, turn: Int, room: Int) {
  require amount >= 0 and 0 <= turn < count
  claim (dealt(amount, count, turn) <= room) == (amount <= room * count + turn)
}

proof fn same_turns(expense: Expense, amount: Amount) {
  claim if allowances_of(expense) returns all
      and allowances_of(Expense { ..expense, amount }) returns other {
    other.keys() == all.keys()
  }
}

proof fn fits_in_turn(expense: Expense, amount: Amount, room: fn(Allowance) -> Int) {
  claim if allowances_of(expense) returns all
      and shares_of(Expense { ..expense, amount }) returns shares {
    (every allowance, cents in shares { cents <= room(allowance) })
      == every turn, allowance in all.keys() { amount <= room(allowance) * all.size + turn }
  }

  same_turns(expense, amount)
  if allowances_of(expense) returns all
      and shares_of(Expense { ..expense, amount }) returns shares {
    prove is_dealt(shares, amount, all.keys())
    prove every turn, one in shares.entry_list() {
      one.key == all.keys()[turn]
        and (one.value <= room(one.key)) == (amount <= room(one.key) * all.size + turn)
    } by {
      one_fits(amount, all.size, turn, room(one.key))
    }
  }
}
