// Short ways to write an expense, a decision or a closed month in a test. They're all in March
// 2026.
import time { Date }
import ./books { Books }
import ./decision { Decision, Item, written }
import ./expense { Expense }
import ./money { Amount }

pub fn march(day: Int) -> Date { Date.of(2026, 3, day) else panic("March has no such day") }

pub fn meal(
  claimant: Str,
  amount: Amount,
  guests: List<Text> = [],
  at: Str = "Luca",
  day: Int = 2,
) -> Expense {
  Expense { date: march(day), claimant, category: :meal, merchant: at, amount, guests }
}

pub fn hotel(claimant: Str, amount: Amount, nights: Int = 1, day: Int = 2) -> Expense {
  Expense { date: march(day), claimant, category: :hotel, merchant: "Inn", amount, nights }
}

pub fn purchase(claimant: Str, amount: Amount, at: Str = "Shop", day: Int = 2) -> Expense {
  Expense { date: march(day), claimant, category: :purchase, merchant: at, amount }
}

pub fn approve(id: Size, because: Str = "") -> Decision {
  Decision { id, verdict: :approve, reason: written(because), is_exception: true }
}

pub fn trim(id: Size, to: Int) -> Decision { Decision { id, verdict: :trim(to) } }

pub fn take_off(id: Size, cents: Amount, item: Item = :alcohol, because: Str = "") -> Decision {
  Decision { id, verdict: :take_off(cents, item), reason: written(because), is_exception: true }
}

pub fn reject(id: Size, because: Str = "No receipt") -> Decision {
  Decision { id, verdict: :reject, reason: written(because) }
}

pub fn duplicate(id: Size, of: Size) -> Decision {
  Decision { ..reject(id, because: "The same bill"), duplicate_of: of }
}

// Decides some of the expenses, and closes them.
pub fn after_closing(expenses: List<Expense>, decisions: List<Decision>) -> Books {
  var books = Books { expenses }
  books.decide(decisions)
  books.close_month("March")
  books
}
