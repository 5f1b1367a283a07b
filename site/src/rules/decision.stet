// What a manager says about one claim. The ledger decides whether it can stand.
import unicode
import ./expense { Expense }
import ./money { Amount }

pub type Words = Text where not unicode.trim(it).is_empty(), "can't be blank"

// Returns none if nothing that can be seen was typed.
pub fn written(text: Str) -> Words? {
  if text.char_list().all(c => c.is_space() or unicode.is_default_ignorable(c)) { return none }
  Words.of(unicode.trim(text))
}

// What may be on a bill, and is never repaid.
pub table Item   | label: Str {
  alcohol        | "Alcohol"
  minibar        | "Minibar"
  tip            | "Tip"
  personal_items | "Personal items"
}

// A trim names the amount that the manager saw, so that it can't quietly turn into another.
pub type Verdict = approve | trim(to: Int) | take_off(cents: Amount, item: Item) | reject

// Whether it pays all of a claim's `rest`, whatever room there is for that.
pub fn Verdict.approves_rest(self) -> Bool { self is :approve | :take_off(_, _) }

// The bill that's held to the limits. Returns none if taking something off leaves nothing of it.
pub fn Verdict.rest(self, expense: Expense) -> Expense? {
  if self is :take_off(cents, _) { expense.less(cents) } else { expense }
}

pub data Decision {
  // A claim's id is its position among the books' expenses.
  id: Size,
  verdict: Verdict,
  reason: Words? = none,
  // The manager was told that this is over a limit. Without that, the reason is only a note.
  is_exception: Bool = false,
  // The manager has found that this isn't the bill that it resembles.
  is_separate_bill: Bool = false,
  // For a rejection as a duplicate, this is the claim that pays for the bill.
  duplicate_of: Size? = none,
}

pub fn Decision.excuses_excess(self) -> Bool {
  claim if result {
    @reason is some(words) and not unicode.trim(words).is_empty()
  }

  // A note on a claim that was within the limit doesn't, and a reason for going over always does.
  claim if @reason is not none {
    result == (@verdict is :approve | :take_off(_, _) and @is_exception)
  }

  @verdict.approves_rest() and @is_exception and @reason is not none
}

pub fn Decision.original(self) -> Size? {
  if @verdict == :reject { @duplicate_of } else { none }
}

pub fn Decision.repays(self, expense: Expense) -> Int {
  match @verdict {
    :approve => expense.amount
    :trim(to) => to
    :take_off(cents, _) => expense.amount - cents
    :reject => 0
  }
}

// What "Take off" refused of a claim. It's remembered after the decision has gone.
pub data TakeOff { id: Size, cents: Amount, item: Item }

pub fn take_offs_in(decisions: [Decision]) -> List<TakeOff> {
  claim every decision in decisions {
    if decision.verdict is :take_off(cents, item) {
      result.has(TakeOff { id: decision.id, cents, item })
    }
  }

  decisions.filter_map(decision => match decision.verdict {
    :take_off(cents, item) => TakeOff { id: decision.id, cents, item }
    else => none
  })
}

expect written(" \u{a0}\n") is none
expect written(" Client visit ") == "Client visit"
