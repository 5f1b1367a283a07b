// What a manager says about one claim. The ledger decides whether it can stand.
import unicode
import ./expense { Expense }

pub type Words = Text where not unicode.trim(it).is_empty(), "can't be blank"

// Returns none if nothing that can be seen was typed.
pub fn written(text: Str) -> Words? {
  if text.char_list().all(c => c.is_space() or unicode.is_default_ignorable(c)) { return none }
  Words.of(unicode.trim(text))
}

// A trim names the amount that the manager saw, so that it can't quietly turn into another.
pub type Verdict = approve | trim(to: Int) | reject

pub data Decision {
  // A claim's id is its position among the month's expenses.
  id: Size,
  verdict: Verdict,
  reason: Words? = none,
  // The manager was told that this is over a limit. Without that, the reason is only a note.
  is_exception: Bool = false,
  // The manager has found that this isn't the bill that it resembles.
  is_separate_bill: Bool = false,
  // For a rejection as a duplicate, this is the claim that pays for the bill.
  duplicate_of: Size? = none,
}

pub fn Decision.excuses_excess(self) -> Bool {
  claim if result {
    @reason is some(words) and not unicode.trim(words).is_empty()
  }

  // A note on a claim that was within the limit doesn't, and a reason for going over always does.
  claim if @reason is not none { result == (@verdict == :approve and @is_exception) }

  @verdict == :approve and @is_exception and @reason is not none
}

pub fn Decision.original(self) -> Size? {
  if @verdict == :reject { @duplicate_of } else { none }
}

pub fn Decision.repays(self, expense: Expense) -> Int {
  match @verdict {
    :approve => expense.amount
    :trim(to) => to
    :reject => 0
  }
}

expect written(" \u{a0}\n") is none
expect written(" Client visit ") == "Client visit"
