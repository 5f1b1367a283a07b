// Puts a decision into words for the claimant.
import ./expense { Policy }
import ./ledger { Entry }
import ./shares { shares_of }

pub fn reason_for(entry: Entry, policy: Policy) -> Text {
  // Every cut has a reason.
  claim if entry.repays() < entry.expense.amount { not result.is_empty() }

  written = entry.decision.reason else ""
  match entry.decision.verdict {
    :reject => written
    :trim(_) if written == "" => excess_in_words(entry, policy)
    :trim(_) => "{excess_in_words(entry, policy)} {written}"
    :approve if entry.fitted != entry.paid => "{excess_in_words(entry, policy)} Allowed: {written}"
    :approve if entry.decision.is_separate_bill => "A separate bill: {written}"
    :approve => written
  }
}

fn excess_in_words(entry: Entry, policy: Policy) -> Text {
  category = entry.expense.category
  excess = policy.currency.show(entry.expense.amount - entry.fitted.values().sum())
  limit = policy.currency.show(policy.limit(category))
  "{excess} over the {limit} {category.limit_name}{whose(entry)}{counting(entry, policy)}."
}

// Says which diners, or how many nights, had no room.
fn whose(entry: Entry) -> Text {
  if entry.fitted.size == 1 { return "" }
  short =
    shares_of(entry.expense).filter((allowance, cents) => entry.fitted.get(allowance) != cents)
  if entry.expense.category == :hotel { return " across {short.size.with_noun("night", "nights")}" }
  names = short.map((allowance, _) => allowance.person)
  if names.size <= 2 { return " for {names.join(" and ")}" }
  " for {names[..names.size - 1].join(", ")} and {names[names.size - 1]}"
}

// Without this, a cut to a claim that's under the limit by itself would look like a mistake.
fn counting(entry: Entry, policy: Policy) -> Text {
  limit = policy.limit(entry.expense.category)
  is_crowded = shares_of(entry.expense)
    .any((allowance, cents) => entry.fitted.get(allowance) != min(cents, limit))
  if is_crowded { ", counting claims already approved" } else { "" }
}
