// Puts a decision into words for the claimant.
import ./decision { Item }
import ./expense { Category, Policy }
import ./ledger { Entry }
import ./money { Amount }
import ./shares { shares_of }

// A reason ends with all that the manager wrote. If the claim went over a limit, it begins with by
// how much, which for a trim is just what was cut, and with which limit that was. If something was
// taken off, it begins with that instead, and says if the rest was allowed over a limit.
pub spec fn explains(text: [u8], entry: Entry, policy: Policy) -> Bool {
  opaque

  expense = entry.expense
  written = entry.decision.reason else ""
  match entry.decision.verdict {
    :reject => text == written
    :trim(to) =>
      names_excess(text, expense.amount - to, expense.category, policy) and text.ends_with(written)
    :approve if entry.fitted != entry.paid => names_excess(
      text,
      expense.amount - entry.fitted.values().sum(),
      expense.category,
      policy,
    ) and text.ends_with("Allowed: " + written)
    :approve if entry.decision.is_separate_bill => text == "A separate bill: " + written
    :approve => text == written
    :take_off(cents, item) => names_item(text, cents, item, policy)
      and text.ends_with(if entry.fitted != entry.paid { "Allowed: " + written } else { written })
  }
}

pub spec fn names_item(text: [u8], cents: Amount, item: Item, policy: Policy) -> Bool {
  name = match item {
    :alcohol => "Alcohol"
    :minibar => "Minibar"
    :tip => "Tip"
    :personal_items => "Personal items"
  }

  text.starts_with("{policy.currency.show(cents)} taken off: {name}.")
}

spec fn names_excess(text: [u8], cents: Int, category: Category, policy: Policy) -> Bool {
  excess = Amount.of(cents) else return false
  (limit, name) = match category {
    :meal => (policy.meal, "daily meal limit")
    :hotel => (policy.hotel, "nightly hotel limit")
    :purchase => (policy.purchase, "single purchase limit")
  }

  text.starts_with("{policy.currency.show(excess)} over the {policy.currency.show(limit)} {name}")
}

pub fn reason_for(entry: Entry, policy: Policy) -> Text {
  // Every cut has a reason.
  claim if entry.repays() < entry.expense.amount { not result.is_empty() }
  claim explains(result, entry, policy)

  written = entry.decision.reason else ""
  match entry.decision.verdict {
    :reject => written
    :trim(_) if written == "" => excess_in_words(entry, policy)
    :trim(_) => "{excess_in_words(entry, policy)} {written}"
    :approve => approval_in_words(entry, policy)
    :take_off(cents, item) => {
      taken = "{policy.currency.show(cents)} taken off: {item.label}."
      approval = approval_in_words(entry, policy)
      if approval == "" { taken } else { "{taken} {approval}" }
    }
  }
}

fn approval_in_words(entry: Entry, policy: Policy) -> Text {
  written = entry.decision.reason else ""
  if entry.fitted != entry.paid { return "{excess_in_words(entry, policy)} Allowed: {written}" }
  if entry.decision.is_separate_bill { "A separate bill: {written}" } else { written }
}

fn excess_in_words(entry: Entry, policy: Policy) -> Text {
  spec over = entry.rest().amount - entry.fitted.values().sum()
  claim if over > 0 { names_excess(result, over, entry.expense.category, policy) }

  category = entry.expense.category
  excess = policy.currency.show(entry.rest().amount - entry.fitted.values().sum())
  limit = policy.currency.show(policy.limit(category))
  "{excess} over the {limit} {category.limit_name}{whose(entry)}{counting(entry, policy)}."
}

// Says which diners, or how many nights, had no room.
fn whose(entry: Entry) -> Text {
  if entry.fitted.size == 1 { return "" }
  short = shares_of(entry.rest()).filter((allowance, cents) => entry.fitted.get(allowance) != cents)
  if entry.expense.category == :hotel { return " across {short.size.with_noun("night", "nights")}" }
  " for {in_a_list(short.map((allowance, _) => allowance.person))}"
}

// Names from a file are quoted, since they may be any words and have commas of their own.
pub fn in_quotes(names: [Text]) -> Text { in_a_list(names.map(name => "“{name}”")) }

fn in_a_list(names: [Text]) -> Text {
  if names.size <= 2 { return names.join(" and ") }
  "{names[..names.size - 1].join(", ")} and {names[names.size - 1]}"
}

// Without this, a cut to a claim that's under the limit by itself would look like a mistake.
fn counting(entry: Entry, policy: Policy) -> Text {
  limit = policy.limit(entry.expense.category)
  is_crowded = shares_of(entry.rest())
    .any((allowance, cents) => entry.fitted.get(allowance) != min(cents, limit))
  if is_crowded { ", counting claims already approved" } else { "" }
}
