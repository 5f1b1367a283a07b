// The decisions that stand, in the order that they were made. The spec's rules are claims on the
// ledger's type, and `decide` is the only way to add to it. It starts with what the closed months
// paid, which counts against the open month's claims and isn't judged again.
import ./decision { Decision }
import ./expense { Expense, Policy }
import ./lookup { Lookup, ids_differ }
import ./money { Amount }
import ./past { ClosedClaim, Past }
import ./same_bill { may_be_same_bill }
import ./shares { Allowance, Shares, draws_on, largest_within, shares_of }
import ./spending { Spending }
import ./split { may_be_one_purchase }
import ./terms { Terms, is_pending, share }

part proofs/ledger

pub table Refusal | message: Str {
  unknown_claim   | "That claim is no longer in the month."
  already_decided | "That claim has already been decided."
  over_limit      | "This goes over a limit. Write a reason to approve it in full."
  rest_over_limit | "The rest goes over a limit. Write a reason to approve it, or take more off."
  nothing_left    | "Take off less than the claim. To repay none of it, reject it."
  unexplained     | "Write a reason to reject it. It goes on the repayment list."
  wrong_trim      | "The allowance has changed, so look at the figures again."
  paid_twice      | "This bill seems to be approved already. To pay it too, tick that it's a separate bill and write why."
  unpaid_original | "The claim that this would be a duplicate of isn’t paid."
}

pub type Entry {
  pub readonly expense: Expense,
  pub readonly decision: Decision,
  pub readonly paid: Shares,
  // The part of each share of the rest that its allowance had room for, when this was decided.
  pub readonly fitted: Shares,
}
  // What's repaid is charged to the expense's own diners or nights, once each, and to the cent.
  claim every allowance: Allowance { @paid.has(allowance) == draws_on(@expense, allowance) }
  claim every _, cents in @paid { cents >= 0 }
  claim @paid.values().sum() == @decision.repays(@expense)
  claim if @decision.verdict == :approve { @paid == shares_of(@expense) }
  // What's taken off is refused to the cent, and the rest is shared as a bill of that amount is.
  claim if @decision.verdict is :take_off(cents, _) {
    @paid.values().sum() == @expense.amount - cents
      and @expense.less(cents) is some(rest)
      and @paid == shares_of(rest)
  }
  claim if @decision.verdict is :trim(_) { identical(@paid, @fitted) }
  claim if @decision.verdict == :reject {
    every _, cents in @paid { cents == 0 }
  }
  claim every allowance: Allowance {
    @fitted.has(allowance) == draws_on(@expense, allowance) and (@fitted.get(allowance) else 0) >= 0
  }
  claim @fitted.values().sum() >= 0
  // A trim pays just what fitted, and an approval that didn't fit was over by at least a cent.
  claim match @decision.verdict {
    :trim(to) => @fitted.values().sum() == to < @expense.amount
    :approve => @fitted == @paid or @fitted.values().sum() < @expense.amount
    :take_off(cents, _) => @fitted == @paid or @fitted.values().sum() < @expense.amount - cents
    :reject => true
  }
  // Nobody is repaid more than they claimed, or turned down without being told why.
  claim 0 <= @decision.repays(@expense) <= @expense.amount
  claim if @decision.verdict == :reject { @decision.reason is not none }

pub fn Entry.repays(self) -> Int { @decision.repays(@expense) }

pub fn Entry.rest(self) -> Expense {
  @decision.verdict.rest(@expense) else panic("an entry always leaves something")
}

pub fn Entry.charge(self, allowance: Allowance) -> Int { @paid.get(allowance) else 0 }

fn Entry.is_excused(self) -> Bool { @decision.excuses_excess() }

fn Entry.pays_for(self, other: Expense) -> Bool {
  @repays() > 0 and may_be_same_bill(@expense, other)
}

pub fn Entry.pays_toward(self, purchase: Expense) -> Int {
  if may_be_one_purchase(@expense, purchase) { @repays() } else { 0 }
}

pub spec fn charged(entries: [Entry], allowance: Allowance) -> Int {
  entries.sum(entry => entry.charge(allowance))
}

spec fn unexcused(entries: [Entry], allowance: Allowance) -> Int {
  entries.sum(entry => if entry.is_excused() { 0 } else { entry.charge(allowance) })
}

pub spec fn paid_into_group(entries: [Entry], purchase: Expense) -> Int {
  entries.sum(entry => entry.pays_toward(purchase))
}

pub spec fn decisions_in(entries: [Entry]) -> [Decision] { entries.map(entry => entry.decision) }

pub type Ledger {
  pub readonly expenses: List<Expense>,
  pub readonly past: Past,
  // The closed claims come first.
  pub readonly entries: List<Entry>,
  pub readonly spending: Spending,
  lookup: Lookup,
}
  claim @past.claims.size <= @entries.size
  claim decisions_in(@entries[..@past.claims.size]) == @past.decisions()
  claim every entry in @entries[..@past.claims.size] { @past.records(entry) }
  claim every entry in @entries { @expenses.get(entry.decision.id) == entry.expense }
  claim ids_differ(@entries)
  claim every allowance: Allowance { @spending.used(allowance) == charged(@entries, allowance) }
  claim every allowance: Allowance {
    if allowance.category != :purchase {
      @spending.remaining(allowance)
        == Terms { policy: @spending.policy, expenses: @expenses, past: @past }.left(
          decisions_in(@entries),
          allowance,
        )
    }
  }
  claim @lookup.is_of(@entries)
  // A payment that leaves an allowance over its limit has a written reason.
  claim every at, entry in @entries {
    every allowance: Allowance {
      at < @past.claims.size
        or entry.is_excused()
        or entry.charge(allowance) == 0
        or charged(@entries[..at], allowance) + entry.charge(allowance)
          <= @spending.policy.limit(allowance.category)
    }
  }
  // However small the steps, what's paid without a reason never adds up to more than the closed
  // months have left of the limit.
  claim every allowance: Allowance {
    closed = charged(@entries[..@past.claims.size], allowance)
    most = max(closed, @spending.policy.limit(allowance.category))
    closed + unexcused(@entries[@past.claims.size..], allowance)
      <= min(most, charged(@entries, allowance))
  }
  // A payment that leaves its own purchase's group over the limit has a written reason.
  claim every at, entry in @entries {
    if at >= @past.claims.size
        and entry.expense.category == :purchase
        and entry.repays() > 0
        and not entry.is_excused() {
      paid_into_group(@entries[..at], entry.expense) + entry.repays() <= @spending.policy.purchase
    }
  }
  // So has a payment into the group of a purchase that was paid earlier, if it leaves that over.
  claim every at, entry in @entries {
    every earlier in @entries[..at] {
      if at >= @past.claims.size
          and earlier.repays() > 0
          and entry.pays_toward(earlier.expense) > 0
          and not entry.is_excused() {
        paid_into_group(@entries[..at], earlier.expense) + entry.repays()
          <= @spending.policy.purchase
      }
    }
  }
  // Whatever the order, the open month pays into no paid purchase's group that's over the limit,
  // without a reason on one of its own parts.
  claim every entry in @entries {
    open = @entries[@past.claims.size..]
    if entry.repays() > 0
        and paid_into_group(@entries, entry.expense) > @spending.policy.purchase
        and open.any(part => part.pays_toward(entry.expense) > 0) {
      open.any(part => part.pays_toward(entry.expense) > 0 and part.is_excused())
    }
  }
  // A bill isn't paid a second time, unless the manager has written why it's another bill.
  claim every later, entry in @entries {
    every earlier in 0..later {
      if later >= @past.claims.size
          and entry.repays() > 0
          and @entries[earlier].pays_for(entry.expense) {
        entry.decision.is_separate_bill and entry.decision.reason is not none
      }
    }
  }
  // A claim stands rejected as a duplicate only while its original is paid something.
  claim every entry in @entries[@past.claims.size..] {
    if entry.decision.original() is some(original) {
      any paid in @entries { paid.decision.id == original and paid.repays() > 0 }
    }
  }

pub fn Ledger.new(policy: Policy, take expenses: List<Expense>, past: Past = Past()) -> Ledger {
  require past.line_count <= expenses.size
  claim result.expenses == old expenses and result.spending.policy == policy
  claim identical(result.past, past) and result.decisions() == past.decisions()

  spec terms = Terms { policy, expenses, past }
  var entries = List<Entry>(), spending = Spending(policy), lookup = Lookup(expenses.size)
  for at, closed in past.claims.values() {
    invariant decisions_in(entries) == past.decisions()[..at]
    invariant lookup.is_of(entries) and ids_differ(entries) and spending.policy == policy
    invariant every entry in entries {
      past.records(entry) and expenses.get(entry.decision.id) == entry.expense
    }

    invariant every allowance: Allowance { spending.used(allowance) == charged(entries, allowance) }
    invariant every allowance: Allowance {
      spending.remaining(allowance) == terms.left(decisions_in(entries), allowance)
    }

    entry =
      restored(expenses[closed.decision.id], closed) else panic("this was checked as it was read")
    proof one_more_taken(terms, decisions_in(entries), entry.decision)
    prove decisions_in(entries + [entry]) == decisions_in(entries) + [entry.decision]
    prove every allowance: Allowance {
      terms.takes(entry.decision, allowance) == entry.charge(allowance)
    }

    lookup.add(entries, entry)
    spending.add(entry.paid)
    entries.push(entry)
  }

  Ledger { expenses, past, entries, spending, lookup }
}

// A closed claim's entry, as it was at closing. Returns none if the record has been damaged.
pub fn restored(expense: Expense, closed: ClosedClaim) -> Entry? {
  claim if result is some(entry) { entry.expense == expense and closed.is_record_of(entry) }
  claim if result is some(entry) { identical(closed.fitted_for(expense), entry.fitted) }
  claim if result is some(entry) and closed.decision.verdict.approves_rest() {
    closed.decision.verdict.rest(expense) is some(bill)
      and every allowance: Allowance { entry.charge(allowance) == share(bill, allowance) }
  }

  rest = try closed.decision.verdict.rest(expense)
  fitted = try closed.fitted_for(expense)
  if fitted != shares_of(rest) and not (0 <= fitted.values().sum() < rest.amount) { return none }

  entry_for(expense, rest, closed.decision, fitted) catch _ { none }
}

pub spec fn Ledger.terms(self) -> Terms {
  Terms { policy: @spending.policy, expenses: @expenses, past: @past }
}

pub fn Ledger.open_entries(self) -> [Entry] { @entries[@past.claims.size..] }

pub spec fn Ledger.decisions(self) -> [Decision] { decisions_in(@entries) }

pub fn Ledger.entry_about(self, id: Size) -> Entry? {
  claim identical(result, @entries.first_where(entry => entry.decision.id == id))

  near = @lookup.near(try @expenses.get(id))
  prove every entry in @entries {
    if entry.decision.id == id {
      any one in near { identical(one, entry) }
    }
  }

  prove every one in near {
    any entry in @entries { identical(one, entry) }
  }

  near.first_where(entry => entry.decision.id == id)
}

fn Ledger.is_pending(self, id: Size) -> Bool { @entry_about(id) is none }

fn Ledger.is_paid(self, id: Size) -> Bool {
  @entries.any(entry => entry.decision.id == id and entry.repays() > 0)
}

pub fn Ledger.has_paid_for(self, expense: Expense) -> Bool {
  claim result == @entries.any(entry => entry.pays_for(expense))

  @lookup.near(expense).any(entry => entry.pays_for(expense))
}

pub fn Ledger.paid_copy_of(self, expense: Expense) -> Size? {
  @entries.first_where(entry => entry.pays_for(expense))?.decision.id
}

// The part of each share that could be paid now without going over a limit.
pub fn Ledger.fitting(self, expense: Expense) -> Shares {
  claim every allowance: Allowance {
    result.has(allowance) == draws_on(expense, allowance)
      and 0 <= (result.get(allowance) else 0) <= @spending.remaining(allowance)
  }

  claim every allowance: Allowance {
    if allowance.category != :purchase {
      (result.get(allowance) else 0)
        == min(share(expense, allowance), @spending.remaining(allowance))
    }
  }

  claim if expense.category == :purchase { result.values().sum() <= @room_for(expense) }

  claim result == shares_of(expense) or 0 <= result.values().sum() < expense.amount

  // So the trim that the page offers is the one that the terms allow.
  claim (result == shares_of(expense)) == @terms().fits(@decisions(), expense)
  claim every cents in 0..expense.amount {
    (result.values().sum() == cents) == @terms().is_most_that_fits(@decisions(), expense, cents)
  }

  shares = shares_of(expense)
  if expense.category != :purchase {
    fitted = @spending.fitting(shares)
    proof fits_allowances(@terms(), @decisions(), @spending, expense, shares, fitted)
    return fitted
  }

  room = @room_for(expense)
  fitted = @spending.fitting(shares, at_most: room)
  proof group_covers_allowance(@entries, expense, shares.entry_list()[0].key)
  proof fits_one_share(@spending, shares, fitted, room)
  fitted
}

// The most that could be repaid now without going over a limit, which is what a trim pays.
pub fn Ledger.most_that_fits(self, expense: Expense) -> Int {
  claim if @terms().fits(@decisions(), expense) {
    result == expense.amount
  } else {
    0 <= result < expense.amount and @terms().is_most_that_fits(@decisions(), expense, result)
  }

  fitted = @fitting(expense)
  prove if fitted == shares_of(expense) { fitted.values().sum() == expense.amount } by {
    permutation_of_equal_maps(fitted, shares_of(expense))
  }

  fitted.values().sum()
}

// The largest rest of a meal that could be approved now without going over a limit.
pub fn Ledger.largest_in_full(self, meal: Expense) -> Int {
  proved require meal.category == :meal
  claim 0 <= result <= meal.amount
  claim every amount: Amount {
    if amount <= meal.amount {
      (amount <= result) == @terms().fits(@decisions(), Expense { ..meal, amount })
    }
  } by {
    fits_what_remains(self, Expense { ..meal, amount })
  }

  largest_within(meal, allowance => @spending.remaining(allowance))
}

// A payment has to fit its own group, and that of each paid purchase that it counts with.
fn Ledger.room_for(self, purchase: Expense) -> Int {
  spec taken = @spending.policy.purchase - result
  claim result == 0 or paid_into_group(@entries, purchase) <= taken
  claim every entry in @entries {
    if result > 0 and entry.pays_toward(purchase) > 0 {
      paid_into_group(@entries, entry.expense) <= taken
    }
  }

  // It's the most that fits, since it leaves one of those groups full.
  claim result >= 0
  claim paid_into_group(@entries, purchase) >= taken
    or @entries.any(
      entry => entry.pays_toward(purchase) > 0 and paid_into_group(@entries, entry.expense) >= taken
    )

  claim every cents: Int {
    if cents > 0 {
      (cents <= result) == @terms().groups_have_room(@decisions(), purchase, cents)
    }
  }

  proof groups_agree(self)
  max(0, @spending.policy.purchase - @lookup.fullest_group(@entries, purchase))
}

pub fn Ledger.decide(edit self, decision: Decision) {
  claim @expenses == old @expenses and @spending.policy == old @spending.policy
  claim identical(@past, old @past)
  claim if fails { identical(self, old self) }
  claim if succeeds {
    @entries.last()?.decision == decision and @entries[..@entries.size - 1] == old @entries
  }

  // Nothing is refused but what the rules forbid.
  claim succeeds == (old self).terms().allows((old self).decisions(), decision)
  claim if succeeds { @decisions() == (old self).decisions() + [decision] }

  // The figures that the page takes from `fitting` are the ones that are accepted, and kept.
  claim if succeeds {
    decision.verdict.rest(@expenses[decision.id]) is some(bill)
      and @entries.last()?.fitted == (old self).fitting(bill)
  }

  claim if @expenses.get(decision.id) is some(claimed)
      and old @is_pending(decision.id)
      and not old @has_paid_for(claimed) {
    fits = old @fitting(claimed)
    succeeds == match decision.verdict {
      :approve => fits == shares_of(claimed) or decision.excuses_excess()
      :trim(to) => to == fits.values().sum() and to < claimed.amount
      :take_off(cents, _) => claimed.less(cents) is some(bill)
        and ((old self).fitting(bill) == shares_of(bill) or decision.excuses_excess())
      :reject => decision.reason is not none
        and if decision.duplicate_of is some(original) { old @is_paid(original) }
    }
  }

  expense = @expenses.get(decision.id) else fail Refusal.unknown_claim
  proof finds_earlier_decisions(self, expense, decision.id)
  if not @is_pending(decision.id) { fail Refusal.already_decided }
  rest = decision.verdict.rest(expense) else fail Refusal.nothing_left
  is_explained = decision.is_separate_bill and decision.reason is not none
  if decision.repays(expense) > 0 and @has_paid_for(expense) and not is_explained {
    fail Refusal.paid_twice
  }

  if decision.original() is some(original) and not @is_paid(original) {
    fail Refusal.unpaid_original
  }

  fitted = @fitting(rest)
  proof judges_its_rest(self, decision, expense, rest, fitted)
  entry = entry_for(expense, rest, decision, fitted)
  proof one_more_taken(@terms(), @decisions(), decision)
  proof takes_its_rest(self, decision, rest)
  prove every allowance: Allowance {
    left = @spending.remaining(allowance)
    if allowance.category != :purchase {
      @terms().left(@decisions() + [decision], allowance) == max(0, left - entry.charge(allowance))
    }
  }

  prove decisions_in(@entries + [entry]) == @decisions() + [decision]
  @lookup.add(@entries, entry)
  @spending.add(entry.paid)
  @entries.push(entry)
}

fn entry_for(expense: Expense, rest: Expense, decision: Decision, take fitted: Shares) -> Entry {
  proved require decision.verdict.rest(expense) == rest
  proved require fitted == shares_of(rest) or 0 <= fitted.values().sum() < rest.amount
  proved require every allowance: Allowance {
    fitted.has(allowance) == draws_on(expense, allowance) and (fitted.get(allowance) else 0) >= 0
  }

  claim succeeds == match decision.verdict {
    :approve | :take_off(_, _) => fitted == shares_of(rest) or decision.excuses_excess()
    :trim(to) => 0 <= to < expense.amount and to == fitted.values().sum()
    :reject => decision.reason is not none
  }

  claim if succeeds {
    result.expense == expense
      and result.decision == decision
      and identical(result.fitted, old fitted)
  }

  claim if succeeds {
    every allowance: Allowance {
      result.charge(allowance) == match decision.verdict {
        :approve | :take_off(_, _) => share(rest, allowance)
        :trim(_) => fitted.get(allowance) else 0
        :reject => 0
      }
    }
  }

  claim if succeeds and not result.is_excused() {
    result.repays() <= fitted.values().sum()
      and every allowance: Allowance { result.charge(allowance) <= (fitted.get(allowance) else 0) }
  }

  shares = shares_of(rest)
  prove if fitted == shares { fitted.values().sum() == rest.amount } by {
    permutation_of_equal_maps(fitted, shares)
  }

  paid = match decision.verdict {
    :approve | :take_off(_, _) if fitted == shares or decision.excuses_excess() => shares
    :approve => fail Refusal.over_limit
    :take_off(_, _) => fail Refusal.rest_over_limit
    :trim(to) if to >= expense.amount or to != fitted.values().sum() => fail Refusal.wrong_trim
    :trim(_) => fitted
    :reject if decision.reason is none => fail Refusal.unexplained
    :reject => Map.of(shares.keys(), allowance => (allowance, 0))
  }

  Entry { expense, decision, paid, fitted }
}
