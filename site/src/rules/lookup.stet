// What the ledger keeps beside its entries, so that a decision needn't go through a whole year's.
import ./expense { Expense }
import ./ledger { Entry, paid_into_group }
import ./split { max_days_apart }

// Only an entry that's near an expense's day can be its copy, or in its group.
pub spec fn near_day(entries: [Entry], day: Int) -> [Entry] {
  entries.filter(entry => (entry.expense.day() - day).abs() <= max_days_apart)
}

pub spec fn ids_differ(entries: [Entry]) -> Bool {
  every later, entry in entries {
    every earlier in 0..later { entries[earlier].decision.id != entry.decision.id }
  }
}

pub type Lookup {
  // What's been paid into each entry's group, by its id.
  group_totals: List<Int>,
  entries_near: Map<Int, List<Entry>> = Map(),
}

pub spec fn Lookup.is_of(self, entries: [Entry]) -> Bool {
  opaque

  (every entry in entries {
    @group_totals.get(entry.decision.id) == paid_into_group(entries, entry.expense)
  })
    and every day: Int {
      identical(@entries_near.get(day) else [], near_day(entries, day))
    }
}

pub fn Lookup.new(line_count: Size) -> Lookup {
  claim result.is_of([])

  Lookup { group_totals: List.filled(line_count, 0) }
}

pub fn Lookup.near(self, expense: Expense) -> [Entry] { @entries_near.get(expense.day()) else [] }

// The most that's been paid into a purchase's own group, or that of a paid one that it counts with.
pub fn Lookup.fullest_group(self, entries: [Entry], purchase: Expense) -> Int {
  proved require @is_of(entries)
  claim paid_into_group(entries, purchase) <= result
  claim every entry in entries {
    if entry.pays_toward(purchase) > 0 { paid_into_group(entries, entry.expense) <= result }
  }

  claim result == paid_into_group(entries, purchase) or any entry in entries {
    entry.pays_toward(purchase) > 0 and paid_into_group(entries, entry.expense) == result
  }

  proof group_is_near(entries, purchase)
  near = @near(purchase)
  var fullest = near.sum(entry => entry.pays_toward(purchase))
  for at, entry in near {
    invariant fullest >= paid_into_group(entries, purchase)
    invariant every one in near[..at] {
      if one.pays_toward(purchase) > 0 { paid_into_group(entries, one.expense) <= fullest }
    }

    invariant fullest == paid_into_group(entries, purchase) or any one in entries {
      one.pays_toward(purchase) > 0 and paid_into_group(entries, one.expense) == fullest
    }

    if entry.pays_toward(purchase) > 0 { fullest = max(fullest, @group_totals[entry.decision.id]) }
  }

  prove every one in near.filter(entry => entry.pays_toward(purchase) > 0) {
    paid_into_group(entries, one.expense) <= fullest
  }

  fullest
}

pub fn Lookup.add(edit self, entries: [Entry], added: Entry) {
  proved require @is_of(entries) and ids_differ(entries)
  proved require every entry in entries { entry.decision.id != added.decision.id }
  claim @is_of(entries + [added])

  proof group_is_near(entries, added.expense)
  add_to_groups(edit @group_totals, @entries_near.get(added.expense.day()) else [], added)
  list_near(edit @entries_near, added)
  prove every entry in entries {
    @group_totals.get(entry.decision.id)
      == paid_into_group(entries, entry.expense) + added.pays_toward(entry.expense)
  } by {
    if (entry.expense.day() - added.expense.day()).abs() <= max_days_apart {
      prove any one in near_day(entries, added.expense.day()) { identical(one, entry) }
    } else {
      prove added.pays_toward(entry.expense) == 0
      prove every one in near_day(entries, added.expense.day()) {
        one.decision.id != entry.decision.id
      }
    }
  }

  prove every day: Int {
    identical(near_day(entries + [added], day), near_day(entries, day) + near_day([added], day))
  }
}

fn add_to_groups(edit totals: List<Int>, near: [Entry], added: Entry) {
  proved require ids_differ(near)
  require added.decision.id < totals.size
  proved require every entry in near {
    entry.decision.id < totals.size and entry.decision.id != added.decision.id
  }

  claim totals.size == old totals.size
  claim every entry in near {
    totals.get(entry.decision.id)
      == (old totals)[entry.decision.id] + added.pays_toward(entry.expense)
  }

  claim totals.get(added.decision.id)
    == paid_into_group(near, added.expense) + added.pays_toward(added.expense)
  claim every id, cents in old totals {
    totals.get(id) == cents
      or id == added.decision.id
      or any entry in near { entry.decision.id == id }
  }

  if added.expense.category != :purchase {
    totals[added.decision.id] = 0
    return
  }

  for at, entry in near {
    invariant every done, one in near {
      totals.get(one.decision.id)
        == (old totals)[one.decision.id]
          + if done < at { added.pays_toward(one.expense) } else { 0 }
    }

    invariant every id, cents in old totals {
      totals.get(id) == cents or any one in near { one.decision.id == id }
    }

    if added.pays_toward(entry.expense) > 0 { totals[entry.decision.id] += added.repays() }
  }

  totals[added.decision.id] = near.sum(entry => entry.pays_toward(added.expense)) + added.repays()
}

fn list_near(edit entries_near: Map<Int, List<Entry>>, added: Entry) {
  claim every day: Int {
    identical(
      entries_near.get(day) else [],
      ((old entries_near).get(day) else []) + near_day([added], day),
    )
  }

  first = added.expense.day() - max_days_apart
  for day in first..first + 2 * max_days_apart + 1 {
    invariant every one: Int {
      earlier = (old entries_near).get(one) else []
      identical(
        entries_near.get(one) else [],
        if first <= one < day { earlier + [added] } else { earlier },
      )
    }

    entries_near.get_or_insert(day, []).push(added)
  }
}

proof fn group_is_near(entries: [Entry], purchase: Expense) {
  claim paid_into_group(near_day(entries, purchase.day()), purchase)
    == paid_into_group(entries, purchase)
  claim identical(
    near_day(entries, purchase.day()).filter(entry => entry.pays_toward(purchase) > 0),
    entries.filter(entry => entry.pays_toward(purchase) > 0),
  )

  last = entries.last() else return
  earlier = entries[..entries.size - 1]
  group_is_near(earlier, purchase)
  prove identical(
    near_day(entries, purchase.day()),
    near_day(earlier, purchase.day()) + near_day([last], purchase.day()),
  )
  prove last.pays_toward(purchase) == 0 or identical(near_day([last], purchase.day()), [last])
}
