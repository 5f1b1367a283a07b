import ./examples { approve, duplicate, meal, purchase, reject, trim }

test "the small step that crosses a daily limit needs a reason" {
  var ledger = Ledger(Policy {}, [meal("Ana", 40_00), meal("Ana", 35_00), meal("Ana", 1)])
  ledger.decide(approve(0))
  ledger.decide(approve(1))
  expect ledger.decide(approve(2)) fails Refusal.over_limit
  ledger.decide(approve(2, because: "Only a cent"))
  expect ledger.decide(reject(2)) fails Refusal.already_decided
  expect ledger.decide(reject(3)) fails Refusal.unknown_claim
}

test "one claim's reason doesn't excuse the next" {
  var ledger = Ledger(Policy {}, [purchase("Ana", 600_00), purchase("Ana", 5_00)])
  ledger.decide(approve(0, because: "Agreed beforehand"))
  expect ledger.decide(approve(1)) fails Refusal.over_limit
  ledger.decide(trim(1, 0))
}

test "a trim pays exactly what each diner has left" {
  var ledger =
    Ledger(Policy {}, [meal("Ben", 20_00, at: "Deli"), meal("Ana", 160_00, guests: ["Ben"])])
  expect ledger.decide(trim(0, 20_00)) fails Refusal.wrong_trim
  ledger.decide(approve(0))
  expect ledger.decide(trim(1, each(129_99, 130_01, 150_00))) fails Refusal.wrong_trim
  ledger.decide(trim(1, 130_00))
  expect ledger.entries[1].paid.values() == [75_00, 55_00]
}

test "a rejection needs a reason, and uses no allowance" {
  var ledger = Ledger(Policy {}, [meal("Ana", 70_00), meal("Ana", 70_00)])
  expect ledger.decide(reject(0, because: " ")) fails Refusal.unexplained
  ledger.decide(reject(0))
  ledger.decide(approve(1))
}

test "a shared meal isn't paid twice, even if both copies would fit" {
  var ledger =
    Ledger(Policy {}, [meal("Ana", 40_00, guests: ["Ben"]), meal("Ben", 40_00, guests: ["Ana"])])
  ledger.decide(approve(1))
  explained = approve(0, because: "Split over two cards")
  expect ledger.decide(explained) fails Refusal.paid_twice
  expect ledger.decide(Decision { ..approve(0), is_separate_bill: true }) fails Refusal.paid_twice
  ledger.decide(Decision { ..explained, is_separate_bill: true })
}

test "a duplicate's original has to be paid something" {
  var ledger = Ledger(Policy {}, List.filled_by(5, id => meal("Ana", 75_00, at: "Place {id}")))
  for decision in [approve(0), trim(1, 0), reject(2)] { ledger.decide(decision) }
  expect ledger.decide(duplicate(4, of: each(1, 2, 3, 4, 5))) fails Refusal.unpaid_original
  ledger.decide(duplicate(4, of: 0))
}

test "the parts of a split purchase share one limit" {
  second = each(purchase("Ana", 300_00, day: 4), purchase("Ben", 300_00))
  var ledger = Ledger(Policy {}, [purchase("Ana", 400_00), second, purchase("Ana", 500_00, day: 7)])
  ledger.decide(approve(0))
  expect ledger.decide(approve(1)) fails Refusal.over_limit
  ledger.decide(trim(1, 100_00))
  ledger.decide(approve(2))
}
