import ./examples { approve, duplicate, meal, purchase, reject, take_off, trim }

test "the small step that crosses a daily limit needs a reason" {
  var ledger = Ledger(Policy {}, [meal("Ana", 40_00), meal("Ana", 35_00), meal("Ana", 1)])
  ledger.decide(approve(0))
  ledger.decide(approve(1))
  expect ledger.decide(approve(2)) fails Refusal.over_limit
  ledger.decide(approve(2, because: "Only a cent"))
  expect ledger.decide(reject(2)) fails Refusal.already_decided
  expect ledger.decide(reject(3)) fails Refusal.unknown_claim
}

test "one claim's reason doesn't excuse the next" {
  var ledger = Ledger(Policy {}, [purchase("Ana", 600_00), purchase("Ana", 5_00)])
  ledger.decide(approve(0, because: "Agreed beforehand"))
  expect ledger.decide(approve(1)) fails Refusal.over_limit
  ledger.decide(trim(1, 0))
}

test "a trim pays exactly what each diner has left" {
  var ledger =
    Ledger(Policy {}, [meal("Ben", 20_00, at: "Deli"), meal("Ana", 160_00, guests: ["Ben"])])
  expect ledger.decide(trim(0, 20_00)) fails Refusal.wrong_trim
  ledger.decide(approve(0))
  expect ledger.decide(trim(1, each(129_99, 130_01, 150_00))) fails Refusal.wrong_trim
  ledger.decide(trim(1, 130_00))
  expect ledger.entries[1].paid.values() == [75_00, 55_00]
}

test "a rejection needs a reason, and uses no allowance" {
  var ledger = Ledger(Policy {}, [meal("Ana", 70_00), meal("Ana", 70_00)])
  expect ledger.decide(reject(0, because: " ")) fails Refusal.unexplained
  ledger.decide(reject(0))
  ledger.decide(approve(1))
}

test "a shared meal isn't paid twice, even if both copies would fit" {
  var ledger =
    Ledger(Policy {}, [meal("Ana", 40_00, guests: ["Ben"]), meal("Ben", 40_00, guests: ["Ana"])])
  ledger.decide(approve(1))
  explained = approve(0, because: "Split over two cards")
  expect ledger.decide(explained) fails Refusal.paid_twice
  expect ledger.decide(Decision { ..approve(0), is_separate_bill: true }) fails Refusal.paid_twice
  ledger.decide(Decision { ..explained, is_separate_bill: true })
}

test "a duplicate's original has to be paid something" {
  var ledger = Ledger(Policy {}, List.filled_by(5, id => meal("Ana", 75_00, at: "Place {id}")))
  for decision in [approve(0), trim(1, 0), reject(2)] { ledger.decide(decision) }
  expect ledger.decide(duplicate(4, of: each(1, 2, 3, 4, 5))) fails Refusal.unpaid_original
  ledger.decide(duplicate(4, of: 0))
}

test "the parts of a split purchase share one limit" {
  second = each(purchase("Ana", 300_00, day: 4), purchase("Ben", 300_00))
  var ledger = Ledger(Policy {}, [purchase("Ana", 400_00), second, purchase("Ana", 500_00, day: 7)])
  ledger.decide(approve(0))
  expect ledger.decide(approve(1)) fails Refusal.over_limit
  ledger.decide(trim(1, 100_00))
  ledger.decide(approve(2))
}

test "what's taken off has to leave a cent, and only the rest is shared" {
  var ledger = Ledger(Policy {}, [meal("Ana", 130_00, guests: ["Ben"]), meal("Cy", 70_00)])
  expect ledger.decide(take_off(1, each(70_00, 70_01))) fails Refusal.nothing_left
  ledger.decide(take_off(1, 69_99))
  ledger.decide(take_off(0, 29_99))
  expect ledger.entries.map(entry => entry.paid.values()) == [[1], [50_01, 50_00]]
  expect ledger.decide(take_off(0, 1)) fails Refusal.already_decided
}

test "a rest that's over a limit needs a written reason, whatever was taken off" {
  (first, second) = each(
    (meal("Ana", 25_00, at: "Deli"), meal("Ana", 70_00)),
    (purchase("Ana", 450_00), purchase("Ana", 70_00, day: 4)),
  )
  var ledger = Ledger(Policy {}, [first, second])
  ledger.decide(approve(0))
  expect ledger.decide(take_off(1, 19_99)) fails Refusal.rest_over_limit
  ledger.decide(each(take_off(1, 20_00), take_off(1, 19_99, because: "Only a cent")))
}

test "one diner's spare allowance doesn't cover another's share of the rest" {
  var ledger =
    Ledger(Policy {}, [meal("Ben", 50_00, at: "Deli"), meal("Ana", 100_00, guests: ["Ben"])])
  ledger.decide(approve(0))
  expect ledger.decide(take_off(1, 25_00)) fails Refusal.rest_over_limit
  ledger.decide(take_off(1, 50_00))
}

test "taking something off either copy doesn't get a bill paid twice" {
  var ledger = Ledger(Policy {}, [meal("Ana", 30_00), meal("Ana", 30_00)])
  (first, second) = each(
    (take_off(0, 22_00), approve(1, because: "Two cards")),
    (approve(0), take_off(1, 22_00, because: "Two cards")),
  )
  ledger.decide(first)
  expect ledger.decide(second) fails Refusal.paid_twice
  ledger.decide(each(duplicate(1, of: 0), Decision { ..second, is_separate_bill: true }))
}
