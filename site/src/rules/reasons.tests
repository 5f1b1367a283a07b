import ./decision { Decision }
import ./examples { approve, hotel, meal, purchase, reject, trim }
import ./month { Month }

test "a reason says how much was over which limit, and for whom" {
  var month = Month {
    expenses: [
      meal("Ben", 20_00, at: "Deli"),
      meal("Ana", 140_00, guests: ["Ben"]),
      hotel("Ana", 450_00, nights: 2),
      purchase("Cy", 510_00),
      meal("Cy", 5_00),
    ],
  }

  month.decide([
    approve(0),
    trim(1, 125_00),
    Decision { ..trim(2, 400_00), reason: "Book earlier." },
    approve(3, because: "Agreed"),
    reject(4),
  ])
  expect month.ledger().entries.map(entry => reason_for(entry, month.policy)) == [
    "",
    "$15.00 over the $75.00 daily meal limit for Ben, counting claims already approved.",
    "$50.00 over the $200.00 nightly hotel limit across 2 nights. Book earlier.",
    "$10.00 over the $500.00 single purchase limit. Allowed: Agreed",
    "No receipt",
  ]
}
