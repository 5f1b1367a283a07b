import ../books { Books }
import ../doubts { doubts_about }
import ../examples { after_closing, meal, reject }

// The sentence of the first doubt about the first claim.
fn first_sentence(books: Books) -> Text {
  review = Review(books)
  doubts_about(review, review.lines[0])[0].detail
}

test "a copy's sentence says what's the same" {
  (other, alike) = each(
    (meal("Ben", 65_00), "day and place"),
    (meal("Ben", 60_00, at: "Trattoria Luca"), "day and amount"),
  )
  expect first_sentence(Books { expenses: [meal("Ana", 60_00, guests: ["Ben"]), other] })
    == "Another claim with diners in common has the same {alike}."
}

test "a closed month's refusal in full has its own sentence, on the day either side too" {
  dinners = [meal("Ana", 60_00, guests: ["Ben"]), meal("Ben", 60_00, day: each(1, 2, 3))]
  expect first_sentence(after_closing(dinners, [reject(1)]))
    == "This may be the same bill as one that a closed month refused in full."
}

expect first_sentence(Books { expenses: [meal("Ana", 160_00, guests: ["Ben"])] })
  == "It comes to $80.00 a head, which is $5.00 over the $75.00 daily meal limit."
