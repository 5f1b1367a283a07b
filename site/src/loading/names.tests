import ../rules/examples { meal, purchase }
import ./files { added_to, new_to }

type Pick = Int where 0 <= it <= 3

// The letters L, I, N and A, with a gap or none after each of the first three.
data Lettering { gaps: [Pick?; 3], is_capitals: Bool, has_accent: Bool, has_unseen_marks: Bool }

fn lettered(how: Lettering) -> Text {
  gaps: List<Text> = [" ", "-", "’", ". \u{a0}"]
  var name = "L"
  for at, letter in [if how.has_accent { "í" } else { "i" }, "n", "a"] {
    if how.has_unseen_marks { name += "\u{200b}" }
    if how.gaps[at] is some(gap) { name += gaps[gap] }
    name += letter
  }

  if how.is_capitals { unicode.upper(name) } else { name }
}

fn have_same_words(one: Lettering, other: Lettering) -> Bool {
  one.gaps.map(gap => gap is none) == other.gaps.map(gap => gap is none)
}

test "the same letters are one person only if they make the same words, but always one merchant" (
  one: Lettering,
  other: Lettering,
) {
  (first, second) = (lettered(one), lettered(other))
  loaded = [purchase(first, 5_00, at: first)]
  expect new_to(loaded, [purchase(second, 9_00, at: second)])
    == [purchase(if have_same_words(one, other) { first } else { second }, 9_00, at: first)]
}

test "a guest is a claimant only if their names have the same words, apart from any in brackets" (
  one: Lettering,
  other: Lettering,
) {
  claimant = "Dee {lettered(one)}"
  guest = "Dee{each(" ", "-", "(Sales)", " (Sales) ")}{lettered(other)}"
  added = added_to([purchase(claimant, 5_00)], [meal("Ana Ruiz", 9_00, guests: [guest])])
  expect added[0].guests == [if have_same_words(one, other) { claimant } else { guest }]
}

test "a guest has a claimant's first name only if it has the same words" (
  one: Lettering,
  other: Lettering,
) {
  claimant = "{lettered(one).replace(" ", "-")} Berg"
  guest = lettered(other)
  added = added_to([purchase(claimant, 5_00)], [meal("Ana Ruiz", 9_00, guests: [guest])])
  expect added[0].guests == [if have_same_words(one, other) { claimant } else { guest }]
}
