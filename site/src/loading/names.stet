// Tells when two names are one, and which claimant a guest is.
import text_search
import unicode

// A person's key has the words of their name, so Li Na is LI-NA and isn't Lina. A character that
// can't be seen doesn't part two words.
pub fn person_key_of(name: Str) -> Text {
  visible = unicode.split_where(text_search.fold(name), unicode.is_default_ignorable).join("")
  words_joined(visible, by: " ")
}

// A merchant's has just the letters and digits, so Joe's Café is JOES CAFE.
pub fn merchant_key_of(name: Str) -> Text { words_joined(text_search.fold(name), by: "") }

// Leaves out the spaces and punctuation, and puts `by` between the words that they separated.
pub fn words_joined(text: Str, by: Str) -> Text {
  words = unicode.split_where(
    text,
    c => not unicode.is_letter(c) and not unicode.is_digit(c) and unicode.mark_category(c) is none,
  )
  words.filter(word => not word.is_empty()).join(by)
}

// Puts a space for whatever is in round brackets, unless that would leave no name.
pub fn without_asides(name: Str) -> Text {
  closings = bracket_pairs(name)
  var rest = "", start = 0
  for at in 0..name.size {
    if at >= start and closings.get(at) is some(closing) {
      rest += "{name[start..at]} "
      start = closing + 1
    }
  }

  rest += name[start..]
  if rest.char_list().any(unicode.is_letter) { rest } else { name }
}

// Where each round bracket closes, by where it opens. One that's never closed encloses nothing.
pub fn bracket_pairs(cell: Str) -> Map<Int, Int> {
  var unclosed = List<Int>(), closings = Map<Int, Int>()
  for at, byte in cell.bytes {
    if byte == '(' { unclosed.push(at) }
    if byte == ')' and unclosed.pop() is some(opening) { closings[opening] = at }
  }

  closings
}

// "Ben" and "Ben Okafor (Sales)" may be Ben Okafor, but "Ben (Northwind)" is some other Ben.
spec fn may_be(guest: Text, claimant: Text) -> Bool {
  person_key_of(guest) == person_key_of(claimant.cut(' ').0)
    or person_key_of(without_asides(guest)) == person_key_of(without_asides(claimant))
}

pub spec fn is_only_match(guest: Text, name: Text, claimants: [Text]) -> Bool {
  claimants.has(name) and every other in claimants { may_be(guest, other) == (other == name) }
}

type Member { name: Text, first_name_key: Text, full_name_key: Text }
  claim @first_name_key == person_key_of(@name.cut(' ').0)
  claim @full_name_key == person_key_of(without_asides(@name))

// The claimants, with each one's keys worked out once.
pub type Team { pub readonly claimants: List<Text>, members: List<Member> }
  claim every member in @members { @claimants.has(member.name) }
  claim every name in @claimants {
    any member in @members { member.name == name }
  }

pub fn Team.new(claimants: [Text]) -> Team {
  claim result.claimants == claimants

  var members = List<Member>()
  for name in claimants {
    if members.any(member => member.name == name) { continue }
    members.push(Member {
      name,
      first_name_key: person_key_of(name.cut(' ').0),
      full_name_key: person_key_of(without_asides(name)),
    })
  }

  Team { claimants, members }
}

// Returns the claimant whom a guest is, if there's just one that they may be.
pub fn Team.find(self, guest: Text) -> Text? {
  claim every name: Text { (result == name) == is_only_match(guest, name, @claimants) }

  (whole, bare) = (person_key_of(guest), person_key_of(without_asides(guest)))
  found = @members.filter(member => member.first_name_key == whole or member.full_name_key == bare)
  first = try found.first()
  if found.all(member => member.name == first.name) { first.name } else { none }
}
