test "amounts are read to the cent" {
  expect read_amount(
    each("1234.5", "$1,234.50", "1.234,50", "1 234,5", "1234.50 USD", "USD $1234.50"),
    :dollar,
  ) == 1234_50
  expect read_amount("1,234", :dollar) == 1234_00
  expect read_amount("0,07 €", :euro) == 7
}

test "an amount that's doubtful is refused" {
  expect read_amount(
    each("", "0", "-5.00", "(5.00)", "1.234", "12.3456", "1,23.00", "5.", "12 50"),
    :dollar,
  ) is none
  expect read_amount(each("€5", "C$5", "ten", "10000000.01", "99999999999999999999999"), :dollar)
    is none
}

test "4€50 isn't 450 euros, and nor is 0,450" {
  expect read_amount(each("4€50", "0,450"), :euro) is none
}

test "any amount that the page shows reads back" (cents: Amount, currency: Currency) {
  expect read_amount(currency.show(cents), currency) == cents
}

type Digits = Int where 0 <= it <= 9999

test "two runs of digits are only ever units and cents, or thousands and units" (
  front: Digits,
  back: Digits,
) {
  between = each(".", ",", " ", "€", " € ", "EUR", ",€")
  digits = back.zero_pad(4)[each(0, 1, 2, 3)..]
  meant = if between is "." | "," and digits.size <= 2 {
    front * 100 + back % 10.pow(digits.size) * 10.pow(2 - digits.size)
  } else if between is "," | " " and digits.size == 3 and 1 <= front <= 999 {
    (front * 1000 + back % 1000) * 100
  } else {
    0
  }

  cell = "{front}{between}{digits}"
  expect read_amount(each(cell, "€ {cell}", "{cell}€", "{cell} EUR"), :euro) == Amount.of(meant)
}

test "dates follow the chosen order, unless they begin with the year" {
  expect read_date(each("2026-03-04", "3/4/2026", "03/04/26"), :month_first) == Date.of(2026, 3, 4)
  expect read_date(each("2026-03-04", "4/3/2026", "04.03.26"), :day_first) == Date.of(2026, 3, 4)
  expect read_date(each("13/1/2026", "2026-02-30", "3/4", "soon", ""), :month_first) is none
}

expect ["Team lunch", "LODGING", "Hotel breakfast", "Taxi"].map(cell => read_category(cell).name)
  == ["meal", "hotel", "meal", "purchase"]

test "each word in README.md picks its limit, however it's written" {
  (category, words) = each(
    (
      Category.meal,
      "meal breakfast brunch lunch dinner supper dining coffee drink snack food restaurant entertainment",
    ),
    (Category.hotel, "hotel motel lodging accommodation"),
    (Category.purchase, "subsistence supplies taxi remotely"),
  )
  for word in words.words() {
    for cell in ["{word}s", word.upper_ascii(), "Team {word} (Denver)"] {
      expect read_category(cell) == category
    }
  }
}

expect read_names(" Ana  Ruiz; Ben,Cy and Sandy;") == ["Ana Ruiz", "Ben", "Cy", "Sandy"]
expect read_names("Ruiz, Ana; Li, Cy", like: "Okafor, Ben") == ["Ruiz, Ana", "Li, Cy"]
expect read_category("Client entertainment") == :meal

test "brackets nest, and a stray one hides no guest" {
  expect read_names("Tom (CFO (acting), Northwind), Zoë")
    == ["Tom (CFO (acting), Northwind)", "Zoë"]
  expect read_names("Tom (CFO; Ben (IT, Leeds)") == ["Tom (CFO", "Ben (IT, Leeds)"]
  expect read_names("Tom); Ben (IT, Leeds)") == ["Tom)", "Ben (IT, Leeds)"]
}

const people: List<Text> = ["Tom Hale", "Mei", "Sandy Self", "Nona", "李", "Guest 2", "Na", "Mê"]

const fillers: List<Text> = [
  "n/a", "none", "nobody", "alone", "self", "me", "myself", "None", " n/a ", "", "-", "—", "0", "3",
  "(2)", "?",
]

const trimmings: List<Text> = ["", ".", "!", " (host)"]

const breaks: List<Text> = [
  ";",
  ", ",
  "|",
  " & ",
  "\n",
  " and ",
  " AND ",
  ", And ",
  "\u{a0}and\t",
  " and\r\n",
]

type Mention =
  | person(name: u8, break_in_brackets: u8?)
  | filler(word: u8, is_capitals: Bool, trimming: u8)

test "the guests are just the people who were written down" (mentions: List<(Mention, u8)>) {
  var cell = "", guests = List<Text>()
  for (mention, then) in mentions {
    match mention {
      :person(name, inside) => {
        aside = inside.map(pick => " (CFO{breaks[pick % breaks.size]}Northwind)") else ""
        guest = people[name % people.size] + aside
        cell += guest
        guests.push(unicode.words(guest).join(" "))
      }
      :filler(word, is_capitals, trimming) => {
        filler = fillers[word % fillers.size]
        cell += if is_capitals { filler.upper_ascii() } else { filler }
        if filler.char_list().any(unicode.is_letter) {
          cell += trimmings[trimming % trimmings.size]
        }
      }
    }

    cell += breaks[then % breaks.size]
  }

  expect read_names(cell) == guests
}
