import ../rules/examples { hotel, meal, purchase }
import ./sheet { Sheet, read_sheet }
import ./skipping { new_lines }

fn sheet_of(rows: Str) -> Sheet {
  read_sheet("date,claimant,category,merchant,amount,guests,nights\n{rows}", :dollar, none)
}

test "a motel isn't mistaken for its parking, when the file has both" {
  (motel, parking) = (hotel("Ana", 20_00), purchase("Ana", 20_00, at: "Inn"))
  sheet = sheet_of("2026-03-02,Ana,Motel,Inn,20\n2026-03-02,Ana,Parking,Inn,20")
  expect sheet.old_readings.of(motel) == parking and new_lines([parking], sheet) == [motel]
}

test "a hotel's brunch was a stay, unless its nights couldn't be read" {
  brunch = meal("Ana", 20_00, guests: ["Ben"], at: "Inn")
  (nights, saved) = each(("2", some(hotel("Ana", 20_00, nights: 2))), ("0", none))
  sheet = sheet_of("2026-03-02,Ana,Hotel brunch,Inn,20,Ben,{nights}")
  expect sheet.expenses == [brunch] and sheet.old_readings.of(brunch) == saved
}

test "every other word had the limit that it has today" {
  words = "meal breakfast lunch dinner dining coffee drink snack food restaurant entertainment"
    + " hotel lodging accommodation taxi remotely"
  for word in words.words() { expect old_category(word) == cells.read_category(word) }
  expect old_category(each("Brunch", "SUPPER", "motel")) == :purchase
}
