// A place is written as its values in races 0, 1, 2 and so on, with _ for a race that lacks it.
fn column(written: Str) -> Column {
  var values = Column()
  for row, text in written.split(',').list() {
    if text != "_" { values[row] = text }
  }

  values
}

fn sharing(places: [Str]) -> Text {
  var blanks = Blanks.new()
  for place in places { blanks.bind(column(place)) }
  blanks.bindings.map(binding => "{binding.blank} {binding.style.name}").join(", ")
}

test "places that vary together share a blank, however they're spelled" {
  expect sharing(["New York,Bath", "1,2", "new-york,bath", "NEW YORK,BATH", "1,2"])
    == "0 plain, 1 plain, 0 slug, 0 upper, 1 plain"
}

test "one race that disagrees keeps two places apart" {
  expect sharing(["2021,2022,2023", "2021,2022,2024"]) == "0 plain, 1 plain"
  expect sharing(["Bath,BATH,York", "bath,bath,york"]) == "0 plain, 1 plain"
}

test "a race that lacks a place has no say" {
  expect sharing(["1,2,3,_", "_,2,3,4", "1,_,_,4", "1,_,_,5"])
    == "0 plain, 0 plain, 0 plain, 1 plain"
}

test "places have to be seen to vary together" {
  expect sharing(["1,2,_", "_,2,3"]) == "0 plain, 1 plain"
  expect sharing(["Bath,Bath,Hull,_", "Bath,Bath,_,York"]) == "0 plain, 1 plain"
}

test "a sheet of small numbers doesn't compare each with dozens of others" {
  var blanks = Blanks.new()
  for number in 1000..2000 {
    blanks.bind(column("{number % 10},{number / 10 % 10},{number / 100}"))
  }

  expect blanks.candidates(column("1,2,10")).size == 1
}

type Digit = Int where 0 <= it <= 3
type Digits = [Digit?; 4]

fn digit_column(digits: Digits) -> Column {
  column(digits.map(digit => digit.map(known => "{known}") else "_").join(","))
}

type Sheet = List<Digits> where it.size <= 60

test "a place is tried against just the blanks that it meets and never contradicts" (
  sheet: Sheet,
  digits: Digits,
) {
  var blanks = Blanks.new()
  for earlier in sheet { blanks.bind(digit_column(earlier)) }

  place = digit_column(digits)
  expect blanks.candidates(place) == List.filled_by(blanks.columns.size, id => id).filter(id => {
    both = place.keys().filter(row => blanks.columns[id].has(row))
    not both.is_empty() and both.all(row => blanks.columns[id].get(row) == place.get(row))
  })
}

test "letters that change with their case don't keep a town from its blank" {
  town =
    each("Gießen", "Kırşehir", "İzmir", "Βόλος", "St. John's", "Łódź", "Ærø", "’s-Hertogenbosch")
  style = each(Style.all)
  expect sharing(["{town},New York", "{style.spell(town)},{style.spell("New York")}"])
    == "0 plain, 0 {style.name}"
}
