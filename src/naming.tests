// The place is written as <first|second>.
fn name_in(line: Str) -> Text {
  (before, some(rest)) = line.cut('<') else panic("no place")
  (place, some(after)) = rest.cut('>') else panic("no end to the place")
  context = Context { before, after, file_name: "race-notes.txt", is_in_name: false }
  guess(place.split('|').map(value => Text(value)), context).name
}

test name_in {
  "Date: <2021|2022>-04-18"      => "year"
  "Date: 2021-<04|05>-18"        => "month"
  "Date: 2021-04-<18|03>"        => "day"
  "Date: <18|3> April 2021"      => "day"
  "on 18 <April|May>"            => "month"
  "the <10|21.1>km course"       => "distance"
  "Entry fee: $<40|45>"          => "entry_fee"
  `  "Größe": "<S|M>",`          => "grosse"
  "the <Bath|New York> Marathon" => "town"
  "bring <200|350> cups"         => "cups"
  "our director <Ann|Bo>"        => "director"
  "<a|b>"                        => "name"
  "<one\ntwo|three>"             => "race_notes_text"
}

test repeat_name {
  "station- ", "water" => "station"
  "IMG_ ", "photos"    => "photo"
  " ", "charities"     => "charity"
  "km ", ""            => "km"
  " ", ""              => "item"
}

expect identifier("Emergency contact number") == "emergency"
expect identifier("東京 2021") == ""

test "a name is handed out once" {
  var names = Namespace.new()
  expect ["year", "town", "year"].map(name => names.claim_name(name)) == ["year", "town", "year_2"]
}

test "a name with a number isn't handed out twice either" {
  var names = Namespace.new()
  expect ["a_2", "a", "a", "a_3"].map(name => names.claim_name(name))
    == ["a_2", "a", "a_3", "a_3_2"]
}
