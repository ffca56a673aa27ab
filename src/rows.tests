// Two races with two stations each, which are rows 2 to 5. Rows 6 to 8 are shifts at those.
fn with_shifts() -> Rows {
  var rows = Rows.new(2)
  _ = rows.add_repeat("station", true, [(0, "1"), (0, "2"), (1, "1"), (1, "2")])
  _ = rows.add_repeat("shift", true, [(2, "1"), (3, "1"), (4, "1")])
  rows
}

// A place is written as 2=a 3=b, and so is each reading.
fn readings_of(written: Str) -> Text {
  place = Map.of(written.words().list(), pair => (Int(pair[0] - '0'), Text(pair[2..])))
  with_shifts()
    .readings(place)
    .map(reading => reading.column.map((row, text) => "{row}={text}").join(" "))
    .join(" or ")
}

test readings_of {
  ""                => ""
  "0=a 1=b"         => "0=a 1=b"
  "2=a 3=a 4=b 5=b" => "0=a 1=b"
  "2=a 3=a 4=b 5=c" => "2=a 3=a 4=b 5=c"
  "3=a 4=b"         => "3=a 4=b or 0=a 1=b"
  "6=a 7=a 8=b"     => "0=a 1=b"
  "6=a 7=b 8=b"     => "6=a 7=b 8=b or 2=a 3=b 4=b"
}
