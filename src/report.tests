import ./distill
import ./samples { Listing }

fn report_of(races: [Race]) -> Text {
  quorum = Quorum.majority(races.size)
  made = distill.distill(races, quorum)
  write(made, races, quorum, leftovers.find(made))
}

test "the report gives each race's values, and accounts for every entry" {
  listings: List<Listing> = [
    [
      ("about", "Town: York\nFast\nand flat"),
      ("logo", "BIN 1"),
      ("map", "BIN y"),
      ("stop-1/", ""),
      ("stop-2/", ""),
    ],
    [
      ("about", "Town: Hull\nWindy"),
      ("logo", "BIN 1"),
      ("map", "BIN h"),
      ("stop-1/", ""),
      ("flood/photo", ""),
    ],
    [("logo", "BIN 2"), ("stop-4/", "")],
  ]
  var races = samples.races(listings, names: ["2021", "2022", "2023"])
  races[1].skipped = [("bad\nname", "a pipe")]

  expect report_of(races) == """
    The starter has 4 entries, each found in at least 2 of 3 races.

    Blanks
                  2021       2022   2023
      town        York       Hull   -
      about_text  (2 lines)  Windy  -

    Blanks for each stop
               number
      2021 #1  1
      2021 #2  2
      2022 #1  1
      2023 #1  4

    In the starter
      2 of 3  about
      3 of 3  logo                   differs in 2023
      2 of 3  map                    empty, since the races' files differ
      3 of 3  stop-\{\{stop.number}}/  stands for 4

    Left out of 2021
      nothing

    Left out of 2022
      bad\u{fffd}name  a pipe
      flood/

    Left out of 2023
      nothing

    """
}

test "what few items have is marked, and its values are listed apart" {
  listings = List.filled_by(2, race => {
    listing: Listing = [
      ("stop-1/list", "Bring tables, cups and water"),
      ("stop-2/list", "Bring tables, cups and water"),
      ("stop-2/medic", "Beds: {3 + race}"),
    ]
    listing
  })

  races = samples.races(listings, names: ["2021", "2022"])
  text = report_of(races)
  expect text.contains("Rarer blanks, by stop\n  2021 #2  beds  3\n  2022 #2  beds  4\n")
  expect text.contains("/medic  only where it's put in\n")
}

test "what's to be checked by hand comes straight after the summary, in columns" {
  york: Listing = [("about", "Town: New York"), ("banner", "NEW YORK"), ("new-york-ferry", "Boats")]
  races = samples.races([york, [("about", "Town: Bath")], york])
  expect report_of(races).lines()[1..7] == [
    "",
    "Check by hand",
    "  banner          New York  town",
    "  new-york-ferry  New York  town",
    "",
    "Blanks",
  ]
}

expect ["", " ", "\r", " York\n"].map(text => cell(text)) == ["(empty)", `" "`, `"\r"`, "York"]

// Expects just these rows under "Check by hand". Each has a path, a value and its blank.
pub fn expect_to_check(written: Str, rows: [List<Text>]) {
  shown = rows.map(row => copy [row[0], cell(row[1]), row[2]][..])
  flagged = if rows.is_empty() { "" } else { section("Check by hand", shown) + "\n" }
  expect written.cut_text("\n\n").1 is some(rest) and rest.starts_with("{flagged}Blanks\n")
}
