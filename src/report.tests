import ./samples { Listing }

test "the report gives each race's values, and accounts for every entry" {
  listings: List<Listing> = [
    [
      ("about", "Town: York\nFast\nand flat"),
      ("logo", "BIN 1"),
      ("map", "BIN y"),
      ("stop-1/", ""),
      ("stop-2/", ""),
    ],
    [
      ("about", "Town: Hull\nWindy"),
      ("logo", "BIN 1"),
      ("map", "BIN h"),
      ("stop-1/", ""),
      ("flood/photo", ""),
    ],
    [("logo", "BIN 2"), ("stop-4/", "")],
  ]
  races = List.filled_by(3, race => Race {
    name: "{2021 + race}",
    tree: samples.tree(listings[race], race),
    skipped: if race == 1 { [("bad\nname", "a pipe")] } else { [] },
  })

  quorum = Quorum.majority(3)
  expect write(distill.distill(races, quorum), races, quorum) == """
    The starter has 4 entries, each found in at least 2 of 3 races.

    Blanks
                  2021       2022   2023
      town        York       Hull   -
      about_text  (2 lines)  Windy  -

    Blanks for each stop
               number
      2021 #1  1
      2021 #2  2
      2022 #1  1
      2023 #1  4

    In the starter
      2 of 3  about
      3 of 3  logo                   differs in 2023
      2 of 3  map                    empty, since the races' files differ
      3 of 3  stop-\{\{stop.number}}/  stands for 4

    Left out of 2021
      nothing

    Left out of 2022
      bad\u{fffd}name  a pipe
      flood/

    Left out of 2023
      nothing

    """
}

test "what few items have is marked, and its values are listed apart" {
  races = List.filled_by(2, race => Race {
    name: "{2021 + race}",
    tree: samples.tree([
      ("stop-1/list", "Bring tables, cups and water"),
      ("stop-2/list", "Bring tables, cups and water"),
      ("stop-2/medic", "Beds: {3 + race}"),
    ]),
  })

  quorum = Quorum.majority(2)
  text = write(distill.distill(races, quorum), races, quorum)
  expect text.contains("Rarer blanks, by stop\n  2021 #2  beds  3\n  2022 #2  beds  4\n")
  expect text.contains("/medic  only where it's put in\n")
}

expect ["", " ", "\r", " York\n"].map(text => cell(text)) == ["(empty)", `" "`, `"\r"`, "York"]
