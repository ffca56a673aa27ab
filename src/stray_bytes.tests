import ./outcomes { file_in, laid_out }
import ./samples { Listing, Town }

expect bare("K\u{10FEF6}ln\u{10FE92}s", ["M\u{10FEF6}lln\u{10FE92}s"]) == "K\u{10FEF6}ln"

expect as_spaces("York\u{10FE92}s") == "York s" and as_spaces("York’s") is none
expect word_edges("ab\u{10FE92}s") == [true, false, true, false, false, false, true, true]

// An apostrophe, quotes or dashes beside a town, as those bytes of Windows-1252 are read.
table Quoting | windows: Str {
  bare        | "@"
  owner       | "@\u{10FE92}s"
  quoted      | "\u{10FE93}@\u{10FE94}"
  dashed      | "to\u{10FE96}@\u{10FE96}by"
}

test "an old town is flagged, and kept out of the form, whatever Windows-1252 has beside it" (
  town: Town,
  in_title: Quoting,
  in_permit: Quoting,
  in_passage: Quoting,
) {
  away = if town is :york { Town.hull } else { Town.york }
  listings = [town, town, away][..].map(own => {
    var listing: Listing = [("about", in_title.windows.replace("@", own.title) + " Marathon\n")]
    if own == town {
      listing.push(("permit", "Ask " + in_permit.windows.replace("@", own.title) + " council\n"))
      listing[0].1.add("Park at " + in_passage.windows.replace("@", own.title) + " station\n")
    }

    listing
  })

  top = laid_out(listings, 2)
  expect file_in(top, "report.txt").contains("Check by hand\n  permit ")
  expect not file_in(top, "new.json").contains("Park at")
}
