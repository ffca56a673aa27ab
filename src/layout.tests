import ./fill
import ./samples { Listing }

fn laid_out(listings: [Listing], needed: Size) -> Tree {
  races = List.filled_by(listings.size, race => Race {
    name: "race{race}",
    tree: samples.tree(listings[race], race),
  })

  quorum = Quorum { races: races.size, needed }
  files(distill.distill(races, quorum), races, quorum)
}

// What a user gets who answers NEW wherever the form asks, and changes nothing else in it.
fn next_race(listings: [Listing], needed: Size) -> Listing {
  top = laid_out(listings, needed)
  (some(:folder(tree)), some(:text(form))) =
    (top.get("tree")?.body, top.get("new.json")?.body) else panic("a starter has a tree and a form")
  samples.listing(fill.fill(tree, values.decode(form.replace(": null", `: "NEW"`)), 0))
}

// A different word for each number.
fn word(number: Int) -> Text {
  number.zero_pad(4).bytes.map(digit => digit + 49).utf8_lossy()
}

fn runners(count: Int, year: Int) -> Listing {
  List.filled_by(count, bib => bib).flat_map(bib => {
    listing: Listing = [
      ("runners/bib-{bib}/entry.txt", "Bib: {bib}\nI run at my own risk"),
      ("runners/bib-{bib}/{word(bib)}.jpg", "BIN {year} {bib}"),
    ]
    listing
  })
}

test "a runner's photo isn't listed for every other runner, or given to a new one" {
  past = [runners(50, 2021), runners(50, 2022)]
  values_text = Map.of_pairs(samples.listing(laid_out(past, 2))).get("past/race0.json") else ""
  expect 1 <= values_text.count("{word(7)}.jpg") <= 3
  expect next_race(past, 2).map(entry => entry.0) == ["runners/bib-NEW/entry.txt"]
}
