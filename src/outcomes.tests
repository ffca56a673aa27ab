// What sample races give when they're distilled in memory, for the tests of any subject.
import ./distill
import ./fill
import ./layout
import ./leftovers
import ./past_races { Race }
import ./quorum { Quorum }
import ./samples { Listing }
import ./starter { Starter }
import ./trees { Tree }
import ./values

pub fn distilled(listings: [Listing]) -> Starter {
  distill.distill(samples.races(listings), Quorum.majority(listings.size))
}

pub fn tree_of(listings: [Listing]) -> Listing { samples.listing(distilled(listings).tree) }

// A race's values, as JSON on one line.
pub fn values_of(listings: [Listing], race: Int) -> Text {
  values.encode(distilled(listings).races[race]).lines().map(line => line.trim()).join("")
}

// All that the starter's folder would hold.
pub fn laid_out(listings: [Listing], needed: Size) -> Tree {
  (races, quorum) = (samples.races(listings), Quorum { races: listings.size, needed })
  made = distill.distill(races, quorum)
  layout.files(made, races, quorum, leftovers.find(made))
}

pub fn file_in(top: Tree, name: Str) -> Text {
  some(:text(text)) = top.get(name)?.body else panic("the starter has no such file")
  text
}

// What a user gets who answers NEW wherever the form asks, and changes nothing else in it.
pub fn with_new_answers(made: Starter, races: [Race], quorum: Quorum) -> Tree {
  top = layout.files(made, races, quorum, leftovers.find(made))
  some(:folder(tree)) = top.get("tree")?.body else panic("the starter has no tree")
  fill.fill(tree, values.decode(file_in(top, "new.json").replace(": null", `: "NEW"`)), 0)
}

pub fn next_race(listings: [Listing], needed: Size) -> Listing {
  (races, quorum) = (samples.races(listings), Quorum { races: listings.size, needed })
  samples.listing(with_new_answers(distill.distill(races, quorum), races, quorum))
}
