// Past races that follow one random plan, each with its own facts and a few departures. There are
// few values to draw from, so places often vary together, and often only nearly do.
import random { Rng }
import ./samples { Listing }
import ./styles { Style }

// The last two have a byte that isn't UTF-8, and braces.
const towns: List<Text> = [
  "York",
  "YORK",
  "york",
  "New Hull",
  "New-Hull",
  "Ely",
  "K\u{10FEF6}ln",
  `{{Bath}}`,
]

const fillers: List<Text> = ["plan", "water", "-", " ", `{`, `{{`, "!", "é", "\u{10FEFF}", ".txt"]

type Fact = town | year | stop | number | stray
type Bit = filler(Text) | fact(Fact, Style)
type Body = text(List<List<Bit>>) | binary(Bit) | link(Bit) | folder(List<Planned>)
data Planned { name: List<Bit>, is_repeated: Bool, body: Body }

// `stop` and `number` are those of the innermost item.
data Facts { town: Text, year: Text, stop: Text, number: Int }

// Returns two to four races, and how many of them are enough.
pub fn races(seed: u64) -> (List<Listing>, Size) {
  var rng = random.new(seed)
  plan = plan_folder(edit rng, depth: 0)
  listings = List.filled_by(rng.between(2, 4), _ => {
    town = pick(edit rng, towns)
    var listing = Listing()
    stage(edit listing, edit rng, plan, "", Facts {
      town,
      year: "202{rng.below(3)}",
      stop: town,
      number: 1,
    })

    listing
  })

  (listings, Size(rng.between(1, listings.size)))
}

fn pick<T: Copy>(edit rng: Rng, choices: [T]) -> T { choices[rng.below(choices.size)] }

fn plan_bit(edit rng: Rng) -> Bit {
  if rng.chance(0.3) { return :filler(pick(edit rng, fillers)) }
  style = if rng.chance(0.5) { Style.plain } else { pick(edit rng, Style.all) }
  :fact(pick(edit rng, Fact.all), style)
}

fn plan_line(edit rng: Rng, label: Str) -> List<Bit> {
  [Bit.filler(label)] + List.filled_by(rng.between(0, 2), _ => plan_bit(edit rng))
}

fn plan_folder(edit rng: Rng, depth: Int) -> List<Planned> {
  labels = ["signs-", "crew ", "map_", "kit"].first_items(rng.between(1, 4 - depth))
  labels.map(label => {
    body: Body = match rng.below(if depth < 2 { 8 } else { 5 }) {
      0..=2 => :text(["Where: ", "When: ", ""].map(start => plan_line(edit rng, start)))
      3 => :binary(plan_bit(edit rng))
      4 => :link(plan_bit(edit rng))
      else => :folder(plan_folder(edit rng, depth + 1))
    }

    Planned { name: plan_line(edit rng, label), is_repeated: rng.chance(0.4), body }
  })
}

fn spell(edit rng: Rng, bits: [Bit], facts: Facts) -> Text {
  bits
    .map(bit => match bit {
      :filler(text) => text
      :fact(fact, style) => style.spell(match if rng.chance(0.05) { Fact.stray } else { fact } {
        :town => facts.town
        :year => facts.year
        :stop => facts.stop
        :number => "{facts.number}"
        :stray => pick(edit rng, towns)
      })
    })
    .join("")
}

fn stage(edit listing: Listing, edit rng: Rng, plan: [Planned], folder: Str, outer: Facts) {
  for planned in plan {
    for number in 1..=if planned.is_repeated { rng.between(1, 3) } else { 1 } {
      if rng.chance(0.15) { continue }
      var facts = copy outer, suffix = ""
      if planned.is_repeated {
        (facts.stop, facts.number, suffix) = (pick(edit rng, towns), number, "-{number}")
      }

      path = folder + spell(edit rng, planned.name, facts) + suffix
      match planned.body {
        :text(lines) =>
          listing.push((path, lines.map(line => spell(edit rng, line, facts)).join("\n")))
        :binary(bit) => listing.push((path, "BIN " + spell(edit rng, [bit], facts)))
        :link(bit) => listing.push((path, "-> to/x" + spell(edit rng, [bit], facts)))
        :folder(children) => {
          listing.push(("{path}/", ""))
          stage(edit listing, edit rng, children, "{path}/", facts)
        }
      }
    }
  }
}
