// Guesses a name for a blank, from its values and the words around it. A poor guess costs only
// clarity.
import text_search
import ./tokens { Token }

// The surest comes first. A blank takes the surest guess among its places.
pub type Basis = form | label | phrase | file_name | neighbor | nothing
pub data Guess { basis: Basis, name: Text }

pub fn Guess.is_surer_than(self, other: Guess) -> Bool { Int(@basis) < Int(other.basis) }

// `before` and `after` are the rest of the place's line, in one version.
pub data Context { before: Str, after: Str, file_name: Str, is_in_name: Bool }

const months: List<Text> = [
  "january", "february", "march", "april", "may", "june", "july", "august", "september", "october",
  "november", "december",
]

const distance_units: List<Text> = ["k", "km", "mi", "mile", "miles"]
const events: List<Text> = ["marathon", "half", "run", "race", "city"]

pub fn guess(values: [Text], context: Context) -> Guess {
  if is_spacing(values) { return Guess { basis: :form, name: "spacing" } }
  if is_passage(values) {
    stem = identifier(context.file_name.cut_last('.').0)
    return Guess { basis: :file_name, name: if stem == "" { "text" } else { "{stem}_text" } }
  }

  (previous, next) = (nearest_word(context.before, true), nearest_word(context.after, false))
  is_number = values.all(value => is_one_number(value))
  if by_form(values, context.before, previous, next) is some(name) {
    Guess { basis: :form, name }
  } else if label(context) is some(name) {
    Guess { basis: :label, name }
  } else if not is_number and (events.has(next) or previous == "in") {
    Guess { basis: :phrase, name: "town" }
  } else if context.is_in_name {
    Guess { basis: :file_name, name: generic(values) }
  } else if is_number and next != "" {
    Guess { basis: :neighbor, name: next }
  } else if previous.size > 3 {
    Guess { basis: :neighbor, name: previous }
  } else {
    Guess { basis: :nothing, name: generic(values) }
  }
}

pub fn generic(values: [Text]) -> Text {
  if values.all(value => is_one_number(value)) { "number" } else { "name" }
}

// Names a repeat after the words that its items' names share, or else after its folder.
pub fn repeat_name(shared_stem: Str, folder: Str) -> Text {
  own = identifier(shared_stem).cut('_').0
  plural = identifier(folder).split('_').last() else ""
  if own.size > 3 or (own != "" and plural == "") { return own }
  if plural.strip_suffix("ies") is some(start) { return "{start}y" }
  if plural.size < 2 {
    "item"
  } else if plural.ends_with("ss") {
    plural
  } else {
    plural.trim_suffix("s")
  }
}

// Races that were edited in different ways differ in their indents, or by a carriage return.
pub fn is_spacing(values: [Text]) -> Bool {
  values.all(value => value.is_blank() and not value.has('\n'))
}

// A passage is running text or whole lines, and not a fact such as a town.
pub fn is_passage(values: [Text]) -> Bool {
  values.any(value => value.has('\n') or value.size > 200 or tokens.word_count(value) > 6)
}

fn is_one_number(value: Str) -> Bool { tokens.split(value) is [Token { kind: :number, .. }] }

pub fn is_year(value: Str) -> Bool { value.size == 4 and value.to_int() is some(1900..=2099) }

fn by_form(values: [Text], before: Str, previous: Text, next: Text) -> Str? {
  if values.all(value => is_year(value)) { return "year" }
  if values.all(value => months.has(value.lower_ascii())) { return "month" }
  if not values.all(value => is_one_number(value)) { return none }
  if distance_units.has(next) { return "distance" }
  if months.has(previous) or months.has(next) { return "day" }
  match tokens.split(before).map(token => token.text) {
    [.., year, "-"] if is_year(year) and values[0].size == 2 => "month"
    [.., year, "-", _, "-"] if is_year(year) and values[0].size == 2 => "day"
    else => none
  }
}

// The label of a line such as `Entry fee: $40` or `"town": "York",`, if the place is all its value.
fn label(context: Context) -> Text? {
  (head, some(rest)) = context.before.cut_in(ascii_set(":=")) else return none
  is_whole = tokens.split(rest).all(token => token.kind is :other)
    and tokens.split(context.after).count(token => token.kind is not :other) <= 1
  name = identifier(head)
  if is_whole and name != "" and tokens.word_count(head) <= 3 { name } else { none }
}

// Returns "" unless only spaces and hyphens come between the place and a word.
fn nearest_word(text: Str, is_before: Bool) -> Text {
  solid = tokens.split(text).filter(token => token.text is not " " | "-" | "_")
  nearest = if is_before { solid.last() } else { solid.first() }
  nearest.map(token => identifier(token.text)) else ""
}

// Names go into file names, which have little room.
const max_identifier_bytes = 16

// Returns the first words of the text in lower-case ASCII, joined by underscores.
pub fn identifier(text: Str) -> Text {
  words = tokens.split(text)
    .filter(token => token.kind is :word)
    .map(token => text_search.fold(token.text))
  joined = words.filter(word => word.bytes.all(byte => byte.is_letter())).join("_")
  if joined.size <= max_identifier_bytes { return joined }
  joined[..max_identifier_bytes + 1].cut_last('_').0.first_bytes(max_identifier_bytes)
}

// Hands out year, year_2, year_3 and so on. `tries` saves counting up from 1 each time.
pub type Namespace { pub readonly taken: Set<Text>, tries: Map<Text, Int> }

pub fn Namespace.new() -> Namespace { Namespace { taken: Set(), tries: Map() } }

pub fn Namespace.claim_name(edit self, wanted: Str) -> Text {
  claim not (old @taken).has(result)
  claim every name: Text {
    @taken.has(name) == ((old @taken).has(name) or name == result)
  }

  edit tries = @tries.get_or_insert(wanted, 0)
  loop {
    tries += 1
    name = if tries == 1 { Text(wanted) } else { "{wanted}_{tries}" }
    if @taken.add(name) { return name }
  }
}
