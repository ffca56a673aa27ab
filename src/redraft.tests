import ./distill { Race }
import ./fill
import ./outcomes
import ./samples
import ./starter { Starter }
import ./trees { Entry, Name, Tree }
import ./values
import ./word/papers { Attached, document, image, lines, picture, runs, table_of }

const towns: List<Text> = ["York", "Bath", "Ely", "Hull", "Rye"]

// Each race has one version, as a.docx.
fn races_with(versions: [List<u8>]) -> List<Race> {
  List.filled_by(versions.size, race => {
    var tree = samples.tree([("about", "{towns[race]} Marathon")])
    tree["a.docx"] = Frozen.of(Entry { mode: 0o644, body: samples.document_of(versions[race]) })
    Race { name: towns[race], tree }
  })
}

fn distilled(versions: [List<u8>]) -> Starter {
  distill.distill(races_with(versions), Quorum.majority(versions.size))
}

fn paper_in(tree: Tree) -> Frozen<Document> {
  some(:document(paper)) = tree.get("a.docx")?.body else panic("there's no document")
  paper
}

// Each @ in the bodies is the race's town.
fn starter_of(bodies: [Text]) -> Frozen<Document> {
  versions = List.filled_by(bodies.size, race => document(bodies[race].replace("@", towns[race])))
  paper_in(distilled(versions).tree)
}

fn body_of(bodies: [Text]) -> Text { papers.body_of(starter_of(bodies).bytes) }

test "the wording gets its blanks, and the last race gives the layout" {
  expect body_of([lines("To @ Council"), lines("*To ~@ Council"), lines("To ~*E~ly Council")])
    == lines(`To ~*{{town}}~ Council`)
}

test "a race whose wording isn't followed doesn't give the layout" {
  usual = lines("*@\nOne\nTwo\nThree\nFour\nFive")
  expect body_of([usual, usual, lines("Lost")]) == usual.replace("@", `{{town}}`)
}

test "a paragraph that only some races have is a blank, even beside a table" {
  (table, both) = (table_of(["Start"]), lines("Welcome\nBye"))
  expect body_of([both, both, lines("Welcome\nMind the ford\nBye")])
    == lines("Welcome\n" + `{{a_text}}~Bye`)
  expect starter_of([lines("Hi") + table + lines("Bye"), table]).wording
    == `{{name}}` + "\n" + `{{name_2}}` + "\nStart\n"
}

test "no blank crosses a cell's edge or a table" {
  bodies = [["a", "b", "c", "d"], ["e", "f", "g", "h"]].map(words => {
    lines(words[0]) + table_of(["Lead|{words[1]}|{words[2]}"]) + lines(words[3])
  })

  expect body_of(bodies)
    == lines(`{{name}}`) + table_of([`Lead|{{lead}}|{{lead_2}}`]) + lines(`{{name_2}}`)
}

test "a row needs enough races, and its blanks vary in those that have it" {
  expect body_of([
    table_of(["Start|Nine", "Bus|From @"]),
    table_of(["Start|Nine"]),
    table_of(["Start|Nine", "Ferry|Hourly", "Bus|From @"]),
  ]) == table_of(["Start|Nine", `Bus|From {{town}}`])
  expect body_of([lines("@"), lines("@") + table_of(["Ferry"])]) == lines(`{{town}}`)
}

test "a link, a note, a text box or a header that too few races have is dropped" {
  body = "<w:p>{papers.linked("Go")}{papers.text_box("Secret")}"
    + "<w:r><w:footnoteReference w:id='1'/></w:r></w:p>{papers.with_header}"
  full = document(body, [
    papers.link_to("Secret"),
    papers.header("Secret"),
    papers.footnotes(["Secret"]),
  ])
  paper = paper_in(distilled([document(lines("Go")), full]).tree)
  expect paper.wording.trim() == "Go"
  expect papers.unpacked(paper.bytes).all((_, source) => not source.contains("Secret"))
  expect not papers.body_of(paper.bytes).contains("footnoteReference")
}

test "a picture needs the same bytes in enough races, under any name" {
  versions = [("a", "logo"), ("b", "old logo"), ("c", "logo")].map(((id, logo)) => {
    document("<w:p>{picture(id)}{picture("map")}</w:p>", [image(id, logo), image("map", id)])
  })

  bytes = paper_in(distilled(versions).tree).bytes
  expect papers.body_of(bytes) == "<w:p>{picture("c")}</w:p>"
  expect papers.unpacked(bytes).keys().filter(name => name.ends_with("png")) == ["word/media/c.png"]
}

test "a document that never changed is copied as it is, unless it has braces" {
  comments = [Attached { id: "c", kind: "comments", name: "comments.xml", contents: "Hm" }]
  plain = document(lines("No dogs"), comments)
  made = distilled([plain, plain])
  expect paper_in(made.tree).bytes == plain and not made.races[0].has_own_files()
  expect paper_in(distilled([plain, plain, document(lines("No ~dogs"))]).tree).bytes != plain

  braced = document(lines(`Dear {~{runner}}`), comments)
  escaped = distilled([braced, braced])
  expect paper_in(escaped.tree).wording == `Dear {{!runner}}` + "\n"
  expect paper_in(fill.fill(escaped.tree, values.decode(`{"town": "Ely"}`), 0)).wording
    == `Dear {{runner}}` + "\n"
}

test "a race brings its own document unless filling gives its very bytes" {
  first = distilled([document(lines("To York")), document(lines("To ~*Bath"))])
  filled = towns[..3].map(town => {
    copy paper_in(fill.fill(first.tree, values.decode("\{\"town\": \"{town}\"}"), 0)).bytes
  })

  again = distilled([document(lines("To York")), filled[1], filled[2]])
  expect again.races.map(race => race.has_own_files()) == [true, false, false]
}

test "in a repeat, a row that only one returning item has isn't for them all" {
  races = List.filled_by(2, race => {
    var tree = Tree()
    for number in 1..=3 {
      rows: List<Str> = if number == 3 {
        ["Bring|cups and water", "Medic|yes"]
      } else {
        ["Bring|cups and water"]
      }

      body = samples.document_of(document(lines("Station {number}") + table_of(rows)))
      tree[Name("station-{number}.docx")] = Frozen.of(Entry { mode: 0o644, body })
    }

    Race { name: towns[race], tree }
  })

  expect samples.listing(distill.distill(races, Quorum.majority(2)).tree) == [
    (
      `station-{{station.number}}.docx`,
      `DOC Station {{station.number}}` + "\nBring\ncups and water",
    ),
  ]
}

fn names_of(listings: [samples.Listing], needed: Size) -> List<Text> {
  races = samples.races(listings)
  distill.distill(races, Quorum { races: races.size, needed }).tree.keys().map(name => Text(name))
}

test "a document's name keeps its extension, even with a remark or when it's too long" {
  expect names_of([[("a.docx/", "")], [("a.docx", "DOC a")]], 1) == ["a.docx", `a{{#2}}.docx`]
  long = "a".repeat(246)
  expect names_of([[("{long}2024.docx", "DOC a")], [("{long}2025.docx", "DOC a")]], 2)
    == [`{{aaaaaaaaaaaaaaaa_text}}.docx`]
}

type Spot = paragraph | cut_word | row | cell | box | note | link | picture | deleted | hidden(u8)

// Something with a word of its own. Each bit of `races` says whether one race has it.
data Item { spot: Spot, races: u8 }
type Items = List<Item> where it.size <= 8

fn word_of(index: Int) -> Text { "qq{Char(u8(97 + index))}qq" }

fn version_with(items: [Item], race: Int) -> List<u8> {
  var body = lines("Welcome to {towns[race]}"), rows: List<Text> = ["Start|Nine"], last_row = "End"
  var attached = List<Attached>(), notes = List<Text>()
  for index, item in items {
    if (item.races >> race) & 1 == 0 { continue }
    word = word_of(index)
    inline = match item.spot {
      :paragraph => runs(word)
      :cut_word => runs("In ~*{word[..1]}~{word[1..]}")
      :row => {
        rows.push("{word}|Nine")
        continue
      }
      :cell => {
        last_row.add("|{word}")
        continue
      }
      :box => papers.text_box(word)
      :note => {
        notes.push(word)
        "<w:r><w:footnoteReference w:id='{notes.size}'/></w:r>"
      }
      :link => {
        attached.push(Attached { id: "l{index}", kind: "hyperlink", name: "a.org/{word}" })
        "<w:hyperlink r:id='l{index}'>{runs("Go")}</w:hyperlink>"
      }
      :picture => {
        attached.push(image("i{index}", word))
        picture("i{index}")
      }
      :deleted => "<w:del>{runs(word)}</w:del>"
      :hidden(way) => papers.hiding_places[Int(way) % papers.hiding_places.size].replace("@", word)
    }

    body.add("<w:p>{inline}</w:p>")
  }

  rows.push(last_row)
  attached.push(papers.footnotes(notes.map(note => note[..])))
  document(body + table_of(rows.map(row => row[..])), attached)
}

test "nothing gets into a document, even hidden, unless enough races have it" (
  items: Items,
  shape: u8,
) {
  set_time_limit(120s)
  count = 2 + Int(shape) % 3
  quorum = Quorum { races: count, needed: 1 + Int(shape) / 3 % count }
  versions = List.filled_by(count, race => version_with(items, race))
  made = distill.distill(races_with(versions), quorum)
  paper = paper_in(made.tree)
  stored = papers.unpacked(paper.bytes).values().join("") + paper.wording
  expect paper.wording.starts_with(`Welcome to {{town}}`)

  for index, item in items {
    having = List.filled_by(count, race => (item.races >> race) & 1 == 1).count(has => has)
    if having < quorum.needed or item.spot is :deleted {
      expect not stored.contains(word_of(index))
    } else if having == count and item.spot is :row | :picture | :box | :note | :link {
      expect stored.contains(word_of(index))
    }
  }

  // Any race that has all the starter's rows and the like can fill it.
  last = values.Values { ..made.races[count - 1], own_files: Set() }
  expect paper_in(fill.fill(made.tree, last, 0)).wording
    .starts_with("Welcome to {towns[count - 1]}\n")
}

test "tables may be inside one another as deep as XML is read" {
  nested = "<w:tbl><w:tr><w:tc>".repeat(331) + lines("@") + "</w:tc></w:tr></w:tbl>".repeat(331)
  expect starter_of([nested, nested]).wording.trim() == `{{town}}`
}

type Block = heading | local | gap | table | picture | caption | section_end

// Each bit of `races` says whether one race has the block. Every race has it if `is_usual`.
data Planned { block: Block, races: u8, is_usual: Bool }
type Blocks = List<Planned> where it.size <= 10

// Each block but a gap shows a word of its own, even if that's only a picture's id.
fn block_xml(block: Block, word: Str, town: Str) -> Text {
  match block {
    :heading => lines(word)
    :local => lines("{word} in {town}")
    :gap => "<w:p/>"
    :table => table_of(["{word}|{word}s"])
    :picture => "<w:p>{picture(word)}</w:p>"
    :caption => "<w:p>{picture(word)}{runs("{word}s of {town}")}</w:p>"
    :section_end => "<w:p><w:pPr><w:sectPr w:rsidR='{word}'/></w:pPr></w:p>"
  }
}

// `order` has the positions of the blocks in the plan.
fn version_of(plan: [Planned], order: [Int], race: Int) -> List<u8> {
  body = order.map(index => block_xml(plan[index].block, word_of(index), towns[race]))
  document(body.join(""), order.map(index => image(word_of(index), word_of(index))))
}

fn next_body(made: Starter, races: [Race], quorum: Quorum) -> Text {
  papers.body_of(paper_in(outcomes.with_new_answers(made, races, quorum)).bytes)
}

// Returns those of the blocks that the body has, in the order that it has them.
fn found_in(body: Str, blocks: [Int]) -> List<Int> {
  blocks
    .filter(index => body.contains(word_of(index)))
    .sorted_by(index => body.find_bytes(word_of(index)) else 0)
}

test "what a document keeps stays in the last race's order" (plan: Blocks, shape: u8, turn: u8?) {
  set_time_limit(120s)
  count = 3 + Int(shape) % 3
  quorum = Quorum { races: count, needed: 1 + Int(shape) / 3 % count }
  all = List.filled_by(plan.size, index => index)
  var orders = List.filled_by(count, race => {
    all.filter(index => plan[index].is_usual or (plan[index].races >> race) & 1 == 1)
  })

  // The last race may have moved its first blocks to the end.
  if turn is some(moved) {
    at = Int(moved) % (orders[count - 1].size + 1)
    orders[count - 1] = orders[count - 1][at..] + orders[count - 1][..at]
  }

  races = races_with(List.filled_by(count, race => version_of(plan, orders[race], race)))
  made = distill.distill(races, quorum)

  // If the last race was set aside, the document is made from another's.
  if made.matches.any(matched => matched.own_races.has(count - 1)) { return }

  last = orders[count - 1]
  own = values.Values { ..made.races[count - 1], own_files: Set() }
  again = papers.body_of(paper_in(fill.fill(made.tree, own, 0)).bytes)
  for body in [next_body(made, races, quorum), again] {
    expect found_in(body, last) == last.filter(index => body.contains(word_of(index)))
  }

  // Keeping nothing would be in order too.
  expect last.all(
    index => plan[index].block is not :heading | :local or again.contains(word_of(index))
  )
}

test "a passage that most races have comes back whole, however many tables are in it" (
  blocks: List<Block>,
  has_before: Bool,
  has_after: Bool,
) {
  set_time_limit(120s)
  plan = blocks
    .filter(block => block is not :local | :caption)
    .first_items(20)
    .map(block => Planned { block, races: 0, is_usual: true })
  (before, after) =
    (if has_before { lines("Hi\nThere") } else { "" }, if has_after { lines("Bye") } else { "" })
  all = List.filled_by(plan.size, index => index)
  passage = all.map(index => block_xml(plan[index].block, word_of(index), "")).join("")
  images = all.map(index => image(word_of(index), word_of(index)))
  races = races_with(
    ["", passage, passage][..].map(own => document(lines("Title") + before + own + after, images))
  )
  made = distill.distill(races, Quorum.majority(3))
  body = next_body(made, races, Quorum.majority(3))
  expect found_in(body, all) == all.filter(index => plan[index].block is not :gap)
  expect body.count("<w:p>") + body.count("<w:p/>")
    == (lines("Title") + before + passage + after).count("<w:p>") + passage.count("<w:p/>")
}

// Returns the next race's body.
fn next_of(bodies: [Text]) -> Text {
  races = races_with(bodies.map(body => document(body)))
  quorum = Quorum.majority(races.size)
  next_body(distill.distill(races, quorum), races, quorum)
}

test "a paragraph that the last race moved isn't put back where the others had it" {
  (table, moved) = (table_of(["Start"]), lines("Hi\nCups\nCones\nTimes\nBye"))
  usual = lines("Hi\nTimes\nCups\nCones\nBye")
  expect next_of([usual, usual, moved]) == moved

  last = lines("Hi\nCups") + table + lines("Times\nBye")
  others = lines("Hi\nTimes\nCups") + table + lines("Bye")
  expect next_of([others, others, last]) == last
}

test "a heading that the last race lacks still comes before its table" {
  (hi, bye, table) =
    (each(lines("Hi"), lines("Hi") + table_of(["Top"])), lines("Bye"), table_of(["Start"]))
  full = hi + lines("Times") + table + bye
  body = next_of([full, full, full, hi + bye, hi + table + bye])
  expect body.replace("<w:p/>", "") == full
}

test "a passage after a section's end stays after it" {
  start = lines("Hi") + "<w:p><w:pPr><w:sectPr/></w:pPr></w:p>"
  full = start + lines("Cups\nCones")
  expect next_of([start, full, full]) == full
}

// How a link is stored. The last two lead to somewhere in the document.
type Linking = element | field | simple_field | anchor | anchor_field

// A paragraph, with its link's words in brackets. Each % is a word of its own, each @ the race's
// town, and each # a name that's different in each race.
table Sentence | text: Str {
  plain        | "% too"
  whole        | "[%]"
  amid         | "See [% here] now"
  first        | "[%] is open"
  town_inside  | "[The @ % page]"
  town_outside | "In @, see [%]"
  across       | "Ask # [# %]"
}

data Phrased { sentence: Sentence, linking: Linking, races: u8, is_usual: Bool }
type Phrases = List<Phrased> where it.size <= 6

fn link_xml(linking: Linking, word: Str, words: Str) -> Text {
  match linking {
    :element => "<w:hyperlink r:id='{word}'>{runs(words)}</w:hyperlink>"
    :field => papers.field("HYPERLINK \"a.org/{word}\"", words)
    :simple_field => "<w:fldSimple w:instr='HYPERLINK a.org/{word}'>{runs(words)}</w:fldSimple>"
    :anchor => "<w:hyperlink w:anchor='{word}'>{runs(words)}</w:hyperlink>"
    :anchor_field => papers.field("HYPERLINK \\l \"{word}\"", words)
  }
}

fn linked_version(phrases: [Phrased], race: Int) -> List<u8> {
  var body = lines("Title"), attached = List<Attached>()
  for index, phrase in phrases {
    if not phrase.is_usual and (phrase.races >> race) & 1 == 0 { continue }
    word = word_of(index)
    text = phrase.sentence.text
      .replace("%", word)
      .replace("@", towns[race])
      .replace("#", word_of(20 + race))
    inside = if text.split_in(ascii_set("[]")).list() is [before, words, after] {
      runs(before) + link_xml(phrase.linking, word, words) + runs(after)
    } else {
      runs(text)
    }

    body.add("<w:p>{inside}</w:p>")
    attached.push(Attached { id: word, kind: "hyperlink", name: "a.org/{word}" })
  }

  document(body, attached)
}

// Returns the body's wording, with brackets around each link's words.
fn bracketed(body: Str) -> Text {
  body.split('<')
    .map(piece => match piece.cut('>') {
      (tag, some(text)) if tag.starts_with("w:t ") => text
      ("/w:p" | "w:p/", _) => "\n"
      ("/w:hyperlink" | "/w:fldSimple" | "w:fldChar w:fldCharType='end'/", _) => "]"
      ("w:fldChar w:fldCharType='begin'/", _) => "["
      (tag, _)
        if tag.starts_with("w:hyperlink") or tag.starts_with("w:fldSimple") => if tag.ends_with(
          "/"
        ) {
          "[]"
        } else {
          "["
        }
      else => ""
    })
    .join("")
}

test "a link is on just its own words, or else is dropped and reported" (
  phrases: Phrases,
  shape: u8,
) {
  set_time_limit(120s)
  count = 3 + Int(shape) % 3
  quorum = Quorum { races: count, needed: 1 + Int(shape) / 3 % count }
  races = races_with(List.filled_by(count, race => linked_version(phrases, race)))
  made = distill.distill(races, quorum)
  matched = made.matches.first_where(matched => matched.path == "a.docx") else panic("no match")
  if matched.own_races.has(count - 1) { return }

  // Each of the last race's links has its own words in the new race, apart from the answers.
  var had = bracketed(papers.body_of(linked_version(phrases, count - 1)))
    .split('[')
    .list()[1..]
    .map(rest => Text(rest.cut(']').0))
  for rest in bracketed(next_body(made, races, quorum)).split('[').list()[1..] {
    words = rest.cut(']').0
    at = had.find_where(own => is_filled_from(words, own))
    expect at is not none
    had.remove(at else 0)
  }

  expect had.size <= matched.dropped.count((_, having) => having.has(count - 1))
}

// Whether they're the same words, but for answers in place of some.
fn is_filled_from(filled: Str, original: Str) -> Bool {
  (start, some(rest)) = filled.cut_text("NEW") else return filled == original
  original.starts_with(start) and original.ends_with(rest.split_text("NEW").last() else "")
}

test "a link that most races have in the same paragraph is kept, whatever is around it" (
  phrases: Phrases,
  linking: Linking,
  position: u8,
) {
  set_time_limit(120s)

  // The first race has only the title.
  var plan = phrases.map(phrase => Phrased { ..phrase, races: phrase.races & 6, is_usual: false })
  at = Int(position) % (plan.size + 1)
  plan.insert(at, Phrased { sentence: :amid, linking, races: 6, is_usual: false })
  races = races_with(List.filled_by(3, race => linked_version(plan, race)))
  quorum = Quorum.majority(3)
  expect bracketed(next_body(distill.distill(races, quorum), races, quorum))
    .contains("\nSee [{word_of(at)} here] now\n")
}

test "a paragraph that the last race lacks doesn't become part of the link after it" {
  link = link_xml(each(Linking.all), "top", "Enter here").replace("r:id", "w:anchor")
  full = lines("Hi\nCups") + "<w:p>{link}</w:p>"
  expect next_of([full, full, lines("Hi") + "<w:p>{link}</w:p>"]) == full.replace("\"", "'")
}
