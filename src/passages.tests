import server/scenarios { CommandResult, run_command, write_file }
import ./distill
import ./fill
import ./machine { bytes_at, reported, wording_at, write_paper }
import ./main { on_machine }
import ./outcomes
import ./past_races { Race }
import ./redraft { paper_in, races_with, towns, word_of }
import ./starter { Starter }
import ./values
import ./word/papers { Attached, document, image, lines, picture, runs, table_of }

type Block = heading | local | gap | table | picture | caption | section_end

// Each bit of `races` says whether one race has the block. Every race has it if `is_usual`.
data Planned { block: Block, races: u8, is_usual: Bool }
type Blocks = List<Planned> where it.size <= 10

// Each block but a gap shows a word of its own, even if that's only a picture's id.
fn block_xml(block: Block, word: Str, town: Str) -> Text {
  match block {
    :heading => lines(word)
    :local => lines("{word} in {town}")
    :gap => "<w:p/>"
    :table => table_of(["{word}|{word}s"])
    :picture => "<w:p>{picture(word)}</w:p>"
    :caption => "<w:p>{picture(word)}{runs("{word}s of {town}")}</w:p>"
    :section_end => "<w:p><w:pPr><w:sectPr w:rsidR='{word}'/></w:pPr></w:p>"
  }
}

// `order` has the positions of the blocks in the plan.
fn version_of(plan: [Planned], order: [Int], race: Int) -> List<u8> {
  body = order.map(index => block_xml(plan[index].block, word_of(index), towns[race]))
  document(body.join(""), order.map(index => image(word_of(index), word_of(index))))
}

fn next_body(made: Starter, races: [Race], quorum: Quorum) -> Text {
  papers.body_of(paper_in(outcomes.with_new_answers(made, races, quorum)).bytes)
}

// Returns those of the blocks that the body has, in the order that it has them.
fn found_in(body: Str, blocks: [Int]) -> List<Int> {
  blocks
    .filter(index => body.contains(word_of(index)))
    .sorted_by(index => body.find_bytes(word_of(index)) else 0)
}

test "what a document keeps stays in the last race's order" (plan: Blocks, shape: u8, turn: u8?) {
  set_time_limit(120s)
  count = 3 + Int(shape) % 3
  quorum = Quorum { races: count, needed: 1 + Int(shape) / 3 % count }
  all = List.filled_by(plan.size, index => index)
  var orders = List.filled_by(count, race => {
    all.filter(index => plan[index].is_usual or (plan[index].races >> race) & 1 == 1)
  })

  // The last race may have moved its first blocks to the end.
  if turn is some(moved) {
    at = Int(moved) % (orders[count - 1].size + 1)
    orders[count - 1] = orders[count - 1][at..] + orders[count - 1][..at]
  }

  races = races_with(List.filled_by(count, race => version_of(plan, orders[race], race)))
  made = distill.distill(races, quorum)

  // If the last race was set aside, the document is made from another's.
  if made.matches.any(matched => matched.set_aside.has(count - 1)) { return }

  last = orders[count - 1]
  own = values.Values { ..made.races[count - 1], own_files: Set() }
  again = papers.body_of(paper_in(fill.fill(made.tree, own, 0)).bytes)
  for body in [next_body(made, races, quorum), again] {
    expect found_in(body, last) == last.filter(index => body.contains(word_of(index)))
  }

  // Keeping nothing would be in order too.
  expect last.all(
    index => plan[index].block is not :heading | :local or again.contains(word_of(index))
  )
}

test "a passage that most races have comes back whole, however many tables are in it" (
  blocks: List<Block>,
  has_before: Bool,
  has_after: Bool,
) {
  set_time_limit(120s)
  plan = blocks
    .filter(block => block is not :local | :caption)
    .first_items(20)
    .map(block => Planned { block, races: 0, is_usual: true })
  (before, after) =
    (if has_before { lines("Hi\nThere") } else { "" }, if has_after { lines("Bye") } else { "" })
  all = List.filled_by(plan.size, index => index)
  passage = all.map(index => block_xml(plan[index].block, word_of(index), "")).join("")
  images = all.map(index => image(word_of(index), word_of(index)))
  races = races_with(
    ["", passage, passage][..].map(own => document(lines("Title") + before + own + after, images))
  )
  made = distill.distill(races, Quorum.majority(3))
  body = next_body(made, races, Quorum.majority(3))
  expect found_in(body, all) == all.filter(index => plan[index].block is not :gap)
  expect body.count("<w:p>") + body.count("<w:p/>")
    == (lines("Title") + before + passage + after).count("<w:p>") + passage.count("<w:p/>")
}

// Returns the next race's body.
fn next_of(bodies: [Text]) -> Text {
  races = races_with(bodies.map(body => document(body)))
  quorum = Quorum.majority(races.size)
  next_body(distill.distill(races, quorum), races, quorum)
}

test "a paragraph that the last race moved isn't put back where the others had it" {
  (table, moved) = (table_of(["Start"]), lines("Hi\nCups\nCones\nTimes\nBye"))
  usual = lines("Hi\nTimes\nCups\nCones\nBye")
  expect next_of([usual, usual, moved]) == moved

  last = lines("Hi\nCups") + table + lines("Times\nBye")
  others = lines("Hi\nTimes\nCups") + table + lines("Bye")
  expect next_of([others, others, last]) == last
}

test "a heading that the last race lacks still comes before its table" {
  (hi, bye, table) =
    (each(lines("Hi"), lines("Hi") + table_of(["Top"])), lines("Bye"), table_of(["Start"]))
  full = hi + lines("Times") + table + bye
  body = next_of([full, full, full, hi + bye, hi + table + bye])
  expect body.replace("<w:p/>", "") == full
}

test "a passage after a section's end stays after it" {
  start = lines("Hi") + "<w:p><w:pPr><w:sectPr/></w:pPr></w:p>"
  full = start + lines("Cups\nCones")
  expect next_of([start, full, full]) == full
}

// How a link is stored. The last two lead to somewhere in the document.
type Linking = element | field | simple_field | anchor | anchor_field

// A paragraph, with its link's words in brackets. Each % is a word of its own, each @ the race's
// town, and each # a name that's different in each race.
table Sentence | text: Str {
  plain        | "% too"
  whole        | "[%]"
  amid         | "See [% here] now"
  first        | "[%] is open"
  town_inside  | "[The @ % page]"
  town_outside | "In @, see [%]"
  across       | "Ask # [# %]"
}

data Phrased { sentence: Sentence, linking: Linking, races: u8, is_usual: Bool }
type Phrases = List<Phrased> where it.size <= 6

fn link_xml(linking: Linking, word: Str, words: Str) -> Text {
  match linking {
    :element => "<w:hyperlink r:id='{word}'>{runs(words)}</w:hyperlink>"
    :field => papers.field("HYPERLINK \"a.org/{word}\"", words)
    :simple_field => "<w:fldSimple w:instr='HYPERLINK a.org/{word}'>{runs(words)}</w:fldSimple>"
    :anchor => "<w:hyperlink w:anchor='{word}'>{runs(words)}</w:hyperlink>"
    :anchor_field => papers.field("HYPERLINK \\l \"{word}\"", words)
  }
}

fn linked_version(phrases: [Phrased], race: Int) -> List<u8> {
  var body = lines("Title"), attached = List<Attached>()
  for index, phrase in phrases {
    if not phrase.is_usual and (phrase.races >> race) & 1 == 0 { continue }
    word = word_of(index)
    text = phrase.sentence.text
      .replace("%", word)
      .replace("@", towns[race])
      .replace("#", word_of(20 + race))
    inside = if text.split_in(ascii_set("[]")).list() is [before, words, after] {
      runs(before) + link_xml(phrase.linking, word, words) + runs(after)
    } else {
      runs(text)
    }

    body.add("<w:p>{inside}</w:p>")
    attached.push(Attached { id: word, kind: "hyperlink", name: "a.org/{word}" })
  }

  document(body, attached)
}

// Returns the body's wording, with brackets around each link's words.
fn bracketed(body: Str) -> Text {
  body.split('<')
    .map(piece => match piece.cut('>') {
      (tag, some(text)) if tag.starts_with("w:t ") => text
      ("/w:p" | "w:p/", _) => "\n"
      ("/w:hyperlink" | "/w:fldSimple" | "w:fldChar w:fldCharType='end'/", _) => "]"
      ("w:fldChar w:fldCharType='begin'/", _) => "["
      (tag, _)
        if tag.starts_with("w:hyperlink") or tag.starts_with("w:fldSimple") => if tag.ends_with(
          "/"
        ) {
          "[]"
        } else {
          "["
        }
      else => ""
    })
    .join("")
}

test "a link is on just its own words, or else is dropped and reported" (
  phrases: Phrases,
  shape: u8,
) {
  set_time_limit(120s)
  count = 3 + Int(shape) % 3
  quorum = Quorum { races: count, needed: 1 + Int(shape) / 3 % count }
  races = races_with(List.filled_by(count, race => linked_version(phrases, race)))
  made = distill.distill(races, quorum)
  matched = made.matches.first_where(matched => matched.path == "a.docx") else panic("no match")
  if matched.set_aside.has(count - 1) { return }

  // Each of the last race's links has its own words in the new race, apart from the answers.
  var had = bracketed(papers.body_of(linked_version(phrases, count - 1)))
    .split('[')
    .list()[1..]
    .map(rest => Text(rest.cut(']').0))
  for rest in bracketed(next_body(made, races, quorum)).split('[').list()[1..] {
    words = rest.cut(']').0
    at = had.find_where(own => is_filled_from(words, own))
    expect at is not none
    had.remove(at else 0)
  }

  expect had.size <= matched.dropped.count((_, having) => having.has(count - 1))
}

// Whether they're the same words, but for answers in place of some.
fn is_filled_from(filled: Str, original: Str) -> Bool {
  (start, some(rest)) = filled.cut_text("NEW") else return filled == original
  original.starts_with(start) and original.ends_with(rest.split_text("NEW").last() else "")
}

test "a link that most races have in the same paragraph is kept, whatever is around it" (
  phrases: Phrases,
  linking: Linking,
  position: u8,
) {
  set_time_limit(120s)

  // The first race has only the title.
  var plan = phrases.map(phrase => Phrased { ..phrase, races: phrase.races & 6, is_usual: false })
  at = Int(position) % (plan.size + 1)
  plan.insert(at, Phrased { sentence: :amid, linking, races: 6, is_usual: false })
  races = races_with(List.filled_by(3, race => linked_version(plan, race)))
  quorum = Quorum.majority(3)
  expect bracketed(next_body(distill.distill(races, quorum), races, quorum))
    .contains("\nSee [{word_of(at)} here] now\n")
}

test "a paragraph that the last race lacks doesn't become part of the link after it" {
  link = link_xml(each(Linking.all), "top", "Enter here").replace("r:id", "w:anchor")
  full = lines("Hi\nCups") + "<w:p>{link}</w:p>"
  expect next_of([full, full, lines("Hi") + "<w:p>{link}</w:p>"]) == full.replace("\"", "'")
}

const distill_york_first = "distill York-2024 Ely-2025 Bath-2026 -o s"

// York's document lacks the `passage` that the later two have.
fn write_with_passage(before: Str, passage: Str, after: Str, attached: [Attached] = []) {
  write_file("York-2024/a.docx", papers.document(before + after))
  for race in ["Ely-2025", "Bath-2026"] {
    write_file("{race}/a.docx", papers.document(before + passage + after, attached))
  }
}

test "headings stay with their tables though one race lacks them" with scenarios {
  (before, after) = (papers.lines("Race day\nCome early."), papers.lines("Have fun."))
  passage = papers.lines("Times")
    + papers.table_of(["Start at 9:00"])
    + papers.lines("Prices")
    + papers.table_of(["Adults pay 30"])
  on_machine(() => {
    write_with_passage(before, passage, after)
    expect run_command(distill_york_first).exit_code == 0
    expect run_command("fill s s/new.json -o Hull-2027") == CommandResult {}
    expect papers.body_of(bytes_at("Hull-2027/a.docx")) == before + passage + after
  })
}

test "a link that one race lacks stays on its words" with scenarios {
  (before, after) = (papers.lines("How to join us"), papers.lines("Good luck with your training."))
  passage = papers.lines("Entries close soon.") + "<w:p>{papers.linked("Enter here")}</w:p>"
  on_machine(() => {
    write_with_passage(before, passage, after, [papers.link_to("https://run.org/enter")])
    expect run_command(distill_york_first).exit_code == 0
    expect run_command("fill s s/new.json -o Hull-2027") == CommandResult {}
    expect papers.body_of(bytes_at("Hull-2027/a.docx")) == before + passage + after
    expect wording_at("Hull-2027/a.docx").ends_with("\nhttps://run.org/enter\n")
  })
}

test "a link whose words don't stay is dropped, and the report says so" with scenarios {
  (before, after) = (papers.lines("How to join us"), papers.lines("Good luck with your training."))
  on_machine(() => {
    write_file("York-2024/a.docx", papers.document(before + after))
    for (town, year) in [("Ely", 2025), ("Bath", 2026)] {
      write_file(
        "{town}-{year}/a.docx",
        papers.document(before + "<w:p>{papers.linked("Enter the {town} race")}</w:p>" + after, [
          papers.link_to("https://run.org/{year}"),
        ]),
      )
    }

    expect run_command(distill_york_first).exit_code == 0
    expect reported("Dropped from documents")
      == ["a.docx link https://run.org/2025 Ely-2025", "a.docx link https://run.org/2026 Bath-2026"]
    expect run_command("fill s s/new.json -o Hull-2027") == CommandResult {}
    expect papers.body_of(bytes_at("Hull-2027/a.docx")) == before + after
  })
}

test "a heading stays before its table, though the link before it is dropped" with scenarios {
  rest = lines("Prices") + table_of(["Adults pay 30"])
  on_machine(() => {
    write_paper("York-2024/a.docx", "York Marathon 2024\nCome early.\nHave fun.")
    for (town, year) in [("Ely", 2025), ("Bath", 2026)] {
      body = lines("{town} Marathon {year}\nCome early.")
        + "<w:p>{papers.linked("Enter the {town} race")}</w:p>{rest}{lines("Have fun.")}"
      write_file("{town}-{year}/a.docx", document(body, [
        papers.link_to("https://run.example/{year}"),
      ]))
    }

    expect run_command(distill_york_first).exit_code == 0
    body = papers.body_of(bytes_at("s/tree/a.docx"))
    expect body.ends_with(
      "Prices</w:t></w:r></w:p>" + table_of(["Adults pay 30"]) + lines("Have fun.")
    )
    expect not body.contains("hyperlink")
    expect reported("Dropped from documents") == [
      "a.docx link https://run.example/2025 Ely-2025",
      "a.docx link https://run.example/2026 Bath-2026",
    ]
  })
}
