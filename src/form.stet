// The values for a new race to fill in. A blank within a line is asked for. A passage of lines
// starts as most races had it, or else empty, so it may still name one of their people.
import ./facts { Facts }
import ./naming
import ./quorum { Quorum }
import ./starter { Starter }
import ./values { Values }

// `known` has each past race's facts.
pub fn make(made: Starter, known: [Facts], quorum: Quorum) -> Values {
  var form = from_past(as_races(made.races), known, quorum)
  for matched in made.matches {
    if matched.is_alternative or matched.is_rare { form.left_out.add(matched.path) }
  }

  form
}

// A past race's values, or those of one of its items.
data Past { race: Size, values: read Values }
data Answer { race: Size, text: Text }

fn as_races(races: [Values]) -> List<Past> {
  List.filled_by(races.size, race => Past { race, values: races[race] })
}

fn from_past(rows: [Past], known: [Facts], quorum: Quorum) -> Values {
  var answers = Map<Text, List<Answer>>(), items = Map<Text, List<Past>>()
  for row in rows {
    for name, value in row.values.blanks {
      if value is some(text) {
        answers.get_or_insert(name, []).push(Answer { race: row.race, text })
      }
    }

    for name, own_items in row.values.repeats {
      edit all_items = items.get_or_insert(name, [])
      for item in own_items { all_items.push(Past { race: row.race, values: item }) }
    }
  }

  var form = Values {}
  for name, given in answers { form.blanks[name] = first_answer(given, known, quorum) }
  for name, all_items in items { form.repeats[name] = [from_past(all_items, known, quorum)] }
  form
}

// Returns none where the new race has to be asked.
fn first_answer(answers: [Answer], known: [Facts], quorum: Quorum) -> Text? {
  texts = answers.map(answer => answer.text)
  if naming.is_spacing(texts) { return middle(texts) }

  // Part of a line may be a fact however long it is, as an address is.
  if not texts.any(text => text.has('\n')) { return none }

  text = usual(answers, quorum) else return ""
  races = Set.of(answers.filter_map(answer => if answer.text == text { answer.race } else { none }))
  is_about_its_race = races.all(race => known[race].is_named_in(text))
  if is_about_its_race { "" } else { text }
}

fn usual(answers: [Answer], quorum: Quorum) -> Text? {
  // Many items from one race count once.
  claim if result is some(text) {
    range_list(0, quorum.races)
        .count(race => answers.any(answer => answer.race == race and answer.text == text))
      >= quorum.needed
  }

  text = middle(answers.map(answer => answer.text))
  var races = 0
  for race in 0..quorum.races {
    if answers.any(answer => answer.race == race and answer.text == text) { races += 1 }
  }

  is_most = 2 * answers.count(answer => answer.text == text) > answers.size
  if is_most and races >= quorum.needed { text } else { none }
}

// If most of the texts are the same, this is that one.
fn middle(texts: [Text]) -> Text { texts.sorted()[(texts.size - 1) / 2] }

test "a new race's form has no stale facts, and the usual passages" {
  past = [
    `{"town": "York", "rules": "a\nb", "results": "1\n2"}`,
    `{"town": "York", "rules": "a\nb", "results": "3\n4", "stop": [{"km": 1}, {"km": 2}]}`,
    `{"town": "Hull", "rules": "", "results": "5\n6", "leave out": ["map"]}`,
  ].map(json => values.decode(json))
  expect from_past(as_races(past), facts.learn([], 3), Quorum.majority(3))
    == values.decode(`{"town": null, "rules": "a\nb", "results": "", "stop": [{"km": null}]}`)
}
