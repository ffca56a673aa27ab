// The values for a new race to fill in. A blank within a line is asked for. A passage of lines
// starts as most races had it, or else empty, so it may still name one of their people.
import ./facts { Facts }
import ./first_answers { Answer }
import ./naming
import ./past_races { Race }
import ./quorum { Quorum }
import ./starter { Starter }
import ./values { Values }

pub fn make(made: Starter, races: [Race], quorum: Quorum) -> Values {
  known = past_races.facts_of(races, made.races)
  var form = from_past(as_races(made.races), known, quorum)
  for matched in made.matches {
    if matched.is_alternative or matched.is_rare { form.left_out.add(matched.path) }
  }

  form
}

// A past race's values, or those of one of its items.
data Past { race: Size, values: read Values }

fn as_races(races: [Values]) -> List<Past> {
  List.filled_by(races.size, race => Past { race, values: races[race] })
}

fn from_past(rows: [Past], known: [Frozen<Facts>], quorum: Quorum) -> Values {
  var answers = Map<Text, List<Answer>>(), items = Map<Text, List<Past>>()
  for row in rows {
    for name, value in row.values.blanks {
      if value is some(text) {
        answers.get_or_insert(name, []).push(Answer { race: row.race, text })
      }
    }

    for name, own_items in row.values.repeats {
      edit all_items = items.get_or_insert(name, [])
      for item in own_items { all_items.push(Past { race: row.race, values: item }) }
    }
  }

  var form = Values {}
  for name, given in answers { form.blanks[name] = first_answer(given, known, quorum) }
  for name, all_items in items { form.repeats[name] = [from_past(all_items, known, quorum)] }
  form
}

// Returns none where the new race has to be asked.
fn first_answer(answers: [Answer], known: [Frozen<Facts>], quorum: Quorum) -> Text? {
  texts = answers.map(answer => Text(answer.text))
  if naming.is_spacing(texts) { return Text(first_answers.middle(answers)) }

  // Part of a line may be a fact however long it is, as an address is.
  if not texts.any(text => text.has('\n')) { return none }

  first_answers.passage(answers, known, quorum) else ""
}

test "a new race's form has no stale facts, and the usual passages" {
  past = [
    `{"town": "York", "rules": "a\nb", "results": "1\n2"}`,
    `{"town": "York", "rules": "a\nb", "results": "3\n4", "stop": [{"km": 1}, {"km": 2}]}`,
    `{"town": "Hull", "rules": "", "results": "5\n6", "leave out": ["map"]}`,
  ].map(json => values.decode(json))
  expect from_past(as_races(past), List.filled(3, Frozen.of(Facts.new())), Quorum.majority(3))
    == values.decode(`{"town": null, "rules": "a\nb", "results": "", "stop": [{"km": null}]}`)
}
