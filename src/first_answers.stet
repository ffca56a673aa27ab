// Which passages of lines the form starts with. `form` writes those in, and `passages` asks too, so
// that it can tell what a new race's document would say.
import ./facts { Facts }
import ./quorum { Quorum }

// What a race, or one of its items, had for a blank.
pub data Answer { race: Size, text: Str }

// Returns the passage that the form starts with, or none if it starts empty. `known` has each
// race's facts.
pub fn passage(answers: [Answer], known: [Frozen<Facts>], quorum: Quorum) -> Text? {
  // Many items from one race count once.
  claim if result is some(text) {
    range_list(0, quorum.races)
        .count(race => answers.any(answer => answer.race == race and answer.text == text))
      >= quorum.needed
  }

  text = middle(answers)
  if is_offered(text, answers, known, quorum) { Text(text) } else { none }
}

// Whether the form starts with this text. Most answers and enough races have to have it, and it
// mustn't name a fact of each of those races, such as their town.
pub fn is_offered(text: Str, answers: [Answer], known: [Frozen<Facts>], quorum: Quorum) -> Bool {
  claim if result {
    range_list(0, quorum.races)
        .count(race => answers.any(answer => answer.race == race and answer.text == text))
      >= quorum.needed
  }

  holders = answers.filter_map(answer => if answer.text == text { answer.race } else { none })
  if 2 * holders.size <= answers.size { return false }

  var races = 0
  for race in 0..quorum.races {
    if answers.any(answer => answer.race == race and answer.text == text) { races += 1 }
  }

  races >= quorum.needed and not Set.of(holders).all(race => known[race].is_named_in(text))
}

// If most of the texts are the same, this is that one.
pub fn middle(answers: [Answer]) -> Str {
  answers.map(answer => answer.text).sorted()[(answers.size - 1) / 2]
}
