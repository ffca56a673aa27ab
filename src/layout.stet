// What a starter's folder holds.
import system
import ./distill { Race }
import ./naming
import ./quorum { Quorum }
import ./report
import ./starter { Starter }
import ./trees { Body, Entry, Mode, Name, Tree }
import ./values { Values }

pub const tree_folder = "tree"

pub spec fn has_tree(top: Tree, made: Starter) -> Bool {
  top.get(tree_folder) is some(entry) and entry.body is :folder(tree) and identical(tree, made.tree)
}

// Whether the race has a file in past/ whose bytes are exactly this text's.
pub spec fn has_past(top: Tree, race: Race, text: Str) -> Bool {
  top.get("past") is some(entry) and entry.body is :folder(past) and has_values(past, race, text)
}

spec fn has_values(past: Tree, race: Race, text: Str) -> Bool {
  any name, entry in past {
    name.bytes == race.name.bytes + ".json".bytes
      and entry.body is :text(saved)
      and system.raw_name_bytes(saved) == text.bytes
  }
}

pub fn files(made: Starter, races: [Race], quorum: Quorum) -> Tree {
  // Otherwise one race's values would replace another's.
  proved require races.all_distinct(race => race.name)

  // What's laid out is what `distill` checked.
  claim has_tree(result, made)
  claim every index, race in races { has_past(result, race, values.encode(made.races[index])) }

  // The values quote from every matched file, so they're as private as the most private one.
  var mode: Mode = 0o666
  for matched in made.matches {
    for member in matched.group.members { mode &= member.entry.mode | 0o600 }
  }

  var past = Tree()
  for index, race in races {
    invariant every done in 0..index {
      has_values(past, races[done], values.encode(made.races[done]))
    }

    name = Name.of("{race.name}.json") else panic("a race is named after its folder")
    past[name] = file(values.encode(made.races[index]), mode)
  }

  var new_race = form(made.races)
  for matched in made.matches {
    if matched.is_alternative or matched.is_rare { new_race.left_out.add(matched.path) }
  }

  var top = Tree()
  top[tree_folder] = folder(copy made.tree)
  top["past"] = folder(past)
  top["report.txt"] = file(report.write(made, races, quorum), mode)
  top["new.json"] = file(values.encode(new_race), mode)
  top
}

fn folder(take children: Tree) -> Frozen<Entry> {
  Frozen.of(Entry { mode: 0o777, body: :folder(children) })
}

// The file has exactly this text's bytes, even if it quotes text that wasn't UTF-8.
fn file(text: Str, mode: Mode) -> Frozen<Entry> {
  Frozen.of(Entry { mode, body: :text(system.decode_file_name(text)) })
}

// The values for a new race to fill in. No fact is carried over, so that last year's town can't
// slip through. A passage starts as most races had it, or else empty.
fn form(past: [Values]) -> Values {
  var answers = Map<Text, List<Text>>(), items = Map<Text, List<Values>>()
  for row in past {
    for name, value in row.blanks {
      if value is some(text) { answers.get_or_insert(name, []).push(text) }
    }

    for name, own_items in row.repeats { items.get_or_insert(name, []).extend(own_items) }
  }

  var empty = Values {}
  for name, texts in answers {
    empty.blanks[name] = if naming.is_passage(texts) { usual(texts) else "" } else { none }
  }

  for name, all_items in items { empty.repeats[name] = [form(all_items)] }
  empty
}

fn usual(texts: [Text]) -> Text? {
  sorted = texts.sorted()
  middle = sorted[sorted.size / 2]
  if 2 * texts.count(text => text == middle) > texts.size { middle } else { none }
}

// Gives each race a different name, after its folder.
pub fn race_names(real_paths: [Text]) -> List<Text> {
  claim result.size == real_paths.size and result.all_distinct(name => name)

  var names = List<Text>()
  for path in real_paths {
    base = (path.cut_last('/').1 else path).first_bytes(200)
    var name = Text(base), copies = 1
    while names.has(name) {
      copies += 1
      name = "{base}-{copies}"
    }

    names.push(name)
  }

  names
}

expect race_names(["/2021/race", "/race-2", "/2023/race"]) == ["race", "race-2", "race-3"]

test "a new race's form has no stale facts, and the usual passages" {
  past = [
    `{"town": "York", "rules": "a\nb", "results": "1\n2"}`,
    `{"town": "York", "rules": "a\nb", "results": "3\n4", "stop": [{"km": 1}, {"km": 2}]}`,
    `{"town": "Hull", "rules": "", "results": "5\n6", "leave out": ["map"]}`,
  ]
  expect form(past.map(json => values.decode(json)))
    == values.decode(`{"town": null, "rules": "a\nb", "results": "", "stop": [{"km": null}]}`)
}
