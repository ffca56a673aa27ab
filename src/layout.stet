// What a starter's folder holds.
import system
import ./form
import ./leftovers { Leftovers }
import ./past_races { Race }
import ./quorum { Quorum }
import ./reading { Format }
import ./report
import ./starter { Starter }
import ./trees { Body, Entry, Mode, Name, Tree }
import ./values

pub const tree_folder = "tree"

pub const format_file = "format"

// The first format had no file to say so. A starter with no past/ either was made by hand. `names`
// are those at the starter's top, and `stated` is what its format file has.
pub fn format_of(names: [Text], stated: [u8]?) -> Format {
  version = stated else return if names.has("past") { :first } else { :third }
  if version.trim() == "3".bytes { :third } else { :second }
}

pub spec fn has_tree(top: Tree, made: Starter) -> Bool {
  top.get(tree_folder) is some(entry) and entry.body is :folder(tree) and identical(tree, made.tree)
}

// Whether the race has a file in past/ whose bytes are exactly this text's.
pub spec fn has_past(top: Tree, race: Race, text: Str) -> Bool {
  top.get("past") is some(entry) and entry.body is :folder(past) and has_values(past, race, text)
}

spec fn has_values(past: Tree, race: Race, text: Str) -> Bool {
  any name, entry in past {
    name.bytes == race.name.bytes + ".json".bytes
      and entry.body is :text(saved)
      and system.raw_name_bytes(saved) == text.bytes
  }
}

pub fn files(made: Starter, races: [Race], quorum: Quorum, flagged: Leftovers) -> Tree {
  // Otherwise one race's values would replace another's.
  proved require races.all_distinct(race => race.name)

  // What's laid out is what `distill` checked.
  claim has_tree(result, made)
  claim every index, race in races { has_past(result, race, values.encode(made.races[index])) }

  // The values quote from every matched file, so they're as private as the most private one.
  var mode: Mode = 0o666
  for matched in made.matches {
    for member in matched.group.members { mode &= member.entry.mode | 0o600 }
  }

  var past = Tree()
  for index, race in races {
    invariant every done in 0..index {
      has_values(past, races[done], values.encode(made.races[done]))
    }

    name = Name.of("{race.name}.json") else panic("a race is named after its folder")
    past[name] = file(values.encode(made.races[index]), mode)
  }

  var top = Tree()
  top[format_file] = file("3\n", 0o666)
  top[tree_folder] = folder(copy made.tree)
  top["past"] = folder(past)
  top["report.txt"] =
    file(report.write(made, races, quorum, flagged), mode & mode_of_skipped(races))
  top["new.json"] = file(values.encode(form.make(made, races, quorum)), mode)
  top
}

// The report names each path that was skipped or not opened, even inside a private folder that's
// left out.
fn mode_of_skipped(races: [Race]) -> Mode {
  var mode: Mode = 0o777
  for race in races {
    above =
      Set.of((race.skipped + race.unopened).flat_map(((path, _)) => trees.folders_above(path)))
    trees.walk(race.tree, (path, entry) => if above.has(path) { mode &= entry.mode | 0o600 })
  }

  mode
}

fn folder(take children: Tree) -> Frozen<Entry> {
  Frozen.of(Entry { mode: 0o777, body: :folder(children) })
}

// The file has exactly this text's bytes, even if it quotes text that wasn't UTF-8.
fn file(text: Str, mode: Mode) -> Frozen<Entry> {
  Frozen.of(Entry { mode, body: :text(system.decode_file_name(text)) })
}

// Gives each race a different name, after its folder.
pub fn race_names(real_paths: [Text]) -> List<Text> {
  claim result.size == real_paths.size and result.all_distinct(name => name)

  var names = List<Text>()
  for path in real_paths {
    base = (path.cut_last('/').1 else path).first_bytes(200)
    var name = Text(base), copies = 1
    while names.has(name) {
      copies += 1
      name = "{base}-{copies}"
    }

    names.push(name)
  }

  names
}

expect race_names(["/2021/race", "/race-2", "/2023/race"]) == ["race", "race-2", "race-3"]
