import file_details
import io
import system
import server/scenarios { CommandResult, read_file, read_file_bytes, run_command, write_file }
import ./distill
import ./invented
import ./machine { found_in, refused, with_races }
import ./main { on_machine }
import ./outcomes { distilled }
import ./quorum { Quorum }
import ./reading
import ./samples { Listing }
import ./trees { Entry, Source }

test "the check notices a wrong text, a missing path and an extra one" {
  past: List<Listing> = [
    [("a", "in 1"), ("b", "BIN 1"), ("c", "")],
    [("a", "in 2"), ("b", "BIN 1")],
  ]
  original = samples.tree(past[0])
  made = distilled(past)
  expect reproduces(made, 0, original)
  wrong: Listing = each([("a", "in 2"), ("b", "BIN 1")], [("b", "BIN 1")], past[0], [
    ("a", "in 1"),
    ("b", "BIN 2"),
  ])
  expect not reproduces(Starter { ..made, tree: samples.tree(wrong, 1) }, 0, original)
}

test "the check notices what's wrong inside a folder, in a link or in an entry's kind" {
  right: Listing = [("d/link", "-> a"), ("d/text", "a"), ("d/empty/", "")]
  made = distilled([right, right])
  expect reproduces(made, 0, samples.tree(right))

  (at, path, contents) = each(
    (0, "d/link", "-> b"),
    (0, "d/link", "a"),
    (1, "d/text", "b"),
    (1, "d/text", "-> a"),
    (1, "d/text", "BIN a"),
    (1, "d/text/", ""),
    (1, "d/other", "a"),
    (2, "d/empty", ""),
  )
  var other = copy right
  other[at] = (path, contents)
  expect not reproduces(made, 0, samples.tree(other))
}

test "the check doesn't take one unread file for another" {
  var original = Tree(), wrong = Tree()
  original["a"] = Frozen.of(Entry { mode: 0o644, body: :binary(Source { origin: 0, path: "a" }) })
  source = each(Source { origin: 1, path: "a" }, Source { origin: 0, path: "b" })
  wrong["a"] = Frozen.of(Entry { mode: 0o644, body: :binary(source) })
  expect is_part_of(original, original, 0, "") and not is_part_of(wrong, original, 0, "")
}

// This shares no code with saving.
fn write_race(name: Str, listing: Listing) {
  top = io.Folder.open_or_create("./{name}")
  for (path, contents) in listing {
    if path.strip_suffix("/") is some(folder) {
      top.make_folders(folder, durable: false)
    } else if contents.strip_prefix("-> ") is some(target) {
      file_details.make_symlink_below(top, path, target)
    } else {
      top.save(path, system.raw_name_bytes(contents.replace("BIN ", "\u{0}")), durable: false)
    }
  }
}

// The paths of each race that are matched, according to a run that saves nothing.
fn matched_in(names: [Text], needed: Size) -> List<Set<Text>> {
  scans = reading.scan_all(names.map(name => io.Folder.open_to_read("./{name}")))
  races = List.filled_by(names.size, race => Race { name: names[race], tree: scans[race].tree })
  made = distill.distill(races, Quorum { races: races.size, needed })
  List.filled_by(races.size, race => made.matched_paths(race))
}

test "any races come back from a starter that was saved and read again" (seed: u64) with scenarios {
  set_time_limit(120s)
  (listings, needed) = invented.races(seed)
  names = List.filled_by(listings.size, race => "race{race}")
  on_machine(() => {
    for race, name in names { write_race(name, listings[race]) }
    before = names.map(name => found_in(name))
    expect run_command("distill {names.join(" ")} -o s --min {needed}").exit_code == 0

    for race, matched in matched_in(names, needed) {
      name = names[race]
      expect run_command("fill s s/past/{name}.json --from {name} -o again{race}")
        == CommandResult {}

      // If one race is enough, everything is matched.
      var wanted = copy before[race]
      wanted.retain((path, _) => needed == 1 or matched.has(path))
      expect found_in("again{race}") == wanted
    }

    expect names.map(name => found_in(name)) == before
  })
}

test "values that aren't UTF-8 come back through the JSON" with scenarios {
  with_races(() => {
    write_file("a/old.txt", concat(["in K", [0xf6], "ln"]))
    write_file("b/old.txt", concat(["in Z", [0xfc], "rich"]))
    expect run_command("distill a b -o s").exit_code == 0
    expect run_command("fill s s/past/a.json --from a -o again") == CommandResult {}
    expect read_file_bytes("again/old.txt") == read_file_bytes("a/old.txt")
  })
}

// Two races, each with this many repeats inside one another.
fn write_nested(depth: Int) {
  for race in ["a", "b"] {
    for level in 0..depth {
      for item in ["s1", "s2"] {
        write_file("{race}/{"s1/".repeat(level)}{item}/list", "a b c d")
      }
    }
  }
}

const too_deep = "a's values are too large or too deeply nested for fill to read"

test "values that fill couldn't read are refused in words" with scenarios {
  set_time_limit(120s)
  on_machine(() => {
    write_nested(50)
    expect run_command("distill a b -o s") == refused(too_deep)
  })
}

test "near the limit, distill either refuses or makes a starter that fill can use" with scenarios {
  set_time_limit(120s)
  depth = each(48, 49, 51)
  on_machine(() => {
    write_nested(depth)
    distilled = run_command("distill a b -o s")
    if depth < 50 {
      expect run_command("fill s s/past/a.json -o again") == CommandResult {}
      expect found_in("again") == found_in("a")
    } else {
      expect distilled == refused(too_deep) and read_file("s/new.json") is none
    }
  })
}
