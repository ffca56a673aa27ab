// Who may read or run what the commands save.
import file_details
import io
import server/scenarios { CommandResult, run_command, write_file }
import ./machine { found_in, with_races, with_starter }
import ./main { on_machine }
import ./word/papers

fn mode_of(top: Str, path: Str = "") -> Int {
  folder = io.Folder.open_to_read("./{top}")
  (file_details.metadata_in(folder, path) else panic("nothing is there")).mode & 0o777
}

test "a file that's private in any one race stays so, and so does what quotes it" with scenarios {
  with_races(() => {
    race = each("a", "b", "c")
    file_details.chmod("./{race}/logo.png", 0o600)
    expect run_command("distill a b c -o s").exit_code == 0
    for path in ["tree/logo.png", "past/a.json", "report.txt", "new.json"] {
      expect mode_of("s", path) == 0o600
    }

    expect mode_of("s", "tree/map.png") == 0o644 and mode_of("s") == 0o755
  })
}

test "a file for the finance group isn't opened to the user's own group" with scenarios {
  with_races(() => {
    for race in ["a", "b", "c"] {
      write_file("{race}/bank.txt", "Sort code 12-34-56")
      file_details.chmod("./{race}/bank.txt", 0o640)
    }

    expect run_command("distill a b c -o s").exit_code == 0
    expect run_command("fill s s/past/a.json --from a -o new") == CommandResult {}
    expect mode_of("new", "bank.txt") == 0o600 and mode_of("new", "logo.png") == 0o644
    for path in ["tree/bank.txt", "past/a.json", "report.txt", "new.json"] {
      expect mode_of("s", path) == 0o600
    }
  })
}

test "one private race makes the starter private, and what's filled from it" with scenarios {
  with_races(() => {
    race = each("a", "b", "c")
    file_details.chmod("./{race}", 0o700)
    expect run_command("distill a b c -o s").exit_code == 0
    expect run_command("fill s s/past/a.json --from a -o new") == CommandResult {}
    expect mode_of("s") == 0o700 and mode_of("new") == 0o700
  })
}

test "a private file that a new race brings stays private" with scenarios {
  with_starter(() => {
    file_details.chmod("./hull/logo.png", 0o600)
    expect run_command("fill s hull.json -o new --from hull") == CommandResult {}
    expect mode_of("new", "logo.png") == 0o600
  })
}

test "a filled file is open to just those whom all that it's made from were" with scenarios {
  (in_starter, in_race) = (each(0o600, 0o640, 0o604, 0o755), each(0o400, 0o640, 0o604, 0o755))
  with_starter(() => {
    top = io.Folder.open_to_edit(".")
    for path in ["s/tree/logo.png", `s/tree/{{town|slug}}/plan.txt`] {
      file_details.set_metadata(top, path, mode: in_starter)
    }

    file_details.set_metadata(top, "hull/logo.png", mode: in_race)
    expect run_command("fill s hull.json -o own --from hull") == CommandResult {}
    expect run_command("fill s york.json -o usual --from hull") == CommandResult {}
    usual = if in_starter == 0o640 { 0o600 } else { in_starter }
    allowed = match in_race {
      0o400 | 0o640 => 0o700
      0o604 => 0o705
      else => 0o755
    }

    expect mode_of("own", "logo.png") == usual & allowed
    expect mode_of("own", "hull/plan.txt") == usual and mode_of("usual", "logo.png") == usual
  })
}

test "what was 750 becomes 700, whether it's a script, a folder or the race" with scenarios {
  path = each("bin/start.sh", "bin", "")
  with_races(() => {
    for race in ["a", "b"] {
      write_file("{race}/bin/start.sh", "echo go")
      top = io.Folder.open_to_edit(".")
      file_details.set_metadata(top, "{race}/{path}".trim_suffix("/"), mode: 0o750)
    }

    expect run_command("distill a b -o s").exit_code == 0
    expect run_command("fill s s/past/a.json --from a -o new") == CommandResult {}
    expect mode_of("s", "tree/{path}".trim_suffix("/")) == 0o700 and mode_of("new", path) == 0o700
    expect mode_of("s") == if path == "" { 0o700 } else { 0o755 }
    expect mode_of("s", "report.txt") == 0o600
  })
}

// Whether someone other than its owner may reach the path and read it.
fn may_read(path: Str, is_in_group: Bool = false) -> Bool {
  steps = path.split('/').list()
  List.filled_by(steps.size, last => last).all(last => {
    metadata = file_details.metadata_in(io.Folder.open_to_read("."), steps[..last + 1].join("/"))
      else panic("nothing is there")
    wanted = if last + 1 < steps.size { 0o1 } else { 0o4 }
    metadata.mode & (if is_in_group { wanted << 3 } else { wanted }) != 0
  })
}

// Something whose mode the user may have changed, and a file that has its secret.
table Guarded | path: Str                | holder: Str              | secret: Str {
  race        | "b"                      | "b/office/bank.txt"      | "Sort code"
  folder      | "b/office"               | "b/office/bank.txt"      | "Sort code"
  shared_text | "b/office/bank.txt"      | "b/office/bank.txt"      | "Sort code"
  value       | "b/office/bank.txt"      | "b/office/bank.txt"      | "Barclays"
  binary      | "b/office/seal.png"      | "b/office/seal.png"      | "seal"
  left_out    | "b/drafts"               | "b/drafts/takeover/.git" | "takeover"
  unopened    | "b/old"                  | "b/old/merger.docx"      | "merger"
  dropped_row | "b/office/pay.docx"      | "b/office/pay.docx"      | "Bonus"
  starter     | "s"                      | "s/tree/office/bank.txt" | "Sort code"
  tree        | "s/tree"                 | "s/tree/office/bank.txt" | "Sort code"
  edited      | "s/tree/office/bank.txt" | "s/tree/office/bank.txt" | "Sort code"
  from        | "own"                    | "own/office/card.png"    | "Visa"
  own_folder  | "own/office"             | "own/office/card.png"    | "Visa"
  own_file    | "own/office/card.png"    | "own/office/card.png"    | "Visa"
}

test "no copy lets a group read what only another group could" with scenarios {
  set_time_limit(120s)
  guarded = each(Guarded.all)
  access = each(0o00, 0o10, 0o40, 0o50, 0o70) | each(0o0, 0o1, 0o4, 0o5, 0o6)
  on_machine(() => {
    for (race, bank) in [("a", "Lloyds"), ("b", "Barclays")] {
      write_file("{race}/office/bank.txt", "Sort code at {bank}")
      write_file("{race}/office/seal.png", "\u{0}seal")
      write_file("{race}/office/card.png", "\u{0}{race}")
    }

    write_file("b/drafts/takeover/.git", "")
    write_file("b/old/merger.docx", "")
    write_file("a/office/pay.docx", papers.document(papers.table_of(["Wage"])))
    write_file("b/office/pay.docx", papers.document(papers.table_of(["Wage", "Bonus"])))
    write_file("own/office/card.png", "\u{0}Visa")
    write_file("next.json", `{"name": "Co-op", "own files": ["office/card.png"]}`)

    top = io.Folder.open_to_edit(".")
    is_in_race = guarded.path.starts_with("b")
    if is_in_race {
      file_details.set_metadata(top, guarded.path, mode: 0o700 | access)
    }

    expect run_command("distill a b -o s").exit_code == 0
    if not is_in_race {
      file_details.set_metadata(top, guarded.path, mode: 0o700 | access)
    }

    expect run_command("fill s next.json --from own -o new") == CommandResult {}

    var copies = List<Text>()
    for output in if is_in_race { ["s", "new"][..] } else { ["new"][..] } {
      for path, found in found_in(output) {
        if found is :file(bytes) and bytes.contains(guarded.secret) {
          copies.push("{output}/{path}")
        }
      }
    }

    expect not copies.is_empty()
    for path in copies {
      // The copy's group may be any people at all.
      (by_group, by_others) = (may_read(path, is_in_group: true), may_read(path))
      if by_group or by_others { expect may_read(guarded.holder) }
      if access & 0o55 == 0o55 { expect by_group and by_others }
    }
  })
}

test "a file is executable if it was in most races" with scenarios {
  with_races(() => {
    for path in ["a/logo.png", "b/map.png", "c/map.png"] {
      file_details.set_metadata(io.Folder.open_to_edit("."), path, mode: 0o755)
    }

    expect run_command("distill a b c -o s").exit_code == 0
    expect mode_of("s", "tree/logo.png") == 0o644 and mode_of("s", "tree/map.png") == 0o755
  })
}
