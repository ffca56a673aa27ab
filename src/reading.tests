import server/scenarios { CommandResult, read_file, read_file_bytes, run_command, write_file }
import ./machine {
  distill_three, found_in, summary, three_races, with_races, with_starter, write_abouts,
}
import ./main { on_machine }

test "text that isn't UTF-8 keeps its bytes" with scenarios {
  with_starter(() => {
    write_file("s/tree/old.txt", concat([[0xe9], ` {{year}}`]))
    expect run_command("fill s york.json -o new") == CommandResult {}
    expect read_file_bytes("new/old.txt") == concat([[0xe9], " 2027"])
  })
}

test "the form doesn't ask for the byte counts inside a poster" with scenarios {
  on_machine(() => {
    write_abouts()
    for (town, year) in three_races {
      stream = "BT /F1 12 Tf 72 720 Td ({town} Marathon {year}) Tj ET"
      write_file(
        "{town}-{year}/poster.pdf",
        "%PDF-1.4\n4 0 obj\n<< /Length {stream.size} >>\nstream\n{stream}\nendstream\nendobj\n%%EOF\n",
      )
    }

    write_file("hull.json", `{"town": "Hull", "year": 2027}`)
    expect run_command(distill_three) == summary(2)
    expect run_command("fill s hull.json -o Hull-2027") == CommandResult {}
    expect read_file("Hull-2027/poster.pdf") == ""
  })
}

// What a document may have in it. Each # is its race's town, and each @ its year.
table Passage | text: Str {
  plain       | "1 0 obj\n"
  town        | "(# Marathon) Tj\n"
  year        | "/Date (@)\n"
  marker      | `({{town}}) Tj`
  braces      | `{{ pop } if }`
  escape      | `{{!`
  latin       | "%\u{10FEE2}\u{10FEE3}\n"
  control     | "\u{1}"
}

type Passages = List<Passage> where it.size <= 4
type Extension = pdf | txt | ai

test "a PDF is copied whole or not at all, whatever it's called and has in it" (
  passages: Passages,
  extension: Extension,
) with scenarios {
  set_time_limit(120s)
  name = "poster.{extension.name}"
  written = "%PDF-" + passages.map(passage => passage.text).join("")
  versions = three_races.map(((town, year)) => {
    system.raw_name_bytes(written.replace("#", town).replace("@", "{year}"))
  })

  on_machine(() => {
    write_abouts()
    for index, (town, year) in three_races { write_file("{town}-{year}/{name}", versions[index]) }

    write_file("hull.json", `{"town": "Hull", "year": 2027}`)
    expect run_command(distill_three) == summary(2)
    expect run_command("fill s hull.json -o new") == CommandResult {}
    expect run_command("fill s s/past/Ely-2026.json --from Ely-2026 -o again") == CommandResult {}
    shared: List<u8> = if versions[0] == versions[1] { versions[0] } else { [] }
    expect read_file_bytes("s/tree/{name}") == shared and read_file_bytes("new/{name}") == shared
    expect read_file_bytes("again/{name}") == versions[2]
  })
}

test "a text that only mentions a PDF has blanks, whatever it's called" with scenarios {
  start = each("%PDF", "%pdf-", " %PDF-", "See\n%PDF-", "-\n".repeat(32_768) + "%PDF-")
  with_races(() => {
    write_file("a/poster.pdf", "{start} 2021")
    write_file("b/poster.pdf", "{start} 2022")
    expect run_command("distill a b -o s").exit_code == 0
    expect read_file("s/tree/poster.pdf") == start + ` {{year}}`
  })
}

// Files are read in chunks of 65,536 bytes, and these look like text until the third.
test "binary files that differ in one byte aren't taken for each other" with scenarios {
  with_races(() => {
    usual = concat([List.filled(140_000, u8('a')), [0, 'z']])
    var odd = copy usual
    odd[each(0, 65_535, 65_536, 140_001)] = 'b'
    for (race, bytes) in [("a", odd), ("b", usual), ("c", usual)] {
      write_file("{race}/film", bytes)
    }

    expect run_command("distill a b c -o s").exit_code == 0
    expect read_file_bytes("s/tree/film") == usual
    expect run_command("fill s s/past/a.json --from a -o again") == CommandResult {}
    expect read_file_bytes("again/film") == odd
  })
}

test "history and unfinished saves are left out, however many races have them" with scenarios {
  with_races(() => {
    name = each(".git", ".hg", ".svn", ".partial-tree-of-site")
    for race in ["a", "b"] { write_file("{race}/web/{name}/x", "x") }
    expect run_command("distill a b -o s").exit_code == 0
    expect found_in("s").has("tree/web") and not found_in("s").has("tree/web/{name}")
    expect read_file("s/report.txt") is some(text) and text.contains("web/{name}")
  })
}
