// For tests that run the real commands on a simulated machine: its files before, and what they
// left.
import file_details
import io
import server/scenarios { CommandResult, read_file, read_file_bytes, write_file }
import ./main { on_machine }
import ./word/documents
import ./word/papers

// There's a starter in s, and values for two new races.
pub fn with_starter(scene: fn()) {
  on_machine(() => {
    write_file(`s/tree/{{town|slug}}/plan.txt`, `{{town}} {{year}}`)
    write_file("s/tree/logo.png", "\u{0}logo")
    write_file("york.json", `{"town": "York", "year": 2027}`)
    write_file("hull.json", `{"town": "Hull", "year": 2028, "own files": ["logo.png"]}`)
    write_file("hull/logo.png", "\u{0}own")
    scene()
  })
}

// There are three past races, in a, b and c.
pub fn with_races(scene: fn()) {
  on_machine(() => {
    for (race, town, year) in [("a", "York", 2021), ("b", "Hull", 2022), ("c", "Bath", 2023)] {
      write_file("{race}/plan-{year}.txt", "Town: {town}\n")
      write_file("{race}/logo.png", "\u{0}logo")
      write_file("{race}/map.png", "\u{0}{town}")
      write_file("{race}/.git/HEAD", "main")
    }

    write_file("a/permit.txt", "granted")
    write_file("b/permit.txt", "granted")
    write_file("c/flood.txt", "the river rose")
    scene()
  })
}

pub const three_races: List<(Text, Int)> = [("York", 2024), ("Bath", 2025), ("Ely", 2026)]
pub const distill_three = "distill York-2024 Bath-2025 Ely-2026 -o s"

pub const two_in_york: List<(Text, Int)> = [("York", 2024), ("York", 2025), ("Bath", 2026)]
pub const distill_two_in_york = "distill York-2024 York-2025 Bath-2026 -o s"

// Each race gets a folder such as York-2024, with a text that names its town and year.
pub fn write_abouts(races: [(Text, Int)] = three_races) {
  for (town, year) in races {
    write_file("{town}-{year}/about.txt", "{town} Marathon {year}\n")
  }
}

pub fn write_paper(path: Str, text: Str) { write_file(path, papers.document(papers.lines(text))) }

pub fn refused(message: Str) -> CommandResult {
  CommandResult { exit_code: 1, stderr: "starter: {message}\n" }
}

// What `distill` prints for three races.
pub fn summary(entries: Int, warning: Str = "") -> CommandResult {
  flagged = if warning == "" {
    ""
  } else {
    "{warning} may still name a past race: see \"Check by hand\" in the report.\n"
  }

  CommandResult {
    stdout: "The starter has {entries} entries, each found in at least 2 of 3 races.\n{flagged}"
      + "Read report.txt in it, and fill in a copy of new.json for the next race.\n",
  }
}

// Returns the rows of a section of s/report.txt, with one space between words.
pub fn reported(title: Str) -> List<Text> {
  report = read_file("s/report.txt") else panic("there's no report")
  rows = (report.cut_text("\n{title}\n").1 else "").cut_text("\n\n").0
  rows.lines().map(row => row.words().list().join(" "))
}

pub fn bytes_at(path: Str) -> List<u8> { read_file_bytes(path) else panic("{path} is missing") }
pub fn wording_at(path: Str) -> Text { documents.read(bytes_at(path)).wording }

// What's on the disk, by path. This shares no code with reading and saving.
pub type Found = folder | file(List<u8>) | link(List<u8>)

pub fn found_in(name: Str) -> Map<Text, Found> {
  top = io.Folder.open_to_read("./{name}")
  Map.of(
    top.walk(_ => true),
    entry => (
      entry.name,
      match entry.stat.kind {
        :folder => Found.folder
        :link => Found.link(file_details.link_target_in(top, entry.name))
        else => Found.file(top.read(entry.name))
      },
    ),
  )
}
