// The command line as a whole. A rule's own tests are filed under its subject, such as form.tests.
import server/scenarios { CommandResult, read_file, run_command, write_file }
import ./machine { distill_three, found_in, refused, with_races, write_abouts }

// Tests of any subject can run the real main through this. machine.tests has their other helpers.
pub fn on_machine(scene: fn()) { scenarios.run(main, autostart: false, scene) }

test "distill makes a starter that gives a past race back, and a new one" with scenarios {
  with_races(() => {
    expect run_command("distill a b c -o s") == CommandResult {
      stdout: "The starter has 4 entries, each found in at least 2 of 3 races.\n"
        + "Read report.txt in it, and fill in a copy of new.json for the next race.\n",
    }

    expect read_file("s/report.txt") is some(text)
      and text.contains("town  York  Hull  Bath")
      and text.contains(".git  version control history")
    expect read_file(`s/tree/plan-{{year}}.txt`) == `Town: {{town}}` + "\n"
    expect read_file("s/tree/logo.png") == "\u{0}logo" and read_file("s/tree/map.png") == ""
    expect read_file("s/tree/flood.txt") is none and read_file("s/tree/.git/HEAD") is none

    expect run_command("fill s s/past/c.json --from c -o again") == CommandResult {}
    for name in ["plan-2023.txt", "logo.png", "map.png", "permit.txt"] {
      expect read_file("again/{name}") == read_file("c/{name}")
    }

    form = read_file("s/new.json") else panic("no form")
    write_file("next.json", form.replace(`"year": null`, `"year": 2027`).replace("null", `"Ely"`))
    expect run_command("fill s next.json -o next") == CommandResult {}
    expect read_file("next/plan-2027.txt") == "Town: Ely\n"
    expect read_file("next/permit.txt") == "granted"
  })
}

test "--min says how many races are enough" with scenarios {
  with_races(() => {
    expect run_command("distill a b c -o all --min 3").exit_code == 0
    expect read_file("all/tree/permit.txt") is none
    expect run_command("distill a b c -o any --min 1").exit_code == 0
    expect read_file("any/tree/flood.txt") == "the river rose"
  })
}

test "distill refuses what would miscount races or change one" with scenarios {
  with_races(() => {
    expect run_command("distill a b ./a -o s")
      == refused("a is the same folder as ./a, or inside it")
    expect run_command("distill a b -o b/s") == refused("b/s would be inside b")
    expect run_command("distill a b -o c") == refused("c already exists")
    expect run_command("distill a x -o s") == refused("x: no such file or folder")
    for arguments in ["a", "a b --min 0", "a b --min 3"] {
      expect run_command("distill {arguments} -o s").exit_code == 2
    }

    expect read_file("s/new.json") is none
  })
}

test "a starter with only what every race had isn't changed by runs that are refused"
    with scenarios {
  on_machine(() => {
    write_abouts()
    for race in ["York-2024", "Bath-2025"] {
      write_file("{race}/permit.txt", "Please close the roads.\n")
    }

    expect run_command("{distill_three} --min 3") == CommandResult {
      stdout: "The starter has 1 entry, each found in at least 3 of 3 races.\n"
        + "Read report.txt in it, and fill in a copy of new.json for the next race.\n",
    }

    before = found_in("s")
    expect before.keys().filter(path => path.starts_with("tree/")) == ["tree/about.txt"]

    expect run_command(distill_three) == refused("s already exists")
    expect run_command("{distill_three}2 --rename year=town")
      == refused("--rename year=town: town and year would have the same name")
    expect run_command("distill York-2024 Bath-2025 ./York-2024 -o s2")
      == refused("York-2024 is the same folder as ./York-2024, or inside it")
    expect found_in("s") == before and not io.exists("s2")
  })
}
