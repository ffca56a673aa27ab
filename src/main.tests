// These tests run the real main on a simulated machine.
import server/scenarios {
  CommandResult, check_all_or_nothing, check_concurrent, read_file, read_file_bytes, run_command,
  write_file,
}

fn with_starter(scene: fn()) {
  scenarios.run(main, autostart: false, () => {
    write_file(`s/tree/{{town|slug}}/plan.txt`, `{{town}} {{year}}`)
    write_file("s/tree/logo.png", "\u{0}logo")
    write_file("york.json", `{"town": "York", "year": 2027}`)
    write_file("hull.json", `{"town": "Hull", "year": 2028, "own files": ["logo.png"]}`)
    write_file("hull/logo.png", "\u{0}own")
    scene()
  })
}

fn refused(message: Str) -> CommandResult {
  CommandResult { exit_code: 1, stderr: "starter: {message}\n" }
}

test "fill makes a new folder" with scenarios {
  with_starter(() => {
    expect run_command("fill s york.json -o new") == CommandResult {}
    expect read_file("new/york/plan.txt") == "York 2027"
    expect read_file("new/logo.png") == "\u{0}logo"
  })
}

test "fill takes a race's own files from --from" with scenarios {
  with_starter(() => {
    expect run_command("fill s hull.json -o new")
      == refused(`the values list "own files", so say where they are with --from`)
    expect run_command("fill s hull.json -o new --from s")
      == refused("couldn't make new: s/logo.png: no such file or folder")
    expect run_command("fill s hull.json -o new --from hull") == CommandResult {}
    expect read_file("new/logo.png") == "\u{0}own"
  })
}

test "text that isn't UTF-8 keeps its bytes" with scenarios {
  with_starter(() => {
    write_file("s/tree/old.txt", concat([[0xe9], ` {{year}}`]))
    expect run_command("fill s york.json -o new") == CommandResult {}
    expect read_file_bytes("new/old.txt") == concat([[0xe9], " 2027"])
  })
}

test "fill refuses to touch what's there, or to leave a blank unfilled" with scenarios {
  with_starter(() => {
    expect run_command("fill s york.json -o hull") == refused("hull already exists")
    expect run_command("fill s york.json -o s/new") == refused("s/new would be inside s")
    expect run_command("fill s hull.json -o hull/new --from hull")
      == refused("hull/new would be inside hull")
    write_file("short.json", `{"town": "York"}`)
    expect run_command("fill s short.json -o new")
      == refused(`{{town|slug}}/plan.txt: year isn't filled in`)
    expect read_file("new/logo.png") is none
  })
}

test "whatever fails, a filled folder is whole or absent" with scenarios {
  with_starter(() => check_all_or_nothing("fill s york.json -o new"))
}

test "of two fills of one folder at once, one wins whole" with scenarios {
  with_starter(() => {
    check_concurrent("fill s york.json -o new", "fill s hull.json -o new --from hull", busy: [
      "busy",
    ])
  })
}
