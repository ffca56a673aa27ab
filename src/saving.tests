import server/scenarios {
  check_all_or_nothing, check_concurrent, read_file, run_command, write_file,
}
import ./machine { refused, with_races, with_starter }

// U+10FEC3 and U+10FEA9 stand for the two bytes of é, so these texts differ and their bytes don't.
test "two spellings of one name can't land on each other" with scenarios {
  with_starter(() => {
    write_file("s/tree/é/plan.txt", "first")
    write_file(`s/tree/{{other}}/plan.txt`, "second")
    write_file("odd.json", `{"town": "York", "year": 1, "other": "` + "\u{10FEC3}\u{10FEA9}" + `"}`)
    expect run_command("fill s odd.json -o new")
      == refused(`couldn't make new: \x{c3}\x{a9}: the path or the operation is invalid`)
    expect read_file("new/é/plan.txt") is none
  })
}

test "whatever fails, a filled folder is whole or absent" with scenarios {
  with_starter(() => check_all_or_nothing("fill s york.json -o new"))
}

test "of two fills of one folder at once, one wins whole" with scenarios {
  with_starter(() => {
    check_concurrent("fill s york.json -o new", "fill s hull.json -o new --from hull", busy: [
      "busy",
    ])
  })
}

test "whatever fails, a starter is whole or absent" with scenarios {
  set_time_limit(120s)
  with_races(() => check_all_or_nothing("distill a b -o s"))
}
