import server/scenarios { CommandResult, read_file, run_command, write_file }
import ./machine { bytes_at, with_starter, write_paper }

test "a PDF's blanks are filled only in a starter of the first format" with scenarios {
  with_starter(() => {
    write_file("s/tree/poster.pdf", `%PDF-1.4 ({{town}})`)
    expect run_command("fill s york.json -o by_hand") == CommandResult {}
    expect read_file("by_hand/poster.pdf") == `%PDF-1.4 ({{town}})`

    write_file("s/past/bath.json", `{"town": "Bath", "year": 2024}`)
    expect run_command("fill s s/past/bath.json -o bath") == CommandResult {}
    expect read_file("bath/poster.pdf") == "%PDF-1.4 (Bath)"
  })
}

test "an older starter's documents are copied as they were" with scenarios {
  with_starter(() => {
    write_paper("s/tree/letter.docx", `Dear {{runner}}, {{!`)
    write_file("s/past/bath.json", `{"town": "Bath", "year": 2024}`)
    if each(true, false) { write_file("s/format", "2\n") }
    expect run_command("fill s york.json -o new") == CommandResult {}
    expect bytes_at("new/letter.docx") == bytes_at("s/tree/letter.docx")
  })
}
