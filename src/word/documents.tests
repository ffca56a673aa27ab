expect ["a.docx", "A.DOCX", "a.xlsx", "docx"].map(name => is_document_name(name))
  == [true, true, false, false]

test "a password is told from damage" {
  expect read(compound_start + locked_part) fails Problem.locked
  expect read(compound_start) fails Problem.damaged
  expect read([]) fails Problem.damaged
}
