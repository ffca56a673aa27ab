import ./samples { Listing }

// A place is shown as its number.
fn shown(template: Template) -> Text {
  template
    .map(slot => match slot {
      :text(text) => text
      :place(id) => "<{id}>"
    })
    .join("")
}

// Describes the one entry that the races share.
fn outline(contents: [Str]) -> Text {
  tops = contents.map(text => samples.folder_of(samples.tree([("a", text)])))
  [node] = make(tops, Quorum.majority(tops.size), samples.no_facts(tops.size)).nodes
    else panic("expected one entry")
  shape = match node.shape {
    :text(template, usual) => usual.applied(shown(template))
    :link(template) => shown(template)
    :binary(source) => samples.label(source)
    :copied(_) | :document(_, _) => "DOC"
    :stand_in => "stand-in"
    :folder(_) => "folder"
  }

  own = node.rows.filter(race => node.is_set_aside[race])
  if own.is_empty() { shape } else { "{shape}, own {own}" }
}

test "places with the same values are one" {
  expect outline(["2021 in York, 2021", "2022 in Hull, 2022"]) == "<0> in <1>, <0>"
  expect outline(["-> 2021/plan", "-> 2022/plan"]) == "<0>/plan"
}

test "a link whose markers would come before a .. is one place" {
  expect outline(["-> ./../plan", "-> ../../plan"]) == "<0>"
}

test "a binary file is copied only if most races have the same bytes" {
  expect outline(["BIN a", "BIN a", "BIN a"]) == "BIN a"
  expect outline(["BIN b", "BIN a", "BIN a"]) == "BIN a, own [0]"
  expect outline(["BIN a", "BIN b", "text"]) == "stand-in, own [0, 1, 2]"
  expect outline(["in 1", "BIN b", "in 2"]) == "in <0>, own [1]"
}

test "one rewritten text doesn't cost the others what they share" {
  checklist = "cones\ncups\nbibs\npins\nmedals\n"
  expect outline([checklist, "", checklist]) == "{checklist}, own [1]"
  expect outline(["York\n", "Hull\n", "York\n"]) == "<0>\n"
}
