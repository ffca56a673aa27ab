import json

const sample = """
  \{
    "town": "York",
    "year": null,
    "station": [
      \{
        "number": "1",
        "leave out": [
          "medic.txt"
        ]
      },
      \{}
    ],
    "own files": [
      "logo.png"
    ]
  }

  """

test "values are laid out for people to edit" { expect encode(decode(sample)) == sample }

test "a number is taken as it's written" {
  expect decode(`{"km": 21.10}`).blanks == Map.of_pairs([("km", some("21.10"))])
}

test "what can't be a race's values is refused" {
  source = each(`[]`, `{"a": true}`, `{"a": ["x"]}`, `{"leave out": "x"}`, `{"a": "1", "a": "2"}`)
  expect decode(source) fails json.Error { .. }
}

test "any text reads back" (town: Text?, note: Text, path: Text) {
  item = Values {
    blanks: Map.of_pairs([("note", some(note))]),
    left_out: Set.of([path]),
    put_in: Set.of([path]),
  }

  values = Values {
    blanks: Map.of_pairs([("town", town)]),
    repeats: Map.of_pairs([("station", [item]), ("sponsor", [])]),
    own_files: Set.of([path]),
    starts: Map.of_pairs([(path, "\u{feff}{note}")]),
    ends: Map.of_pairs([(path, note)]),
  }

  expect decode(encode(values)) == values
}
