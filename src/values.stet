// What one race fills in, and its form as JSON.
import json
import ./blanks { Column }
import ./edges

// The values of a race, or of one item of a repeated branch.
pub data Values {
  blanks: Map<Text, Text?> = Map(),  // none is a blank that isn't filled in yet
  repeats: Map<Text, List<Values>> = Map(),
  // The rest hold paths as they're written in the starter, with their markers.
  left_out: Set<Text> = Set(),
  put_in: Set<Text> = Set(),        // what an item has, though its race leaves it out
  own_files: Set<Text> = Set(),     // files whose contents come from the race, and not the starter
  starts: Map<Text, Text> = Map(),  // a text's byte order mark, or "", in place of the starter's
  ends: Map<Text, Text> = Map(),    // the same for the line ends that it ends with
}

pub fn Values.has_own_files(self) -> Bool {
  not @own_files.is_empty() or @repeats.any((_, items) => items.any(item => item.has_own_files()))
}

// Returns each race's value for each blank that belongs to a whole race.
pub fn race_blanks(races: [Values]) -> Map<Text, Column> {
  var columns = Map<Text, Column>()
  for race, own in races {
    for name, value in own.blanks {
      if value is some(text) { columns.get_or_insert(name, Column())[race] = text }
    }
  }

  columns
}

// No blank or repeat can have these names, since they have a space in them.
const left_out_key = "leave out"
const put_in_key = "put in"
const own_files_key = "own files"
const starts_key = "begins with"
const ends_key = "ends with"

pub fn encode(values: Values) -> Text { object(values, "") + "\n" }

fn object(values: Values, indent: Str) -> Text {
  inner = "{indent}  "
  var members = values.blanks.map((name, value) => {
    "{json.quote(name)}: {value.map(text => json.quote(text)) else "null"}"
  })

  for name, items in values.repeats {
    objects = items.map(item => object(item, "{inner}  "))
    members.push("{json.quote(name)}: {enclosed("[", objects, "]", inner)}")
  }

  if not values.left_out.is_empty() {
    members.push(path_list(left_out_key, values.left_out, inner))
  }

  if not values.put_in.is_empty() { members.push(path_list(put_in_key, values.put_in, inner)) }

  if not values.own_files.is_empty() {
    members.push(path_list(own_files_key, values.own_files, inner))
  }

  if not values.starts.is_empty() { members.push(path_table(starts_key, values.starts, inner)) }
  if not values.ends.is_empty() { members.push(path_table(ends_key, values.ends, inner)) }

  enclosed(`{`, members, `}`, indent)
}

fn path_table(key: Str, texts: Map<Text, Text>, indent: Str) -> Text {
  // An editor wouldn't show the mark itself.
  members = texts.map(
    (path, text) => "{json.quote(path)}: "
      + json.quote(text).replace(edges.byte_order_mark, `\ufeff`)
  )
  "{json.quote(key)}: {enclosed(`{`, members, `}`, indent)}"
}

fn path_list(key: Str, paths: Set<Text>, indent: Str) -> Text {
  "{json.quote(key)}: {enclosed("[", paths.map(path => json.quote(path)), "]", indent)}"
}

fn enclosed(open: Str, members: [Text], close: Str, indent: Str) -> Text {
  if members.is_empty() { return "{open}{close}" }
  "{open}\n{indent}  {members.join(",\n{indent}  ")}\n{indent}{close}"
}

pub fn decode(source: [u8]) -> Values {
  document = json.parse(source)
  decode_object(document.root())
}

fn decode_object(node: json.Node) -> Values {
  if node.has_duplicate_names() { fail node.error("has the same name twice") }

  var values = Values {}
  for entry in node.entries() {
    (name, member) = (entry.name, entry.value)
    if name == left_out_key {
      values.left_out = Set.of(member.list(path => path.text()))
    } else if name == put_in_key {
      values.put_in = Set.of(member.list(path => path.text()))
    } else if name == own_files_key {
      values.own_files = Set.of(member.list(path => path.text()))
    } else if name == starts_key {
      values.starts = decode_table(member)
    } else if name == ends_key {
      values.ends = decode_table(member)
    } else if member.as_list() is not none {
      values.repeats[name] = member.list(item => decode_object(item))
    } else if member.as_float() is not none {
      values.blanks[name] = Text(member.as_written())  // 21.10 keeps its zero.
    } else {
      values.blanks[name] = member.opt_text()
    }
  }

  values
}

fn decode_table(node: json.Node) -> Map<Text, Text> {
  var texts = Map<Text, Text>()
  for entry in node.entries() { texts[entry.name] = entry.value.text() }
  texts
}
