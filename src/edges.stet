// Whether a text begins with a byte order mark, and whether it has a last line end, is up to the
// editor that saved it. So versions are compared as if all had the line end and none the mark, and
// neither is ever a blank. A race that's unusual says so in its values.
import ./quorum { Member }

pub const byte_order_mark = "\u{feff}"

pub fn without_byte_order_mark(text: Str) -> Str {
  var rest = text
  while rest.strip_prefix(byte_order_mark) is some(after) { rest = after }
  rest
}

// An empty text has no line to end.
fn lacks_end(text: Str) -> Bool { not text.is_empty() and not text.ends_with("\n") }

pub fn without_end(text: Str) -> Str { text.strip_suffix("\r\n") else text.trim_suffix("\n") }

// Returns the last line end that's anywhere in the text.
fn style_of(text: Str) -> Str? {
  (before, some(_)) = text.cut_last('\n') else return none
  if before.ends_with("\r") { "\r\n" } else { "\n" }
}

// Returns the text with a last line end, which is like its others, or else is the `usual` one.
pub fn ended(text: Str, usual: Str = "\n") -> Text {
  if not lacks_end(text) { return text }

  // Otherwise the text's own CR would be taken for part of the line end.
  text + if text.ends_with("\r") { "\r\n" } else { style_of(text) else usual }
}

// Returns the versions as they're compared.
pub fn all_ended(versions: [Str]) -> List<Text> {
  styles = versions.filter_map(text => style_of(text))
  usual = if 2 * styles.count(style => style == "\r\n") > styles.size { "\r\n" } else { "\n" }
  versions.map(text => ended(text, usual))
}

// What most races' versions of a file have. With `ends_alike`, all that were compared end in LF, or
// all in CR LF.
pub data Usual { has_byte_order_mark: Bool, lacks_end: Bool, ends_alike: Bool }

pub fn usual(members: [Member], compared: [Text]) -> Usual {
  Usual {
    has_byte_order_mark: in_most_races(members, text => text.starts_with(byte_order_mark)),
    lacks_end: in_most_races(members, text => {
      if without_byte_order_mark(text).is_empty() { none } else { lacks_end(text) }
    }),
    ends_alike: compared.all(text => style_of(text) == style_of(compared[0])),
  }
}

// In a repeat, a race counts once, as most of its items are. A text that gets none has no say.
fn in_most_races(members: [Member], holds_for: fn(Str) -> Bool?) -> Bool {
  var leads = Map<Size, Int>()
  for member in members {
    :text(text) = member.entry.body else continue
    holds = holds_for(text) else continue
    leads.get_or_insert(member.race, 0) += if holds { 1 } else { -1 }
  }

  leads.values().sum(lead => lead.sign()) > 0
}

// Where the last line end comes from a blank, this remark after it has `fill` take it off.
const no_end_remark = `{{#no_line_end}}`

// Returns the starter's text. `written` has the markers, and is of the versions as they're
// compared.
pub fn Usual.applied(self, written: Str) -> Text {
  if not @lacks_end { return @start() + written }

  is_fixed = @ends_alike and written.ends_with("\n")
  @start() + if is_fixed { Text(without_end(written)) } else { written + no_end_remark }
}

fn Usual.start(self) -> Str {
  if @has_byte_order_mark { byte_order_mark } else { "" }
}

// Returns what a race's values have to say that its text begins with, if anything.
pub fn Usual.own_start(self, text: Str) -> Str? {
  start = text[..text.size - without_byte_order_mark(text).size]
  if start == @start() { none } else { start }
}

const line_end_bytes = ascii_set("\r\n")

// Returns the same for how it ends.
pub fn Usual.own_end(self, text: Str) -> Str? {
  if without_byte_order_mark(text).is_empty() or lacks_end(text) == @lacks_end { return none }
  text[text.trim_end_chars(line_end_bytes).size..]
}

// `filled` was made from the starter's text, `written`. A race's own start takes the place of its
// mark, and its own end that of its last line ends.
pub fn finished(take filled: Text, written: Str, own_start: Str?, own_end: Str?) -> Text {
  if own_start is some(start) { filled = start + without_byte_order_mark(filled) }
  if own_end is some(end) { return filled.trim_end_chars(line_end_bytes) + end }
  if written.ends_with(no_end_remark) { without_end(filled) } else { filled }
}
