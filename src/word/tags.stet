// XML's syntax: tags, attributes, text and escapes. It has no DOCTYPE, which Word doesn't allow.
import ./zip { Problem }

pub type Token =
  | open(name: Str, attributes: List<(Str, Text)>, is_empty: Bool)
  | close(name: Str)
  | text(Text)

const forbidden = ascii_set_where(c => c < 0x20 and c is not '\t' | '\n' | '\r')
const spaces = ascii_set(" \t\n\r")

const name_ends = ascii_set_where(c => {
  c is not 'a'..='z' | 'A'..='Z' | '0'..='9' | '_' | ':' | '-' | '.'
})

// Whether XML can hold it, even with escapes.
pub fn is_valid(text: Str) -> Bool {
  text.bytes.find_in(forbidden) is none
    and not text.contains("\u{fffe}")
    and not text.contains("\u{ffff}")
}

pub data Reader { rest: Str }

// Passes over comments and declarations. Returns none at the end.
pub fn Reader.next(edit self) -> Token? {
  from self

  while not @rest.is_empty() {
    if not @eat("<") {
      text = @rest.cut('<').0
      @rest = @rest[text.size..]
      return :text(unescaped(text, in_attribute: false))
    }

    if @eat("/") {
      name = @name()
      if not @eat_after_spaces(">") { fail Problem.damaged }
      return :close(name)
    }

    if @eat("![CDATA[") { return :text(with_line_feeds(@through("]]>"))) }
    if @eat("!--") {
      _ = @through("-->")
    } else if @eat("?") {
      _ = @through("?>")
    } else {
      return @opening()
    }
  }

  none
}

fn Reader.opening(edit self) -> Token {
  from self

  name = @name()
  var attributes = List<(Str, Text)>()
  loop {
    if @eat_after_spaces(">") { return :open(name, attributes, false) }
    if @eat("/>") { return :open(name, attributes, true) }

    key = @name()
    if not @eat_after_spaces("=") { fail Problem.damaged }
    quote = if @eat_after_spaces("\"") {
      "\""
    } else if @eat("'") {
      "'"
    } else {
      fail Problem.damaged
    }

    value = @through(quote)
    if value.has('<') { fail Problem.damaged }
    attributes.push((key, unescaped(value, in_attribute: true)))
  }
}

fn Reader.eat(edit self, text: Str) -> Bool {
  @rest = @rest.strip_prefix(text) else return false
  true
}

fn Reader.eat_after_spaces(edit self, text: Str) -> Bool {
  @rest = @rest.trim_start_chars(spaces)
  @eat(text)
}

// Returns what comes before `end`, and moves past that.
fn Reader.through(edit self, end: Str) -> Str {
  from self

  (before, some(after)) = @rest.cut_text(end) else fail Problem.damaged
  @rest = after
  before
}

fn Reader.name(edit self) -> Str {
  from self

  name = @rest.cut_in(name_ends).0
  if name.is_empty() or name[0] is '0'..='9' | '-' | '.' | ':' { fail Problem.damaged }
  @rest = @rest[name.size..]
  name
}

fn with_line_feeds(text: Str) -> Text { text.replace("\r\n", "\n").replace("\r", "\n") }

const special = ascii_set("&\t\n\r")

fn unescaped(written: Str, in_attribute: Bool) -> Text {
  if written.bytes.find_in(special) is none { return written }

  var source = with_line_feeds(written), output = ""
  if in_attribute { source = source.replace("\n", " ").replace("\t", " ") }
  for index, part in source.split('&').list() {
    if index == 0 {
      output.add(part)
    } else {
      (name, some(after)) = part.cut(';') else fail Problem.damaged
      output.push_char(named_char(name) else fail Problem.damaged)
      output.add(after)
    }
  }

  if is_valid(output) { output } else { fail Problem.damaged }
}

fn named_char(name: Str) -> Char? {
  match name {
    "amp" => '&'
    "lt" => '<'
    "gt" => '>'
    "quot" => '"'
    "apos" => '\''
    else => {
      digits = try name.strip_prefix("#")
      code = if digits.strip_prefix("x") is some(hex) {
        hex.bytes.parse_digits(16)
      } else {
        digits.bytes.parse_digits(10)
      }

      Char.of(try u32.of(try code))
    }
  }
}

pub fn add_escaped(edit output: Text, text: Str, in_attribute: Bool) {
  require is_valid(text)

  for c in text.chars {
    match c {
      '&' => output.add("&amp;")
      '<' => output.add("&lt;")
      '>' => output.add("&gt;")
      '\r' => output.add("&#13;")
      '"' if in_attribute => output.add("&quot;")
      '\t' | '\n' if in_attribute => output.add("&#{Int(c)};")
      else => output.push_char(c)
    }
  }
}
