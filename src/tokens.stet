// Splits text into words, numbers and single other characters. A blank never starts or ends inside
// a token, so 2021 and 2022 give a year, and not 202 and a digit.
import text_search
import unicode

pub type Kind = word | number | other
pub data Token { start: Size, text: Str, kind: Kind }

pub fn Token.end(self) -> Int { @start + @text.size }

// The token with no case or accents.
pub fn Token.folded(self) -> Text {
  if @text.is_ascii() { @text.lower_ascii() } else { text_search.fold(@text) }
}

// Whether it may stand between a name's words in one spelling, and not in another.
pub fn Token.is_joiner(self) -> Bool { @text is " " | "-" | "_" | "." | "'" | "’" }

const digits = ascii_set("0123456789")

pub fn split(text: Str) -> List<Token> {
  var found = List<Token>(), start: Size = 0
  while text[start..].first_chars(1).chars.first() is some(first) {
    (kind, end) = if first.is_digit() {
      (Kind.number, number_end(text, start))
    } else if is_word_char(first) {
      (Kind.word, word_end(text, start))
    } else {
      (Kind.other, start + first.utf8_size())
    }

    found.push(Token { start, text: text[start..end], kind })
    start = end
  }

  found
}

// Chinese and Japanese have no spaces, so each of their wide characters stands alone.
fn is_word_char(c: Char) -> Bool {
  if Int(c) < 128 { return c is 'a'..='z' | 'A'..='Z' }
  not c.is_space() and not unicode.is_punctuation_or_symbol(c) and unicode.char_width(c) < 2
}

// A capital after a small letter starts a new word, as in BostonMarathon.
fn word_end(text: Str, start: Size) -> Int {
  var end = start, follows_small = false
  for c in text[start..].chars {
    if not is_word_char(c) or (follows_small and c is 'A'..='Z') { break }
    follows_small = c is 'a'..='z'
    end += c.utf8_size()
  }

  end
}

// A time such as 9:30 is one number, and so is a distance such as 42.195. A date such as 18.04.2021
// is three.
fn number_end(text: Str, start: Size) -> Int {
  var end = text.skip(start, digits)
  while digits_after(text, end, ':') == 2 { end += 3 }

  decimals = digits_after(text, end, '.')
  continues_chain = start >= 2 and text[start - 1] == '.' and text[start - 2].is_digit()
  is_decimal = end - start <= 3
    and 1 <= decimals <= 3
    and not continues_chain
    and digits_after(text, end + 1 + decimals, '.') == 0
  if is_decimal { end + 1 + decimals } else { end }
}

// How many digits follow the `mark` at `at`, or 0 if it isn't there.
fn digits_after(text: Str, at: Int, mark: u8) -> Int {
  if text.get(at) == mark { text.skip(at + 1, digits) - at - 1 } else { 0 }
}

pub fn word_count(text: Str) -> Int { split(text).count(token => token.kind is :word) }

fn outline(text: Str) -> Text { split(text).map(token => token.text).join("|") }

test outline {
  "ZürichMarathon2021.pdf" => "Zürich|Marathon|2021|.|pdf"
  "21.1km at 9:30"         => "21.1|km| |at| |9:30"
  "18.04.21 2021.5"        => "18|.|04|.|21| |2021|.|5"
  "東京—x"                 => "東|京|—|x"
}

test "the tokens spell the text" (text: Text) {
  expect split(text).map(token => token.text).join("") == text
}
