// The ways to spell one value, so that "New York" in a letter and new-york in a file's name can
// share a blank.
import text_search
import unicode

// When several styles fit a place, the earliest is used.
pub type Style = plain | lower | upper | slug | snake | compact | dashed | underscored | joined

pub fn Style.spell(self, value: Str) -> Text {
  match self {
    :plain => value
    :lower => unicode.lower(value)
    :upper => unicode.upper(value)
    :slug => join_words(text_search.fold(value), "-")
    :snake => join_words(text_search.fold(value), "_")
    :compact => join_words(text_search.fold(value), "")
    :dashed => join_words(value, "-")
    :underscored => join_words(value, "_")
    :joined => join_words(value, "")
  }
}

const word_breaks = ascii_set(" -_")

// Apostrophes and abbreviations' periods are dropped, as people do when they name a file.
fn join_words(value: Str, separator: Str) -> Text {
  bare = value.replace(". ", " ").replace("'", "").replace("’", "")
  bare.split_in(word_breaks).filter(word => not word.is_empty()).join(separator)
}

test "each style has its own spelling" {
  expect Style.all.map(style => style.spell("São Paulo")) == [
    "São Paulo", "são paulo", "SÃO PAULO", "sao-paulo", "sao_paulo", "saopaulo", "São-Paulo",
    "São_Paulo", "SãoPaulo",
  ]
}

expect Style.slug.spell("St. John's") == "st-johns"
expect Style.slug.spell("21.1 km") == "21.1-km"
