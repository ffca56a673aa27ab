// Keys by which entries' names are compared. Each begins with the entry's kind, so that a file is
// never matched with a folder. A slash stands for what's masked, since no name has one.
import ./facts
import ./quorum { Member }
import ./tokens { Token }

pub fn exact(member: Member) -> Text { "{kind(member)}/{member.name}" }

// The name with its race's and its item's facts masked, each in its own way.
pub fn without_facts(member: Member) -> Text {
  "{kind(member)}/{facts.masked(member.name, member.facts_in_name, :own_in_name)}"
}

// The name with its facts and its numbers masked, all in the same way.
pub fn pattern(member: Member) -> Text {
  parts = own_tokens(member).map(token => if token.kind is :number { "/" } else { token.text })
  "{kind(member)}/{parts.join("")}"
}

// The numbers in the name that aren't facts, with a space between them.
pub fn numbers(member: Member) -> Text {
  end = stem(member).size
  found = own_tokens(member).filter(token => token.kind is :number and token.start < end)
  found.map(token => token.text).join(" ")
}

// The words in the name that aren't facts or the extension.
pub fn words(member: Member) -> List<Str> {
  end = stem(member).size
  own_tokens(member)
    .filter_map(token => if token.kind is :word and token.start < end { token.text } else { none })
}

// The name's tokens, with one slash for each fact.
fn own_tokens(member: Member) -> List<Token> {
  tokens.split(member.name).filter_map(token => {
    fact = member.facts_in_name.first_where(fact => fact.start <= token.start < fact.end)
      else return token
    if token.start == fact.start {
      Token { start: token.start, text: "/", kind: :other }
    } else {
      none
    }
  })
}

// Puts station-2 before station-10.
pub fn sort_key(member: Member) -> Text {
  tokens.split(member.name)
    .map(token => {
      if token.kind is :word { return token.text.lower_ascii() }
      if token.kind is :other { return token.text }
      " ".repeat(max(20 - token.text.cut_in(ascii_set(".:")).0.size, 0)) + token.text
    })
    .join("")
}

// The entry's kind and its extension.
pub fn category(member: Member) -> Text { "{kind(member)}/{member.name[stem(member).size..]}" }

// The name without a file's extension.
pub fn stem(member: Member) -> Str {
  if member.entry.body is :folder(_) { member.name } else { member.name.cut_last('.').0 }
}

fn kind(member: Member) -> Str {
  match member.entry.body {
    :folder(_) => "folder"
    :text(_) | :binary(_) | :document(_) => "file"
    :link(_) => "link"
  }
}
