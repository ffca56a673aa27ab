// Keys by which entries' names are compared. Each begins with the entry's kind, so that a file is
// never matched with a folder. A slash stands for what's masked, since no name has one.
import ./quorum { Member }
import ./tokens

pub fn exact(member: Member) -> Text { "{kind(member)}/{member.name}" }

// The name with its numbers masked.
pub fn pattern(member: Member) -> Text {
  parts =
    tokens.split(member.name).map(token => if token.kind is :number { "/" } else { token.text })
  "{kind(member)}/{parts.join("")}"
}

// The numbers in the name, with a space between them.
pub fn numbers(member: Member) -> Text {
  tokens.split(stem(member))
    .filter(token => token.kind is :number)
    .map(token => token.text)
    .join(" ")
}

// Puts station-2 before station-10.
pub fn sort_key(member: Member) -> Text {
  tokens.split(member.name)
    .map(token => {
      if token.kind is :word { return token.text.lower_ascii() }
      if token.kind is :other { return token.text }
      " ".repeat(max(20 - token.text.cut_in(ascii_set(".:")).0.size, 0)) + token.text
    })
    .join("")
}

// The entry's kind and its extension.
pub fn category(member: Member) -> Text { "{kind(member)}/{member.name[stem(member).size..]}" }

// The name without a file's extension.
pub fn stem(member: Member) -> Str {
  if member.entry.body is :folder(_) { member.name } else { member.name.cut_last('.').0 }
}

fn kind(member: Member) -> Str {
  match member.entry.body {
    :folder(_) => "folder"
    :text(_) | :binary(_) => "file"
    :link(_) => "link"
  }
}
