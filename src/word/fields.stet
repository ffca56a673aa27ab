// Finds a sheet's fields, such as page numbers and some links. Word stores a field's code in
// pieces, between marks for its beginning and its end.
import ./elements { Element, Id }

pub data Field {
  ids: List<Id>,  // Without these elements, only the text that it shows is left.
  code: Text = "",
  code_ids: List<Id> = [],
  shown_ids: List<Id> = [],  // of the text that it shows
}

// `depth` counts the fields that are open within its code. They're taken as part of that.
data Open { field: Field, is_in_code: Bool = true, depth: Int = 0 }

pub fn find(root: Element) -> List<Field> {
  var found = List<Field>(), open = List<Open>()
  root.walk(element => match element.tag() {
    "w:fldSimple" => found.push(simple(element))
    "w:fldChar" => if passed_mark(edit open, element) is some(field) { found.push(field) }
    "w:instrText" => if edit open.last() is some(inner) and inner.is_in_code {
      inner.field.ids.push(element.id)
      inner.field.code_ids.push(element.id)
      inner.field.code.add(element.text)
    }
    "w:t" => if edit open.last() is some(inner) { inner.field.shown_ids.push(element.id) }
    else => {}
  })

  found + open.map(unended => unended.field)
}

fn simple(element: Element) -> Field {
  Field {
    ids: [element.id],
    code: element.attribute("w:instr") else "",
    code_ids: [element.id],
    shown_ids: element.children.filter_map(run => run.child("w:t")?.id),
  }
}

// Returns the field that the mark ends, if it does.
fn passed_mark(edit open: List<Open>, mark: Element) -> Field? {
  kind = mark.attribute("w:fldCharType")
  if kind == "begin" and open.last()?.is_in_code != true {
    open.push(Open { field: Field { ids: [mark.id] } })
    return none
  }

  edit inner = try open.last()
  inner.field.ids.push(mark.id)
  if kind == "begin" {
    inner.depth += 1
  } else if inner.depth > 0 {
    if kind == "end" { inner.depth -= 1 }
  } else if kind == "end" {
    return open.pop()?.field
  } else {
    inner.is_in_code = false
  }

  none
}

fn Field.name(self) -> Text { (@code.words().first() else "").upper_ascii() }

// Word works these out anew for each page.
pub fn Field.is_page_number(self) -> Bool {
  @name() is "PAGE" | "NUMPAGES" | "SECTIONPAGES" | "PAGEREF"
}

pub fn Field.is_link(self) -> Bool { @name() == "HYPERLINK" }

// If the field is a link to somewhere outside the document, returns its address and the switches
// after that.
pub fn Field.link(self) -> (Str, Str)? {
  has_inner_fields = @ids.size > @code_ids.size + 3
  if not @is_link() or has_inner_fields { return none }

  rest = @code.trim()["HYPERLINK".size..].trim()
  if rest.is_empty() or rest.starts_with("\\") { return none }
  (address, switches) = if rest.strip_prefix("\"") is some(quoted) {
    quoted.cut('"')
  } else {
    rest.cut(' ')
  }

  (address, (switches else "").trim())
}
