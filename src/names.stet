// Which names may be given to a person, an edition, a package or a version. This isn't a `where` on
// their types, since the names that an earlier release saved have to stay.
import unicode

// What could make a name read as another, or as none.
pub table Flaw | reason: Literal {
  control      | "A name can't have a control character, such as a tab or a line break."
  direction    | "A name can't have a hidden character that sets the direction of text."
  braille      | "A name can't have a blank Braille cell, which looks like a space."
  invisible    | "A name needs something visible in it."
}

pub fn flaw(name: Str) -> Flaw? {
  var has_visible = false
  for c in name.chars {
    if unicode.category(c) is :control { return :control }
    if sets_direction(c) { return :direction }
    if c == '\u{2800}' { return :braille }
    has_visible = has_visible or is_visible(c)
  }

  if has_visible { none } else { :invisible }
}

// These are Unicode's Bidi_Control characters. A letter of a right-to-left script isn't one.
fn sets_direction(c: Char) -> Bool {
  c is '\u{61c}' | '\u{200e}' | '\u{200f}' | '\u{202a}'..='\u{202e}' | '\u{2066}'..='\u{2069}'
}

fn is_visible(c: Char) -> Bool {
  not (c.is_space() or unicode.is_default_ignorable(c) or unicode.category(c) is :format)
}
