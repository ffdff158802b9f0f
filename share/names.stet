// What makes a name, for a person, an edition, a package or a version.
import unicode

// ## What can be saved

// A form shows the message that follows each `where`. That can't be a constant, so these two repeat
// the reason for `Flaw.invisible`, and src/names.tests checks that all three agree.

// Text that has more than spaces and zero-width characters, such as U+200B.
pub type NotBlank = Text where not it.is_blank(), "A name needs something visible in it."

// Text that has more than spaces. An earlier release let an edition, a package or a version be
// named by zero-width characters alone, and `NotBlank` couldn't read those rows. `flaw` refuses a
// new one.
pub type Filled = Text
  where not unicode.trim(it).is_empty(), "A name needs something visible in it."

pub type UserName = NotBlank where it.char_count() <= 100, "Enter a name of up to 100 characters."

pub type EditionName = Filled where it.char_count() <= 60, "Enter a name of up to 60 characters."

pub type PackageName = Filled where it.char_count() <= 80, "Enter a package of up to 80 characters."

pub type VersionNumber = Filled
  where it.char_count() <= 40, "Enter a version of up to 40 characters."

// ## Which names are the same

// Names that differ only in capitals, spacing or invisible characters have the same key.
pub fn name_key(name: Str) -> Text {
  visible = unicode.split_where(name, unicode.is_default_ignorable).join("")
  unicode.name_key(unicode.words(visible).join(" "))
}

pub fn is_renamed(was: Str, now: Str) -> Bool { name_key(now) != name_key(was) }

// A version's name. People know it by the whole of this, and can't see where its package ends.
pub fn title(package: Str, number: Str) -> Text { "{package} {number}" }

// ## Which names may be given

// What could make a name read as another, or as none. This isn't a `where` on the types above,
// since the names that an earlier release saved have to stay.
pub table Flaw | reason: Literal {
  control      | "A name can't have a control character, such as a tab or a line break."
  direction    | "A name can't have a hidden character that sets the direction of text."
  braille      | "A name can't have a blank Braille cell, which looks like a space."
  invisible    | "A name needs something visible in it."
}

pub fn flaw(name: Str) -> Flaw? {
  var has_visible = false
  for c in name.chars {
    if unicode.category(c) is :control { return :control }
    if sets_direction(c) { return :direction }
    if c == '\u{2800}' { return :braille }
    has_visible = has_visible or is_visible(c)
  }

  if has_visible { none } else { :invisible }
}

// These are Unicode's Bidi_Control characters. A letter of a right-to-left script isn't one.
fn sets_direction(c: Char) -> Bool {
  c is '\u{61c}' | '\u{200e}' | '\u{200f}' | '\u{202a}'..='\u{202e}' | '\u{2066}'..='\u{2069}'
}

fn is_visible(c: Char) -> Bool {
  not (c.is_space() or unicode.is_default_ignorable(c) or unicode.category(c) is :format)
}
