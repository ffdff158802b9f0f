// The plan, as the server sends it to the page.
import ./months { Month }

// A form shows the message that follows each `where`.
pub type EditionName = Text
  where not it.is_blank() and it.char_count() <= 60, "Enter a name of up to 60 characters."

pub data Edition { key id: Text, name: EditionName, promised_until: Month }

// The editions are in the order that they end.
pub data Plan { this_month: Month, editions: List<Edition> }
