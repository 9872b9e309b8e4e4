// A shop, a title or a document's number has one spelling, however it was typed or exported.
// Otherwise a character that nobody can see could hide a repeated line, or a shop's invoices.
import unicode

pub type Name { pub readonly spelling: Text }
  claim not @spelling.is_blank()

pub Name is Equal

pub Name is Shown {
  fn text(self) -> Text { @spelling }
}

pub Name is FromText {
  misfit = "can't be blank"

  // Drops what can't be seen, leaves one plain space between words, and composes accents.
  fn read(text: Str) -> Name? {
    var kept = ""
    for letter in text.chars {
      if letter.is_space() or not is_invisible(letter) { kept.push_char(letter) }
    }

    name = unicode.nfc(unicode.words(kept).join(" "))
    if name.is_blank() { none } else { Name { spelling: name } }
  }
}

fn is_invisible(letter: Char) -> Bool {
  unicode.is_default_ignorable(letter) or unicode.category(letter) is :control
}
