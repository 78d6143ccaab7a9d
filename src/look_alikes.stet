// Finds texts that a reader couldn't tell apart.
import unicode

// Texts have the same key if they differ only in case, in the size of their gaps, or in characters
// that don't show.
pub fn key_of(text: Str) -> Text {
  var visible = ""
  for c in unicode.name_key(text).chars {
    if not unicode.is_default_ignorable(c) or picks_a_flag(c) { visible.push_char(c) }
  }

  unicode.words(visible).join(" ")
}

// These don't show themselves, but turn a black flag into England's, say.
fn picks_a_flag(c: Char) -> Bool { c is '\u{e0020}'..='\u{e007f}' }
