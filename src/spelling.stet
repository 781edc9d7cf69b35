// Which spellings are one topic. README.md lists them.
import unicode

// Returns the one spelling that a topic is compared by, which is empty if nothing is left of it.
pub fn key(typed: Str) -> Text {
  var plain = "", is_after_space = false
  for char in typed.chars {
    if char is '\u{ad}' | '\u{200b}' | '\u{2060}' | '\u{feff}' { continue }
    if char.is_space() {
      is_after_space = true
      continue
    }

    if is_after_space { plain.push(' ') }
    is_after_space = false
    plain.push_char(if char is '‘' | '’' { '\'' } else { char })
  }

  without_dots_on_i(unicode.name_key(plain))
}

const dot_above: Str = "\u{307}"

// In lower case, İ is an i and a dot above, whether it was typed as one character or two.
fn without_dots_on_i(take lower: Text) -> Text {
  if not lower.contains(dot_above) { return lower }

  var kept = ""
  for at, piece in unicode.nfd(lower).split_text(dot_above).list() {
    // Other marks may come between the two, as long as their order makes no difference.
    (_, since_i) = kept.cut_last('i')
    is_on_i = since_i is some(marks) and unicode.nfd(dot_above + marks) == marks + dot_above
    if at > 0 and not is_on_i { kept += dot_above }
    kept += piece
  }

  unicode.nfc(kept)
}
