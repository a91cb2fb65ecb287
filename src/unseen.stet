// Refuses characters that can't be seen, wherever they could mislead the reader of a scenario or
// of its report.
import unicode

pub data Misleading { message: Text }

// Names are printed in the report, where such a character could fake or hide a line.
pub fn check_words(words: [Str]) {
  if words.any(word => word.chars.any(char => char.is_unsafe_to_print())) {
    fail Misleading { message: "a name can't have a control character" }
  }
}

// An editor may show what follows one of these as a line of its own, which would never be played.
pub fn check_comment(comment: Str) {
  for char in comment.chars {
    if char is '\u{b}' | '\u{c}' | '\r' | '\u{85}' | '\u{2028}' | '\u{2029}' {
      code = Int(char).hex(4).upper_ascii()
      fail Misleading {
        message: "a comment can't have U+{code}, which looks like the end of a line",
      }
    }
  }
}

// The people who have been named so far.
pub type People { by_appearance: Map<Text, Spelling> = Map() }

// A person's name as it was first written.
data Spelling { name: Text, line: Int }

pub fn People.new() -> People { People {} }

// Names are compared as written, so a second spelling would be someone else who looks the same.
pub fn People.add(edit self, name: Str, line: Int) {
  first = @by_appearance.get_or_insert(appearance(name), Spelling { name, line })
  if first.name != name {
    fail Misleading {
      message: "{name} looks like a name on line {first.line}, but is written with different characters",
    }
  }
}

// NFC comes last, since an unseen character can keep an accent from joining its letter.
fn appearance(name: Str) -> Text {
  var seen = ""
  for char in name.chars {
    if not char.is_space() and not unicode.is_default_ignorable(char) { seen.push_char(char) }
  }

  unicode.nfc(seen)
}
