// Gives a bird another name throughout a diary, and takes that back.
import unicode
import ../field_guide
import ./entry

pub table Refusal | message: Str {
  blank           | "Type the bird's right name."
  question_mark   | "A name can't have a question mark, which on a walk means that you weren't sure."
  semicolon       | "A name can't have a semicolon, which separates the birds in an exported file."
}

// The name that a bird would get from what she typed. Its own spelling is no match unless it's the
// field guide's, or she could never correct its capitals.
pub fn name_for(bird: Text, typed: Str, known: [Text]) -> Text {
  if not entry.is_sure_of(typed) { fail Refusal.question_mark }
  if typed.has(';') { fail Refusal.semicolon }
  others = known.filter(name => name != bird or field_guide.names().has(name))
  name = entry.spelling(typed, others) else fail Refusal.blank
  if is_invisible(name) { fail Refusal.blank }
  if others.has(name) { name } else { with_capital(name) }
}

fn is_invisible(name: Str) -> Bool {
  unicode.words(name).join("").chars.all(unicode.is_default_ignorable)
}

// `entry.spelling` gives a capital only to a letter with no accent.
fn with_capital(name: Str) -> Text {
  var written = ""
  for letter in name.chars {
    written.push_char(if written.is_empty() { unicode.title_char(letter) } else { letter })
  }

  written
}
