// Birds' names: which are known, which spellings are the same bird, and what a typed name becomes.
import text_search
import unicode
import ../field_guide

// The names that aren't new. Hers come first, so that her own spelling is matched first.
pub fn known(hers: [Text]) -> List<Text> {
  claim every name: Text {
    result.has(name) == (hers.has(name) or field_guide.names().has(name))
  }

  hers + field_guide.names().filter(name => not hers.has(name))
}

// No name comes twice, or before one that's earlier without its capitals and accents.
pub spec fn is_alphabetical(names: [Text]) -> Bool {
  names.all_distinct(it => it) and every at in 1..names.size {
    text_search.fold(names[at - 1]) <= text_search.fold(names[at])
  }
}

pub fn alphabetical(birds: Set<Text>) -> List<Text> {
  claim every name: Text { result.has(name) == birds.has(name) }
  claim is_alphabetical(result)

  var names = List<Text>()
  for bird in birds {
    invariant names.all_distinct(it => it)

    names.push(bird)
  }

  names.sorted_by(name => text_search.fold(name))
}

// A question mark isn't among these, so that Enter never takes "Swift?" for the offer of "Swift".
const punctuation = ascii_set(" \t\r\n-.,:!*()[]\"")

// In a walk's note, further marks may show a doubt or stand between names.
const punctuation_in_notes = ascii_set_where(c => punctuation.has(c) or "?/|&+".has(c))

// What two spellings of a name have in common.
pub fn letters_of(name: Str) -> Text {
  folded(name).split_in(punctuation).filter(word => not word.is_empty()).join(" ")
}

// What a name has in common with its spellings in a walk's note, with a space after each word.
pub fn words_of(name: Str) -> Text {
  letters = folded(name.replace("？", "?"))
  words = letters.split_in(punctuation_in_notes).filter(word => not word.is_empty())
  words.map(word => "{word} ").join("")
}

// A name without its capitals, accents, apostrophes or invisible characters.
fn folded(name: Str) -> Text {
  var letters = ""
  for letter in text_search.fold(name).chars {
    if letter != '\'' and not unicode.is_default_ignorable(letter) { letters.push_char(letter) }
  }

  letters
}

// The mark is dropped from the name wherever it stands, so it has to count wherever it stands.
pub fn is_sure_of(typed: Str) -> Bool { not typed.has('?') and not typed.contains("？") }

// A Chinese or Japanese keyboard types the wide one.
pub spec fn has_question_mark(typed: Str) -> Bool { typed.has('?') or typed.contains("？") }

// Semicolons and question marks have meanings in a list, so they're no part of a name.
fn name_in(typed: Str) -> Text {
  unmarked = typed.replace("？", "?").replace("(?)", " ").replace("[?]", " ").replace("?", " ")
  unicode.trim(unmarked.replace(";", " ")).words().list().join(" ")
}

fn without_commas(name: Str) -> Text {
  claim not result.has(',')
  claim if not name.has(',') { result == name }

  if not name.has(',') { return name }
  unicode.trim(name.replace(",", " ")).words().list().join(" ")
}

pub spec fn is_nameless(typed: Text) -> Bool {
  opaque
  without_commas(name_in(typed)).is_empty()
}

// The same name, but for its capitals, accents and punctuation.
pub spec fn is_spelling_of(bird: Text, typed: Text) -> Bool {
  opaque
  name = name_in(typed)
  bird == name
    or bird == with_ascii_capital(without_commas(name))
    or letters_of(bird) == letters_of(name)
}

// Spells a name as it's already known, since "swallow" and "Swallow" as two birds would each look
// absent from the other's walks. A comma is dropped, unless a known name has it.
pub fn spelling(typed: Str, known: [Text]) -> Text? {
  claim (result is none) == is_nameless(typed)
  claim if result is some(bird) { is_spelling_of(bird, typed) }
  claim if result is some(bird) { known.has(bird) or not bird.has(',') }

  name = name_in(typed)
  plain = without_commas(name)
  if plain.is_empty() { return none }
  known_spelling(name, known) else with_ascii_capital(plain)
}

fn known_spelling(name: Text, known: [Text]) -> Text? {
  if known.has(name) { return name }
  (marked, letters) = (text_search.fold(name), letters_of(name))

  // A diary may have a name both with and without stray marks, so the nearer one goes first.
  known.first_where(other => text_search.fold(other) == marked and letters_of(other) == letters)
    else known.first_where(other => letters_of(other) == letters)
}

// A new name that's logged, imported or added gets this capital, so "étourneau" stays as it is.
fn with_ascii_capital(name: Str) -> Text {
  initial = name.first_bytes(1)
  initial.upper_ascii() + name[initial.size..]
}

// One that's given by renaming gets this, and becomes "Étourneau".
fn with_any_capital(name: Str) -> Text {
  var written = ""
  for letter in name.chars {
    written.push_char(if written.is_empty() { unicode.title_char(letter) } else { letter })
  }

  written
}

// Why a name can't be given to a bird under Birds.
pub table Refusal | message: Str {
  blank           | "A name can't be blank."
  question_mark   | "A name can't have a question mark, which on a walk means that you weren't sure."
  semicolon       | "A name can't have a semicolon, which separates the birds in an exported file."
  comma           | "A name can't have a comma, which separates the birds as you log a walk."
}

// A name that's typed by itself isn't split, so it may not have what would split a list.
pub fn separator_in(typed: Str) -> Refusal? {
  claim (result is not none) == (typed.has(';') or typed.has(','))

  if typed.has(';') { return :semicolon }
  if typed.has(',') { :comma } else { none }
}

// The name that renaming would give a bird. Its own spelling is no match unless it's the field
// guide's, or she could never correct its capitals.
pub fn right_name(bird: Text, typed: Str, known: [Text]) -> Text {
  claim if has_question_mark(typed) or is_nameless(typed) { fails }
  claim if typed.has(';') or typed.has(',') { fails }

  if not is_sure_of(typed) { fail Refusal.question_mark }
  if separator_in(typed) is some(refusal) { fail refusal }
  name = without_commas(name_in(typed))
  if name.is_empty() { fail Refusal.blank }
  others = known.filter(other => other != bird or field_guide.names().has(other))
  spelled = known_spelling(name, others) else with_any_capital(name)
  if is_invisible(spelled) { fail Refusal.blank }
  spelled
}

fn is_invisible(name: Str) -> Bool {
  unicode.words(name).join("").chars.all(unicode.is_default_ignorable)
}

// The known names that have what she has typed. Enter picks the first, so her own words go there
// unless they stand for the best match. That may be a bird that's already `listed`.
pub fn offered_for(typed: Str, listed: [Text], known: [Text]) -> List<Text> {
  letters = letters_of(typed)
  if typed.is_blank() { return copy known }
  if letters.is_empty() { return [] }
  repeated = listed.filter(name => letters_of(name) == letters)
  var matches =
    repeated + known.filter(name => letters_of(name).contains(letters) and not repeated.has(name))
  matches.sort_by(name => {
    is_as_typed = text_search.fold(name) == text_search.fold(typed.trim())
    whole = letters_of(name)
    (not is_as_typed, whole != letters, not whole.starts_with(letters), listed.has(name))
  })

  if matches.first() is some(best) and not stands_for(letters, best) {
    matches.insert(0, with_ascii_capital(typed.trim()))
  }

  matches
}

// The start of one of her own names can be another bird's whole name, as Wren is of Wrentit. No
// name in the field guide starts with another bird's.
fn stands_for(letters: Str, name: Text) -> Bool {
  whole = letters_of(name)
  whole == letters or (whole.starts_with(letters) and field_guide.names().has(name))
}
