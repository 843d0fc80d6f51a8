// Spots a note in a typed file that was probably meant as birds, or as further walks.
import ./bird_names { words_of }

// No name runs on past one of these. An old one may have a comma.
const list_breaks = ascii_set(";\t\r\n")

// The names to look for in notes.
pub type Names { keys: Set<Text> }

pub fn Names.new(written: [Text]) -> Names {
  Names {
    keys: Set.of(Set.of(written).map(name => words_of(name)).filter(key => not key.is_empty())),
  }
}

// Whether a note is nothing but these names, and the walk's list lacks one of them.
pub fn Names.adds_to_list(self, note: Str, listed: [Text]) -> Bool {
  var named = List<Text>()
  for part in note.split_in(list_breaks) { named += @keys_making(words_of(part)) else return false }
  named.any(key => not listed.any(name => words_of(name) == key))
}

// The names that make up all of these words, if any do. A Curlew Sandpiper is taken for one bird,
// even if she also has a Curlew and a Sandpiper.
fn Names.keys_making(self, words: Str) -> List<Text>? {
  var up_to = Map<Int, List<Text>>()
  up_to[0] = []
  for at in 0..words.size {
    before = copy (up_to.get(at) else continue)
    for key in @keys {
      if words.bytes[at..].starts_with(key) and not up_to.has(at + key.size) {
        up_to[at + key.size] = before + [key]
      }
    }
  }

  up_to.get(words.size)
}

const line_breaks = ascii_set("\r\n")
const date_shape = "0000-00-00"

// The first date after a note's first line. Only its shape counts, since it may be mistyped too.
pub fn date_on_later_line(note: Str) -> Text? {
  later = try note.cut_in(line_breaks).1
  shape = later.bytes.map(byte => if byte.is_digit() { u8('0') } else { byte })
  at = try shape.find_bytes(date_shape)
  later[at..at + date_shape.size]
}
